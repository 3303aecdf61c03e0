#!/usr/bin/env python3
"""Fills a course to every quota through the built server, and copies it while another teacher
works. Prints the times."""
import datetime
import os

from school import REGISTRAR, TITLE, add_course, add_teacher, add_term, call, colleague_at_work, running_server, timed

# How many of the modules before it each one requires. slow/every_prerequisite.sh asks for all.
REACH = int(os.environ.get("REACH", 10))
# What the texts are full of, if not links. slow/slowest_text.sh sets it.
FILLER = os.environ.get("FILLER")


def fill(text, size):
    return (text * (size // len(text) + 1))[:size]


def largest_course():
    ann = add_teacher("Ann")
    old_term, old_days = add_term(datetime.date(2025, 1, 1))
    new_term, new_days = add_term(datetime.date(2028, 1, 1))
    for day in new_days[1::2]:
        call(REGISTRAR, "PUT", f"/terms/{new_term}/holidays/{day}", {"name": TITLE})
    meetings = new_days[::2]

    course = add_course(ann, old_term, TITLE)
    course_id = course.removeprefix("/courses/")
    ids = [course_id]

    # Each text is nothing but links to the pieces before it.
    def add_all(kind, quota, details):
        for n in range(quota):
            ids.append(call(ann, "POST", f"{course}/{kind}", details(n, f"{course_id} {FILLER * 100}" if FILLER else " ".join(ids)))["id"])
        call(ann, "POST", f"{course}/{kind}", details(0, course_id), status=409)
        return ids[-quota:]

    modules = add_all("modules", 200, lambda n, links: {"title": TITLE, "body": fill(links, 30_000)})
    rubrics = add_all("rubrics", 200, lambda n, links: {
        "title": TITLE,
        "criteria": [{"description": fill(links, 1_000), "points": 1_000_000}] * 40,
    })
    add_all("assignments", 1_000, lambda n, links: {
        "title": TITLE,
        "body": fill(links, 30_000),
        "module_id": modules[n % 200],
        "rubric_id": rubrics[n % 200],
        "due_on": old_days[n % 731],
    })

    pairs = [(later, earlier) for later in reversed(range(200)) for earlier in range(max(later - REACH, 0), later)]
    for later, earlier in pairs:
        call(ann, "PUT", f"{course}/modules/{modules[later]}/prerequisites/{modules[earlier]}")

    with colleague_at_work(new_term, meetings[-2:]):
        timed("searching for a circle", ann, "PUT", f"{course}/modules/{modules[-1]}/prerequisites/{modules[-2]}")

        # Leaving the first half behind makes the longest report.
        half = timed("copying half", ann, "POST", f"{course}/copies", {"term_id": new_term, "modules": modules[100:]})
        assert len(half["report"]["dropped_prerequisites"]) == sum(earlier < 100 <= later for later, earlier in pairs)
        assert timed("its report", ann, "GET", f"/courses/{half['id']}/copy-report") == half["report"]

        whole = timed("copying it all", ann, "POST", f"{course}/copies", {"term_id": new_term, "modules": modules})
        outline = timed("its outline", ann, "GET", f"/courses/{whole['id']}/outline")
        assert [len(outline[kind]) for kind in ["modules", "prerequisites", "rubrics", "assignments"]] == [200, len(pairs), 200, 1_000]
        placed = sorted(meetings[n % 731] for n in range(1_000) if n % 731 < len(meetings))
        assert [each["due_on"] for each in outline["assignments"]] == placed + [None] * (1_000 - len(placed))
        assert len(whole["report"]["unplaced_deadlines"]) == 1_000 - len(placed)
        last = call(ann, "GET", f"/courses/{whole['id']}/assignments/{outline['assignments'][-1]['id']}")
        assert whole["id"] in last["body"] and not any(old in last["body"] for old in ids)

        timed("a late holiday", REGISTRAR, "PUT", f"/terms/{new_term}/holidays/{meetings[0]}", {"name": "Snow"})
        assert call(ann, "GET", f"/courses/{whole['id']}/outline")["assignments"][0]["due_on"] == meetings[1]

    # These postpone half of the deadlines, and take the last. A copy by week goes from the chosen days.
    for day in old_days[::2]:
        call(REGISTRAR, "PUT", f"/terms/{old_term}/holidays/{day}", {"name": "Snow"})

    # Beside the colleague, these would spend most of their time waiting out the copy's turn.
    weekly = timed("copying it by week", ann, "POST", f"{course}/copies", {"term_id": new_term, "modules": modules, "by_week": {}})

    # The old term starts on a Wednesday, and the new one's first teaching week has its Wednesday on day 4.
    asked = [n % 731 + 4 for n in range(1_000)]
    placed = sorted(new_days[day + day % 2] for day in asked if day < 731)
    assignments = call(ann, "GET", f"/courses/{weekly['id']}/outline")["assignments"]
    assert [each["due_on"] for each in assignments] == placed + [None] * (1_000 - len(placed))
    assert len(weekly["report"]["unplaced_deadlines"]) == 1_000 - len(placed)
    assert len(weekly["report"]["moved_deadlines"]) == sum(day % 2 for day in asked if day < 731)

    timed("deleting it", ann, "DELETE", course)


with running_server():
    largest_course()
