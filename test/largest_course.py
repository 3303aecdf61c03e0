#!/usr/bin/env python3
"""Fills a course to every quota through the built server and copies it, and then has a holiday
postpone a large school's deadlines. Another teacher works all through these. Prints the times."""
import concurrent.futures
import contextlib
import datetime
import http.client
import json
import os
import subprocess
import threading
import time

REGISTRAR = "a token for the largest course"
PORT = int(os.environ["PORT"])
# How many of the modules before it each one requires. slow/every_prerequisite.sh asks for all.
REACH = int(os.environ.get("REACH", 10))
TITLE = "\U0001f4da" * 200
EVERY_DAY = ["monday", "tuesday", "wednesday", "thursday", "friday", "saturday", "sunday"]


def connect():
    return http.client.HTTPConnection("127.0.0.1", PORT, timeout=150)


connection = connect()


def call(token, method, path, body=None, status=None, connection=connection):
    headers = {"authorization": f"Bearer {token}", "content-type": "application/json"}
    connection.request(method, path, None if body is None else json.dumps(body), headers)
    response = connection.getresponse()
    text = response.read()
    assert response.status == status if status else response.status < 300, (path, response.status, text[:300])
    return json.loads(text) if text else None


def timed(what, *request):
    start = time.monotonic()
    reply = call(*request)
    print(f"{what}: {time.monotonic() - start:.2f} s", flush=True)
    return reply


def wait_until_up():
    for _ in range(600):
        try:
            return call(REGISTRAR, "GET", "/terms")
        except ConnectionError:
            connection.close()
            time.sleep(0.1)
    raise TimeoutError("the server didn't start")


def add_term(start):
    days = [str(start + datetime.timedelta(n)) for n in range(731)]
    term = call(REGISTRAR, "POST", "/terms", {"name": TITLE, "starts_on": days[0], "ends_on": days[-1]})
    return term["id"], days


def add_teacher(name):
    account = call(REGISTRAR, "POST", "/accounts", {"name": name, "role": "teacher"})["id"]
    return call(REGISTRAR, "POST", f"/accounts/{account}/token")["token"]


@contextlib.contextmanager
def colleague_at_work(term, days):
    """Meanwhile another teacher keeps moving a deadline of their own, and is never refused."""
    bo = add_teacher("Bo")
    course = call(bo, "POST", "/courses", {"title": "Art", "term_id": term, "meets_on": EVERY_DAY})["id"]
    essay = call(bo, "POST", f"/courses/{course}/assignments", {"title": "Essay"})["id"]
    done = threading.Event()

    def work():
        own, edits = connect(), 0
        while not done.wait(0.1):
            edits += 1
            call(bo, "PATCH", f"/courses/{course}/assignments/{essay}", {"due_on": days[edits % len(days)]}, connection=own)

    with concurrent.futures.ThreadPoolExecutor() as pool:
        working = pool.submit(work)
        try:
            yield
        finally:
            done.set()
        working.result()


def fill(text, size):
    return (text * (size // len(text) + 1))[:size]


def largest_course():
    ann = add_teacher("Ann")
    old_term, old_days = add_term(datetime.date(2025, 1, 1))
    new_term, new_days = add_term(datetime.date(2028, 1, 1))
    for day in new_days[1::2]:
        call(REGISTRAR, "PUT", f"/terms/{new_term}/holidays/{day}", {"name": TITLE})
    meetings = new_days[::2]

    course_id = call(ann, "POST", "/courses", {"title": TITLE, "term_id": old_term, "meets_on": EVERY_DAY})["id"]
    course = f"/courses/{course_id}"
    ids = [course_id]

    # Each text is nothing but links to the pieces before it.
    def add_all(kind, quota, details):
        for n in range(quota):
            ids.append(call(ann, "POST", f"{course}/{kind}", details(n, " ".join(ids)))["id"])
        call(ann, "POST", f"{course}/{kind}", details(0, course_id), status=409)
        return ids[-quota:]

    modules = add_all("modules", 200, lambda n, links: {"title": TITLE, "body": fill(links, 30_000)})
    rubrics = add_all("rubrics", 200, lambda n, links: {
        "title": TITLE,
        "criteria": [{"description": fill(links, 1_000), "points": 1_000_000}] * 40,
    })
    add_all("assignments", 1_000, lambda n, links: {
        "title": TITLE,
        "body": fill(links, 30_000),
        "module_id": modules[n % 200],
        "rubric_id": rubrics[n % 200],
        "due_on": old_days[n % 731],
    })

    pairs = [(later, earlier) for later in reversed(range(200)) for earlier in range(max(later - REACH, 0), later)]
    for later, earlier in pairs:
        call(ann, "PUT", f"{course}/modules/{modules[later]}/prerequisites/{modules[earlier]}")

    with colleague_at_work(new_term, meetings[-2:]):
        timed("searching for a circle", ann, "PUT", f"{course}/modules/{modules[-1]}/prerequisites/{modules[-2]}")

        whole = timed("copying it all", ann, "POST", f"{course}/copies", {"term_id": new_term, "modules": modules})
        outline = timed("its outline", ann, "GET", f"/courses/{whole['id']}/outline")
        assert [len(outline[kind]) for kind in ["modules", "prerequisites", "rubrics", "assignments"]] == [200, len(pairs), 200, 1_000]
        placed = sorted(meetings[n % 731] for n in range(1_000) if n % 731 < len(meetings))
        assert [each["due_on"] for each in outline["assignments"]] == placed + [None] * (1_000 - len(placed))
        assert len(whole["report"]["unplaced_deadlines"]) == 1_000 - len(placed)
        last = call(ann, "GET", f"/courses/{whole['id']}/assignments/{outline['assignments'][-1]['id']}")
        assert whole["id"] in last["body"] and not any(old in last["body"] for old in ids)

        # Leaving the first half behind makes the longest report.
        half = timed("copying half", ann, "POST", f"{course}/copies", {"term_id": new_term, "modules": modules[100:]})
        assert len(half["report"]["dropped_prerequisites"]) == sum(earlier < 100 <= later for later, earlier in pairs)
        assert timed("its report", ann, "GET", f"/courses/{half['id']}/copy-report") == half["report"]

        timed("a late holiday", REGISTRAR, "PUT", f"/terms/{new_term}/holidays/{meetings[0]}", {"name": "Snow"})
        assert call(ann, "GET", f"/courses/{whole['id']}/outline")["assignments"][0]["due_on"] == meetings[1]
        timed("deleting it", ann, "DELETE", course)


def snow_day():
    cy = add_teacher("Cy")
    term, days = add_term(datetime.date(2031, 1, 1))
    course = "/courses/" + call(cy, "POST", "/courses", {"title": "Drill", "term_id": term, "meets_on": EVERY_DAY})["id"]
    drills = [call(cy, "POST", f"{course}/assignments", {"title": "Drill", "due_on": days[0]})["id"] for _ in range(1_000)]
    copies = [call(cy, "POST", f"{course}/copies", {"term_id": term, "assignments": drills})["id"] for _ in range(49)]

    with colleague_at_work(term, days[-2:]):
        timed("postponing 50,000 deadlines", REGISTRAR, "PUT", f"/terms/{term}/holidays/{days[0]}", {"name": "Snow"})
    assert {each["due_on"] for each in call(cy, "GET", f"/courses/{copies[-1]}/outline")["assignments"]} == {days[1]}


with open("server.log", "w") as log:
    server = subprocess.Popen([os.environ["PROGRAM"]], env={**os.environ, "REGISTRAR_TOKEN": REGISTRAR}, stderr=log)
    try:
        wait_until_up()
        largest_course()
        snow_day()
    finally:
        server.terminate()
        server.wait()
