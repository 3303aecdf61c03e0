#!/usr/bin/env python3
"""Has a holiday postpone a large school's deadlines while a teacher works. Prints the time."""
import datetime
import os

from school import REGISTRAR, add_course, add_teacher, add_term, call, colleague_at_work, running_server, timed

# Each course has 1,000 deadlines on the first day. slow/two_snow_days.sh asks for more of both.
COURSES = int(os.environ.get("COURSES", 50))
SNOW_DAYS = int(os.environ.get("SNOW_DAYS", 1))


def snow_day():
    cy = add_teacher("Cy")
    term, days = add_term(datetime.date(2031, 1, 1))
    course = add_course(cy, term, "Drill")
    drills = [call(cy, "POST", f"{course}/assignments", {"title": "Drill", "due_on": days[0]})["id"] for _ in range(1_000)]
    copies = [call(cy, "POST", f"{course}/copies", {"term_id": term, "assignments": drills})["id"] for _ in range(COURSES - 1)]

    with colleague_at_work(term, days[-2:]):
        for day in days[:SNOW_DAYS]:
            timed(f"postponing {COURSES},000 deadlines", REGISTRAR, "PUT", f"/terms/{term}/holidays/{day}", {"name": "Snow"})
    assert {each["due_on"] for each in call(cy, "GET", f"/courses/{copies[-1]}/outline")["assignments"]} == {days[SNOW_DAYS]}


with running_server():
    snow_day()
