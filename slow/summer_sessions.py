#!/usr/bin/env python3
"""Times a holiday in a term of 20,000 courses, as other terms are added. It takes a few minutes.

With the argument `history`, courses have more deadlines and meeting days, and two large terms came first.
It needs psql, PROGRAM, PORT and an empty database in DATABASE_URL, and writes server.log here."""
import concurrent.futures
import contextlib
import datetime
import os
import sys
import threading

sys.path.insert(0, os.path.join(os.path.dirname(__file__), "..", "test"))
from school import REGISTRAR, add_course, add_person, add_teacher, call, call_and_time, connect, fill_terms, running_server, sql

FALL = datetime.date(2026, 8, 31)
SNOW_DAY = "2026-10-07"
COURSES = 20_000
HAS_HISTORY = sys.argv[1:] == ["history"]


def weeks_before_fall(weeks):
    return [FALL - datetime.timedelta(weeks=n) for n in weeks]


def fill_large_terms():
    if not HAS_HISTORY:
        return fill_terms([FALL], 103, COURSES, 45)

    meets_on = ["monday,wednesday,friday", "monday,wednesday", "tuesday,thursday", "monday,friday",
                "wednesday,friday", "monday", "wednesday", "friday"]
    fall = fill_terms([FALL], 105, COURSES, 60, meets_on, "1, 3, 5, 7")
    fill_terms(weeks_before_fall([33, 52]), 105, 5_000, 60, meets_on, "1, 3, 5, 7")
    return fall


def changed_deadlines():
    """An assignment's title has the day that it was first due."""
    return sql("""
        select title, due_on, postponed_from, count(*) from assignment
        where title like 'Due %' and (title is distinct from 'Due ' || due_on or postponed_from is not null)
        group by 1, 2, 3 order by 1, 2, 3
        """)


def snow_day(fall, what):
    """Returns how long it takes to declare the holiday, and to remove it."""
    path = f"/terms/{fall}/holidays/{SNOW_DAY}"
    _, declaring = call_and_time(REGISTRAR, "PUT", path, {"name": "Snow"}, status=204)
    moved = changed_deadlines()
    assert sum(int(line.split("|")[3]) for line in moved if line.startswith(f"Due {SNOW_DAY}")) == COURSES, moved
    assert HAS_HISTORY or moved == [f"Due {SNOW_DAY}|2026-10-09|{SNOW_DAY}|{COURSES}"], moved

    _, removing = call_and_time(REGISTRAR, "DELETE", path, status=204)
    assert changed_deadlines() == moved
    print(f"{what}: {declaring:.2f} s to declare it, and {removing:.2f} s to remove it", flush=True)
    return declaring, removing


def put_deadlines_back():
    sql("update assignment set due_on = postponed_from, postponed_from = null where postponed_from is not null")


@contextlib.contextmanager
def classes_at_work(fall, count):
    """Meanwhile each of these hands in work, moves a deadline or reads its outline, once a second."""
    ann, (sam_id, sam) = add_teacher("Ann"), add_person("Sam", "student")
    done = threading.Event()

    def add_class():
        course = add_course(ann, fall, "Art")
        call(ann, "PUT", f"{course}/students/{sam_id}")
        essay = f"{course}/assignments/" + call(ann, "POST", f"{course}/assignments", {"title": "Essay"})["id"]
        return [
            (sam, "PUT", f"{essay}/submission", {"body": "Draft"}),
            (ann, "PATCH", essay, {"due_on": "2026-12-01"}),
            (sam, "GET", f"{course}/outline"),
            (ann, "PATCH", essay, {"due_on": "2026-12-03"}),
        ]

    def work(n, requests):
        own, waits = connect(), []
        while not done.wait(1 if waits else n / count):
            _, seconds = call_and_time(*requests[(n + len(waits)) % len(requests)], connection=own)
            waits.append(seconds)
        return waits

    classes = [add_class() for _ in range(count)]
    with concurrent.futures.ThreadPoolExecutor(count) as pool:
        working = pool.map(work, range(count), classes)
        try:
            yield
        finally:
            done.set()
        longest = max(wait for waits in working for wait in waits)
    print(f"the longest wait of another caller: {longest:.2f} s")
    assert longest < 15


def summer_sessions():
    fall = fill_large_terms()
    alone, removing = snow_day(fall, "with no short terms")
    assert removing < 1

    for before, after in [(0, 10), (10, 20), (20, 30), (30, 90), (90, 120)]:
        put_deadlines_back()
        fill_terms(weeks_before_fall(range(58 + 6 * before, 58 + 6 * after, 6)), 42, 30, 1 if HAS_HISTORY else 18)
        declaring, removing = snow_day(fall, f"with {after} short terms")
        assert declaring < 1.5 * alone + 0.5 and removing < 1

    put_deadlines_back()
    fill_terms(weeks_before_fall(range(30)), 731, 100, 300)
    declaring, removing = snow_day(fall, "with 30 long terms too")
    assert declaring < 1.5 * alone + 0.5 and removing < 1

    # Here the holiday first has to lose to their edits, and earn its turn.
    put_deadlines_back()
    with classes_at_work(fall, 60):
        snow_day(fall, "with 60 classes at work")


with running_server():
    summer_sessions()
