#!/usr/bin/env python3
"""Whatever other terms are on file, the work of a request is in proportion to its own term or course.

Other terms change the plans that Postgres picks. This adds terms of many shapes, and counts the rows
and index entries that the requests then read, which doesn't depend on the machine's speed."""
import contextlib
import datetime
import os
import random
import time

from school import REGISTRAR, add_course, add_person, add_teacher, call, fill_terms, running_server, skip_without_psql, sql

SEED = int(os.environ.get("SEED", 5))
FALL = datetime.date(2026, 8, 31)
COURSES, DEADLINES = 3_000, 18

# A request may read this many rows for each of its own. It may also scan a small table a few times,
# which is what Postgres prefers.
READS_PER_ROW, READS_OF_SMALL_TABLES = 10, 50_000


def rows_read():
    # A connection reports its counts as it ends.
    while sql("select 1 from pg_stat_activity where datname = current_database() and backend_type = 'client backend' and pid <> pg_backend_pid()"):
        time.sleep(0.02)
    return int(sql("""
        select (select sum(seq_tup_read) from pg_stat_user_tables) + (select sum(idx_tup_read) from pg_stat_user_indexes)
        """)[0])


@contextlib.contextmanager
def work_for(what, own_rows):
    before = rows_read()
    with running_server():
        yield
    read = rows_read() - before
    print(f"  {what}: {read:,} rows", flush=True)
    assert 0 < read <= READS_PER_ROW * own_rows + READS_OF_SMALL_TABLES, f"{what} read {read:,} rows, and has {own_rows:,}"


def snow_day(term, courses, day):
    path = f"/terms/{term}/holidays/{day}"
    with work_for(f"declaring a holiday for {courses} courses", courses * DEADLINES):
        call(REGISTRAR, "PUT", path, {"name": "Snow"})
    with work_for("removing it", courses * DEADLINES):
        call(REGISTRAR, "DELETE", path)


def add_a_term_by_mistake():
    with work_for("adding and deleting a term", 10):
        term = call(REGISTRAR, "POST", "/terms", {"name": "Fall", "starts_on": str(FALL), "ends_on": "2026-12-11"})["id"]
        call(REGISTRAR, "PUT", f"/terms/{term}/holidays/{FALL}", {"name": "Snow"})
        call(REGISTRAR, "DELETE", f"/terms/{term}")


def teach_a_course(term):
    ann, (sam_id, sam) = add_teacher("Ann"), add_person("Sam", "student")
    course = add_course(ann, term, "Art", ["monday"])
    call(ann, "PUT", f"{course}/students/{sam_id}")
    module = call(ann, "POST", f"{course}/modules", {"title": "Color"})["id"]
    essay = f"{course}/assignments/" + call(ann, "POST", f"{course}/assignments", {"title": "Essay", "module_id": module})["id"]
    call(ann, "PATCH", essay, {"due_on": str(FALL)})
    call(sam, "GET", f"{course}/outline")
    call(sam, "PUT", f"{essay}/submission", {"body": "Draft"})
    call(ann, "PUT", f"{essay}/grades/{sam_id}", {"points": 5})
    copy = call(ann, "POST", f"{course}/copies", {"term_id": term, "modules": [module]})["id"]
    call(ann, "DELETE", f"/courses/{copy}")


def other_terms():
    with running_server():
        pass  # It makes the tables.
    large = fill_terms([FALL], 42, COURSES, DEADLINES)
    add_a_term_by_mistake()
    small = fill_terms([FALL], 42, 10, DEADLINES)

    # Each round adds more terms than the last. They're before the fall, after it or at the same time.
    draw = random.Random(SEED)
    for week, count in enumerate([1, 10, 30, 90, 300]):
        starts = [FALL + datetime.timedelta(weeks=draw.randint(-weeks, weeks)) for weeks in draw.choices([3, 500], k=count)]
        shape = {
            "days": draw.choice([7, 42, 731]),
            "courses": draw.choice([1, 300 // count, 900 // count]),
            "deadlines": draw.choice([1, 18, 100]),
            "holidays": draw.choice([0, 2, 20]),
        }
        print(f"{count} more terms, with {shape}")
        fill_terms(starts, **shape)

        wednesday = FALL + datetime.timedelta(weeks=week, days=2)
        snow_day(large, COURSES, wednesday)
        snow_day(small, 10, wednesday)
        add_a_term_by_mistake()
        with work_for("teaching a course", 10):
            teach_a_course(large)


skip_without_psql()
other_terms()
