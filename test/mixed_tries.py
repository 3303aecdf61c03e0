#!/usr/bin/env python3
"""A copy gets its turn alone even if its tries lose early and late, in alternation, for a long time.

A large copy's do that by chance. Here a trigger makes a small copy's do it every time."""
import datetime

from school import add_course, add_teacher, add_term, call, colleague_at_work, running_server, skip_without_psql, sql, timed

# Seconds. Each is long enough to lose to an edit, and neither counts toward a turn (src/long_writes.stet).
EARLY, LATE = 0.15, 1.2
TRIES = [EARLY] * 3 + [LATE, EARLY] * 8


def slow_down_tries():
    sql(f"""
        create sequence tries;
        create function slow_down() returns trigger language plpgsql as $$ begin
          perform pg_sleep(coalesce((array{TRIES})[nextval('tries')], {EARLY}));
          return new;
        end $$;
        create trigger slow_down before insert on course for each row execute function slow_down()
        """)


def mixed_tries():
    ann = add_teacher("Ann")
    term, days = add_term(datetime.date(2031, 1, 1))
    course = add_course(ann, term, "Drill")
    drill = call(ann, "POST", f"{course}/assignments", {"title": "Drill", "due_on": days[0]})["id"]

    with colleague_at_work(term, days[-2:]):
        slow_down_tries()
        timed("copying", ann, "POST", f"{course}/copies", {"term_id": term, "assignments": [drill]})
    assert len(call(ann, "GET", "/courses")["items"]) == 2


skip_without_psql()
with running_server():
    mixed_tries()
