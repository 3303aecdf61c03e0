# Next Term's Course Copy

Teachers rebuild the same course every term. This HTTP service does that for them, by copying the
parts of a class that they choose into a new term. It adds the rubrics that those parts need, points
links at the new copies, and puts each deadline at the matching class meeting or in the matching
week. It then reports what didn't carry over.

A registrar sets up the accounts, terms and holidays. Students read their own courses and hand in
work, which their teachers grade. The data is kept in Postgres. NOTES.md has the rules that must
always hold, and the finer rules and limits.

## Running it
You need Stet, Postgres 14 or later, Python 3, OpenSSL and curl 7.82 or later. Paste these commands
into a shell in this folder. They build the server, start it on a development database that's made
for you, and wait until it's listening on 127.0.0.1:8080. If it doesn't start, server.log says why.

    stet build
    export REGISTRAR_TOKEN=$(openssl rand -hex 16)
    kit/bin/with-database tmp/main > server.log 2>&1 &
    server=$!
    curl -fs --retry 60 --retry-delay 1 --retry-all-errors -o /dev/null 127.0.0.1:8080/healthz

The registrar adds a teacher, two terms and a holiday:

    api() { curl -sS -X "$2" "127.0.0.1:8080$3" -H "Authorization: Bearer $1" --json "$4"; }
    get() { python3 -c "import json, sys; print(json.load(sys.stdin)['$1'])"; }
    R=$REGISTRAR_TOKEN

    ann=$(api $R POST /accounts '{"name": "Ann", "role": "teacher"}' | get id)
    T=$(api $R POST /accounts/$ann/token | get token)
    fall=$(api $R POST /terms '{"name": "Fall", "starts_on": "2026-08-31", "ends_on": "2026-12-11"}' | get id)
    spring=$(api $R POST /terms '{"name": "Spring", "starts_on": "2027-01-11", "ends_on": "2027-04-30"}' | get id)
    api $R PUT /terms/$spring/holidays/2027-01-18 '{"name": "Martin Luther King Day"}'

The teacher builds a fall course with one assignment, and copies its module into the spring:

    old=$(api $T POST /courses '{"title": "Biology", "term_id": '$fall', "meets_on": ["monday", "wednesday"]}' | get id)
    lab=$(api $T POST /courses/$old/rubrics '{"title": "Lab", "criteria": [{"description": "Method", "points": 5}]}' | get id)
    cells=$(api $T POST /courses/$old/modules '{"title": "Cells"}' | get id)
    onion=$(api $T POST /courses/$old/assignments '{"title": "Onion", "due_on": "2026-09-07",
      "module_id": "'$cells'", "rubric_id": "'$lab'", "body": "Read /courses/'$old'/modules/'$cells'"}' | get id)

    new=$(api $T POST /courses/$old/copies '{"term_id": '$spring', "modules": ["'$cells'"]}' | get id)
    api $T GET /courses/$new/outline | python3 -m json.tool
    api $T GET /courses/$new/copy-report | python3 -m json.tool

Onion was due at the fall's third meeting. The spring's second Monday is a holiday, so its third
meeting is on Wednesday, 2027-01-20. The report says that the Lab rubric was added, since Onion
needs it. Here are both replies, with their ids left out:

```json
{
  "modules": [{"id": "…", "title": "Cells"}],
  "prerequisites": [],
  "rubrics": [{"id": "…", "title": "Lab"}],
  "assignments": [
    {"id": "…", "title": "Onion", "module_id": "…", "rubric_id": "…",
     "due_on": "2027-01-20", "postponed_from": null}
  ]
}
{
  "added_rubrics": [{"rubric_id": "…", "title": "Lab"}],
  "dropped_prerequisites": [],
  "unplaced_deadlines": [],
  "moved_deadlines": [],
  "broken_links": []
}
```

When you've finished, `kill $server` stops the server and its database. To use a database that you
already have, set `DATABASE_URL` to a URL such as `postgres://user:password@localhost/courses`, and
run `tmp/main`. It makes its own tables. Set `HOST` or `PORT` to have it listen somewhere else.

## Copying
`POST /courses/:course/copies` takes a `term_id`, and lists of the `modules`, `assignments` and
`rubrics` to copy, with at least one piece among them. `title` and `meets_on` are the old course's
unless they're given. A module brings its assignments, and an assignment brings its rubric but not
its module.

Unless you copy by week, each deadline goes to the meeting with the same number, and holidays aren't
counted in either term. A deadline between two meetings goes with the one that follows it, so a
Saturday's and a Sunday's can end up on the same Monday. One after the last meeting doesn't fit.

A link is any mention of the course's id or one of its pieces', in a title, a body or a criterion.
It gets the copy's id, or the word `missing` if its target is left behind.

The reply has the new course's `id` and its `report`:

| List | Each entry |
|-|-|
| `dropped_prerequisites` | `module_id`, `title`, and the `required_title` of the module left behind |
| `unplaced_deadlines` | `assignment_id`, `title` and `was_due_on`. The copy has no deadline |
| `moved_deadlines` | `assignment_id`, `title`, `was_due_on` and `due_on`. It's empty without `by_week` |
| `broken_links` | `missing_title`, and the ids of the pieces that it's `linked_from` |
| `added_rubrics` | `rubric_id` and `title` of one that was needed but not chosen |

A deadline is unplaced if it doesn't fit, as when it has no matching meeting. Both lists of
deadlines are in the old outline's order.

A holiday that's declared late postpones that day's deadlines to the next meeting, or takes them
away if the class doesn't meet again. **Which day a copy goes from** then matters.
- By week, it goes from the day that you chose, which is the old outline's `postponed_from`, even if
  the holiday has been removed. That day is its `was_due_on` in either list. Once you set another
  day, it goes from that one.
- Without `by_week`, it goes from the `due_on` that the holiday left. One that the holiday took is
  unplaced, and its `was_due_on` is its `postponed_from`.

Either way, the old course keeps its deadlines, and the copy starts with no `postponed_from`.

A copy counts meetings and teaching weeks by the calendar as it is now. So a cancelled meeting
makes the later deadlines of a copy a meeting earlier. By week, only a week with no meeting left
does anything like that, and makes them a week earlier.

## If a copy fails
**Send each copy with an `Idempotency-Key` of its own.** A copy may have been saved, whole, after
any of these:

| Failure | As when |
|-|-|
| 500 | The database is lost after the copy is saved, and before its report is read back |
| 503 without `Retry-After` | The database is lost while it commits |
| 504, or any other 5xx but a 503 | Time runs out, or a proxy gives up |
| No reply, or one that breaks off | The server stops, or your connection is lost or times out |
| 409 `already_done`, with an `x-already-done` header | It was saved, and has since been deleted |
| Any other 4xx with an `x-partly-done` or `x-key-conflict` header | The key was used for a different request |

After the first four, **send the same request again with the same key,** within a day. You get 201
and just one new course, whether or not the first try was saved. If the repeat fails too, keep that
key. Its failure, even one with a `Retry-After`, doesn't say that the first try saved nothing.

After the last two, or if you sent no key, or a day has passed, **look in `GET /courses` before you
copy again.** If you had no reply, first give the copy its two minutes to finish.

A try that fails in any other way saves nothing. Copies are neither rationed nor queued, so a busy
server may answer 503 with a `Retry-After` header, above all to a large copy while others are
writing. The copy can then be sent again.

## Copying by week
By default, a deadline goes to the meeting with the same number, which suits work that's tied to
lessons. **Choose `by_week` if your course has a weekly rhythm,** such as a draft on Saturday and
its review on Sunday. Choose it too if the class will meet more or less often, or to start at a
later week. Each deadline then keeps its teaching week and its weekday, whether or not the class
meets that day. Teaching weeks run from Monday to Sunday, and one with no meeting isn't counted.

To go on with the example above, copy the course by week. Onion is due on the Monday of week 2,
which is a holiday in the spring. So the report's `moved_deadlines` lists it, with a `was_due_on` of
2026-09-07 and a `due_on` of 2027-01-20:

    new=$(api $T POST /courses/$old/copies '{"term_id": '$spring', "modules": ["'$cells'"], "by_week": {}}' | get id)
    api $T GET /courses/$new/copy-report | python3 -m json.tool

This copy starts a week further on, and meets on other days. Its outline has Onion due on the
Tuesday of week 1, which is 2027-01-12:

    new=$(api $T POST /courses/$old/copies '{"term_id": '$spring', "modules": ["'$cells'"],
      "meets_on": ["tuesday", "thursday"],
      "by_week": {"shift": -1, "weekdays": {"monday": "tuesday", "wednesday": "thursday"}}}' | get id)
    api $T GET /courses/$new/outline | python3 -m json.tool

- `shift`, from -200 to 200, is added to each week's number. With -8, week 9 becomes week 1.
- `weekdays` replaces the days that it names, once each, and `meets_on` replaces none. Several may
  become the same day, but if they'd go backward the copy gets 422 `days_out_of_order`. So to move
  Monday to Wednesday, move Tuesday too.

**Check the days in `moved_deadlines`.** A deadline in a week with no meeting counts as due on the
Monday of the next teaching week. One whose new day is a holiday, or before the term, waits for the
next meeting, and so does any that it would overtake. A deadline is unplaced if there's no such
meeting, if either course lacks its teaching week, or if its day is after the term.

Going back to the chosen day needs no entry, but it never swaps two deadlines. One that would land
before another that's now due earlier is held to that one's new day. If Wednesday's quiz was
postponed to Monday, and you then set a study guide for the Friday between, a copy of both holds the
quiz to the guide's day, and lists it as moved.

## Grading
**Send `submitted_at` with each grade,** exactly as the list of submissions gave it, with all of its
digits. If the student has replaced that work, the grade gets 409 `work_replaced`, and nothing
changes. Read the new work, and grade that. The same goes for correcting a grade. Without
`submitted_at`, a grade goes on whatever work is there, even if you haven't read it.

A grade that leaves out `feedback` keeps the feedback that's there. Text replaces it, `""` clears
it, and a null gets 400.

**To take a grade back,** send `DELETE` to its path. That removes the points and the feedback, and
leaves the work and its `submitted_at` as they are. The student can then replace the work. If
there's no such work, or it has no grade, the answer is 404.

## Routes
Send a bearer token, and JSON. A write that's repeated with the same `Idempotency-Key` header is
done once. A list with `items` and `next` takes `?after=` and `?limit=`. Below, `C` stands for
`/courses/:course`, members are its teacher and students, and `?` marks an optional field.

| Route | Who | Body |
|-|-|-|
| `GET /accounts`, `/terms`, `/terms/:id/holidays`, `/courses` | Anyone signed in | |
| `POST /accounts` | Registrar | `name`, `role` (`student`, `teacher` or `registrar`) |
| `POST /accounts/:id/token`, which ends the last token | Registrar | |
| `POST /terms`, `DELETE /terms/:id` | Registrar | `name`, `starts_on`, `ends_on` |
| `PUT`, `DELETE /terms/:id/holidays/:day` | Registrar | `name` |
| `POST /courses` | Any teacher | `title`, `term_id`, `meets_on` |
| `GET C`, `C/outline`, `C/modules/:id`, `C/rubrics/:id`, `C/assignments/:id` | Members | |
| `PATCH`, `DELETE C` | Its teacher | `title?`, `meets_on?` |
| `GET C/students`; `PUT`, `DELETE C/students/:student` | Its teacher | |
| `POST C/modules`; `PATCH`, `DELETE C/modules/:id` | Its teacher | `title`, `body?`, `position?` |
| `PUT`, `DELETE C/modules/:id/prerequisites/:required` | Its teacher | |
| `POST C/rubrics`; `PATCH`, `DELETE C/rubrics/:id` | Its teacher | `title`, `criteria` (`description`, `points`) |
| `POST C/assignments`; `PATCH`, `DELETE C/assignments/:id` | Its teacher | `title`, `body?`, `module_id?`, `rubric_id?`, `due_on?` |
| `PUT`, `GET C/assignments/:id/submission` | Its students | `body` |
| `GET C/assignments/:id/submissions`; `PUT`, `DELETE C/assignments/:id/grades/:student` | Its teacher | `points`, `feedback?`, `submitted_at?` |
| `POST C/copies`, `GET C/copy-report` | Its teacher | See above |
| `GET /healthz` | Anyone | |

## What's proved, and what isn't
This is how each promise in SPEC.md is kept. The proofs cover the code that works out a copy. That
the right rows are read for it, and that it's saved as it was sent, is only tested.

| Promise | How it's checked |
|-|-|
| A copy has what you chose, and the rubrics that it needs. | This is proved. |
| A shared rubric is copied exactly once. | This is proved. |
| Links lead to the new copies. | This is proved, except in a text where that would spell an old id. |
| A copy never points back into the old course. | This is proved of its texts, for the spellings of an id that the server reads. The database checks its modules and rubrics. |
| Each deadline goes to the matching meeting. | This is proved. |
| Deadlines keep their order. | This is proved, except of one that a late holiday has taken away. |
| No deadline lands on a holiday. | This is proved, and the database checks it on every write. |
| The report lists dropped prerequisites, and deadlines that don't fit. | This is proved. |
| A copy has no student's work or grades. | It's proved that copying never calls the two functions that give them out. |
| Students see only their own courses. | This is only tested. |

The rest of this page has the details, and the limits of each.

### Proved of a copy's deadlines
- A class meets on just its weekdays within the term, and never on a holiday. Its teaching weeks are
  just those with a meeting.
- Without `by_week`, each deadline goes to the matching meeting, or is unplaced if there's none. Two
  never swap, and only come to share a day if no meeting had separated them.
- By week, each deadline goes from the day that you chose, by the rules under "Copying by week". It
  lands in the teaching week and on the weekday that you asked for, or else the report lists it. It
  waits, is held or is unplaced only if those rules say so, and is never on a holiday or outside the
  term.
- By week, two deadlines that are now due on different days never swap. Two that now share a day
  keep the order of the days that you chose. One that a holiday took has no place in that order, so
  it may land before one that used to be due earlier.
- If a copied assignment has a deadline, or had one until a late holiday took it, then its copy has
  a deadline or is in the report. That a holiday records the day that was chosen, and that only the
  teacher clears it, is only tested.

### Proved of a copy's pieces and its report
- The copy has just the chosen pieces, their modules' assignments and the rubrics that those need.
  A rubric is copied once, and every assignment that shared it refers to that copy.
- Every module or rubric that a copied assignment or prerequisite refers to is in the copy, given
  that it was in the old course, which the database checks.
- No title, body or criterion of the copy has the id of the old course or of one of its pieces. Nor
  does the new course's title, or a title in the report. This is about an id's usual 36 characters,
  in capitals or not, any of which may be a percent-escape. The server reads no other spelling, and
  the proof doesn't cover one, such as an id with HTML entities or without its hyphens.
- Each piece keeps its position, its points and its texts. In a text, a link gets the id of its
  target's copy, or `missing`, and every other byte stays. The exception is a text in which that
  would happen to spell an old id. The old id is proved to be gone, but the rest is only tested.
- The report has just one entry for each deadline that's unplaced or moved, each prerequisite that's
  dropped and each rubric that's added, with the right ids, titles and days. It has one for each
  piece that's left behind and that a copied piece links to, with just the pieces that link to it.

### Proved of the requests
- **A copy** makes no course if the days as replaced go backward, or before its choice is checked.
  That check refuses just a choice that's empty, or has a piece that isn't the course's.
- It asks for one new course, for this teacher, in the term and on the days that were requested. It
  goes by week just if that was asked for. Each course's calendar is made from its own weekdays, and
  the dates and holidays that were read for its term.
- If it succeeds, it has sent the database the whole copy of what it loaded, and the report on that.
  Its only other write is the step that makes the new course. That this step changes nothing else,
  such as your old course, isn't proved.
- **A late holiday** postpones a deadline only to the next meeting, and no two swap. It takes one
  away only if that's on the holiday, and the class doesn't meet again. It moves none that's before
  the holiday, or at or after the next meeting. This is proved of the rule, given the course's
  calendar with that holiday in it. Finding the deadlines, using the right calendar for each course
  and saving the new days are only tested.
- **A grade** with a `submitted_at` is written only if that's the time that was just read for this
  student and assignment. That the right work is read and graded, that it can't be replaced in
  between, and that a matching grade is accepted, are only tested.

### Where the proofs stop
They're about calls that return, so they don't rule out a panic, which would fail the request and
save nothing. They can't see what a SQL statement does. So it's only tested that the right rows are
read, that the course and its rows are saved as sent and belong together, and that the reply shows
the saved report. It's also only tested that a valid copy is accepted, and that a copy and its
report keep the old outline's order. A copy's ids are hashes, and nothing proves that those differ.

### Checked by the compiler and the database
The compiler checks that no statement names the table of students' work, and that only the routes
for handing in and grading call the two functions that give it out. Nothing would stop a third from
being added to src/access.stet.

On every write, the database checks that no deadline is on a holiday or outside its term, and that
no prerequisites form a circle. No two pieces of a kind can share an id, and no assignment or
prerequisite can refer to another course's module or rubric. No update can change a student's work
without giving it a later `submitted_at`, or change both the work and its points or feedback.

### Only tested
`stet test --scripts` runs these tests. Most are in src/scenes, and the largest are in test/.
- The server agrees with a plain model on small generated courses, copied by meeting and by week,
  after late holidays, edits and changes of meeting days. A copy by week leaves the old outline
  alone.
- `by_week` is read correctly, and a report from before `moved_deadlines` still opens.
- A grade is saved on just the work that it names, even if the clock jumps, a grade is taken back or
  it races a replacement. Feedback changes only when it's sent or its grade is taken back.
- Callers see and change only what they may, on every route but the one for tokens, which has a test
  of its own.
- No reply to a student depends on a classmate's work or grade, or on a copy of their course. That
  covers the reads, and the writes that involve work or the course as a whole, for a student who has
  handed in work and one who hasn't.
- A copy is made whole and once, despite crashes, retries and a holiday that's declared meanwhile.
  One that was saved gets 201 or a failure that's listed under "If a copy fails", and never a 503
  with `Retry-After`.
- A holiday, a new term or a course's everyday requests read at most ten rows for each of their own,
  and 50,000 more, whatever the shapes of the generated terms beside them. slow/summer_sessions.py,
  which is run only on demand, times a holiday for 20,000 courses beside up to 150 other terms.
  Declaring it takes 2 to 4 seconds, and removing it 0.1. Both tests keep the database's statistics
  up to date.
- While another teacher is working, the largest course, of 40 MB, is copied the first time that it's
  sent, and a holiday postpones 50,000 deadlines. Each takes 3 to 7 seconds, and longer if it has to
  wait its turn. A small copy also succeeds after losing to other writes 19 times.
