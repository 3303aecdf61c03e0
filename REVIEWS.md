# Reviews

## 2027-01-07, at 06b644b
**No bug found.** All of this was tried over HTTP, on the running server and Postgres:
- The ticket's six cases. Then 3,840 copies of 768 random courses, by meeting and by week, after late
  holidays, removed holidays, edits and changes of meeting days. Every deadline, both of the report's
  lists of deadlines and the outlines' order matched a separate model, written for this review.
- Odd text (NUL, control characters, half a surrogate pair, titles at the limit), odd and null fields,
  paging, one-day terms, and terms in the years 1, 1582, 1969 and 9999.
- Links in capitals, with percent-escapes, to deleted pieces, and in a copy of a copy.
- A student, another teacher, the registrar and a stranger on a teacher's routes, and one course's ids
  in another's path. Circles and bad deadlines written straight to the database were refused too.
- At once: 200 hand-ins, 40 copies with five new holidays, ten copies with one `Idempotency-Key`, and
  two prerequisites that make a circle. A second server was killed during a large copy, which was
  then sent to the first with the same key. Each time there was one whole copy.
- Sizes: a report with 483,600 broken links (5 s), a holiday in a term of 2,000 courses (2 s), one
  across 254 lists of meeting days (3 s), and a page of 100 of the largest submissions (under 1 s).

### For the owner to decide
Each of these was seen, and all but the last follow NOTES.md. The terms and cases are those of the
ticket "Leave last term's snow day behind" (c868f32). The course meets on Monday and Wednesday, and
the copy has `by_week` as `{}`, unless it says otherwise.

1. **Setting one postponed deadline back by hand keeps the others from going back.** This is NOTES.md's
   open question, by an easier road. After the holiday of the ticket's case 1, set Review back to its
   own Sunday, 2026-11-08. The copy has Review, Quiz and Draft all on 2027-04-04, in that order, and
   lists the last two as moved. The ticket alone would give Quiz 2027-03-31 and Draft 2027-04-03,
   which is the order that the teacher chose. Should "keep their order" mean the chosen days' order?
2. **In a class that meets once a week, a snow day still reaches the copy, mostly unreported.** It
   meets on Wednesday, with quizzes on 2026-11-04, 11-11 and 11-18, which copy to 2027-03-31, 04-07 and
   04-14. Once 2026-11-04 is a holiday, they copy to 03-29, 03-31 and 04-07. Only the first is in the
   report. The ticket asks for this count of weeks. Should the report list the later ones too?
3. **Changing the old course's meeting days moves the deadlines of later copies, unreported.** Without
   `by_week`, a quiz on 2026-11-04 copies to 2027-04-07. Change the old course to Monday only, and copy
   it to Monday and Wednesday: the quiz is on 2027-03-01. Should past meetings keep their numbers?
4. **Sending the day that's already there succeeds, and does nothing.** A quiz is postponed from
   2026-11-04 to 11-09. The teacher wants Monday from now on, and sends `due_on` 2026-11-09 (204). The
   copy has it on Wednesday, 2027-03-31. Likewise, a null `due_on` for a final that a holiday took from
   2026-12-09 gets 204, and the copy has it due on 2027-04-28. Neither is in the report. Should a
   `due_on` that's sent always count as chosen?
5. **A holiday that's entered by mistake can't be undone.** Declare 2026-12-09 and remove it again. A
   final that was due that day still has no deadline, and the registrar is told of no change. Each
   teacher has to notice, and set it again. Should removing a holiday put its deadlines back?
6. **Some dead links aren't reported.** A link to a module that was deleted before the copy gets the
   new course's id and the old module's. A `missing` link stays so in a copy of that copy. Neither is
   in `broken_links`. Should they be?
7. **Correcting a grade's points erases its feedback.** After `{"points": 5, "feedback": "long"}`,
   `{"points": 6}` leaves the feedback empty. That's fair for a `PUT`, but neither README.md nor
   NOTES.md says so. Should feedback that's left out be kept?

Also seen, and already decided by the owner: an id with HTML's or Markdown's escapes is copied as it
is, and without `by_week` a cancelled meeting makes the later deadlines a meeting earlier.

## 2027-01-07, a second look, at c60b7c7
**One bug found,** which needs a large school. It was seen over HTTP, on Postgres 15 and four cores.

### Bug: with some short terms on file, a holiday in a large term stalls the school, or fails
**Input.** Start on an empty database, and add all of this through the API:
1. A term from 2026-08-31 to 2026-12-11, with 20,000 courses that meet on Monday, Wednesday and
   Friday. Each has 45 assignments, one for each meeting. (Have 40 teachers each make one course, and
   copy it into the same term 499 times, which takes about five minutes.)
2. 30 earlier terms of six weeks, such as summer sessions, each with 30 courses of 18 assignments.
3. Run `analyze` in Postgres, as autovacuum would. Then, as the registrar, send
   `PUT /terms/1/holidays/2026-10-07` with `{"name": "Snow"}`, and `DELETE` the same path.

**The right answer.** Declaring it should take seconds, whatever other terms there are, and removing
it should be quick, since that moves no deadline. NOTES.md says that a late holiday holds up others'
writes for up to 15 seconds, and that reads don't wait for its turn.

**What it did.** Declaring it took 29 s, and removing it 25 s. Then 60 other callers each sent about
one request a second, in courses of their own in that term. Their hand-ins and edits waited up to
28 s, during a removal too. Reading an outline waited up to 13 s during a declaration, and 26 s during
a removal.

A school with more history gets failures. The last four rows below are one database, whose large terms
were filled by SQL. It also has two earlier terms of 5,000 courses. Each course of a large term has 60
deadlines, on Mondays, Wednesdays, Fridays and Sundays, and one of eight lists of meeting days. Each
short term has 30 courses, with one deadline apiece. Nobody else was calling:

| Courses in the term | Short terms | Declaring a Wednesday | Removing it |
|-|-|-|-|
| 10,000, as in the input | 0 | 1.3 s | 0.03 s |
| 10,000, as in the input | 30 | 7 s | 6 s |
| 20,000, as in the input | 30 | 29 s | 25 s |
| 20,000 | 0 | 7 s | 0.1 s |
| 20,000 | 10 | 8 s | 0.1 s |
| 20,000 | 20 | 70 s | 503 after 31 s, and the holiday stays |
| 20,000 | 90 | 110 s | 503 after 31 s, and the holiday stays |

With 120 short terms and the 60 callers, declaring it got 503 after 121 s, and wasn't saved. In those
two minutes, 25 hand-ins and 37 edits got 503, and 24 reads of an outline got 504.

### Also tried, with nothing wrong
- Ordinary requests and copies among 25,000 courses and 1.5 million assignments, each under 0.1 s.
- Nine races, 150 times each: a holiday against a new deadline, an edit and two other holidays; a
  hand-in against a grade, a deletion and itself; a copy against its term's deletion; two edits of one
  assignment; and a module's deletion against its first use.
- A database made by the build at b935b32, then opened by this one. Its outline, work, report and
  `Idempotency-Key` all carried over, and a copy by week went from its postponed days.
- 300 copies while the database's connections were cut every 0.15 s. Each was made whole and once.
- Every `PATCH` with partial, null, repeated and misspelt fields, a grade's time in other zones and
  precisions, and other spellings of an id in a path, none of which the server follows.
- A key that's sent again after its copy is deleted, its student is unenrolled or their work is replaced.
- The order of 200 modules and 1,000 assignments with many ties, through a copy of a copy of a copy.

### For the owner to decide
1. **A grade can't be taken back.** Grade a student's draft by mistake, and their next hand-in gets 409
   `already_graded`. A null `points` gets 400, and no route removes a grade, so they can never hand in
   again. Should a teacher be able to reopen work?
2. **Deleting a module drops the prerequisites on it, unannounced.** If B requires A, deleting A gets
   204, and B then requires nothing. A module that an assignment uses is refused instead. Should a
   required one be, too?
3. **A copy that has been saved can get a 500.** One of the 300 above did, when its connection was cut
   after the commit. Sending it again with its key was safe. But README.md names only a 503 without
   `Retry-After` as a failure that may have been done. Should it name the 500 too?
