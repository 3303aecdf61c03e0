# Reviews

## 2027-01-07, at 06b644b
**No bug found.** All of this was tried over HTTP, on the running server and Postgres:
- The ticket's six cases. Then 3,840 copies of 768 random courses, by meeting and by week, after late
  holidays, removed holidays, edits and changes of meeting days. Every deadline, both of the report's
  lists of deadlines and the outlines' order matched a separate model, written for this review.
- Odd text (NUL, control characters, half a surrogate pair, titles at the limit), odd and null fields,
  paging, one-day terms, and terms in the years 1, 1582, 1969 and 9999.
- Links in capitals, with percent-escapes, to deleted pieces, and in a copy of a copy.
- A student, another teacher, the registrar and a stranger on a teacher's routes, and one course's ids
  in another's path. Circles and bad deadlines written straight to the database were refused too.
- At once: 200 hand-ins, 40 copies with five new holidays, ten copies with one `Idempotency-Key`, and
  two prerequisites that make a circle. A second server was killed during a large copy, which was
  then sent to the first with the same key. Each time there was one whole copy.
- Sizes: a report with 483,600 broken links (5 s), a holiday in a term of 2,000 courses (2 s), one
  across 254 lists of meeting days (3 s), and a page of 100 of the largest submissions (under 1 s).

### For the owner to decide
Each of these was seen, and all but the last follow NOTES.md. The terms and cases are those of the
ticket "Leave last term's snow day behind" (c868f32). The course meets on Monday and Wednesday, and
the copy has `by_week` as `{}`, unless it says otherwise.

1. **Setting one postponed deadline back by hand keeps the others from going back.** This is NOTES.md's
   open question, by an easier road. After the holiday of the ticket's case 1, set Review back to its
   own Sunday, 2026-11-08. The copy has Review, Quiz and Draft all on 2027-04-04, in that order, and
   lists the last two as moved. The ticket alone would give Quiz 2027-03-31 and Draft 2027-04-03,
   which is the order that the teacher chose. Should "keep their order" mean the chosen days' order?
2. **In a class that meets once a week, a snow day still reaches the copy, mostly unreported.** It
   meets on Wednesday, with quizzes on 2026-11-04, 11-11 and 11-18, which copy to 2027-03-31, 04-07 and
   04-14. Once 2026-11-04 is a holiday, they copy to 03-29, 03-31 and 04-07. Only the first is in the
   report. The ticket asks for this count of weeks. Should the report list the later ones too?
3. **Changing the old course's meeting days moves the deadlines of later copies, unreported.** Without
   `by_week`, a quiz on 2026-11-04 copies to 2027-04-07. Change the old course to Monday only, and copy
   it to Monday and Wednesday: the quiz is on 2027-03-01. Should past meetings keep their numbers?
4. **Sending the day that's already there succeeds, and does nothing.** A quiz is postponed from
   2026-11-04 to 11-09. The teacher wants Monday from now on, and sends `due_on` 2026-11-09 (204). The
   copy has it on Wednesday, 2027-03-31. Likewise, a null `due_on` for a final that a holiday took from
   2026-12-09 gets 204, and the copy has it due on 2027-04-28. Neither is in the report. Should a
   `due_on` that's sent always count as chosen?
5. **A holiday that's entered by mistake can't be undone.** Declare 2026-12-09 and remove it again. A
   final that was due that day still has no deadline, and the registrar is told of no change. Each
   teacher has to notice, and set it again. Should removing a holiday put its deadlines back?
6. **Some dead links aren't reported.** A link to a module that was deleted before the copy gets the
   new course's id and the old module's. A `missing` link stays so in a copy of that copy. Neither is
   in `broken_links`. Should they be?
7. **Correcting a grade's points erases its feedback.** After `{"points": 5, "feedback": "long"}`,
   `{"points": 6}` leaves the feedback empty. That's fair for a `PUT`, but neither README.md nor
   NOTES.md says so. Should feedback that's left out be kept?

Also seen, and already decided by the owner: an id with HTML's or Markdown's escapes is copied as it
is, and without `by_week` a cancelled meeting makes the later deadlines a meeting earlier.
