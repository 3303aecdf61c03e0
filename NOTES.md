# Notes

## Open questions
None.

## Rules that must always hold
1. My copy never points back into the old course.
2. My copy never contains a student's work or grades.
3. Every rubric that my copied assignments need is there, exactly once, however many share it.
4. My deadlines keep their order, and each is at the matching class meeting. In a copy by week, each
   is instead in the teaching week and on the weekday that I asked for, or the report lists it.
5. No deadline is ever on a holiday, and the database refuses one.
6. Nothing is dropped without my being told: the report lists each prerequisite that was dropped,
   and each deadline that no longer fits. Every deadline that I set and haven't removed is either in
   my copy or in its report, if I copied its assignment.
7. As a student I see only my own courses, and no other student sees my work or grades.
8. My copy keeps the titles, bodies, positions and points of what I chose. Only its links change.
9. No deadline is outside its term, and no prerequisites form a circle. The database refuses both.
10. A grade that names the work that I read is never saved on other work, even after a grade has been
    taken back.
11. My feedback changes only when I send other feedback or take the grade back, and neither changes
    a student's work.

## Other rules
- A deadline is a day, with no time. A teacher may put it on any day of the term but a holiday.
- A holiday belongs to one term, and is inside it. A term's dates can't be changed.
- A late holiday isn't refused. It postpones its deadlines to the course's next meeting, along with
  any that they would overtake. If the class doesn't meet again, they're left with no deadline. The
  outline shows the old day as `postponed_from`, until the teacher sets another.
- Sending the `due_on` that an assignment already has doesn't set another day. So to make the day
  to which it was postponed the chosen one, set a different day and then that one.
- A deadline that a holiday took is in the report of each copy without `by_week` until the teacher
  sets another day, even if the holiday is removed or the meeting days change. Sending a null
  `due_on` for it changes nothing, so to be rid of it, set a day and then remove that.
- Removing a holiday moves no deadline, since students may have been told the new day. Nor does
  changing a course's meeting days.
- A copy counts meetings and teaching weeks by the calendar and the meeting days as they are at that
  moment. Its report has no entry for a deadline just because those have changed.
- Without `by_week`, a deadline goes to the matching meeting, which is the one with the same number.
  One at the old course's 7th goes to the new course's 7th, and holidays aren't counted in either
  term. One between two meetings goes with the one that follows it, so a Saturday and a Sunday
  deadline can end up on the same Monday. One after the old course's last meeting doesn't fit.
- With `by_week`, a deadline goes from the day that the teacher chose, which is its `postponed_from`
  if it has one. That holds if it was postponed twice or taken, and if the holiday has been removed.
  That day is its `was_due_on` in either of the report's lists.
- By week, a deadline in teaching week N goes to teaching week N + `shift`, on its weekday or
  that day's replacement. A teaching week is a Monday to Sunday in which the course meets. A
  deadline in any other week counts as due on the Monday of the next teaching week, and is replaced
  as a Monday is. It doesn't fit if either course lacks the week, or its day is after the term.
- If that day is a holiday or before the term, the deadline waits for the next meeting, along with
  any copied deadline that it would overtake. If the class doesn't meet again, it doesn't fit, and
  overtakes nothing. A deadline that isn't copied never moves another.
- Deadlines keep the order of the days on which they're now due, and not of those that were chosen.
  So one that's held stays held.
- By week, a postponed deadline that would land before a copied one that's now due earlier is held
  to that one's new day, or the latest of several. One that doesn't fit holds none. One that a
  holiday took isn't due before or after any other, so it's never held, and holds none.
- `moved_deadlines` has each placed deadline that waited, was held, or was chosen in a week with no
  meeting. The last kind is listed even if it ends up on its own weekday. Going back to the chosen
  day needs no entry.
- `weekdays` may not make the days go backward (422). A null `shift`, `weekdays` or day gets 400.
- If a deadline doesn't fit, the assignment is copied with none, and is in the report.
- A copy always makes a new course, for the same teacher and with no students. It may be in any
  term, even the same one. At least one piece has to be chosen.
- A copy lists its pieces in the old outline's order, even if their deadlines now share a day. But
  its assignments are listed by deadline first, so a taken one that's placed is no longer last.
- A prerequisite is between two modules of one course. It's shown to students, and locks nothing.
- Deleting a module removes the prerequisites that name it.
- A prerequisite is reported as dropped if its module is copied and the one that it requires isn't.
  It isn't passed on to that module's own prerequisites.
- A link whose target isn't copied is broken on purpose, and reported unless it's in the course's own
  title. The target isn't pulled in, even if it's a rubric.
- Links to other courses are copied as they are. So is the id of a piece that was already deleted.
  A link that was already dead in the old course, even as `missing`, isn't reported.
- Only the spellings of an id that this server follows are links: its 36-character form, in capitals
  or not, with or without percent-escapes. Any other, such as one without hyphens, is copied as it is.
- A link's new id is written plainly. If a new id and the digits beside it happen to spell an old id,
  that becomes `missing` too, and isn't reported.
- A large copy or a late holiday may hold up everyone else's writes, for up to 15 seconds, and may
  wait about a minute for its own turn. If it still can't be done, it gets a 503, and saves nothing.
- Reads don't wait for such a turn. But while a large copy computes, any request on the same core
  may wait a few seconds.
- The time that a holiday takes depends on its own term, however many others are on file. Removing
  one from a term of 20,000 courses takes under a second.
- A report is as it was when the copy was made, and only the teacher sees it.
- A course has one teacher. To anyone but them and its students, the registrar included, it's a 404.
  But a registrar hands out every token, so has to be trusted with every account.
- Any teacher can list the school's students, and enroll any of them.
- Work may be handed in late, and replaced whenever it has no grade. It stays if the student is
  unenrolled, and its grade can still be given or taken back.
- Replacing work always gives it a later `submitted_at`, even if its text is the same or the clock
  has been set back. Times are compared to the microsecond.
- These can't be deleted (409): a term with courses, a module or a rubric that an assignment uses,
  and an assignment or a course that has students' work.
- A term lasts up to 731 days. A teacher has up to 1,000 courses, and a course 200 modules, 200
  rubrics and 1,000 assignments. A title has up to 200 characters, a body 30,000 bytes, and a rubric
  40 criteria of 1,000 bytes. Points are whole numbers from 0 to 1,000,000.
