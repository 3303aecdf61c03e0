# Notes

## Rules that must always hold
1. My copy never points back into the old course.
2. My copy never contains a student's work or grades.
3. Every rubric that my copied assignments need is there, exactly once, however many share it.
4. My deadlines keep their order, and each is at the matching class meeting. In a copy by week, each
   is instead in the teaching week and on the weekday that I asked for, or the report lists it.
5. No deadline is ever on a holiday, and the database refuses one.
6. Nothing is dropped without my being told: the report lists each prerequisite that was dropped,
   and each deadline that no longer fits. Every deadline that I set and haven't removed is either in
   my copy or in its report, if I copied its assignment.
7. As a student I see only my own courses, and no other student sees my work or grades.
8. My copy keeps the titles, bodies, positions and points of what I chose. Only its links change.
9. No deadline is outside its term, and no prerequisites form a circle. The database refuses both.
10. A grade that names the work that I read is never saved on other work, even after a grade has
been
    taken back.
11. My feedback changes only when I send other feedback or take the grade back, and neither changes
    a student's work.

## Other rules
These are the ones that neither SPEC.md nor README.md gives.

### Terms and deadlines
- A term's dates can't be changed. A holiday belongs to one term, and is inside it.
- A deadline is a day, with no time. A teacher may put it on any day of the term but a holiday.
- A late holiday isn't refused. Any deadline that a postponed one would overtake is postponed with
  it.
- Removing a holiday or changing a course's meeting days moves no deadline, since students may have
  been told the new day. Nor does it give back one that a holiday took.
- Sending the `due_on` that an assignment already has, even a null, leaves its `postponed_from`. So
  to choose the day to which it was postponed, or to be rid of one that was taken, first set
  another.

### Copies
- A copy always makes a new course, for the same teacher and with no students. It may be in any
  term, even the same one.
- A copy's assignments are listed by deadline, and then in the old outline's order. So a taken one
  that's placed is no longer last.
- A report is as it was when the copy was made. It has no entry for a deadline just because the old
  course's holidays or meeting days had changed.
- By week, only a deadline that's copied and fits can make another wait, or hold it. One that's held
  by several goes to the latest of their days. One that a holiday took is never held, and holds
  none.
- By week, a deadline in a week with no meeting is replaced as a Monday is. It's listed as moved
  even if it ends up on its own weekday.
- In `by_week`, a null `shift`, `weekdays` or day gets 400.

### Links and prerequisites
- A link never pulls its target into a copy, even if that's a rubric.
- A broken link isn't reported if it's in the course's own title, or was already dead in the old
  course, even as `missing`.
- The id of another course or of a deleted piece is copied as it is, and so is an id in a spelling
  that the server doesn't read.
- A link's new id is written plainly. If a new id and the digits beside it happen to spell an old
  id, that becomes `missing` too, and isn't reported.
- A prerequisite is shown to students, and locks nothing. It's removed with either of its modules.
  When a copy drops one, the module doesn't inherit the prerequisites of the one that's left behind.

### People and work
- A course has one teacher. To anyone but them and its students, the registrar included, it's a 404.
  But a registrar hands out every token, so has to be trusted with every account.
- Any teacher can list the school's students, and enroll any of them.
- Work may be handed in late, and replaced whenever it has no grade. It stays if the student is
  unenrolled, and its grade can still be given or taken back.
- Work that's replaced gets a later `submitted_at` even if its text is the same, or the clock has
  been set back. Times are compared to the microsecond.

### Limits
- These can't be deleted (409): a term with courses, a module or a rubric that an assignment uses,
  and an assignment or a course that has students' work.
- A term lasts up to 731 days. A teacher has up to 1,000 courses, and a course 200 modules, 200
  rubrics and 1,000 assignments. A title has 1 to 200 characters, a body up to 30,000 bytes, and a
  rubric up to 40 criteria of 1,000 bytes. Points are whole numbers from 0 to 1,000,000.
- A large copy or a late holiday may hold up everyone else's writes, for up to 15 seconds, and may
  wait about a minute for its own turn. If it still can't be done, it gets a 503, and saves nothing.
  Reads don't wait for that turn, but any request on a large copy's core may wait a few seconds.
- The time that a holiday takes depends on its own term, however many others are on file. Removing
  one from a term of 20,000 courses takes under a second.
