# Notes

## Open questions
SPEC.md is a short brief, so these were decided here. The owner may want them otherwise.

- **Which meeting "matches"?** The one with the same number. A deadline at the old course's 7th
  meeting goes to the new course's 7th, and holidays aren't counted in either term.
- **What about a deadline between two meetings?** It goes with the meeting that follows it. So a
  Saturday and a Sunday deadline can end up on the same Monday. They never swap.
- **What happens to a deadline that doesn't fit?** The assignment is copied with no deadline, and is
  in the report. That includes a deadline after the old course's last meeting.
- **What if a holiday is declared after deadlines were set on it?** The registrar isn't refused.
  The deadlines are postponed to each course's next meeting.
- **What happens to a link whose target isn't copied?** It's broken on purpose and reported. The
  target isn't pulled in, even if it's a rubric, since only an assignment's own rubric is needed.
- **Should a broken link in the course's own title be reported?** It isn't, since the report names
  the pieces that a link is in. It could name the course too.
- **Which spellings of an id are links?** Those that this server would follow. An id without its
  hyphens, escaped twice, or with HTML's or Markdown's escapes is copied as it is. If a client turns
  such a text into a working link, it leads to the old course, so those would have to be added.
- **Should a copy go by the deadlines as planned, or as a late holiday left them?** As they were
  left. So a snow day makes the later deadlines of every copy a meeting earlier.
- **Should copies be rationed?** They aren't. One small request can store 40 MB, so a teacher can
  store 40 GB, and hold up the school's writes for a fifth of the time. With a few hundred thousand
  deadlines on one day, they could keep it from being declared a holiday. A quota of bytes or a rate
  limit would stop that, but needs the owner's numbers.
- **Should large copies be queued?** They aren't, so that the reply can have the report. If twenty
  copies of 30 MB are asked for at once while deadlines are being edited, about half get a 503 and
  have to be sent again. A queue would finish them all, but teachers would come back for the report.

## Rules that must always hold
1. My copy never points back into the old course.
2. My copy never contains a student's work or grades.
3. Every rubric that my copied assignments need is there, exactly once, however many share it.
4. My deadlines keep their order, and each is at the matching class meeting.
5. No deadline is ever on a holiday.
6. Nothing is dropped without my being told: the report lists each prerequisite that was dropped,
   and each deadline that no longer fits. Every deadline that I set and haven't removed is either in
   my copy or in its report, if I copied its assignment.
7. As a student I see only my own courses, and no other student sees my work or grades.
8. My copy keeps the titles, bodies, positions and points of what I chose. Only its links change.
9. No deadline is outside its term, and no prerequisites form a circle.
10. A grade that names the work that I read is never saved on other work.

## Other rules
- A deadline is a day, with no time. A teacher may put it on any day of the term but a holiday.
- A holiday belongs to one term, and is inside it. A term's dates can't be changed.
- A late holiday postpones its deadlines to the course's next meeting, along with any that they
  would overtake. If the class doesn't meet again, they're left with no deadline. The outline shows
  the old day as `postponed_from`, until the teacher sets another.
- A deadline that a holiday took is in the report of each copy until the teacher sets another day,
  even if the holiday is removed or the meeting days change. Sending a null `due_on` for it changes
  nothing, so to be rid of it, set a day and then remove that.
- Removing a holiday, or changing a course's meeting days, moves no deadline. A copy counts meetings
  by the calendar as it is at that moment.
- A copy always makes a new course, for the same teacher and with no students. It may be in any
  term, even the same one. At least one piece has to be chosen.
- A copy lists its pieces in the old outline's order, even if their deadlines now share a day.
- A prerequisite is between two modules of one course. It's shown to students, and locks nothing.
- A prerequisite is reported as dropped if its module is copied and the one that it requires isn't.
  It isn't passed on to that module's own prerequisites.
- Links to other courses are copied as they are. So is the id of a piece that was already deleted,
  and that isn't reported.
- An id is recognized in its 36-character form, in capitals or not, with or without percent-escapes.
  Its copy's id is written plainly. If a new id and the digits beside it happen to spell an old id,
  that becomes `missing` too, and isn't reported.
- A large copy or a late holiday may hold up everyone else's writes, for up to 15 seconds, and may
  wait about a minute for its own turn. If it still can't be done, it gets a 503, and saves nothing.
- Reads don't wait for such a turn. But while a large copy computes, any request on the same core
  may wait a few seconds.
- A report is as it was when the copy was made, and only the teacher sees it.
- A course has one teacher. To anyone but them and its students, the registrar included, it's a 404.
  But a registrar hands out every token, so has to be trusted with every account.
- Any teacher can list the school's students, and enroll any of them.
- Work may be handed in late, and replaced until it's graded. It stays if the student is unenrolled.
- Replacing work always gives it a later `submitted_at`, even if its text is the same or the clock
  has been set back. Times are compared to the microsecond.
- These can't be deleted (409): a term with courses, a module or a rubric that an assignment uses,
  and an assignment or a course that has students' work.
- A term lasts up to 731 days. A teacher has up to 1,000 courses, and a course 200 modules, 200
  rubrics and 1,000 assignments. A title has up to 200 characters, a body 30,000 bytes, and a rubric
  40 criteria of 1,000 bytes. Points are whole numbers from 0 to 1,000,000.
