# Notes

## Open questions
SPEC.md is a short brief, so these were decided here. The owner may want them otherwise.

- **Which meeting "matches"?** The one with the same number. A deadline at the old course's 7th
  meeting goes to the new course's 7th, and holidays aren't counted in either term.
- **What about a deadline between two meetings?** It goes with the meeting that follows it. So a
  Saturday and a Sunday deadline can end up on the same Monday. They never swap.
- **What happens to a deadline that doesn't fit?** The assignment is copied with no deadline, and is
  in the report. That includes a deadline after the old course's last meeting.
- **What if a holiday is declared after deadlines were set on it?** The registrar isn't refused.
  The deadlines are postponed to each course's next meeting.
- **What happens to a link whose target isn't copied?** It's broken on purpose and reported. The
  target isn't pulled in, even if it's a rubric, since only an assignment's own rubric is needed.

## Rules that must always hold
1. My copy never points back into the old course.
2. My copy never contains a student's work or grades.
3. Every rubric that my copied assignments need is there, exactly once, however many share it.
4. My deadlines keep their order, and each is at the matching class meeting.
5. No deadline is ever on a holiday.
6. Nothing is dropped without my being told: the report lists each prerequisite that was dropped,
   and each deadline that no longer fits.
7. As a student I see only my own courses, and no other student sees my work or grades.
