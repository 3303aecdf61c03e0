// Keeps deadlines in step with the terms and holidays that the registrar has set.
import error
import sql { Row }
import time { Date }
import uuid { Uuid }
import server/db { Tx }
import server/row
import ./access { Course, Registrar, Term }
import ./calendar { Calendar, Weekday }

fn term_of(edit tx: Tx, course: Course) -> Term {
  row.required(tx.find<Term>(access.terms(), course.term_id))
}

fn holidays_of(edit tx: Tx, term: Term) -> List<Date> {
  tx.all<Date>("select day from {access.holidays(term.id)}")
}

pub fn calendar_of(edit tx: Tx, course: Course) -> Calendar {
  // It's made from this course's weekdays, and from the dates and holidays of its own term.
  claim if succeeds {
    any term_of(_, asked) returned term {
      asked == course and any holidays_of(_, of_term) returned holidays {
        of_term == term
          and result == Calendar(term.starts_on, term.ends_on, course.meets_on, holidays)
      }
    }
  }

  term = term_of(edit tx, course)
  Calendar(term.starts_on, term.ends_on, course.meets_on, holidays_of(edit tx, term))
}

// A teacher may choose any day of the term that isn't a holiday, whether or not the class meets.
pub fn check_day(edit tx: Tx, course: Course, day: Date) {
  term = term_of(edit tx, course)
  term.check_includes(day)
  if holidays_of(edit tx, term).has(day) {
    fail error.new(422, "That day is a holiday.", code: "holiday")
  }
}

data Pattern is Row { meets_on: List<Weekday>, course_ids: List<Uuid> }
data DueTogether is Row { due_on: Date, ids: List<Uuid> }

// Moves deadlines off a holiday that has just been saved. Courses that meet on the same weekdays
// have the same calendar, so they're handled together.
pub fn clear_holiday(registrar: Registrar, edit tx: Tx, term: Term, holiday: Date) {
  holidays = holidays_of(edit tx, term)
  assignments = access.assignments_to_postpone(registrar)
  patterns = tx.all<Pattern>("""
    select meets_on, array_agg(id) as course_ids
    from {access.courses_due_on(registrar, term, holiday)} group by meets_on
    """)

  for pattern in patterns {
    meetings = Calendar(term.starts_on, term.ends_on, pattern.meets_on, holidays)

    // No later deadline moves. Asked for those too, Postgres may scan every other term's.
    last_day = meetings.next_meeting(holiday) else holiday
    groups = tx.all<DueTogether>("""
      select due_on, array_agg(id) as ids from {assignments}
      where course_id = any({pattern.course_ids}::uuid[]) and due_on between {holiday} and {last_day}
      group by due_on
      """)

    for group in groups {
      due_on = calendar.postponed(group.due_on, holiday, meetings)
      if due_on == group.due_on { continue }
      tx.execute("""
        update {assignments}
        set due_on = {due_on}, postponed_from = coalesce(postponed_from, due_on)
        where id = any({group.ids}::uuid[])
        """)
    }
  }
}
