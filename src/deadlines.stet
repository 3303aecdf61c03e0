// Keeps deadlines in step with the terms and holidays that the registrar has set.
import error
import time { Date }
import server/db { Tx }
import server/row
import ./access { Course, Term }

fn term_of(edit tx: Tx, course: Course) -> Term {
  row.required(tx.find<Term>(access.terms(), course.term_id))
}

fn holidays_of(edit tx: Tx, term: Term) -> List<Date> {
  tx.all<Date>("select day from {access.holidays(term.id)}")
}

// A teacher may choose any day of the term that isn't a holiday, whether or not the class meets.
pub fn check_day(edit tx: Tx, course: Course, day: Date) {
  term = term_of(edit tx, course)
  term.check_includes(day)
  if holidays_of(edit tx, term).has(day) {
    fail error.new(422, "That day is a holiday.", code: "holiday")
  }
}
