// The registrar sets the terms and their holidays, and anyone who's signed in can read them.
import error
import json { Json }
import sql { Row }
import time { Date }
import server/db { Page, Tx }
import server/http { Created, SignedIn }
import server/row
import server/verbs { Verbs }
import ./access { Registrar, Term }
import ./deadlines
import ./fields { Paging, Title }
import ./long_writes

pub fn add_routes(edit router: http.Router<Text>) {
  router.query("GET /terms", list_terms)
  router.change("POST /terms", add_term)
  router.change("DELETE /terms/:id", delete_term)
  router.query("GET /terms/:id/holidays", list_holidays)
  router.change("DELETE /terms/:id/holidays/:day", delete_holiday)

  // It may postpone deadlines in every course of the school.
  router.with(http.Options { time_limit: long_writes.time_limit }, group => {
    group.change("PUT /terms/:id/holidays/:day", set_holiday)
  })
}

const max_term_days = 731

fn list_terms(_: SignedIn<Text>, edit tx: Tx, paging: Paging) -> Page<Term> {
  tx.page<Term>(access.terms(), "starts_on, id", paging.page())
}

data NewTerm is Json { name: Title, starts_on: Date, ends_on: Date }
data AddedTerm is Json, Row { id: Int }

fn add_term(registrar: Registrar, edit tx: Tx, new: NewTerm) -> Created<AddedTerm> {
  if not (0 <= time.days_between(new.starts_on, new.ends_on) < max_term_days) {
    fail error.bad_request("A term lasts from one day to two years.", code: "term_length")
  }

  Created(row.required(tx.execute_one<AddedTerm>("""
    insert into {access.managed_terms(registrar)} (name, starts_on, ends_on)
    values ({new.name}, {new.starts_on}, {new.ends_on}) returning id
    """)))
}

fn delete_term(registrar: Registrar, edit tx: Tx, id: Int) {
  tx.must_change("delete from {access.managed_terms(registrar)} where id = {id}")
}

data Holiday is Json, Row { day: Date, name: Text }

fn list_holidays(_: SignedIn<Text>, edit tx: Tx, id: Int) -> List<Holiday> {
  term = error.found(tx.find<Term>(access.terms(), id))
  tx.all<Holiday>("select day, name from {access.holidays(term.id)} order by day")
}

data HolidayName is Json { name: Title }

fn set_holiday(registrar: Registrar, edit tx: Tx, id: Int, day: Date, holiday: HolidayName) {
  term = error.found(tx.find<Term>(access.terms(), id))
  term.check_includes(day)
  tx.execute("""
    insert into {access.managed_holidays(registrar)} (term_id, day, name)
    values ({id}, {day}, {holiday.name})
    on conflict (term_id, day) do update set name = excluded.name
    """)

  deadlines.clear_holiday(registrar, edit tx, term, day)
}

fn delete_holiday(registrar: Registrar, edit tx: Tx, id: Int, day: Date) {
  tx.must_change(
    "delete from {access.managed_holidays(registrar)} where term_id = {id} and day = {day}"
  )
}
