// What several kinds of request have in common.
import error
import json { Json }
import sql { Row }
import uuid { Uuid }
import server/db { Tx }
import server/owned
import server/row
import ./calendar { Weekday }

pub type Title = Text where 1 <= it.char_count() <= 200
pub type Body = Text where it.size <= 30_000
pub type Points = Int where 0 <= it <= 1_000_000
pub type MeetingDays = List<Weekday> where 1 <= it.size <= 7

// Reads a list's `after` and `limit` from the query string.
pub type Paging = owned.Wanted<100>

// The reply to a request that adds a course, or a piece of one.
pub data Added is Json, Row { id: Uuid }

data IdOnly is Row { id: Uuid }

pub fn has_row(edit tx: Tx, rows: any sql.Readable, id: Uuid) -> Bool {
  tx.find<IdOnly>(rows, id) is not none
}

// Refuses to add a row if a `count(*)` of those that are there has reached the quota.
pub fn check_quota(count: Int?, quota: Int) {
  if row.required(count) >= quota {
    fail error.conflict("There's no room for another of these.", code: "over_quota")
  }
}
