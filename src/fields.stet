// What several kinds of request have in common.
import error
import json { Json }
import sql { Row }
import uuid { Uuid }
import server/owned
import server/row
import ./calendar { Weekday }

pub type Title = Text where 1 <= it.char_count() <= 200
pub type Body = Text where it.size <= 30_000
pub type Points = Int where 0 <= it <= 1_000_000
pub type MeetingDays = List<Weekday> where 1 <= it.size <= 7

// Reads a list's `after` and `limit` from the query string.
pub type Paging = owned.Wanted<100>

pub data Added is Json, Row { id: Uuid }

// Refuses to add a row if a `count(*)` of those that are there has reached the quota.
pub fn check_quota(count: Int?, quota: Int) {
  if row.required(count) >= quota {
    fail error.conflict("There's no room for another of these.", code: "over_quota")
  }
}
