// How a copy by week moves deadlines: each keeps its teaching week and its weekday.
import json { Json }
import time { Date, DayNumber }
import ./calendar { Calendar, Weekday, week_of }

pub type Shift = Int where -200 <= it <= 200

// The day that takes each one's place.
pub data Replacements {
  monday: Weekday = :monday,
  tuesday: Weekday = :tuesday,
  wednesday: Weekday = :wednesday,
  thursday: Weekday = :thursday,
  friday: Weekday = :friday,
  saturday: Weekday = :saturday,
  sunday: Weekday = :sunday,
}

pub data ByWeek { shift: Shift = 0, weekdays: Replacements = Replacements {} }
pub ByWeek is Json

// For each weekday from Monday on, how many days after Monday its replacement is.
fn Replacements.offsets(self) -> [Int; 7] {
  [
    Int(@monday),
    Int(@tuesday),
    Int(@wednesday),
    Int(@thursday),
    Int(@friday),
    Int(@saturday),
    Int(@sunday),
  ]
}

pub fn Replacements.is_in_order(self) -> Bool { @offsets().is_sorted() }

// The day that the teacher asked for, which may be a holiday or outside the term. It's none if
// either course lacks the teaching week.
fn ByWeek.asked_day(self, due: Date, from: Calendar, to: Calendar) -> Date? {
  week = week_of(due)
  index = try from.teaching_weeks.find_where(each => week <= each)

  // In a week with no meeting, it counts as due on the Monday of the next teaching week.
  old_offset = if from.teaching_weeks[index] == week { due.weekday() - 1 } else { 0 }
  monday = try to.teaching_weeks.get(index + @shift)
  Date.from_day_number(try DayNumber.of(monday + @weekdays.offsets()[old_offset]))
}

// A deadline can't be on the day `since`, so it waits for the meeting on `until`.
data Wait { since: Date, until: Date }

// Where the deadlines of one copy go. They're placed together, since one that has to wait takes
// along any that it would overtake.
pub type Plan { by_week: ByWeek, from: Calendar, pub readonly to: Calendar, waits: List<Wait> }

pub fn Plan.new(by_week: ByWeek, from: Calendar, to: Calendar, deadlines: [Date]) -> Plan {
  waits = deadlines.filter_map(due => {
    day = try by_week.asked_day(due, from, to)
    if to.is_open(day) { none } else { Wait { since: day, until: try to.next_meeting(day) } }
  })

  Plan { by_week, from, to, waits }
}

// The new day of one of the plan's deadlines, or none if it doesn't fit.
pub fn Plan.new_day(self, due: Date) -> Date? {
  day = try @by_week.asked_day(due, @from, @to)
  if @waits.first_where(each => each.since <= day < each.until) is some(wait) { return wait.until }
  if @to.is_open(day) { day } else { none }
}

// Its new day, if the teacher should check that: it had to wait, or its week had no meeting.
pub fn Plan.moved_day(self, due: Date) -> Date? {
  day = try @new_day(due)
  is_as_asked =
    @from.teaching_weeks.has(week_of(due)) and @by_week.asked_day(due, @from, @to) == some(day)
  if is_as_asked { none } else { day }
}
