// When a class meets, and how a deadline moves from one term's meetings to another's.
import json { Json }
import sql { Row }
import time { Date }

// In order, since a case's position is compared with `Date.weekday`.
pub type Weekday = monday | tuesday | wednesday | thursday | friday | saturday | sunday
pub Weekday is Json
pub Weekday is Row

// A week runs from Monday to Sunday, and is known by the day number of its Monday.
pub fn week_of(day: Date) -> Int {
  claim result <= day.day_number() < result + 7
  claim result.floor_mod(7) == 4  // Day 0 was a Thursday.

  day.day_number() + 1 - day.weekday()
}

pub type Calendar {
  pub readonly first: Date,
  pub readonly last: Date,
  pub readonly holidays: List<Date>,
  pub readonly meetings: List<Date>,
  pub readonly teaching_weeks: List<Int>,
}
  claim every later in 0..@meetings.size {
    every earlier in 0..later { @meetings[earlier] < @meetings[later] }
  }

  claim every day in @meetings { @first <= day <= @last and not @holidays.has(day) }

  // The teaching weeks are those with a meeting, in order.
  claim every week in @teaching_weeks {
    any day in @meetings { week_of(day) == week }
  }
  claim every day in @meetings { @teaching_weeks.has(week_of(day)) }
  claim every later in 0..@teaching_weeks.size {
    every earlier in 0..later { @teaching_weeks[earlier] < @teaching_weeks[later] }
  }

pub fn Calendar.new(first: Date, last: Date, weekdays: [Weekday], holidays: [Date]) -> Calendar {
  // The class meets on its weekdays throughout the term, and never on a holiday.
  claim every day: Date {
    result.meetings.has(day)
      == (first <= day <= last
        and weekdays.any(weekday => Int(weekday) + 1 == day.weekday())
        and not holidays.has(day))
  }

  claim result.first == first and result.last == last and result.holidays == holidays

  meetings = first.through(last).filter(day => {
    weekdays.any(weekday => Int(weekday) + 1 == day.weekday()) and not holidays.has(day)
  })

  var teaching_weeks = meetings.map(week_of).sorted()
  teaching_weeks.dedup()
  Calendar { first, last, holidays, meetings, teaching_weeks }
}

// Whether a deadline belongs to the meeting at `index`: it's on that day, or since the one before.
pub spec fn Calendar.is_due_by(self, index: Int, due: Date) -> Bool {
  0 <= index < @meetings.size
    and due <= @meetings[index]
    and (index == 0 or @meetings[index - 1] < due)
}

// The position of the first meeting that's on or after `day`, or none if the last one has passed.
fn Calendar.meeting_index(self, day: Date) -> Size? {
  claim every index in 0..@meetings.size { @is_due_by(index, day) == (result == some(index)) }
  claim if result is some(index) { index < @meetings.size }

  @meetings.find_where(meeting => day <= meeting)
}

// The first meeting that's on or after `day`.
pub fn Calendar.next_meeting(self, day: Date) -> Date? {
  claim (result is none) == every meeting in @meetings { meeting < day }
  claim if result is some(next) { @is_next_meeting(day, next) }

  @meetings[try @meeting_index(day)]
}

pub spec fn Calendar.is_next_meeting(self, day: Date, next: Date) -> Bool {
  day <= next and @meetings.has(next) and every meeting in @meetings { not (day <= meeting < next) }
}

// Whether a deadline may be on this day, which needn't be a meeting.
pub fn Calendar.is_open(self, day: Date) -> Bool {
  claim result == not (day < @first or @last < day or any holiday in @holidays { holiday == day })

  @first <= day <= @last and not @holidays.has(day)
}

// Returns the meeting of `to` that has the same number as the deadline's meeting in `from`, or none
// if either calendar has no such meeting.
pub fn matching_meeting(due: Date, from: Calendar, to: Calendar) -> Date? {
  claim every index in 0..to.meetings.size {
    from.is_due_by(index, due) == (result == some(to.meetings[index]))
  }

  claim if result is some(day) { to.meetings.has(day) }

  to.meetings.get(try from.meeting_index(due))
}

// Two deadlines never swap, and a later one never fits where an earlier one doesn't. They only come
// to share a day if no meeting had separated them.
pub proof fn moving_keeps_order(earlier: Date, later: Date, from: Calendar, to: Calendar) {
  require earlier <= later
  claim if matching_meeting(later, from, to) is some(second) {
    matching_meeting(earlier, from, to) is some(first)
      and first <= second
      and (first < second or not from.meetings.any(meeting => earlier <= meeting < later))
  }
}

// Where a deadline goes once `holiday` has been declared, given the calendar without that day. One
// on the holiday waits for the next meeting, and so do any that it would otherwise overtake. It has
// nowhere to go if the class doesn't meet again.
pub fn postponed(due: Date, holiday: Date, calendar: Calendar) -> Date? {
  claim if result is some(day) {
    day == due or (holiday <= due < day and calendar.meetings.has(day))
  }

  claim if not calendar.meetings.has(holiday) { result != some(holiday) }
  claim (result is none) == (due == holiday and calendar.meetings.all(day => day < holiday))

  // A deadline is left alone if the class meets between the holiday and it.
  claim if calendar.meetings.any(meeting => holiday < meeting <= due) { result == some(due) }

  // No deadline is put off past a meeting.
  claim if result is some(day) { not calendar.meetings.any(meeting => due <= meeting < day) }

  if due < holiday { return due }
  index = calendar.meeting_index(holiday) else return if due == holiday { none } else { due }
  next = calendar.meetings[index]
  if due < next { next } else { due }
}

pub proof fn postponing_keeps_order(earlier: Date, later: Date, holiday: Date, calendar: Calendar) {
  require earlier <= later
  claim if postponed(earlier, holiday, calendar) is some(first)
      and postponed(later, holiday, calendar) is some(second) {
    first <= second
  }
}
