// How a copy by week moves deadlines. Each goes from the day that its teacher chose, in three
// steps:
// 1. `asked_day` keeps its teaching week and its weekday.
// 2. `day_after_waiting` makes it wait for the next meeting, if that day is closed or another that
//    waits would overtake it.
// 3. `day_after_holding` holds it to the day of one that's now due earlier, if they'd swap. That's
//    its day in the copy.
import json { Json }
import time { Date, DayNumber }
import ./calendar { Calendar, Weekday, week_of }
import ./content { Deadline }

pub type Shift = Int where -200 <= it <= 200

// The day that takes each one's place.
pub data Replacements {
  monday: Weekday = :monday,
  tuesday: Weekday = :tuesday,
  wednesday: Weekday = :wednesday,
  thursday: Weekday = :thursday,
  friday: Weekday = :friday,
  saturday: Weekday = :saturday,
  sunday: Weekday = :sunday,
}

pub data ByWeek { shift: Shift = 0, weekdays: Replacements = Replacements {} }
pub ByWeek is Json

// For each weekday from Monday on, how many days after Monday its replacement is.
fn Replacements.offsets(self) -> [Int; 7] {
  [
    Int(@monday),
    Int(@tuesday),
    Int(@wednesday),
    Int(@thursday),
    Int(@friday),
    Int(@saturday),
    Int(@sunday),
  ]
}

// The same for claims, with both days numbered as by `Date.weekday`.
spec fn Replacements.of(self, weekday: Int) -> Int {
  1 + Int(match weekday {
    1 => @monday
    2 => @tuesday
    3 => @wednesday
    4 => @thursday
    5 => @friday
    6 => @saturday
    else => @sunday
  })
}

pub fn Replacements.is_in_order(self) -> Bool {
  claim result == every weekday in 1..7 { @of(weekday) <= @of(weekday + 1) }

  @offsets().is_sorted()
}

// Whether `day` is in the teaching week and on the weekday that were asked for a deadline on this
// weekday of the old course's teaching week at `index`.
spec fn ByWeek.leads_to(self, index: Int, weekday: Int, to: Calendar, day: Date) -> Bool {
  0 <= index + @shift < to.teaching_weeks.size
    and to.teaching_weeks[index + @shift] == week_of(day)
    and day.weekday() == @weekdays.of(weekday)
}

// The day that the teacher asked for, which may be a holiday or outside the term. It's none if
// either course lacks the teaching week.
fn ByWeek.asked_day(self, chosen: Date, from: Calendar, to: Calendar) -> Date? {
  claim every day: Date {
    (result == some(day)) == any index, week in from.teaching_weeks {
      if week == week_of(chosen) {
        @leads_to(index, chosen.weekday(), to, day)
      } else {
        week_of(chosen) < week
          and (index == 0 or from.teaching_weeks[index - 1] < week_of(chosen))
          and @leads_to(index, 1, to, day)
      }
    }
  }

  week = week_of(chosen)
  index = try from.teaching_weeks.find_where(each => week <= each)

  // In a week with no meeting, it counts as due on the Monday of the next teaching week.
  old_offset = if from.teaching_weeks[index] == week { chosen.weekday() - 1 } else { 0 }
  monday = try to.teaching_weeks.get(index + @shift)
  Date.from_day_number(try DayNumber.of(monday + @weekdays.offsets()[old_offset]))
}

// A deadline can't be on the day `since`, so it waits for the meeting on `until`.
data Wait { since: Date, until: Date }

// A deadline that's due on `due_on` in the old course is on `day` after waiting. So those that are
// due later can't go before that day.
data Hold { due_on: Date, day: Date }

// Where the deadlines of one copy go. They're placed together, since one can make another wait, or
// hold it.
pub type Schedule {
  pub readonly by_week: ByWeek,
  pub readonly from: Calendar,
  pub readonly to: Calendar,
  waits: List<Wait>,
  holds: List<Hold>,
}
  claim every wait in @waits { @to.is_next_meeting(wait.since, wait.until) }
  claim every hold in @holds { @to.is_open(hold.day) }

pub fn Schedule.new(
  by_week: ByWeek,
  from: Calendar,
  to: Calendar,
  deadlines: [Deadline],
) -> Schedule {
  claim result.by_week == by_week and result.from == from and result.to == to

  // There's a wait for each deadline whose day is closed, if the class meets again, and no other.
  claim every wait in result.waits {
    not to.is_open(wait.since) and any deadline in deadlines {
      by_week.asked_day(deadline.chosen, from, to) == some(wait.since)
    }
  }

  claim every deadline in deadlines {
    if by_week.asked_day(deadline.chosen, from, to) is some(day)
        and not to.is_open(day)
        and to.next_meeting(day) is some(next) {
      any wait in result.waits { wait.since == day and wait.until == next }
    }
  }

  // There's a hold for each deadline that's still due and that fits, and no other.
  claim every hold in result.holds {
    any deadline in deadlines {
      deadline.due_on == some(hold.due_on)
        and result.day_after_waiting(deadline.chosen) == some(hold.day)
    }
  }

  claim every deadline in deadlines {
    if deadline.due_on is some(due_on) and result.day_after_waiting(deadline.chosen) is some(day) {
      any hold in result.holds { hold.due_on == due_on and hold.day == day }
    }
  }

  waits = deadlines.filter_map(each => {
    day = try by_week.asked_day(each.chosen, from, to)
    if to.is_open(day) { none } else { Wait { since: day, until: try to.next_meeting(day) } }
  })

  unheld = Schedule { by_week, from, to, waits, holds: [] }
  holds = deadlines.filter_map(each => {
    Hold { due_on: try each.due_on, day: try unheld.day_after_waiting(each.chosen) }
  })

  Schedule { ..unheld, holds }
}

spec fn Schedule.is_made_for(self, deadlines: [Deadline]) -> Bool {
  identical(self, Schedule(@by_week, @from, @to, deadlines))
}

fn Schedule.asked_day(self, chosen: Date) -> Date? { @by_week.asked_day(chosen, @from, @to) }

// ## Waiting for a meeting

// It's none if the deadline doesn't fit.
fn Schedule.day_after_waiting(self, chosen: Date) -> Date? {
  claim if result is some(day) { @to.first <= day <= @to.last and not @to.holidays.has(day) }
  claim every wait in @waits {
    if @asked_day(chosen) is some(day) and wait.since <= day < wait.until {
      result == some(wait.until) and result == @to.next_meeting(day)
    }
  }

  day = try @asked_day(chosen)
  if @waits.first_where(each => each.since <= day < each.until) is some(wait) { return wait.until }
  if @to.is_open(day) { day } else { none }
}

// A deadline waits for a meeting just if a closed day was asked for it, or for another of the
// copy's that would overtake it. Otherwise it stays on the day that was asked for, if that's open.
pub proof fn waits_only_if_it_must(schedule: Schedule, deadlines: [Deadline], chosen: Date) {
  require schedule.is_made_for(deadlines)
  claim if schedule.asked_day(chosen) is none { schedule.day_after_waiting(chosen) is none }
  claim every other in deadlines {
    if schedule.asked_day(chosen) is some(day) and schedule.waits_through(other, day) {
      schedule.day_after_waiting(chosen) == schedule.to.next_meeting(day)
    }
  }

  claim if schedule.asked_day(chosen) is some(day)
      and not (any other in deadlines { schedule.waits_through(other, day) }) {
    schedule.day_after_waiting(chosen) == if schedule.to.is_open(day) { some(day) } else { none }
  }

  prove every other in deadlines {
    if schedule.asked_day(chosen) is some(day) and schedule.waits_through(other, day) {
      any wait in schedule.waits { wait.since <= day < wait.until }
    }
  }

  prove every wait in schedule.waits { schedule.to.next_meeting(wait.since) == some(wait.until) }
  prove every wait in schedule.waits {
    if schedule.asked_day(chosen) is some(day) and wait.since <= day < wait.until {
      any other in deadlines { schedule.waits_through(other, day) }
    }
  }
}

// Whether `other` was asked for on a closed day, and `day` is from then until the next meeting.
spec fn Schedule.waits_through(self, other: Deadline, day: Date) -> Bool {
  @asked_day(other.chosen) is some(closed)
    and not @to.is_open(closed)
    and @to.next_meeting(closed) is some(next)
    and closed <= day < next
}

// After waiting, deadlines are still in the order of their chosen days. That may not be the order
// in which they're now due, which is left to holding.
pub proof fn waiting_keeps_chosen_order(schedule: Schedule, earlier: Date, later: Date) {
  require earlier <= later, schedule.by_week.weekdays.is_in_order()
  claim if schedule.day_after_waiting(earlier) is some(first)
      and schedule.day_after_waiting(later) is some(second) {
    first <= second
  }
}

// ## Holding to an earlier deadline
// Going from the chosen days could swap two deadlines, since a teacher may set one between
// another's chosen day and the day to which it was postponed.

// The day in the copy of one of the schedule's deadlines, or none if it doesn't fit.
pub fn Schedule.day_after_holding(self, deadline: Deadline) -> Date? {
  claim (result is none) == (@day_after_waiting(deadline.chosen) is none)
  claim if result is some(day) { @to.is_open(day) }

  // It's the latest of its own day after waiting, and the days of those that are now due earlier.
  claim if result is some(day) and @day_after_waiting(deadline.chosen) is some(own) {
    own <= day
      and (every hold in @holds {
        if hold.applies_to(deadline) { hold.day <= day }
      })
      and (day == own or any hold in @holds { hold.applies_to(deadline) and hold.day == day })
  }

  var day = try @day_after_waiting(deadline.chosen)
  due_on = deadline.due_on else return day
  spec own = day
  for hold in @holds {
    invariant own <= day

    if hold.due_on < due_on and day < hold.day { day = hold.day }
  }

  day
}

spec fn Hold.applies_to(self, deadline: Deadline) -> Bool {
  deadline.due_on is some(due_on) and @due_on < due_on
}

// A deadline stays where waiting left it, unless that's before another that's now due earlier. Then
// it shares a day with such a one.
pub proof fn is_held_only_if_it_must(
  schedule: Schedule,
  deadlines: [Deadline],
  deadline: Deadline,
) {
  require schedule.is_made_for(deadlines)
  claim schedule.day_after_holding(deadline) == schedule.day_after_waiting(deadline.chosen)
    or any other in deadlines {
      other.due_on is some(earlier)
        and deadline.due_on is some(later)
        and earlier < later
        and schedule.day_after_waiting(other.chosen) is some(day)
        and schedule.day_after_waiting(deadline.chosen) is some(own)
        and own < day
        and schedule.day_after_holding(deadline) == some(day)
    }
}

// Two deadlines that are due on different days never swap, whatever days were chosen for them.
pub proof fn holding_keeps_order(
  schedule: Schedule,
  deadlines: [Deadline],
  earlier: Deadline,
  later: Deadline,
) {
  require schedule.is_made_for(deadlines), deadlines.has(earlier)
  require earlier.due_on is some(one) and later.due_on is some(other) and one < other
  claim if schedule.day_after_holding(earlier) is some(first)
      and schedule.day_after_holding(later) is some(second) {
    first <= second
  }
}

// Two that holidays have put on one day go back in the order of their chosen days.
pub proof fn going_back_keeps_order(schedule: Schedule, earlier: Deadline, later: Deadline) {
  require earlier.due_on == later.due_on, earlier.chosen <= later.chosen
  require schedule.by_week.weekdays.is_in_order()
  claim if schedule.day_after_holding(earlier) is some(first)
      and schedule.day_after_holding(later) is some(second) {
    first <= second
  }

  waiting_keeps_chosen_order(schedule, earlier.chosen, later.chosen)
}

// ## What the teacher should check

// Whether a deadline is in the teaching week and on the weekday that the teacher asked for.
pub spec fn Schedule.is_as_asked(self, chosen: Date, day: Date) -> Bool {
  any index, week in @from.teaching_weeks {
    week == week_of(chosen) and @by_week.leads_to(index, chosen.weekday(), @to, day)
  }
}

// Whether a deadline that's on `day` in the copy waited, was held, or was chosen in a week with no
// meeting.
pub fn Schedule.is_moved(self, chosen: Date, day: Date) -> Bool {
  claim result == not @is_as_asked(chosen, day)

  not @from.teaching_weeks.has(week_of(chosen)) or @asked_day(chosen) != some(day)
}
