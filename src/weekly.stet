// How a copy by week moves deadlines: each keeps its teaching week and its weekday.
import json { Json }
import time { Date, DayNumber }
import ./calendar { Calendar, Weekday, week_of }
import ./content { Deadline }

pub type Shift = Int where -200 <= it <= 200

// The day that takes each one's place.
pub data Replacements {
  monday: Weekday = :monday,
  tuesday: Weekday = :tuesday,
  wednesday: Weekday = :wednesday,
  thursday: Weekday = :thursday,
  friday: Weekday = :friday,
  saturday: Weekday = :saturday,
  sunday: Weekday = :sunday,
}

pub data ByWeek { shift: Shift = 0, weekdays: Replacements = Replacements {} }
pub ByWeek is Json

// For each weekday from Monday on, how many days after Monday its replacement is.
fn Replacements.offsets(self) -> [Int; 7] {
  [
    Int(@monday),
    Int(@tuesday),
    Int(@wednesday),
    Int(@thursday),
    Int(@friday),
    Int(@saturday),
    Int(@sunday),
  ]
}

// The same for claims, with both days numbered as by `Date.weekday`.
spec fn Replacements.of(self, weekday: Int) -> Int {
  1 + Int(match weekday {
    1 => @monday
    2 => @tuesday
    3 => @wednesday
    4 => @thursday
    5 => @friday
    6 => @saturday
    else => @sunday
  })
}

pub fn Replacements.is_in_order(self) -> Bool {
  claim result == every weekday in 1..7 { @of(weekday) <= @of(weekday + 1) }

  @offsets().is_sorted()
}

// Whether `day` is in the teaching week and on the weekday that were asked for a deadline on this
// weekday of the old course's teaching week at `index`.
spec fn ByWeek.leads_to(self, index: Int, weekday: Int, to: Calendar, day: Date) -> Bool {
  0 <= index + @shift < to.teaching_weeks.size
    and to.teaching_weeks[index + @shift] == week_of(day)
    and day.weekday() == @weekdays.of(weekday)
}

// The day that the teacher asked for, which may be a holiday or outside the term. It's none if
// either course lacks the teaching week.
fn ByWeek.asked_day(self, due: Date, from: Calendar, to: Calendar) -> Date? {
  claim every day: Date {
    (result == some(day)) == any index, week in from.teaching_weeks {
      if week == week_of(due) {
        @leads_to(index, due.weekday(), to, day)
      } else {
        week_of(due) < week
          and (index == 0 or from.teaching_weeks[index - 1] < week_of(due))
          and @leads_to(index, 1, to, day)
      }
    }
  }

  week = week_of(due)
  index = try from.teaching_weeks.find_where(each => week <= each)

  // In a week with no meeting, it counts as due on the Monday of the next teaching week.
  old_offset = if from.teaching_weeks[index] == week { due.weekday() - 1 } else { 0 }
  monday = try to.teaching_weeks.get(index + @shift)
  Date.from_day_number(try DayNumber.of(monday + @weekdays.offsets()[old_offset]))
}

// A deadline can't be on the day `since`, so it waits for the meeting on `until`.
data Wait { since: Date, until: Date }

// Where the deadlines of one copy go. They're placed together, since one that has to wait takes
// along any that it would overtake.
pub type Plan {
  pub readonly by_week: ByWeek,
  pub readonly from: Calendar,
  pub readonly to: Calendar,
  waits: List<Wait>,
}
  claim every wait in @waits { @to.is_next_meeting(wait.since, wait.until) }

pub fn Plan.new(by_week: ByWeek, from: Calendar, to: Calendar, deadlines: [Date]) -> Plan {
  claim result.by_week == by_week and result.from == from and result.to == to

  // There's a wait for each deadline whose day is closed, if the class meets again, and no other.
  claim every wait in result.waits {
    not to.is_open(wait.since)
      and any due in deadlines { by_week.asked_day(due, from, to) == some(wait.since) }
  }

  claim every due in deadlines {
    if by_week.asked_day(due, from, to) is some(day)
        and not to.is_open(day)
        and to.next_meeting(day) is some(next) {
      any wait in result.waits { wait.since == day and wait.until == next }
    }
  }

  waits = deadlines.filter_map(due => {
    day = try by_week.asked_day(due, from, to)
    if to.is_open(day) { none } else { Wait { since: day, until: try to.next_meeting(day) } }
  })

  Plan { by_week, from, to, waits }
}

fn Plan.asked_day(self, due: Date) -> Date? { @by_week.asked_day(due, @from, @to) }

// The new day of one of the plan's deadlines, or none if it doesn't fit.
pub fn Plan.new_day(self, due: Date) -> Date? {
  claim if result is some(day) { @to.first <= day <= @to.last and not @to.holidays.has(day) }
  claim every wait in @waits {
    if @asked_day(due) is some(day) and wait.since <= day < wait.until {
      result == some(wait.until) and result == @to.next_meeting(day)
    }
  }

  day = try @asked_day(due)
  if @waits.first_where(each => each.since <= day < each.until) is some(wait) { return wait.until }
  if @to.is_open(day) { day } else { none }
}

// A deadline waits for a meeting just if a closed day was asked for it, or for another of the
// copy's that would overtake it. Otherwise it stays on the day that was asked for, if that's open.
pub proof fn waits_only_if_it_must(plan: Plan, deadlines: [Date], due: Date) {
  require identical(plan, Plan(plan.by_week, plan.from, plan.to, deadlines))
  claim if plan.asked_day(due) is none { plan.new_day(due) is none }
  claim every other in deadlines {
    if plan.asked_day(due) is some(day) and plan.holds_up(other, day) {
      plan.new_day(due) == plan.to.next_meeting(day)
    }
  }

  claim if plan.asked_day(due) is some(day)
      and not (any other in deadlines { plan.holds_up(other, day) }) {
    plan.new_day(due) == if plan.to.is_open(day) { some(day) } else { none }
  }

  prove every other in deadlines {
    if plan.asked_day(due) is some(day) and plan.holds_up(other, day) {
      any wait in plan.waits { wait.since <= day < wait.until }
    }
  }

  prove every wait in plan.waits { plan.to.next_meeting(wait.since) == some(wait.until) }
  prove every wait in plan.waits {
    if plan.asked_day(due) is some(day) and wait.since <= day < wait.until {
      any other in deadlines { plan.holds_up(other, day) }
    }
  }
}

// Whether `other` was asked for on a closed day, and `day` is from then until the next meeting.
spec fn Plan.holds_up(self, other: Date, day: Date) -> Bool {
  @asked_day(other) is some(closed)
    and not @to.is_open(closed)
    and @to.next_meeting(closed) is some(next)
    and closed <= day < next
}

// Two deadlines never swap.
pub proof fn placing_keeps_order(plan: Plan, earlier: Date, later: Date) {
  require earlier <= later, plan.by_week.weekdays.is_in_order()
  claim if plan.new_day(earlier) is some(first) and plan.new_day(later) is some(second) {
    first <= second
  }
}

// Whether a deadline is in the teaching week and on the weekday that the teacher asked for.
pub spec fn Plan.is_as_asked(self, due: Date, day: Date) -> Bool {
  any index, week in @from.teaching_weeks {
    week == week_of(due) and @by_week.leads_to(index, due.weekday(), @to, day)
  }
}

// Its new day, if the teacher should check that: it had to wait, or its week had no meeting.
pub fn Plan.moved_day(self, due: Date) -> Date? {
  claim result
    == if @new_day(due) is some(day) and not @is_as_asked(due, day) { some(day) } else { none }

  day = try @new_day(due)
  is_as_asked = @from.teaching_weeks.has(week_of(due)) and @asked_day(due) == some(day)
  if is_as_asked { none } else { day }
}

// A deadline that's due on `due_on` in the old course, and that the plan puts on `day`.
data Placed { due_on: Date, day: Date }

// Each deadline goes where the plan puts its chosen day, unless that would swap two. It could,
// since a teacher may set one deadline between another's chosen day and the day to which it was
// postponed.
pub type Schedule { pub readonly plan: Plan, placed: List<Placed> }
  claim every each in @placed { @plan.to.is_open(each.day) }

pub fn Schedule.new(
  by_week: ByWeek,
  from: Calendar,
  to: Calendar,
  deadlines: [Deadline],
) -> Schedule {
  claim result.plan == Plan(by_week, from, to, deadlines.map(each => each.chosen))

  // It has each deadline that's still due and that fits, and no other.
  claim every each in result.placed {
    any deadline in deadlines {
      deadline.due_on == some(each.due_on)
        and result.plan.new_day(deadline.chosen) == some(each.day)
    }
  }

  claim every deadline in deadlines {
    if deadline.due_on is some(due_on) and result.plan.new_day(deadline.chosen) is some(day) {
      any each in result.placed { each.due_on == due_on and each.day == day }
    }
  }

  plan = Plan(by_week, from, to, deadlines.map(each => each.chosen))
  placed = deadlines.filter_map(each => {
    Placed { due_on: try each.due_on, day: try plan.new_day(each.chosen) }
  })

  Schedule { plan, placed }
}

// The new day of one of the schedule's deadlines, or none if it doesn't fit.
pub fn Schedule.new_day(self, deadline: Deadline) -> Date? {
  claim (result is none) == (@plan.new_day(deadline.chosen) is none)
  claim if result is some(day) { @plan.to.is_open(day) }

  // It's the latest of its own day in the plan, and the days of those that are now due earlier.
  claim if result is some(day) and @plan.new_day(deadline.chosen) is some(own) {
    own <= day
      and (every other in @placed {
        if other.is_before(deadline) { other.day <= day }
      })
      and (day == own or any other in @placed { other.is_before(deadline) and other.day == day })
  }

  var day = try @plan.new_day(deadline.chosen)
  due_on = deadline.due_on else return day
  spec own = day
  for other in @placed {
    invariant own <= day

    if other.due_on < due_on and day < other.day { day = other.day }
  }

  day
}

spec fn Placed.is_before(self, deadline: Deadline) -> Bool {
  deadline.due_on is some(due_on) and @due_on < due_on
}

// A deadline goes from its chosen day by the usual rules, unless that would put it before another
// that's now due earlier. Then it shares a day with such a one.
pub proof fn is_held_only_if_it_must(
  schedule: Schedule,
  deadlines: [Deadline],
  deadline: Deadline,
) {
  require identical(
    schedule,
    Schedule(schedule.plan.by_week, schedule.plan.from, schedule.plan.to, deadlines),
  )
  claim schedule.new_day(deadline) == schedule.plan.new_day(deadline.chosen)
    or any other in deadlines {
      other.due_on is some(earlier)
        and deadline.due_on is some(later)
        and earlier < later
        and schedule.plan.new_day(other.chosen) is some(day)
        and schedule.plan.new_day(deadline.chosen) is some(own)
        and own < day
        and schedule.new_day(deadline) == some(day)
    }
}

// Two deadlines that are due on different days never swap, whatever days were chosen for them.
pub proof fn holding_keeps_order(
  schedule: Schedule,
  deadlines: [Deadline],
  earlier: Deadline,
  later: Deadline,
) {
  require identical(
    schedule,
    Schedule(schedule.plan.by_week, schedule.plan.from, schedule.plan.to, deadlines),
  )
  require deadlines.has(earlier)
  require earlier.due_on is some(one) and later.due_on is some(other) and one < other
  claim if schedule.new_day(earlier) is some(first) and schedule.new_day(later) is some(second) {
    first <= second
  }
}

// Two that holidays have put on one day go back in the order of their chosen days.
pub proof fn going_back_keeps_order(schedule: Schedule, earlier: Deadline, later: Deadline) {
  require earlier.due_on == later.due_on, earlier.chosen <= later.chosen
  require schedule.plan.by_week.weekdays.is_in_order()
  claim if schedule.new_day(earlier) is some(first) and schedule.new_day(later) is some(second) {
    first <= second
  }

  placing_keeps_order(schedule.plan, earlier.chosen, later.chosen)
}

// Its new day, if the teacher should check that: the plan moved it, or another deadline held it.
pub fn Schedule.moved_day(self, deadline: Deadline) -> Date? {
  claim result
    == if @new_day(deadline) is some(day) and not @plan.is_as_asked(deadline.chosen, day) {
      some(day)
    } else {
      none
    }

  day = @new_day(deadline)
  if day == @plan.new_day(deadline.chosen) { @plan.moved_day(deadline.chosen) } else { day }
}
