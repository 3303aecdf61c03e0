import ./model
import ./samples { date, days_after }

// Both meet on Mondays and Wednesdays, and have a break of a week.
fn fall() -> Calendar {
  off = date("2026-11-23").through(date("2026-11-27"))
  Calendar(date("2026-08-31"), date("2026-12-11"), [:monday, :wednesday], off)
}

fn spring(more_holidays: [Str] = []) -> Calendar {
  off = [date("2027-02-15")] + date("2027-03-15").through(date("2027-03-19"))
  Calendar(
    date("2027-01-19"),
    date("2027-05-05"),
    [:monday, :wednesday],
    off + more_holidays.map(date),
  )
}

fn never_postponed(day: Date) -> Deadline { Deadline { chosen: day, due_on: day } }

fn placed(deadlines: [Str], by_week: ByWeek = ByWeek {}, to: Calendar = spring()) -> Text {
  all = deadlines.map(due => never_postponed(date(due)))
  schedule = Schedule(by_week, fall(), to, all)
  all.map(each => schedule.day_after_holding(each).map(day => "{day}") else "none").join(" ")
}

test "a deadline keeps its teaching week and its weekday, and breaks aren't counted" {
  expect placed(["2026-09-05", "2026-09-06", "2026-10-28"]) == "2027-01-23 2027-01-24 2027-03-24"
  expect placed(["2026-09-06", "2026-10-28"], ByWeek { shift: -8 }) == "none 2027-01-20"
}

test "a weekday is replaced once at most" {
  weekdays = Replacements { monday: :tuesday, tuesday: :wednesday }
  expect placed(["2026-09-07", "2026-09-08", "2026-09-09"], ByWeek { weekdays })
    == "2027-01-26 2027-01-27 2027-01-27"
}

test "replacements may join days, but not swap them" {
  expect Replacements {}.is_in_order()
  expect Replacements { monday: :wednesday, tuesday: :wednesday }.is_in_order()
  expect not Replacements { monday: :wednesday }.is_in_order()
  expect not Replacements { sunday: :friday }.is_in_order()
}

test "a deadline in a break counts as due on the next teaching week's Monday" {
  expect placed(["2026-11-22", "2026-11-29"]) == "2027-04-18 2027-04-19"
  expect placed(["2026-11-29"], ByWeek { weekdays: Replacements { monday: :tuesday } })
    == "2027-04-20"
}

test "a deadline on a holiday waits for the next meeting, with those that it would overtake" {
  expect placed(["2026-09-27", "2026-09-28", "2026-09-29", "2026-10-01"])
    == "2027-02-14 2027-02-17 2027-02-17 2027-02-18"
  expect placed(["2026-09-29"]) == "2027-02-16"
  expect placed(["2026-08-31", "2026-09-01"]) == "2027-01-20 2027-01-20"

  // This wait lasts through the break.
  expect placed(["2026-10-22", "2026-10-25"], to: spring(["2027-03-11"])) == "2027-03-22 2027-03-22"
}

test "a deadline doesn't fit after the term, or on a holiday that no meeting follows" {
  one_later = ByWeek { shift: 1 }
  expect placed(["2026-12-09", "2026-12-11"], one_later) == "2027-05-05 none"
  expect placed(["2026-12-08", "2026-12-09"], one_later, spring(["2027-05-04", "2027-05-05"]))
    == "none none"

  // It overtakes nothing.
  expect placed(["2026-12-10", "2026-12-11"], to: spring([
    "2027-04-29", "2027-05-03", "2027-05-05",
  ])) == "none 2027-04-30"
}

test "a deadline doesn't fit if either course lacks the teaching week" {
  expect placed(["2026-08-31", "2026-12-11"], ByWeek { shift: each(-200, 200) }) == "none none"
  expect placed(["2026-12-14"], ByWeek { shift: -5 }) == "none"

  never_meets = Calendar(date("2027-01-12"), date("2027-01-15"), [:monday], [])
  expect placed(["2026-09-02"], to: never_meets) == "none"
}

test "the last week of the last year has no weekend" {
  last = Calendar(date("9999-12-27"), date("9999-12-31"), [:monday], [])
  expect placed(["2026-09-04", "2026-09-05"], to: last) == "9999-12-31 none"
}

// Each deadline is its chosen day, and the day that it's now due or "taken".
fn scheduled(deadlines: [(Str, Str)], by_week: ByWeek = ByWeek {}) -> List<Text> {
  all = deadlines.map(((chosen, due_on)) => Deadline {
    chosen: date(chosen),
    due_on: Date.parse(due_on),
  })

  schedule = Schedule(by_week, fall(), spring(), all)
  all.map(each => {
    day = schedule.day_after_holding(each) else return "none"
    if schedule.is_moved(each.chosen, day) { "moved to {day}" } else { "{day}" }
  })
}

test "a postponed or taken deadline goes from its chosen day, and waits from there" {
  expect scheduled([("2026-11-04", "2026-11-09"), ("2026-11-09", "2026-11-09")])
    == ["2027-03-31", "2027-04-05"]
  expect scheduled([("2026-09-29", "2026-09-29"), ("2026-09-28", "taken")])
    == ["moved to 2027-02-17", "moved to 2027-02-17"]
}

test "a postponed deadline goes back no further than the latest of those that are now due earlier" {
  expect scheduled([
    ("2026-11-06", "2026-11-06"),
    ("2026-11-05", "2026-11-05"),
    ("2026-11-04", "2026-11-09"),
    ("2026-11-07", "2026-11-09"),
  ]) == ["2027-04-02", "2027-04-01", "moved to 2027-04-02", "2027-04-03"]
}

test "a deadline is only held if two would really swap" {
  // They come to share a day.
  expect scheduled([("2026-11-05", "2026-11-05"), ("2026-11-04", "2026-11-09")], ByWeek {
    weekdays: Replacements { thursday: :wednesday },
  }) == ["2027-03-31", "2027-03-31"]

  // The other doesn't fit.
  expect scheduled([("2026-12-10", "2026-12-10"), ("2026-12-07", "2026-12-11")], ByWeek {
    shift: 1,
  }) == ["none", "2027-05-03"]

  // One of them is no longer due at all.
  expect scheduled([("2026-12-11", "2026-12-11"), ("2026-12-09", "taken")])
    == ["2027-04-30", "2027-04-28"]
  expect scheduled([("2026-12-07", "2026-12-11"), ("2026-12-09", "taken")])
    == ["2027-04-26", "2027-04-28"]
}

fn calendar_from(monday: Str, modeled: model.Calendar) -> Calendar {
  Calendar(
    days_after(monday, modeled.first),
    days_after(monday, modeled.last),
    modeled.weekdays.map(day => Weekday.all[day]),
    modeled.holidays.map(day => days_after(monday, day)),
  )
}

fn options_of(wanted: model.WeeklyCopy) -> ByWeek {
  days = wanted.replacements().map(day => Weekday.all[day])
  weekdays = Replacements {
    monday: days[0],
    tuesday: days[1],
    wednesday: days[2],
    thursday: days[3],
    friday: days[4],
    saturday: days[5],
    sunday: days[6],
  }

  ByWeek { shift: wanted.shift, weekdays }
}

// The old term has days on both sides of day number 0, and the new one is in two years.
const old_monday: Str = "1969-12-22"
const new_monday: Str = "2027-12-20"

test "any deadlines are placed and moved as the model says" (copies: [model.WeeklyCopy; 8]) {
  for wanted in copies {
    outcomes = wanted.outcomes()

    // A schedule doesn't rely on the deadlines' order.
    schedule = Schedule(
      options_of(wanted),
      calendar_from(old_monday, wanted.from.calendar()),
      calendar_from(new_monday, wanted.to.calendar()),
      outcomes.reversed().map(each => never_postponed(days_after(old_monday, each.was))),
    )

    for outcome in outcomes {
      (due, now) =
        (days_after(old_monday, outcome.was), outcome.now.map(it => days_after(new_monday, it)))
      expect schedule.day_after_waiting(due) == now
      expect schedule.day_after_holding(never_postponed(due)) == now
      if now is some(day) { expect schedule.is_moved(due, day) == outcome.is_moved }
    }
  }
}

// Each deadline in turn is snowed out, and the next is then set a few days after its chosen day.
test "after any late holidays and edits, deadlines are scheduled as the model says" (
  copies: [model.WeeklyCopy; 8],
  steps: model.Steps,
) {
  for wanted in copies {
    for slot in 0..8 {
      var course = wanted.old_course()
      snow: List<model.Step> = [
        :snow_on_due_day(slot),
        :set_after_chosen_day((slot + 1) % 8, slot, 1 + slot % 3),
      ]
      for step in snow + steps { _ = course.apply(step) }

      outcomes = course.copied_by_week(wanted, course.slots()).filter_map(((each, outcome)) => {
        deadline = Deadline {
          chosen: days_after(old_monday, (try outcome).was),
          due_on: course.due(each).map(day => days_after(old_monday, day)),
        }

        (deadline, try outcome)
      })

      // A schedule doesn't rely on the deadlines' order.
      schedule = Schedule(
        options_of(wanted),
        calendar_from(old_monday, course.calendar),
        calendar_from(new_monday, wanted.to.calendar()),
        outcomes.reversed().map(each => each.0),
      )

      for (deadline, outcome) in outcomes {
        now = outcome.now.map(day => days_after(new_monday, day))
        expect schedule.day_after_holding(deadline) == now
        if now is some(day) {
          expect schedule.is_moved(deadline.chosen, day) == outcome.is_moved
        }
      }
    }
  }
}
