import ./samples { date, fall, spring }

fn moved(due: Str) -> Text? {
  matching_meeting(date(due), fall(), spring()).map(day => "{day}")
}

test "a class meets on its weekdays, apart from holidays" {
  expect spring().meetings.map(day => "{day}")
    == ["2027-01-12", "2027-01-19", "2027-01-21", "2027-01-26", "2027-01-28"]
}

test "a teaching week runs from Monday to Sunday, and has a meeting" {
  // The term starts on a Tuesday, and January 4 is a holiday.
  (first, last, off) = (date("2026-12-22"), date("2027-01-17"), [date("2027-01-04")])
  expect Calendar(first, last, [:monday], off).teaching_weeks
    == ["2026-12-28", "2027-01-11"].map(monday => Int(date(monday).day_number()))
  expect Calendar(first, last, [:monday, :sunday], off).teaching_weeks
    == ["2026-12-21", "2026-12-28", "2027-01-04", "2027-01-11"].map(
      monday => Int(date(monday).day_number())
    )
}

test "each weekday has its own name" {
  (monday, sunday) = (date("2027-01-04"), date("2027-01-10"))
  for name, day in Map.of_pairs([
    ("monday", 4),
    ("tuesday", 5),
    ("wednesday", 6),
    ("thursday", 7),
    ("friday", 8),
    ("saturday", 9),
    ("sunday", 10),
  ]) {
    weekday = Weekday.from_name(name) else panic("no such weekday")
    expect Calendar(monday, sunday, [weekday], []).meetings == [monday.with_day(day)]
  }
}

test "a deadline goes to the meeting with the same number, and holidays aren't counted" {
  expect moved("2026-08-31") == "2027-01-12"
  expect moved("2026-09-02") == "2027-01-19"
  expect moved("2026-09-09") == "2027-01-21"
  expect moved("2026-09-16") == "2027-01-28"
}

test "a deadline between meetings goes with the next one" {
  expect moved("2026-09-12") == "2027-01-26"
  expect moved("2026-09-13") == "2027-01-26"
  expect moved("0000-01-01") == "2027-01-12"
}

test "a deadline doesn't fit if either term has run out of meetings" {
  expect moved("2026-09-21") is none
  expect moved("9999-12-31") is none
  expect matching_meeting(date("2027-01-29"), spring(), fall()) is none

  never_meets = Calendar(date("2027-01-11"), date("2027-01-11"), [:monday], [date("2027-01-11")])
  expect matching_meeting(date("2026-08-31"), fall(), never_meets) is none
  expect matching_meeting(date("2027-01-11"), never_meets, fall()) is none
}

fn after_holiday(due: Str, holiday: Str) -> Text? {
  postponed(date(due), date(holiday), fall()).map(day => "{day}")
}

test "a new holiday postpones deadlines up to the next meeting, and no others" {
  expect after_holiday("2026-09-06", "2026-09-07") == "2026-09-06"
  expect after_holiday("2026-09-07", "2026-09-07") == "2026-09-09"
  expect after_holiday("2026-09-08", "2026-09-07") == "2026-09-09"
  expect after_holiday("2026-09-10", "2026-09-07") == "2026-09-10"
  expect after_holiday("2026-09-25", "2026-09-25") is none
  expect after_holiday("2026-09-26", "2026-09-25") == "2026-09-26"
}
