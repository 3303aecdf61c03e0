// The deadlines of a copy by week, and the report on them.
import keys
import server/db
import server/scenarios { Reply, TestClient }
import server/test_db
import ../samples { days_after }
import ./helpers/copying { CopyRequest, copy_deadlines, deadlines_in, post_copy, raw_json }
import ./helpers/replies { entries }
import ./helpers/school {
  Draft, add_assignment, add_course, add_teacher, add_term, add_whole_fall, course_path, registrar,
  server_keys, set_deadline, set_holiday, with_server,
}

with scenarios
with Keys, keys.KeyChecks = server_keys()

// A course in a fall of 14 teaching weeks, and a spring of 15 that starts on a Tuesday.
data Year { teacher: TestClient, fall: Int, spring: Int, course: Text, ids: List<Text> }

fn add_break(term: Int, monday: Str) {
  for day in 0..5 {
    expect set_holiday(term, "{days_after(monday, day)}").status() == 204
  }
}

fn add_year(deadlines: [(Str, Str)]) -> Year {
  (teacher, fall) = (add_teacher("ann"), add_whole_fall())
  spring = add_term("2027-01-19", "2027-05-05", ["2027-02-15"])
  add_break(fall, "2026-11-23")
  add_break(spring, "2027-03-15")
  course = add_course(teacher, fall)
  ids = deadlines.map(((title, due_on)) => add_assignment(teacher, course, Draft { title, due_on }))
  Year { teacher, fall, spring, course, ids }
}

// `by_week` is JSON.
fn Year.post_copy(self, by_week: Str, meets_on: [Text] = ["monday", "wednesday"]) -> Reply {
  post_copy(@teacher, @course, CopyRequest {
    term_id: @spring,
    assignments: @ids,
    meets_on,
    by_week: raw_json(by_week),
  })
}

fn Year.copied(self, by_week: Str = `{}`) -> List<Text> {
  deadlines_in(@teacher, @post_copy(by_week))
}

fn add_weekly_rhythm() -> Year {
  add_year([
    ("Quiz", "2026-09-02"),
    ("Draft", "2026-09-05"),
    ("Review", "2026-09-06"),
    ("Lab", "2026-10-28"),
  ])
}

test "a copy by week keeps each deadline's week and weekday, and any other counts meetings" {
  with_server(() => {
    year = add_weekly_rhythm()
    expect year.copied()
      == ["Quiz 2027-01-20", "Draft 2027-01-23", "Review 2027-01-24", "Lab 2027-03-24"]

    by_meeting: List<Text> = [
      "Quiz 2027-01-25", "Draft 2027-01-27", "Review 2027-01-27", "Lab 2027-03-31",
    ]
    expect year.copied("null") == by_meeting
    expect copy_deadlines(year.teacher, year.course, year.spring, year.ids) == by_meeting
  })
}

test "deadlines that wait for a meeting are reported, and only copied ones make others wait" {
  with_server(() => {
    year = add_year([
      ("Intro", "2026-08-31"),
      ("Test", "2026-09-28"),
      ("Notes", "2026-09-29"),
      ("Essay", "2026-10-01"),
    ])

    reply = year.post_copy(`{}`)
    expect deadlines_in(year.teacher, reply) == [
      "Intro 2027-01-20",
      "Test 2027-02-17",
      "Notes 2027-02-17",
      "Essay 2027-02-18",
      "moved: Intro, 2026-08-31, 2027-01-20",
      "moved: Test, 2026-09-28, 2027-02-17",
      "moved: Notes, 2026-09-29, 2027-02-17",
    ]

    expect year.teacher.get("{course_path(reply)}/copy-report").body == reply.json_at("report")
    expect Year { ..year, ids: [year.ids[2]] }.copied() == ["Notes 2027-02-16"]
  })
}

test "a deadline in a break goes with the next Monday, and is reported" {
  with_server(() => {
    year = add_year([("Poster", "2026-11-22"), ("Reading", "2026-11-29"), ("Talk", "2026-11-30")])
    expect year.copied() == [
      "Poster 2027-04-18",
      "Reading 2027-04-19",
      "Talk 2027-04-19",
      "moved: Reading, 2026-11-29, 2027-04-19",
    ]
  })
}

test "a report that was saved before copies by week still opens, with no moved deadlines" {
  with_server(() => {
    year = add_weekly_rhythm()
    reply = year.post_copy("null")
    with db.Pool = db.new_pool(), db.Db = test_db.of_scene() {
      expect db.execute("update copy_report set report = report - 'moved_deadlines'") == 1
    }

    report = year.teacher.get("{course_path(reply)}/copy-report")
    expect report.json_at("moved_deadlines") == "[]" and report.body == reply.json_at("report")
  })
}

test "a shift can start a copy at a later week, and the earlier deadlines are reported" {
  with_server(() => {
    expect add_weekly_rhythm().copied(`{"shift":-8}`) == [
      "Lab 2027-01-20",
      "Quiz null",
      "Draft null",
      "Review null",
      "unplaced: Quiz, 2026-09-02",
      "unplaced: Draft, 2026-09-05",
      "unplaced: Review, 2026-09-06",
    ]
  })
}

test "a deadline that's shifted past the term, or onto its last holiday, is reported" {
  with_server(() => {
    year = add_year([("Final", "2026-12-09"), ("Paper", "2026-12-11")])
    expect year.copied() == ["Final 2027-04-28", "Paper 2027-04-30"]
    expect year.copied(`{"shift":1}`)
      == ["Final 2027-05-05", "Paper null", "unplaced: Paper, 2026-12-11"]

    neither: List<Text> = [
      "Final null",
      "Paper null",
      "unplaced: Final, 2026-12-09",
      "unplaced: Paper, 2026-12-11",
    ]
    for shift in [2, 200, -200] { expect year.copied("\{\"shift\":{shift}}") == neither }
    expect set_holiday(year.spring, "2027-05-05").status() == 204
    expect year.copied(`{"shift":1}`) == neither
  })
}

test "a copy by week replaces the weekdays that are named, and no others" {
  with_server(() => {
    year = add_year([
      ("Intro", "2026-08-31"),
      ("Quiz", "2026-09-02"),
      ("Draft", "2026-09-05"),
      ("Test", "2026-09-28"),
    ])

    by_week = `{"weekdays":{"monday":"tuesday","wednesday":"thursday"}}`
    expect deadlines_in(year.teacher, year.post_copy(by_week, ["tuesday", "thursday"]))
      == ["Intro 2027-01-19", "Quiz 2027-01-21", "Draft 2027-01-23", "Test 2027-02-16"]
  })
}

test "a copy by week is refused if its days go backward, or it has a bad shift, day or field" {
  with_server(() => {
    year = add_year([("Quiz", "2026-09-02")])
    backward = year.post_copy(`{"weekdays":{"monday":"wednesday"}}`)
    expect backward.status() == 422 and backward.text_at("code") == "days_out_of_order"
    for by_week in [
      `{"weekdays":{"monday":"someday"}}`,
      `{"weekdays":{"someday":"monday"}}`,
      `{"weekdays":{"monday":null}}`,
      `{"weekdays":null}`,
      `{"weekdays":[]}`,
      `{"shift":201}`,
      `{"shift":-201}`,
      `{"shift":1.5}`,
      `{"shift":"1"}`,
      `{"shift":null}`,
      `{"weeks":1}`,
      "[]",
      "true",
    ] {
      expect year.post_copy(by_week).status() == 400
    }

    expect year.teacher.get("/courses").int_at("items.size") == 1
    expect year.copied(
      `{"weekdays":{"monday":"wednesday","tuesday":"wednesday","wednesday":"thursday"}}`
    ) == ["Quiz 2027-01-21"]
  })
}

// ## After a late holiday

fn Year.snow_on(self, day: Str) { expect set_holiday(@fall, day).status() == 204 }

fn add_snowy_week() -> Year {
  year = add_year([
    ("Quiz", "2026-11-04"),
    ("Draft", "2026-11-07"),
    ("Review", "2026-11-08"),
    ("Lab", "2026-11-09"),
  ])

  year.snow_on("2026-11-04")
  year
}

test "a copy by week goes from the days that were chosen, and the old course keeps its extra days" {
  with_server(() => {
    year = add_snowy_week()
    before = year.teacher.get("{year.course}/outline")
    expect entries(before, "assignments", "old", ["title", "due_on", "postponed_from"]) == [
      "old: Quiz, 2026-11-09, 2026-11-04",
      "old: Draft, 2026-11-09, 2026-11-07",
      "old: Review, 2026-11-09, 2026-11-08",
      "old: Lab, 2026-11-09, null",
    ]

    expect year.copied()
      == ["Quiz 2027-03-31", "Draft 2027-04-03", "Review 2027-04-04", "Lab 2027-04-05"]
    expect copy_deadlines(year.teacher, year.course, year.spring, year.ids)
      == ["Quiz 2027-04-07", "Draft 2027-04-07", "Review 2027-04-07", "Lab 2027-04-07"]
    expect year.teacher.get("{year.course}/outline").body == before.body
  })
}

test "a copy by week goes from another day once the teacher has set one" {
  with_server(() => {
    year = add_snowy_week()
    expect set_deadline(year.teacher, year.course, year.ids[0], "2026-11-11").status() == 204
    expect year.copied()
      == ["Draft 2027-04-03", "Review 2027-04-04", "Lab 2027-04-05", "Quiz 2027-04-07"]
  })
}

test "a deadline that was postponed twice goes from its chosen day, even once the holidays are gone" {
  with_server(() => {
    (year, days) = (add_year([("Quiz", "2026-11-04")]), ["2026-11-04", "2026-11-09"])
    for day in days { year.snow_on(day) }
    expect year.copied() == ["Quiz 2027-03-31"]
    for day in days {
      expect registrar().delete("/terms/{year.fall}/holidays/{day}").status() == 204
    }

    expect year.copied() == ["Quiz 2027-03-31"]
  })
}

test "by week, a deadline that a late holiday took is only unplaced if it doesn't fit" {
  with_server(() => {
    year = add_year([("Quiz", "2026-09-02"), ("Lab", "2026-10-28"), ("Final", "2026-12-09")])
    for day in ["2026-09-02", "2026-12-09"] { year.snow_on(day) }
    expect year.copied() == ["Quiz 2027-01-20", "Lab 2027-03-24", "Final 2027-04-28"]
    expect year.copied(`{"shift":2}`)
      == ["Quiz 2027-02-03", "Lab 2027-04-07", "Final null", "unplaced: Final, 2026-12-09"]
    expect copy_deadlines(year.teacher, year.course, year.spring, year.ids)
      == ["Quiz 2027-01-25", "Lab 2027-03-29", "Final null", "unplaced: Final, 2026-12-09"]
  })
}

test "the usual rules by week apply to the chosen day, and the report names that day" {
  with_server(() => {
    year = add_year([("Test", "2026-09-28")])
    year.snow_on("2026-09-28")
    expect year.copied() == ["Test 2027-02-17", "moved: Test, 2026-09-28, 2027-02-17"]
    expect year.copied(`{"shift":-5}`) == ["Test null", "unplaced: Test, 2026-09-28"]

    by_week = `{"weekdays":{"monday":"tuesday","wednesday":"thursday"}}`
    expect deadlines_in(year.teacher, year.post_copy(by_week, ["tuesday", "thursday"]))
      == ["Test 2027-02-16"]
  })
}

test "a chosen day in a week with no meeting left goes with the next Monday, and is reported" {
  with_server(() => {
    year = add_year([("Quiz", "2026-11-04")])
    expect year.teacher.patch(year.course, `{"meets_on":["wednesday"]}`).status() == 204
    year.snow_on("2026-11-04")
    expect deadlines_in(year.teacher, year.post_copy(`{}`, ["wednesday"]))
      == ["Quiz 2027-03-29", "moved: Quiz, 2026-11-04, 2027-03-29"]
  })
}

test "a postponed deadline isn't put before a copied one that the teacher has since set ahead of it" {
  with_server(() => {
    year = add_snowy_week()
    guide =
      add_assignment(year.teacher, year.course, Draft { title: "Guide", due_on: "2026-11-06" })
    with_guide = Year { ..year, ids: year.ids + [guide] }
    expect with_guide.copied() == [
      "Guide 2027-04-02",
      "Quiz 2027-04-02",
      "Draft 2027-04-03",
      "Review 2027-04-04",
      "Lab 2027-04-05",
      "moved: Quiz, 2026-11-04, 2027-04-02",
    ]

    expect year.copied()[0] == "Quiz 2027-03-31"

    // The report is in the old outline's order, and not in that of the chosen days.
    expect Year { ..year, ids: [year.ids[0], guide] }.copied(`{"shift":20}`)
      == ["Guide null", "Quiz null", "unplaced: Guide, 2026-11-06", "unplaced: Quiz, 2026-11-04"]
  })
}
