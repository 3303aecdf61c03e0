// These tests run the real server beside an empty database, on a simulated network and clock.
import json
import tasks
import server/access_test { Customer }
import server/db
import server/scenarios { Reply, TestClient, set_peer, wait }
import server/test_db
import server/two_worlds
import ./content
import ./model { Piece, Plan, Timetable }
import ./samples { days_after }
import ./scenes/helpers/class { Class, Grade, add_class, grade, submit, take_back, worth }
import ./scenes/helpers/copying {
  CopyRequest, add_copy, copy_deadlines, deadlines_in, post_copy, raw_json,
}
import ./scenes/helpers/replies { column, entries, fields_of }
import ./scenes/helpers/school {
  Draft, add_assignment, add_course, add_fall, add_module, add_prerequisite, add_rubric, add_spring,
  add_teacher, add_term, add_whole_fall, add_whole_spring, course_path, enroll, registrar, schedule,
  server_keys, set_deadline, set_holiday, with_server,
}

with scenarios
with Keys, KeyChecks = server_keys()

// ## Copies

data Biology { course: Text, cells: Text, genes: Text, evolution: Text, lab: Text, finches: Text }

// It meets on August 31, and on September 2, 9, 14, 16, 21 and 23.
fn add_biology(teacher: TestClient) -> Biology {
  course = add_course(teacher, add_fall())
  cells = add_module(teacher, course, "Cells")
  genes = add_module(teacher, course, "Genes", "Review {course}/modules/{cells} first.")
  evolution = add_module(teacher, course, "Evolution", "After {course}/modules/{genes}.")
  expect add_prerequisite(teacher, course, genes, cells) == 204
  expect add_prerequisite(teacher, course, evolution, genes) == 204

  lab = add_rubric(teacher, course, "Lab", "As in {course}/modules/{genes}")
  _ = add_rubric(teacher, course, "Spare")
  ids = [
    ("Onion", cells, "2026-08-31"),
    ("Flies", genes, "2026-09-13"),
    ("Mice", genes, "2026-09-12"),
    ("Peas", genes, "2026-09-02"),
    ("Finches", evolution, "2026-09-23"),
  ].map(((title, module_id, due_on)) => {
    add_assignment(teacher, course, Draft { title, module_id, rubric_id: lab, due_on })
  })

  Biology { course, cells, genes, evolution, lab, finches: ids[4] }
}

// Copies the last two modules into a class that meets on Tuesdays and Thursdays.
fn copy_biology(client: TestClient, biology: Biology, term: Int) -> Reply {
  post_copy(client, biology.course, CopyRequest {
    term_id: term,
    meets_on: ["tuesday", "thursday"],
    modules: [biology.evolution, biology.genes],
  })
}

const spring_schedule: List<Text> = [
  "Peas 2027-01-19", "Mice 2027-01-26", "Flies 2027-01-26", "Finches null",
]

test "a copy has the chosen modules, their one rubric, new links and new deadlines" {
  with_server(() => {
    ann = add_teacher("ann")
    biology = add_biology(ann)
    before = ann.get("{biology.course}/outline").body
    reply = copy_biology(ann, biology, add_spring())
    expect reply.status() == 201
    expect ann.get("{biology.course}/outline").body == before

    course = course_path(reply)
    outline = ann.get("{course}/outline")
    (genes, evolution) = (outline.text_at("modules.0.id"), outline.text_at("modules.1.id"))
    lab = outline.text_at("rubrics.0.id")
    expect ann.get(course).text_at("title") == "Biology"
    expect column(outline, "modules", "title") == ["Genes", "Evolution"]
    expect column(outline, "rubrics", "title") == ["Lab"]
    expect column(outline, "assignments", "rubric_id") == [lab, lab, lab, lab]
    expect column(outline, "assignments", "module_id") == [genes, genes, genes, evolution]
    expect column(outline, "prerequisites", "module_id") == [evolution]
    expect column(outline, "prerequisites", "required_id") == [genes]
    expect schedule(ann, course) == spring_schedule

    expect ann.get("{course}/modules/{evolution}").text_at("body")
      == "After {course}/modules/{genes}."
    expect ann.get("{course}/modules/{genes}").text_at("body")
      == "Review {course}/modules/missing first."
    expect ann.get("{course}/rubrics/{lab}").text_at("criteria.0.description")
      == "As in {course}/modules/{genes}"

    report = ann.get("{course}/copy-report")
    expect report.body == reply.json_at("report")
    expect column(report, "added_rubrics", "rubric_id") == [lab]
    expect column(report, "dropped_prerequisites", "module_id") == [genes]
    expect column(report, "dropped_prerequisites", "required_title") == ["Cells"]
    expect column(report, "unplaced_deadlines", "assignment_id")
      == [outline.text_at("assignments.3.id")]
    expect column(report, "unplaced_deadlines", "was_due_on") == ["2026-09-23"]
    expect column(report, "broken_links", "missing_title") == ["Cells"]
    expect column(report, "broken_links", "linked_from.0") == [genes]
  })
}

test "a copy keeps the outline's order, even of deadlines that a holiday has put on one day" {
  with_server(() => {
    (ann, fall) = (add_teacher("ann"), add_fall())
    course = add_course(ann, fall)
    modules = ["Last", "First", "Second"].map(title => add_module(ann, course, title))
    expect ann.patch("{course}/modules/{modules[0]}", `{"position":1}`).status() == 204
    rubrics = ["Lab", "Essay", "Talk"].map(title => add_rubric(ann, course, title))
    assignments = [("C", "2026-09-16"), ("B", "2026-09-15"), ("A", "2026-09-14")].map(
      ((title, due_on)) => add_assignment(ann, course, Draft { title, due_on })
    )
    expect set_holiday(fall, "2026-09-14").status() == 204
    expect schedule(ann, course) == ["A 2026-09-16", "B 2026-09-16", "C 2026-09-16"]

    copied = add_copy(ann, course, CopyRequest {
      term_id: add_spring(),
      modules,
      rubrics: rubrics.reversed(),
      assignments,
    })

    outline = ann.get("{copied}/outline")
    expect column(outline, "modules", "title") == ["First", "Second", "Last"]
    expect column(outline, "rubrics", "title") == ["Lab", "Essay", "Talk"]
    expect schedule(ann, copied) == ["A 2027-01-20", "B 2027-01-20", "C 2027-01-20"]
  })
}

test "a refused copy leaves nothing behind" {
  with_server(() => {
    ann = add_teacher("ann")
    (biology, spring) = (add_biology(ann), add_spring())
    expect copy_biology(add_teacher("bo"), biology, spring).status() == 404
    expect copy_biology(enroll(ann, biology.course, "sam").client, biology, spring).status() == 403
    expect copy_biology(ann, biology, spring + 1).text_at("code") == "unknown_term"

    elsewhere = Biology { ..biology, genes: add_biology(ann).genes }
    expect copy_biology(ann, elsewhere, spring).text_at("code") == "unknown_piece"
    nothing = CopyRequest { term_id: spring }
    expect post_copy(ann, biology.course, nothing).text_at("code") == "nothing_chosen"
    expect ann.get("/courses").int_at("items.size") == 2
    expect ann.get("{biology.course}/copy-report").status() == 404
  })
}

// Every row of a course and its content, as text.
fn stored_text(course: Str) -> Text {
  rows = test_db.rows("""
    select id::text, course::text from course
    union all select course_id::text, module::text from module
    union all select course_id::text, prerequisite::text from prerequisite
    union all select course_id::text, rubric::text from rubric
    union all select course_id::text, assignment::text from assignment
    union all select course_id::text, copy_report::text from copy_report
    """)

  rows
    .filter(row => row[0] == course.trim_prefix("/courses/") + "")
    .map(row => row[1] else panic("a whole row is never null"))
    .join("\n")
}

test "a copy has no students, work or grades, and nothing of it points back" {
  with_server(() => {
    ann = add_teacher("ann")
    biology = add_biology(ann)
    (sam, finches) =
      (enroll(ann, biology.course, "sam"), "{biology.course}/assignments/{biology.finches}")
    expect submit(sam, finches, "Sam's work") == 204
    expect grade(ann, finches, sam, Grade { points: 9, feedback: "Sam's grade" }).status() == 204
    expect ann.patch(biology.course, json.object().put("title", finches).finish()).status() == 204

    course = course_path(copy_biology(ann, biology, add_spring()))
    expect ann.get("{course}/students").json_at("items") == "[]"
    expect sam.client.get(course).status() == 404
    expect test_db.rows("select '/courses/' || course_id from submission")
      == [[some(biology.course)]]

    stored = stored_text(course)
    expect stored.contains("Finches") and not stored.contains("Sam's")
    old_outline = ann.get("{biology.course}/outline")
    old_ids =
      ["modules", "rubrics", "assignments"].flat_map(list => column(old_outline, list, "id"))
    for id in old_ids { expect not stored.contains(id) }
    expect not stored.contains(biology.course.trim_prefix("/courses/"))

    expect enroll(ann, course, "tia").client.get("{course}/copy-report").status() == 403
  })
}

test "a link with percent-escapes in its id leads to the copy too" {
  with_server(() => {
    (ann, fall) = (add_teacher("ann"), add_fall())
    course = add_course(ann, fall)
    link = course.replace("-", "%2D")
    expect ann.get(link).body == ann.get(course).body

    original = add_module(ann, course, "A", link)
    copied = add_copy(ann, course, CopyRequest { term_id: fall, modules: [original] })
    module_id = ann.get("{copied}/outline").text_at("modules.0.id")
    expect ann.get("{copied}/modules/{module_id}").text_at("body") == copied
  })
}

test "a copy outlives its original, and can be copied in turn" {
  with_server(() => {
    ann = add_teacher("ann")
    biology = add_biology(ann)
    first = course_path(copy_biology(ann, biology, add_spring()))
    expect ann.delete(biology.course).status() == 204

    second = add_copy(ann, first, CopyRequest {
      term_id: add_term("2027-08-30", "2027-12-17"),
      title: "Biology again",
      assignments: column(ann.get("{first}/outline"), "assignments", "id"),
    })

    expect ann.get(second).text_at("title") == "Biology again"
    expect ann.get("{second}/outline").json_at("modules") == "[]"
    expect schedule(ann, second)
      == ["Peas 2027-09-02", "Mice 2027-09-09", "Flies 2027-09-09", "Finches null"]
  })
}

// Whether README.md names this as a failure after which a copy may have been saved.
fn may_have_saved(reply: Reply) -> Bool {
  headers = reply.header_text.lower_ascii()
  match reply.end {
    :status(503) => not headers.contains("retry-after")
    :status(500..=599) | :truncated | :gave_up => true
    :status(400..=499) => {
      ["x-already-done", "x-partly-done", "x-key-conflict"].any(name => headers.contains(name))
    }
    else => false
  }
}

test "a copy whose database is lost just after it's saved says so, and its key makes no second one" {
  with_server(() => {
    ann = add_teacher("ann")
    (biology, spring) = (add_biology(ann), add_spring())
    retrying = ann.with_header("idempotency-key", "k")
    (first, _) = tasks.all(
      () => copy_biology(retrying, biology, spring),
      () => {
        while test_db.rows("select course_id from copy_report").is_empty() { wait(100us) }
        set_peer("sql", :down)
      },
    )

    expect may_have_saved(first)

    set_peer("sql", :ok)
    again = copy_biology(retrying, biology, spring)
    expect again.status() == 201 and ann.get("/courses").int_at("items.size") == 2

    expect ann.delete(course_path(again)).status() == 204
    too_late = copy_biology(retrying, biology, spring)
    expect too_late.text_at("code") == "already_done" and may_have_saved(too_late)
    expect ann.get("/courses").int_at("items.size") == 1
  })
}

test "a copy that's retried after any fault is made once, and whole" {
  set_time_limit(5m)
  with_server(() => {
    ann = add_teacher("ann")
    (biology, spring) = (add_biology(ann), add_spring())
    retrying = ann.with_header("idempotency-key", "k")
    first = simulate(() => copy_biology(retrying, biology, spring))

    // A 503 has saved nothing, unless it says otherwise, as when the reply to the commit is lost.
    if first.end is :status(503) {
      if first.header_text.lower_ascii().contains("retry-after") {
        expect ann.get("/courses").int_at("items.size") == 1
      } else {
        expect first.text_at("error").contains("may have been done")
      }
    }

    if ann.get("/courses").int_at("items.size") > 1 {
      expect first.end is :status(201) or may_have_saved(first)
    }

    reply = copy_biology(retrying, biology, spring)
    expect reply.status() == 201 and reply.int_at("report.dropped_prerequisites.size") == 1
    expect ann.get("/courses").int_at("items.size") == 2
    expect schedule(ann, course_path(reply)) == spring_schedule
  })
}

test "a holiday that's declared during a copy gets no deadline" {
  set_time_limit(2m)
  with_server(() => {
    ann = add_teacher("ann")
    (biology, spring) = (add_biology(ann), add_spring())
    (id, declared) = simulate(
      only: [],
      () => tasks.all(
        () => copy_biology(ann, biology, spring).text_at("id"),
        () => set_holiday(spring, "2027-01-19").status(),
      ),
    )

    // The holiday came either before the copy counted meetings, or after it had placed deadlines.
    expect declared == 204
    expect schedule(ann, "/courses/{id}") is [
      "Peas 2027-01-21", "Mice 2027-01-28", "Flies 2027-01-28", "Finches null",
    ] | ["Peas 2027-01-21", "Mice 2027-01-26", "Flies 2027-01-26", "Finches null"]
  })
}

// ## Copies after a late holiday

test "a deadline that a late holiday took is reported, until the teacher sets another" {
  with_server(() => {
    (ann, fall, spring) = (add_teacher("ann"), add_whole_fall(), add_whole_spring())
    course = add_course(ann, fall)
    lab = add_assignment(ann, course, Draft { title: "Lab", due_on: "2026-11-16" })
    final = add_assignment(ann, course, Draft { title: "Final", due_on: "2026-12-09" })
    expect set_holiday(fall, "2026-12-09").status() == 204
    reported: List<Text> = ["Lab 2027-03-29", "Final null", "unplaced: Final, 2026-12-09"]
    expect copy_deadlines(ann, course, spring, [lab, final]) == reported
    expect copy_deadlines(ann, course, spring, [lab]) == ["Lab 2027-03-29"]

    expect registrar().delete("/terms/{fall}/holidays/2026-12-09").status() == 204
    expect copy_deadlines(ann, course, spring, [lab, final]) == reported

    // A null is no other day, and there's no deadline for it to remove.
    expect set_deadline(ann, course, final, none).status() == 204
    expect copy_deadlines(ann, course, spring, [lab, final]) == reported

    expect set_deadline(ann, course, final, "2026-12-07").status() == 204
    expect copy_deadlines(ann, course, spring, [final]) == ["Final 2027-04-19"]
    expect set_deadline(ann, course, final, none).status() == 204
    expect copy_deadlines(ann, course, spring, [final]) == ["Final null"]
  })
}

test "a deadline that was postponed and then taken is reported by the day that was chosen" {
  with_server(() => {
    (ann, fall) = (add_teacher("ann"), add_whole_fall())
    course = add_course(ann, fall)
    final = add_assignment(ann, course, Draft { title: "Final", due_on: "2026-12-07" })
    paper = add_assignment(ann, course, Draft { title: "Paper", due_on: "2026-12-11" })
    for day in ["2026-12-07", "2026-12-09"] { expect set_holiday(fall, day).status() == 204 }
    expect copy_deadlines(ann, course, add_whole_spring(), [final, paper])
      == ["Paper null", "Final null", "unplaced: Paper, 2026-12-11", "unplaced: Final, 2026-12-07"]
  })
}

test "a deadline that was only postponed is copied from where the holiday left it" {
  with_server(() => {
    (ann, fall) = (add_teacher("ann"), add_whole_fall())
    course = add_course(ann, fall)
    draft = add_assignment(ann, course, Draft { title: "Draft", due_on: "2026-11-04" })
    essay = add_assignment(ann, course, Draft { title: "Essay", due_on: "2026-11-09" })
    expect set_holiday(fall, "2026-11-04").status() == 204
    expect copy_deadlines(ann, course, add_whole_spring(), [draft, essay])
      == ["Draft 2027-03-17", "Essay 2027-03-17"]
  })
}

// ## Copies by week

// A course in a fall of 14 teaching weeks, and a spring of 15 that starts on a Tuesday.
data Year { teacher: TestClient, fall: Int, spring: Int, course: Text, ids: List<Text> }

fn add_break(term: Int, monday: Str) {
  for day in 0..5 {
    expect set_holiday(term, "{days_after(monday, day)}").status() == 204
  }
}

fn add_year(deadlines: [(Str, Str)]) -> Year {
  (teacher, fall) = (add_teacher("ann"), add_whole_fall())
  spring = add_term("2027-01-19", "2027-05-05", ["2027-02-15"])
  add_break(fall, "2026-11-23")
  add_break(spring, "2027-03-15")
  course = add_course(teacher, fall)
  ids = deadlines.map(((title, due_on)) => add_assignment(teacher, course, Draft { title, due_on }))
  Year { teacher, fall, spring, course, ids }
}

// `by_week` is JSON.
fn Year.post_copy(self, by_week: Str, meets_on: [Text] = ["monday", "wednesday"]) -> Reply {
  post_copy(@teacher, @course, CopyRequest {
    term_id: @spring,
    assignments: @ids,
    meets_on,
    by_week: raw_json(by_week),
  })
}

fn Year.copied(self, by_week: Str = `{}`) -> List<Text> {
  deadlines_in(@teacher, @post_copy(by_week))
}

fn add_weekly_rhythm() -> Year {
  add_year([
    ("Quiz", "2026-09-02"),
    ("Draft", "2026-09-05"),
    ("Review", "2026-09-06"),
    ("Lab", "2026-10-28"),
  ])
}

test "a copy by week keeps each deadline's week and weekday, and any other counts meetings" {
  with_server(() => {
    year = add_weekly_rhythm()
    expect year.copied()
      == ["Quiz 2027-01-20", "Draft 2027-01-23", "Review 2027-01-24", "Lab 2027-03-24"]

    by_meeting: List<Text> = [
      "Quiz 2027-01-25", "Draft 2027-01-27", "Review 2027-01-27", "Lab 2027-03-31",
    ]
    expect year.copied("null") == by_meeting
    expect copy_deadlines(year.teacher, year.course, year.spring, year.ids) == by_meeting
  })
}

test "deadlines that wait for a meeting are reported, and only copied ones make others wait" {
  with_server(() => {
    year = add_year([
      ("Intro", "2026-08-31"),
      ("Test", "2026-09-28"),
      ("Notes", "2026-09-29"),
      ("Essay", "2026-10-01"),
    ])

    reply = year.post_copy(`{}`)
    expect deadlines_in(year.teacher, reply) == [
      "Intro 2027-01-20",
      "Test 2027-02-17",
      "Notes 2027-02-17",
      "Essay 2027-02-18",
      "moved: Intro, 2026-08-31, 2027-01-20",
      "moved: Test, 2026-09-28, 2027-02-17",
      "moved: Notes, 2026-09-29, 2027-02-17",
    ]

    expect year.teacher.get("{course_path(reply)}/copy-report").body == reply.json_at("report")
    expect Year { ..year, ids: [year.ids[2]] }.copied() == ["Notes 2027-02-16"]
  })
}

test "a deadline in a break goes with the next Monday, and is reported" {
  with_server(() => {
    year = add_year([("Poster", "2026-11-22"), ("Reading", "2026-11-29"), ("Talk", "2026-11-30")])
    expect year.copied() == [
      "Poster 2027-04-18",
      "Reading 2027-04-19",
      "Talk 2027-04-19",
      "moved: Reading, 2026-11-29, 2027-04-19",
    ]
  })
}

test "a report that was saved before copies by week still opens, with no moved deadlines" {
  with_server(() => {
    year = add_weekly_rhythm()
    reply = year.post_copy("null")
    with db.Pool = db.new_pool(), db.Db = test_db.of_scene() {
      expect db.execute("update copy_report set report = report - 'moved_deadlines'") == 1
    }

    report = year.teacher.get("{course_path(reply)}/copy-report")
    expect report.json_at("moved_deadlines") == "[]" and report.body == reply.json_at("report")
  })
}

test "a shift can start a copy at a later week, and the earlier deadlines are reported" {
  with_server(() => {
    expect add_weekly_rhythm().copied(`{"shift":-8}`) == [
      "Lab 2027-01-20",
      "Quiz null",
      "Draft null",
      "Review null",
      "unplaced: Quiz, 2026-09-02",
      "unplaced: Draft, 2026-09-05",
      "unplaced: Review, 2026-09-06",
    ]
  })
}

test "a deadline that's shifted past the term, or onto its last holiday, is reported" {
  with_server(() => {
    year = add_year([("Final", "2026-12-09"), ("Paper", "2026-12-11")])
    expect year.copied() == ["Final 2027-04-28", "Paper 2027-04-30"]
    expect year.copied(`{"shift":1}`)
      == ["Final 2027-05-05", "Paper null", "unplaced: Paper, 2026-12-11"]

    neither: List<Text> = [
      "Final null",
      "Paper null",
      "unplaced: Final, 2026-12-09",
      "unplaced: Paper, 2026-12-11",
    ]
    for shift in [2, 200, -200] { expect year.copied("\{\"shift\":{shift}}") == neither }
    expect set_holiday(year.spring, "2027-05-05").status() == 204
    expect year.copied(`{"shift":1}`) == neither
  })
}

test "a copy by week replaces the weekdays that are named, and no others" {
  with_server(() => {
    year = add_year([
      ("Intro", "2026-08-31"),
      ("Quiz", "2026-09-02"),
      ("Draft", "2026-09-05"),
      ("Test", "2026-09-28"),
    ])

    by_week = `{"weekdays":{"monday":"tuesday","wednesday":"thursday"}}`
    expect deadlines_in(year.teacher, year.post_copy(by_week, ["tuesday", "thursday"]))
      == ["Intro 2027-01-19", "Quiz 2027-01-21", "Draft 2027-01-23", "Test 2027-02-16"]
  })
}

test "a copy by week is refused if its days go backward, or it has a bad shift, day or field" {
  with_server(() => {
    year = add_year([("Quiz", "2026-09-02")])
    backward = year.post_copy(`{"weekdays":{"monday":"wednesday"}}`)
    expect backward.status() == 422 and backward.text_at("code") == "days_out_of_order"
    for by_week in [
      `{"weekdays":{"monday":"someday"}}`,
      `{"weekdays":{"someday":"monday"}}`,
      `{"weekdays":{"monday":null}}`,
      `{"weekdays":null}`,
      `{"weekdays":[]}`,
      `{"shift":201}`,
      `{"shift":-201}`,
      `{"shift":1.5}`,
      `{"shift":"1"}`,
      `{"shift":null}`,
      `{"weeks":1}`,
      "[]",
      "true",
    ] {
      expect year.post_copy(by_week).status() == 400
    }

    expect year.teacher.get("/courses").int_at("items.size") == 1
    expect year.copied(
      `{"weekdays":{"monday":"wednesday","tuesday":"wednesday","wednesday":"thursday"}}`
    ) == ["Quiz 2027-01-21"]
  })
}

// ## Copies by week, after a late holiday

fn Year.snow_on(self, day: Str) { expect set_holiday(@fall, day).status() == 204 }

fn add_snowy_week() -> Year {
  year = add_year([
    ("Quiz", "2026-11-04"),
    ("Draft", "2026-11-07"),
    ("Review", "2026-11-08"),
    ("Lab", "2026-11-09"),
  ])

  year.snow_on("2026-11-04")
  year
}

test "a copy by week goes from the days that were chosen, and the old course keeps its extra days" {
  with_server(() => {
    year = add_snowy_week()
    before = year.teacher.get("{year.course}/outline")
    expect entries(before, "assignments", "old", ["title", "due_on", "postponed_from"]) == [
      "old: Quiz, 2026-11-09, 2026-11-04",
      "old: Draft, 2026-11-09, 2026-11-07",
      "old: Review, 2026-11-09, 2026-11-08",
      "old: Lab, 2026-11-09, null",
    ]

    expect year.copied()
      == ["Quiz 2027-03-31", "Draft 2027-04-03", "Review 2027-04-04", "Lab 2027-04-05"]
    expect copy_deadlines(year.teacher, year.course, year.spring, year.ids)
      == ["Quiz 2027-04-07", "Draft 2027-04-07", "Review 2027-04-07", "Lab 2027-04-07"]
    expect year.teacher.get("{year.course}/outline").body == before.body
  })
}

test "a copy by week goes from another day once the teacher has set one" {
  with_server(() => {
    year = add_snowy_week()
    expect set_deadline(year.teacher, year.course, year.ids[0], "2026-11-11").status() == 204
    expect year.copied()
      == ["Draft 2027-04-03", "Review 2027-04-04", "Lab 2027-04-05", "Quiz 2027-04-07"]
  })
}

test "a deadline that was postponed twice goes from its chosen day, even once the holidays are gone" {
  with_server(() => {
    (year, days) = (add_year([("Quiz", "2026-11-04")]), ["2026-11-04", "2026-11-09"])
    for day in days { year.snow_on(day) }
    expect year.copied() == ["Quiz 2027-03-31"]
    for day in days {
      expect registrar().delete("/terms/{year.fall}/holidays/{day}").status() == 204
    }

    expect year.copied() == ["Quiz 2027-03-31"]
  })
}

test "by week, a deadline that a late holiday took is only unplaced if it doesn't fit" {
  with_server(() => {
    year = add_year([("Quiz", "2026-09-02"), ("Lab", "2026-10-28"), ("Final", "2026-12-09")])
    for day in ["2026-09-02", "2026-12-09"] { year.snow_on(day) }
    expect year.copied() == ["Quiz 2027-01-20", "Lab 2027-03-24", "Final 2027-04-28"]
    expect year.copied(`{"shift":2}`)
      == ["Quiz 2027-02-03", "Lab 2027-04-07", "Final null", "unplaced: Final, 2026-12-09"]
    expect copy_deadlines(year.teacher, year.course, year.spring, year.ids)
      == ["Quiz 2027-01-25", "Lab 2027-03-29", "Final null", "unplaced: Final, 2026-12-09"]
  })
}

test "the usual rules by week apply to the chosen day, and the report names that day" {
  with_server(() => {
    year = add_year([("Test", "2026-09-28")])
    year.snow_on("2026-09-28")
    expect year.copied() == ["Test 2027-02-17", "moved: Test, 2026-09-28, 2027-02-17"]
    expect year.copied(`{"shift":-5}`) == ["Test null", "unplaced: Test, 2026-09-28"]

    by_week = `{"weekdays":{"monday":"tuesday","wednesday":"thursday"}}`
    expect deadlines_in(year.teacher, year.post_copy(by_week, ["tuesday", "thursday"]))
      == ["Test 2027-02-16"]
  })
}

test "a chosen day in a week with no meeting left goes with the next Monday, and is reported" {
  with_server(() => {
    year = add_year([("Quiz", "2026-11-04")])
    expect year.teacher.patch(year.course, `{"meets_on":["wednesday"]}`).status() == 204
    year.snow_on("2026-11-04")
    expect deadlines_in(year.teacher, year.post_copy(`{}`, ["wednesday"]))
      == ["Quiz 2027-03-29", "moved: Quiz, 2026-11-04, 2027-03-29"]
  })
}

test "a postponed deadline isn't put before a copied one that the teacher has since set ahead of it" {
  with_server(() => {
    year = add_snowy_week()
    guide =
      add_assignment(year.teacher, year.course, Draft { title: "Guide", due_on: "2026-11-06" })
    with_guide = Year { ..year, ids: year.ids + [guide] }
    expect with_guide.copied() == [
      "Guide 2027-04-02",
      "Quiz 2027-04-02",
      "Draft 2027-04-03",
      "Review 2027-04-04",
      "Lab 2027-04-05",
      "moved: Quiz, 2026-11-04, 2027-04-02",
    ]

    expect year.copied()[0] == "Quiz 2027-03-31"

    // The report is in the old outline's order, and not in that of the chosen days.
    expect Year { ..year, ids: [year.ids[0], guide] }.copied(`{"shift":20}`)
      == ["Guide null", "Quiz null", "unplaced: Guide, 2026-11-06", "unplaced: Quiz, 2026-11-04"]
  })
}

// ## Any course, against a model

fn old_day(day: Int) -> Text { "{days_after("2026-08-31", day)}" }
fn new_day(day: Int) -> Text { "{days_after("2027-01-11", day)}" }

const weekday_names: List<Text> = [
  "monday", "tuesday", "wednesday", "thursday", "friday", "saturday", "sunday",
]

fn names_of(weekdays: [model.Weekday]) -> List<Text> {
  weekdays.map(day => copy weekday_names[day])
}

// Builds the plan's course, and returns the id of each piece by its name.
fn add_planned_course(teacher: TestClient, plan: Plan) -> Map<Text, Text> {
  holidays = plan.old_holidays.map(day => old_day(day))
  term = add_term(old_day(0), old_day(20), holidays.map(day => day[..]))
  course = add_course(teacher, term)
  var ids = Map<Text, Text>()
  ids["course"] = course.trim_prefix("/courses/")
  for each in model.Module.all { ids[each.name] = add_module(teacher, course, "Untitled") }
  for each in model.Rubric.all { ids[each.name] = add_rubric(teacher, course, "Untitled") }
  for each in model.Assignment.all {
    ids[each.name] = add_assignment(teacher, course, Draft {
      module_id: plan.assignments[Int(each)].module.map(module => copy ids[module.name]),
      rubric_id: plan.assignments[Int(each)].rubric.map(rubric => copy ids[rubric.name]),
      due_on: plan.due(each).map(day => old_day(day)),
    })
  }

  for (module, required) in plan.prerequisites() {
    expect add_prerequisite(teacher, course, ids[module.name], ids[required.name]) == 204
  }

  // The texts come last, since they link to any piece.
  for piece in Piece.all {
    (id, linked) = (ids[piece.name], plan.links(piece))
    titled = json.object().put("title", "{piece.name} {ids[linked.title.name]}")
    text = "See {ids[linked.text.name].upper_ascii()}"
    (path, patch) = if model.Module.from_name(piece.name) is some(module) {
      position = Int(plan.modules[Int(module)].position)
      ("/modules/{id}", titled.put("body", text).put("position", position))
    } else if model.Rubric.from_name(piece.name) is some(rubric) {
      criterion = content.Criterion { description: text, points: plan.rubrics[Int(rubric)].points }
      ("/rubrics/{id}", titled.put("criteria", [criterion]))
    } else if piece is :course {
      ("", titled.put("meets_on", names_of(plan.old_weekdays)))
    } else {
      ("/assignments/{id}", titled.put("body", text))
    }

    expect teacher.patch("{course}{path}", patch.finish()).status() == 204
  }

  ids
}

fn copy_as_planned(teacher: TestClient, plan: Plan, ids: Map<Text, Text>) -> Reply {
  holidays = plan.new_holidays.filter(day => day <= plan.new_last_day()).map(day => new_day(day))
  modules = model.Module.all.filter(each => plan.modules[Int(each)].is_chosen)
  rubrics = model.Rubric.all.filter(each => plan.rubrics[Int(each)].is_chosen)
  assignments = model.Assignment.all.filter(each => plan.assignments[Int(each)].is_chosen)
  post_copy(teacher, "/courses/{ids["course"]}", CopyRequest {
    term_id: add_term(new_day(0), new_day(plan.new_last_day()), holidays.map(day => day[..])),
    meets_on: plan.new_weekdays.map(days => names_of(days)),
    modules: modules.map(each => copy ids[each.name]),
    rubrics: rubrics.map(each => copy ids[each.name]),
    assignments: assignments.map(each => copy ids[each.name]),
  })
}

// Reads a copy and its report from the server, in the words of `Plan.expected`.
fn described(teacher: TestClient, id: Str) -> List<Text> {
  course = "/courses/{id}"
  (settings, outline) = (teacher.get(course), teacher.get("{course}/outline"))
  weekdays = List.filled_by(settings.int_at("meets_on.size"), i => {
    weekday_names.find(settings.text_at("meets_on.{i}")) else panic("no such weekday")
  })

  var lines: List<Text> = ["course: {settings.text_at("title")}, {weekdays}"]
  var names = Map<Text, Text>()
  names[id] = "<course>"
  for kind in ["module", "rubric", "assignment"] {
    for piece in column(outline, "{kind}s", "id") {
      reply = teacher.get("{course}/{kind}s/{piece}")
      names[piece] = "<{reply.text_at("title").cut(' ').0}>"
      shown: List<Str> = match kind {
        "module" => ["title", "body", "position"]
        "rubric" => ["title", "criteria.0.description", "criteria.0.points"]
        else => ["title", "body", "module_id", "rubric_id", "due_on"]
      }

      lines.push("{kind}: {fields_of(reply, "", shown)}")
    }
  }

  report = teacher.get("{course}/copy-report")
  lines += entries(outline, "prerequisites", "prerequisite", ["module_id", "required_id"])
  lines += entries(report, "added_rubrics", "added", ["rubric_id", "title"])
  lines += entries(report, "dropped_prerequisites", "dropped", [
    "module_id", "title", "required_title",
  ])
  lines += entries(report, "unplaced_deadlines", "unplaced", [
    "assignment_id", "title", "was_due_on",
  ])
  for i, title in column(report, "broken_links", "missing_title") {
    sources = List.filled_by(report.int_at("broken_links.{i}.linked_from.size"), k => {
      copy names[report.text_at("broken_links.{i}.linked_from.{k}")]
    })

    lines.push("broken: {title}, {sources.sorted().join(" ")}")
  }

  for day in 0..21 {
    names[old_day(day)] = "old day {day}"
    names[new_day(day)] = "new day {day}"
  }

  for edit line in lines {
    for written, name in names { line = line.replace(written, name) }
  }

  lines
}

test "a copy of any course, into any term, is what the model says" (plan: Plan) {
  set_time_limit(2m)
  with_server(() => {
    ann = add_teacher("ann")
    reply = copy_as_planned(ann, plan, add_planned_course(ann, plan))
    if Piece.all.any(piece => piece != :course and plan.is_copied(piece)) {
      expect described(ann, reply.text_at("id")).sorted() == plan.expected().sorted()
    } else {
      expect reply.text_at("code") == "nothing_chosen"
    }
  })
}

test "late holidays move each course's deadlines as the model says" (
  timetables: [Timetable; 3],
  holidays: model.Days,
) {
  set_time_limit(2m)
  with_server(() => {
    (ann, term) = (add_teacher("ann"), add_term(old_day(0), old_day(20)))
    paths = timetables.map(timetable => {
      course = add_course(ann, term)
      expect set_weekdays(ann, course, timetable.weekdays).status() == 204
      timetable.deadlines.map(day => {
        "{course}/assignments/{add_assignment(ann, course, Draft { due_on: old_day(day) })}"
      })
    })

    for day in holidays { expect set_holiday(term, old_day(day)).status() == 204 }
    for i, timetable in timetables {
      expect paths[i].map(path => fields_of(ann.get(path), "", ["due_on"]))
        == timetable.after(holidays).map(due => due.map(day => old_day(day)) else "null")
    }
  })
}

fn set_weekdays(teacher: TestClient, course: Str, weekdays: model.Weekdays) -> Reply {
  teacher.patch(course, json.object().put("meets_on", names_of(weekdays)).finish())
}

test "whatever has happened to a course, each deadline that's set is in its copy or its report" (
  weekdays: model.Weekdays,
  days: [model.Weekday; 4],
  events: model.Events,
  snowed_out: model.Assignment,
) {
  set_time_limit(2m)
  with_server(() => {
    (ann, term) = (add_teacher("ann"), add_term(old_day(0), old_day(6)))
    (course, next_term) = (add_course(ann, term), add_term(new_day(0), new_day(6)))
    expect set_weekdays(ann, course, weekdays).status() == 204
    ids = model.Assignment.all.map(each => {
      add_assignment(ann, course, Draft { title: each.name, due_on: old_day(days[Int(each)]) })
    })

    var week = model.Week(weekdays, days)

    // Few holidays that are drawn would fall on a deadline, so one always does.
    for event in [model.Event.declare_holiday(days[Int(snowed_out)])] + events {
      reply = match event {
        :set_deadline(each, day) => {
          set_deadline(ann, course, ids[Int(each)], day.map(it => old_day(it)))
        }
        :edit_body(each) => ann.patch("{course}/assignments/{ids[Int(each)]}", `{"body":"New"}`)
        :declare_holiday(day) => set_holiday(term, old_day(day))
        :remove_holiday(day) => registrar().delete("/terms/{term}/holidays/{old_day(day)}")
        :meet_on(others) => set_weekdays(ann, course, others)
      }

      expect (reply.status() == 204) == week.apply(event)
      expected = week.copied()
      expect copy_deadlines(ann, course, next_term, ids)
        == expected.placed.map(((each, day)) => "{each.name} {new_day(day)}")
          + expected.undated.map(each => "{each.name} null")
          + expected.reported.map(((each, day)) => "unplaced: {each.name}, {old_day(day)}")
    }
  })
}

fn add_planned_term(term: model.Term, day_name: fn(Int) -> Text) -> Int {
  id = add_term(day_name(term.first), day_name(term.last()))
  for day in term.holidays() { expect set_holiday(id, day_name(day)).status() == 204 }
  id
}

fn weekly_request(wanted: model.WeeklyCopy, term: Int, ids: [Text]) -> CopyRequest {
  var weekdays = json.object()
  for day, replacement in wanted.replacements() {
    if replacement != day {
      weekdays = weekdays.put(weekday_names[day], weekday_names[replacement])
    }
  }

  CopyRequest {
    term_id: term,
    meets_on: names_of(wanted.to.weekdays),
    assignments: ids,
    by_week: json.object()
      .put("shift", Int(wanted.shift))
      .object("weekdays", weekdays)
      .finish_raw(),
  }
}

test "a copy by week, between any terms, is what the model says" (wanted: model.WeeklyCopy) {
  set_time_limit(2m)
  with_server(() => {
    ann = add_teacher("ann")
    course = add_course(ann, add_planned_term(wanted.from, old_day))
    expect set_weekdays(ann, course, wanted.from.weekdays).status() == 204
    var ids: List<Text> = [add_assignment(ann, course, Draft { title: "Undated" })]
    for due in wanted.deadlines().reversed() {
      id = add_assignment(ann, course, Draft { title: "Day {due}", due_on: old_day(due) })
      if wanted.is_chosen(due) { ids.push(id) }
    }

    request = weekly_request(wanted, add_planned_term(wanted.to, new_day), ids)
    outcomes = wanted.outcomes()
    unplaced = outcomes.filter(each => each.now is none)
    expect deadlines_in(ann, post_copy(ann, course, request))
      == outcomes.filter_map(each => "Day {each.was} {new_day(try each.now)}")
        + unplaced.map(each => "Day {each.was} null")
        + ["Undated null"]
        + unplaced.map(each => "unplaced: Day {each.was}, {old_day(each.was)}")
        + outcomes.filter(each => each.is_moved).filter_map(each => {
          "moved: Day {each.was}, {old_day(each.was)}, {new_day(try each.now)}"
        })
  })
}

// The model's outcomes, in the words of `deadlines_in`.
fn in_words(outcomes: [(Int, model.Outcome?)]) -> List<Text> {
  var days = List<(Int, Text)>(), unplaced = List<Text>(), moved = List<Text>()
  for (slot, outcome) in outcomes {
    now = outcome?.now
    days.push((now else 28, "a{slot} {now.map(day => new_day(day)) else "null"}"))
    model.Outcome { was, is_moved, .. } = outcome else continue
    match now {
      none => unplaced.push("unplaced: a{slot}, {old_day(was)}")
      some(day) => if is_moved { moved.push("moved: a{slot}, {old_day(was)}, {new_day(day)}") }
    }
  }

  days.sorted_by(each => each.0).map(each => copy each.1) + unplaced + moved
}

test "after any late holidays and edits, a copy by week is what the model says, and changes nothing" (
  wanted: model.WeeklyCopy,
  snowed_out: model.Slot,
  gap: model.Gap,
  changes: model.Changes,
) {
  set_time_limit(2m)
  with_server(() => {
    (ann, term) = (add_teacher("ann"), add_planned_term(wanted.from, old_day))
    (course, next_term) = (add_course(ann, term), add_planned_term(wanted.to, new_day))
    expect set_weekdays(ann, course, wanted.from.weekdays).status() == 204
    var modeled = model.Course(wanted)
    ids = List.filled_by(8, slot => {
      due_on = modeled.due(slot).map(day => old_day(day))
      add_assignment(ann, course, Draft { title: "a{slot}", due_on })
    })

    slots = List
      .filled_by(8, slot => slot)
      .filter(slot => slot == 0 or wanted.is_chosen(wanted.days_due[slot]))
    request = weekly_request(wanted, next_term, slots.map(slot => copy ids[slot]))

    // Few changes that are drawn would set a deadline ahead of a postponed one, so these try to.
    first: List<model.Change> = [
      :snow_on_due_day(snowed_out),
      :set_after_chosen_day(0, snowed_out, gap),
    ]
    for change in first + changes {
      day = old_day(modeled.apply(change) else continue)
      reply = match change {
        :snow_on_due_day(_) => set_holiday(term, day)
        :remove_holiday_on_chosen_day(_) => registrar().delete("/terms/{term}/holidays/{day}")
        :set_after_chosen_day(slot, _, _) => set_deadline(ann, course, ids[slot], day)
      }

      expect reply.status() == 204
      before = ann.get("{course}/outline").body
      expect deadlines_in(ann, post_copy(ann, course, request)) == in_words(modeled.copied(slots))
      expect ann.get("{course}/outline").body == before
    }
  })
}

// ## Every route

// A write takes seconds to try in two worlds. These never look at students' work, and a student's
// role alone gets them refused, so they're left to the test of access below.
const unrelated_writes: List<Str> = [
  "POST /accounts",
  "POST /accounts/:id/token",
  "POST /terms",
  "DELETE /terms/:id",
  "PUT /terms/:id/holidays/:day",
  "DELETE /terms/:id/holidays/:day",
  "POST /courses",
  "PUT /courses/:course/students/:student",
  "DELETE /courses/:course/students/:student",
  "POST /courses/:course/modules",
  "PATCH /courses/:course/modules/:id",
  "DELETE /courses/:course/modules/:id",
  "PUT /courses/:course/modules/:id/prerequisites/:required",
  "DELETE /courses/:course/modules/:id/prerequisites/:required",
  "POST /courses/:course/rubrics",
  "PATCH /courses/:course/rubrics/:id",
  "DELETE /courses/:course/rubrics/:id",
  "POST /courses/:course/assignments",
  "PATCH /courses/:course/assignments/:id",
]

test "no reply tells a student of a classmate's work or grade, or that their course was copied" {
  set_time_limit(10m)
  two_worlds.run(with_server, except: unrelated_writes, worlds => {
    Class { ann, fall, course, essay, sam, tia } = add_class()
    id = essay.trim_prefix("{course}/assignments/")
    _ = worlds.secretly(owner: ann, outsiders: [tia.client], () => {
      expect submit(sam, essay, "By Sam") == 204
      expect grade(ann, essay, sam, Grade { points: 9, feedback: "Good" }).status() == 204
      post_copy(ann, course, CopyRequest { term_id: fall, assignments: [id] })
    })

    _ = tia.client.delete(essay)
    _ = grade(tia.client, essay, sam, Grade { points: 9, feedback: "Poor" })
    _ = take_back(tia.client, essay, sam)
    _ = submit(tia, essay, "By Tia")
  })
}

// Above, Tia has handed in her own work, and Sam's is graded. Here she's sent the refusals for a
// student who hasn't, and there's work that's waiting for a grade too.
test "no reply tells a student who has handed in nothing of their classmates' work" {
  set_time_limit(10m)
  tried_above: List<Str> = [
    "PATCH /courses/:course",
    "DELETE /courses/:course",
    "POST /courses/:course/copies",
  ]

  two_worlds.run(with_server, except: unrelated_writes + tried_above, worlds => {
    Class { ann, course, essay, sam, tia, .. } = add_class()
    rex = enroll(ann, course, "rex")
    _ = worlds.secretly(owner: ann, outsiders: [tia.client], () => {
      expect submit(sam, essay, "By Sam") == 204
      expect grade(ann, essay, sam, Grade { points: 9, feedback: "Good" }).status() == 204
      expect submit(rex, essay, "By Rex") == 204
      ann.get("{essay}/submissions")
    })

    _ = tia.client.delete(essay)
  })
}

fn set_up_class(name: Str) -> Customer {
  (teacher, fall) = (add_teacher("{name} teacher"), add_fall())
  course = add_course(teacher, fall, "{name} course")
  (student, classmate) =
    (enroll(teacher, course, "{name} student"), enroll(teacher, course, "{name} classmate"))
  leaver = enroll(teacher, course, "{name} leaver")

  first = add_module(teacher, course, "{name} first", "{name} notes")
  module_id = add_module(teacher, course, "{name} second")
  _ = add_prerequisite(teacher, course, module_id, first)
  rubric_id = add_rubric(teacher, course, "{name} rubric")
  draft = Draft { title: "{name} essay", module_id, rubric_id, due_on: "2026-09-02" }
  essay = "{course}/assignments/{add_assignment(teacher, course, draft)}"
  _ = submit(student, essay, "{name} work")
  _ = submit(classmate, essay, "{name} private work")
  submitted_at = classmate.client.get("{essay}/submission").text_at("submitted_at")
  _ = grade(teacher, essay, classmate, worth(1, submitted_at))
  _ = take_back(teacher, essay, classmate)
  _ = grade(teacher, essay, classmate, Grade { points: 9, feedback: "{name} private feedback" })
  _ = student.client.get("{essay}/submission")

  request = CopyRequest { term_id: fall, modules: [module_id] }
  _ = teacher.get("{add_copy(teacher, course, request)}/copy-report")

  // The essay is moved, since the second Monday is a holiday.
  by_week = raw_json(`{"shift":1,"weekdays":{"tuesday":"monday","wednesday":"monday"}}`)
  moved = post_copy(teacher, course, CopyRequest { ..request, by_week })
  expect moved.int_at("report.moved_deadlines.size") == 1
  _ = teacher.get("{course_path(moved)}/copy-report")

  Customer {
    people: [teacher, student.client],
    staff: [registrar()],
    staff_only: [
      "POST /accounts",
      "POST /terms",
      "DELETE /terms/:id",
      "PUT /terms/:id/holidays/:day",
      "DELETE /terms/:id/holidays/:day",
    ],
    never_sees: [
      ([student.client], "select body, feedback from submission where student_id <> {student.id}"),
    ],
    never_changes: [
      ([student.client], "select * from course"),
      ([student.client], "select * from enrollment"),
      ([student.client], "select * from module"),
      ([student.client], "select * from prerequisite"),
      ([student.client], "select * from rubric"),
      ([student.client], "select * from assignment"),
      ([student.client], "select * from submission where points is not null"),
    ],
    leavers: [(leaver.client, teacher.new_request("DELETE", "{course}/students/{leaver.id}", ""))],
  }
}

// This finds each route by itself, including any that are added later.
test "each route keeps classes apart" {
  set_time_limit(10m)
  access_test.run(
    with_server,
    set_up_class,
    [
      :shared("/terms/*"),
      :shared_input("POST /courses", "term_id"),
      :shared_input("POST /courses/:course/copies", "term_id"),
      :shared_input("PUT /courses/:course/students/:student", "student"),  // Any may be enrolled.
      // It signs this test's people out. See the first scene.
      :untested("POST /accounts/:id/token"),
      :shared("GET /accounts"),  // Every teacher can list the school's students.
    ],
    read_rows: test_db.rows,
  )
}
