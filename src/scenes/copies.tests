// What a copy has, and what happens when one fails. by_meeting.tests and by_week.tests have more on
// its deadlines.
import json
import keys
import tasks
import server/scenarios { Reply, TestClient, set_peer, wait }
import server/test_db
import ../samples
import ./helpers/class { Grade, grade, submit }
import ./helpers/copying { CopyRequest, add_copy, post_copy, raw_json }
import ./helpers/replies { column, entries }
import ./helpers/school {
  Draft, add_assignment, add_course, add_fall, add_module, add_prerequisite, add_rubric, add_spring,
  add_teacher, add_term, add_whole_fall, add_whole_spring, course_path, enroll, schedule,
  server_keys, set_holiday, with_server,
}

with scenarios
with Keys, keys.KeyChecks = server_keys()

data Biology { course: Text, cells: Text, genes: Text, evolution: Text, lab: Text, finches: Text }

// It meets on August 31, and on September 2, 9, 14, 16, 21 and 23.
fn add_biology(teacher: TestClient) -> Biology {
  course = add_course(teacher, add_fall())
  cells = add_module(teacher, course, "Cells")
  genes = add_module(teacher, course, "Genes", "Review {course}/modules/{cells} first.")
  evolution = add_module(teacher, course, "Evolution", "After {course}/modules/{genes}.")
  expect add_prerequisite(teacher, course, genes, cells) == 204
  expect add_prerequisite(teacher, course, evolution, genes) == 204

  lab = add_rubric(teacher, course, "Lab", "As in {course}/modules/{genes}")
  _ = add_rubric(teacher, course, "Spare")
  ids = [
    ("Onion", cells, "2026-08-31"),
    ("Flies", genes, "2026-09-13"),
    ("Mice", genes, "2026-09-12"),
    ("Peas", genes, "2026-09-02"),
    ("Finches", evolution, "2026-09-23"),
  ].map(((title, module_id, due_on)) => {
    add_assignment(teacher, course, Draft { title, module_id, rubric_id: lab, due_on })
  })

  Biology { course, cells, genes, evolution, lab, finches: ids[4] }
}

// Copies the last two modules into a class that meets on Tuesdays and Thursdays.
fn copy_biology(client: TestClient, biology: Biology, term: Int) -> Reply {
  post_copy(client, biology.course, CopyRequest {
    term_id: term,
    meets_on: ["tuesday", "thursday"],
    modules: [biology.evolution, biology.genes],
  })
}

const spring_schedule: List<Text> = [
  "Peas 2027-01-19", "Mice 2027-01-26", "Flies 2027-01-26", "Finches null",
]

// ## What a copy has

test "a copy has the chosen modules, their one rubric, new links and new deadlines" {
  with_server(() => {
    ann = add_teacher("ann")
    biology = add_biology(ann)
    before = ann.get("{biology.course}/outline").body
    reply = copy_biology(ann, biology, add_spring())
    expect reply.status() == 201
    expect ann.get("{biology.course}/outline").body == before

    course = course_path(reply)
    outline = ann.get("{course}/outline")
    (genes, evolution) = (outline.text_at("modules.0.id"), outline.text_at("modules.1.id"))
    lab = outline.text_at("rubrics.0.id")
    expect ann.get(course).text_at("title") == "Biology"
    expect column(outline, "modules", "title") == ["Genes", "Evolution"]
    expect column(outline, "rubrics", "title") == ["Lab"]
    expect column(outline, "assignments", "rubric_id") == [lab, lab, lab, lab]
    expect column(outline, "assignments", "module_id") == [genes, genes, genes, evolution]
    expect column(outline, "prerequisites", "module_id") == [evolution]
    expect column(outline, "prerequisites", "required_id") == [genes]
    expect schedule(ann, course) == spring_schedule

    expect ann.get("{course}/modules/{evolution}").text_at("body")
      == "After {course}/modules/{genes}."
    expect ann.get("{course}/modules/{genes}").text_at("body")
      == "Review {course}/modules/missing first."
    expect ann.get("{course}/rubrics/{lab}").text_at("criteria.0.description")
      == "As in {course}/modules/{genes}"

    report = ann.get("{course}/copy-report")
    expect report.body == reply.json_at("report")
    expect column(report, "added_rubrics", "rubric_id") == [lab]
    expect column(report, "dropped_prerequisites", "module_id") == [genes]
    expect column(report, "dropped_prerequisites", "required_title") == ["Cells"]
    expect column(report, "unplaced_deadlines", "assignment_id")
      == [outline.text_at("assignments.3.id")]
    expect column(report, "unplaced_deadlines", "was_due_on") == ["2026-09-23"]
    expect column(report, "broken_links", "missing_title") == ["Cells"]
    expect column(report, "broken_links", "linked_from.0") == [genes]
  })
}

test "a copy keeps the outline's order, even of deadlines that a holiday has put on one day" {
  with_server(() => {
    (ann, fall) = (add_teacher("ann"), add_fall())
    course = add_course(ann, fall)
    modules = ["Last", "First", "Second"].map(title => add_module(ann, course, title))
    expect ann.patch("{course}/modules/{modules[0]}", `{"position":1}`).status() == 204
    rubrics = ["Lab", "Essay", "Talk"].map(title => add_rubric(ann, course, title))
    assignments = [("C", "2026-09-16"), ("B", "2026-09-15"), ("A", "2026-09-14")].map(
      ((title, due_on)) => add_assignment(ann, course, Draft { title, due_on })
    )
    expect set_holiday(fall, "2026-09-14").status() == 204
    expect schedule(ann, course) == ["A 2026-09-16", "B 2026-09-16", "C 2026-09-16"]

    copied = add_copy(ann, course, CopyRequest {
      term_id: add_spring(),
      modules,
      rubrics: rubrics.reversed(),
      assignments,
    })

    outline = ann.get("{copied}/outline")
    expect column(outline, "modules", "title") == ["First", "Second", "Last"]
    expect column(outline, "rubrics", "title") == ["Lab", "Essay", "Talk"]
    expect schedule(ann, copied) == ["A 2027-01-20", "B 2027-01-20", "C 2027-01-20"]
  })
}

// Every row of a course and its content, as text.
fn stored_text(course: Str) -> Text {
  rows = test_db.rows("""
    select id::text, course::text from course
    union all select course_id::text, module::text from module
    union all select course_id::text, prerequisite::text from prerequisite
    union all select course_id::text, rubric::text from rubric
    union all select course_id::text, assignment::text from assignment
    union all select course_id::text, copy_report::text from copy_report
    """)

  rows
    .filter(row => row[0] == course.trim_prefix("/courses/") + "")
    .map(row => row[1] else panic("a whole row is never null"))
    .join("\n")
}

test "a copy has no students, work or grades, and nothing of it points back" {
  with_server(() => {
    ann = add_teacher("ann")
    biology = add_biology(ann)
    (sam, finches) =
      (enroll(ann, biology.course, "sam"), "{biology.course}/assignments/{biology.finches}")
    expect submit(sam, finches, "Sam's work") == 204
    expect grade(ann, finches, sam, Grade { points: 9, feedback: "Sam's grade" }).status() == 204
    expect ann.patch(biology.course, json.object().put("title", finches).finish()).status() == 204

    course = course_path(copy_biology(ann, biology, add_spring()))
    expect ann.get("{course}/students").json_at("items") == "[]"
    expect sam.client.get(course).status() == 404
    expect test_db.rows("select '/courses/' || course_id from submission")
      == [[some(biology.course)]]

    stored = stored_text(course)
    expect stored.contains("Finches") and not stored.contains("Sam's")
    old_outline = ann.get("{biology.course}/outline")
    old_ids =
      ["modules", "rubrics", "assignments"].flat_map(list => column(old_outline, list, "id"))
    for id in old_ids { expect not stored.contains(id) }
    expect not stored.contains(biology.course.trim_prefix("/courses/"))

    expect enroll(ann, course, "tia").client.get("{course}/copy-report").status() == 403
  })
}

test "a link with percent-escapes in its id leads to the copy too" {
  with_server(() => {
    (ann, fall) = (add_teacher("ann"), add_fall())
    course = add_course(ann, fall)
    link = course.replace("-", "%2D")
    expect ann.get(link).body == ann.get(course).body

    original = add_module(ann, course, "A", link)
    copied = add_copy(ann, course, CopyRequest { term_id: fall, modules: [original] })
    module_id = ann.get("{copied}/outline").text_at("modules.0.id")
    expect ann.get("{copied}/modules/{module_id}").text_at("body") == copied
  })
}

test "a link that was already dead stays as it is, and isn't reported" {
  with_server(() => {
    (ann, spring) = (add_teacher("ann"), add_whole_spring())
    course = add_course(ann, add_whole_fall())
    (deleted, lab) = (add_module(ann, course, "Cells"), add_rubric(ann, course, "Lab"))
    essay = add_assignment(ann, course, Draft { body: "{deleted} {lab}" })
    expect ann.delete("{course}/modules/{deleted}").status() == 204

    first = add_copy(ann, course, CopyRequest { term_id: spring, assignments: [essay] })
    (outline, report) = (ann.get("{first}/outline"), ann.get("{first}/copy-report"))
    new_essay = outline.text_at("assignments.0.id")
    expect ann.get("{first}/assignments/{new_essay}").text_at("body") == "{deleted} missing"
    expect outline.json_at("rubrics") == "[]"
    expect column(report, "broken_links", "missing_title") == ["Lab"]
    expect report.json_at("broken_links.0.linked_from") == json.encode([new_essay])

    second = post_copy(ann, first, CopyRequest { term_id: spring, assignments: [new_essay] })
    expect second.json_at("report.broken_links") == "[]"
  })
}

test "a report stays as it was, whatever becomes of the copy or the old course" {
  with_server(() => {
    (ann, spring) = (add_teacher("ann"), add_whole_spring())
    course = add_course(ann, add_whole_fall())
    final = add_assignment(ann, course, Draft { title: "Final", due_on: "2026-12-11" })
    copied = add_copy(ann, course, CopyRequest { term_id: spring, assignments: [final] })
    report = ann.get("{copied}/copy-report")
    expect entries(report, "unplaced_deadlines", "unplaced", ["title", "was_due_on"])
      == ["unplaced: Final, 2026-12-11"]

    exam = "{copied}/assignments/{report.text_at("unplaced_deadlines.0.assignment_id")}"
    expect ann.patch(exam, `{"title":"Exam","due_on":"2027-04-28"}`).status() == 204
    expect ann.get("{copied}/copy-report").body == report.body
    for path in [exam, course] {
      expect ann.delete(path).status() == 204
      expect ann.get("{copied}/copy-report").body == report.body
    }
  })
}

test "a copy outlives its original, and can be copied in turn" {
  with_server(() => {
    ann = add_teacher("ann")
    biology = add_biology(ann)
    first = course_path(copy_biology(ann, biology, add_spring()))
    expect ann.delete(biology.course).status() == 204

    second = add_copy(ann, first, CopyRequest {
      term_id: add_term("2027-08-30", "2027-12-17"),
      title: "Biology again",
      assignments: column(ann.get("{first}/outline"), "assignments", "id"),
    })

    expect ann.get(second).text_at("title") == "Biology again"
    expect ann.get("{second}/outline").json_at("modules") == "[]"
    expect schedule(ann, second)
      == ["Peas 2027-09-02", "Mice 2027-09-09", "Flies 2027-09-09", "Finches null"]
  })
}

// ## Refusals, faults and races

test "a refused copy leaves nothing behind" {
  with_server(() => {
    ann = add_teacher("ann")
    (biology, spring) = (add_biology(ann), add_spring())
    expect copy_biology(add_teacher("bo"), biology, spring).status() == 404
    expect copy_biology(enroll(ann, biology.course, "sam").client, biology, spring).status() == 403
    expect copy_biology(ann, biology, spring + 1).text_at("code") == "unknown_term"

    elsewhere = Biology { ..biology, genes: add_biology(ann).genes }
    expect copy_biology(ann, elsewhere, spring).text_at("code") == "unknown_piece"
    nothing = CopyRequest { term_id: spring }
    expect post_copy(ann, biology.course, nothing).text_at("code") == "nothing_chosen"
    expect ann.get("/courses").int_at("items.size") == 2
    expect ann.get("{biology.course}/copy-report").status() == 404
  })
}

test "a copy's weekdays are checked first, then its choice, and then its term" {
  with_server(() => {
    (ann, fall) = (add_teacher("ann"), add_whole_fall())
    course = add_course(ann, fall)
    quiz = add_assignment(ann, course, Draft { title: "Quiz" })
    nothing = CopyRequest { term_id: fall + 1 }
    backward = raw_json(`{"weekdays":{"monday":"wednesday"}}`)
    for (request, code) in [
      (CopyRequest { ..nothing, by_week: backward }, "days_out_of_order"),
      (nothing, "nothing_chosen"),
      (CopyRequest { ..nothing, assignments: [quiz, "{samples.id(1)}"] }, "unknown_piece"),
      (CopyRequest { ..nothing, assignments: [quiz] }, "unknown_term"),
    ] {
      reply = post_copy(ann, course, request)
      expect reply.status() == 422 and reply.text_at("code") == code
    }

    expect ann.get("/courses").int_at("items.size") == 1
  })
}

test "a copy's key is refused for a different request, and still gets the first one's reply" {
  with_server(() => {
    ann = add_teacher("ann")
    course = add_course(ann, add_whole_fall())
    request = CopyRequest {
      term_id: add_whole_spring(),
      assignments: [add_assignment(ann, course)],
    }

    retrying = ann.with_header("idempotency-key", "k")
    first = post_copy(retrying, course, request)
    expect first.status() == 201

    other = post_copy(retrying, course, CopyRequest { ..request, title: "Botany" })
    expect other.status() == 409 and other.text_at("code") == "key_reused"
    expect not other.header("x-key-conflict").is_empty()

    again = post_copy(retrying, course, request)
    expect again.status() == 201 and again.body == first.body
    expect ann.get("/courses").int_at("items.size") == 2
  })
}

// Whether README.md names this as a failure after which a copy may have been saved.
fn may_have_saved(reply: Reply) -> Bool {
  headers = reply.header_text.lower_ascii()
  match reply.end {
    :status(503) => not headers.contains("retry-after")
    :status(500..=599) | :truncated | :gave_up => true
    :status(400..=499) => {
      ["x-already-done", "x-partly-done", "x-key-conflict"].any(name => headers.contains(name))
    }
    else => false
  }
}

test "a copy whose database is lost just after it's saved says so, and its key makes no second one" {
  with_server(() => {
    ann = add_teacher("ann")
    (biology, spring) = (add_biology(ann), add_spring())
    retrying = ann.with_header("idempotency-key", "k")
    (first, _) = tasks.all(
      () => copy_biology(retrying, biology, spring),
      () => {
        while test_db.rows("select course_id from copy_report").is_empty() { wait(100us) }
        set_peer("sql", :down)
      },
    )

    expect may_have_saved(first)

    set_peer("sql", :ok)
    again = copy_biology(retrying, biology, spring)
    expect again.status() == 201 and ann.get("/courses").int_at("items.size") == 2

    expect ann.delete(course_path(again)).status() == 204
    too_late = copy_biology(retrying, biology, spring)
    expect too_late.text_at("code") == "already_done" and may_have_saved(too_late)
    expect ann.get("/courses").int_at("items.size") == 1
  })
}

test "a copy that's retried after any fault is made once, and whole" {
  set_time_limit(5m)
  with_server(() => {
    ann = add_teacher("ann")
    (biology, spring) = (add_biology(ann), add_spring())
    retrying = ann.with_header("idempotency-key", "k")
    first = simulate(() => copy_biology(retrying, biology, spring))

    // A 503 has saved nothing, unless it says otherwise, as when the reply to the commit is lost.
    if first.end is :status(503) {
      if first.header_text.lower_ascii().contains("retry-after") {
        expect ann.get("/courses").int_at("items.size") == 1
      } else {
        expect first.text_at("error").contains("may have been done")
      }
    }

    if ann.get("/courses").int_at("items.size") > 1 {
      expect first.end is :status(201) or may_have_saved(first)
    }

    reply = copy_biology(retrying, biology, spring)
    expect reply.status() == 201 and reply.int_at("report.dropped_prerequisites.size") == 1
    expect ann.get("/courses").int_at("items.size") == 2
    expect schedule(ann, course_path(reply)) == spring_schedule
  })
}

test "a holiday that's declared during a copy gets no deadline" {
  set_time_limit(2m)
  with_server(() => {
    ann = add_teacher("ann")
    (biology, spring) = (add_biology(ann), add_spring())
    (id, declared) = simulate(
      only: [],
      () => tasks.all(
        () => copy_biology(ann, biology, spring).text_at("id"),
        () => set_holiday(spring, "2027-01-19").status(),
      ),
    )

    // The holiday came either before the copy counted meetings, or after it had placed deadlines.
    expect declared == 204
    expect schedule(ann, "/courses/{id}") is [
      "Peas 2027-01-21", "Mice 2027-01-28", "Flies 2027-01-28", "Finches null",
    ] | ["Peas 2027-01-21", "Mice 2027-01-26", "Flies 2027-01-26", "Finches null"]
  })
}
