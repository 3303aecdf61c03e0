// A course's modules, rubrics and assignments.
import error
import keys
import tasks
import server/db
import server/scenarios
import server/test_db
import ./helpers/replies { column }
import ./helpers/school {
  Draft, add_assignment, add_course, add_fall, add_module, add_prerequisite, add_rubric,
  add_teacher, add_term, add_whole_fall, enroll, post_assignment, post_module, server_keys,
  with_server,
}

with scenarios
with Keys, keys.KeyChecks = server_keys()

// ## Modules

test "a teacher writes and orders modules, and students read them" {
  with_server(() => {
    ann = add_teacher("ann")
    course = add_course(ann, add_fall())
    sam = enroll(ann, course, "sam").client
    (cells, genes) =
      (add_module(ann, course, "Cells", "Read this."), add_module(ann, course, "Genes"))
    expect column(sam.get("{course}/outline"), "modules", "title") == ["Cells", "Genes"]
    expect ann.patch("{course}/modules/{cells}", `{"position":1}`).status() == 204
    expect column(sam.get("{course}/outline"), "modules", "title") == ["Genes", "Cells"]
    expect sam.get("{course}/modules/{cells}").text_at("body") == "Read this."
    expect sam.delete("{course}/modules/{cells}").status() == 403

    expect add_prerequisite(ann, course, genes, cells) == 204
    expect column(sam.get("{course}/outline"), "prerequisites", "required_id") == [cells]
    expect ann.delete("{course}/modules/{cells}").status() == 204
    expect sam.get("{course}/outline").json_at("prerequisites") == "[]"
  })
}

test "a title's limit counts characters, and a body's counts bytes" {
  with_server(() => {
    ann = add_teacher("ann")
    course = add_course(ann, add_whole_fall())
    expect post_module(ann, course, "é".repeat(200)).status() == 201
    expect post_module(ann, course, "é".repeat(201)).status() == 400
    expect post_module(ann, course, "").status() == 400
    expect post_module(ann, course, "Cells", "é".repeat(15_000)).status() == 201
    expect post_module(ann, course, "Cells", "é".repeat(15_000) + "a").status() == 400
  })
}

test "prerequisites stay inside their course, and never form a circle" {
  with_server(() => {
    (ann, fall) = (add_teacher("ann"), add_fall())
    course = add_course(ann, fall)
    ids = ["A", "B", "C"].map(title => add_module(ann, course, title))
    elsewhere = add_module(ann, add_course(ann, fall), "D")
    expect add_prerequisite(ann, course, ids[0], elsewhere) == 404
    expect add_prerequisite(ann, course, ids[0], ids[0]) == 409

    // Any two of these are allowed, but not all three.
    statuses = tasks.map_index(3, i => add_prerequisite(ann, course, ids[i], ids[(i + 1) % 3]))
    expect statuses.sorted() == [204, 204, 409]

    first = ann.get("{course}/outline")
    (from, to) =
      (first.text_at("prerequisites.0.module_id"), first.text_at("prerequisites.0.required_id"))
    expect ann.delete("{course}/modules/{from}/prerequisites/{to}").status() == 204
    expect ann.get("{course}/outline").int_at("prerequisites.size") == 1
  })
}

// Adds a prerequisite behind the server's back. Returns false if the database refuses it.
fn insert_prerequisite(module_id: Str, required_id: Str) -> Bool {
  with db.Pool = db.new_pool(), db.Db = test_db.of_scene() {
    added = db.execute("""
      insert into prerequisite (course_id, module_id, required_id)
      select course_id, id, {required_id}::uuid from module where id = {module_id}::uuid
      on conflict (course_id, module_id, required_id) do update set seq = excluded.seq
      """) catch error.Error { status: 409, .. } {
      0
    }

    added == 1
  }
}

type OneOfFive = Int where 0 <= it < 5
type Pairs = List<(OneOfFive, OneOfFive)> where it.size <= 12

test "the server and the database each refuse just the prerequisites that close a circle" (
  pairs: Pairs,
) {
  with_server(() => {
    ann = add_teacher("ann")
    course = add_course(ann, add_fall())
    ids = ["A", "B", "C", "D", "E"].map(title => add_module(ann, course, title))

    // Each module, paired with itself and with all that it needs at any depth.
    var needs = Set.of(List.filled_by(5, i => (i, i)))
    for (later, earlier) in pairs {
      is_allowed = not needs.has((earlier, later))
      expect insert_prerequisite(ids[later], ids[earlier]) == is_allowed
      expect add_prerequisite(ann, course, ids[later], ids[earlier])
        == if is_allowed { 204 } else { 409 }

      if not is_allowed { continue }
      for a in 0..5 {
        for b in 0..5 {
          if needs.has((a, later)) and needs.has((earlier, b)) { needs.add((a, b)) }
        }
      }
    }
  })
}

test "the database itself refuses a long circle, or one that's made by an update or a race" {
  with_server(() => {
    ann = add_teacher("ann")
    course = add_course(ann, add_fall())
    ids = List.filled_by(12, i => add_module(ann, course, "Week {i}"))
    for i in 1..10 { expect insert_prerequisite(ids[i], ids[i - 1]) }
    expect not insert_prerequisite(ids[0], ids[9])
    with db.Pool = db.new_pool(), db.Db = test_db.of_scene() {
      expect db.execute(
        "update prerequisite set required_id = {ids[9]}::uuid where module_id = {ids[1]}::uuid"
      ) fails e and e.status == 409
    }

    added = simulate(only: [], () => {
      tasks.map_index(2, i => insert_prerequisite(ids[10 + i], ids[11 - i]))
    })

    expect added.sorted() == [false, true]
  })
}

// ## Rubrics

test "a teacher writes rubrics, and students read them" {
  with_server(() => {
    ann = add_teacher("ann")
    course = add_course(ann, add_fall())
    sam = enroll(ann, course, "sam").client
    rubric = "{course}/rubrics/{add_rubric(ann, course, "Lab")}"
    expect column(sam.get("{course}/outline"), "rubrics", "title") == ["Lab"]
    expect sam.get(rubric).json_at("criteria") == `[{"description":"Clear","points":5}]`

    expect ann.patch(rubric, `{"criteria":[{"description":"Neat","points":-1}]}`).status() == 400
    expect ann.patch(rubric, `{"criteria":[{"description":"Neat","points":2}]}`).status() == 204
    expect sam.get(rubric).int_at("criteria.0.points") == 2
    expect sam.delete(rubric).status() == 403
    expect ann.delete(rubric).status() == 204
    expect sam.get(rubric).status() == 404
  })
}

// ## Assignments

test "assignments are listed by deadline, which is in the term and not on a holiday" {
  with_server(() => {
    ann = add_teacher("ann")
    course = add_course(ann, add_fall())
    _ = add_assignment(ann, course, Draft { title: "Reading" })
    essay = "{course}/assignments/{add_assignment(ann, course, Draft { due_on: "2026-09-13" })}"
    _ = add_assignment(ann, course, Draft { title: "Quiz", due_on: "2026-09-02" })
    expect column(ann.get("{course}/outline"), "assignments", "title")
      == ["Quiz", "Essay", "Reading"]

    expect post_assignment(ann, course, Draft { due_on: "2026-09-07" }).text_at("code") == "holiday"
    expect ann.patch(essay, `{"due_on":"2026-09-07"}`).text_at("code") == "holiday"
    expect ann.patch(essay, `{"due_on":"2026-09-28"}`).text_at("code") == "outside_term"
    expect ann.get(essay).text_at("due_on") == "2026-09-13"
    expect ann.patch(essay, `{"due_on":null}`).status() == 204
    expect ann.get(essay).json_at("due_on") == "null"
  })
}

test "an assignment's module and rubric are its own course's, and last as long as it does" {
  with_server(() => {
    (ann, fall) = (add_teacher("ann"), add_fall())
    (course, other) = (add_course(ann, fall), add_course(ann, fall))
    (module_id, rubric_id) = (add_module(ann, course, "Cells"), add_rubric(ann, course, "Lab"))
    expect post_assignment(ann, other, Draft { module_id }).status() == 422
    expect post_assignment(ann, other, Draft { rubric_id }).status() == 422

    _ = add_assignment(ann, course, Draft { module_id, rubric_id })
    expect ann.delete("{course}/modules/{module_id}").status() == 409
    expect ann.delete("{course}/rubrics/{rubric_id}").status() == 409
    expect ann.delete(course).status() == 204
  })
}

test "the database itself refuses a deadline on a holiday, or a rubric from another course" {
  with_server(() => {
    (ann, fall) = (add_teacher("ann"), add_fall())
    _ = add_assignment(ann, add_course(ann, fall), Draft { due_on: "2026-09-02" })
    _ = add_rubric(ann, add_course(ann, fall), "Lab")
    with db.Pool = db.new_pool(), db.Db = test_db.of_scene() {
      expect db.execute("update assignment set due_on = '2026-09-09'") == 1
      expect db.execute("update assignment set due_on = '2026-09-07'") fails e and e.status == 409
      expect db.execute("update holiday set day = '2026-09-09'") fails e and e.status == 409
      expect db.execute("update assignment set rubric_id = (select id from rubric)") fails e
        and e.cause is :foreign_key(_)
    }
  })
}

test "the database itself keeps a deadline inside its term, whichever of them changes" {
  with_server(() => {
    ann = add_teacher("ann")
    (course, later) = (add_course(ann, add_fall()), add_term("2027-01-11", "2027-01-31"))
    _ = add_assignment(ann, course)
    with db.Pool = db.new_pool(), db.Db = test_db.of_scene() {
      expect db.execute("update assignment set due_on = '2026-08-30'") fails e and e.status == 409
      expect db.execute("update assignment set due_on = '2026-09-28'") fails e and e.status == 409
      expect db.execute("update assignment set due_on = '2026-08-31'") == 1
      expect db.execute("update assignment set due_on = '2026-09-27'") == 1
      expect db.execute("update term set ends_on = ends_on - 1") fails e and e.status == 409
      expect db.execute("update course set term_id = {later}") fails e and e.status == 409
      expect db.execute("update assignment set due_on = null") == 1
      expect db.execute("update course set term_id = {later}") == 1
    }
  })
}
