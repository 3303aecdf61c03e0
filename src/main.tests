// These tests try every route, to see that none shows or changes what it shouldn't. The scenes of
// each subject are in src/scenes.
import server/access_test { Customer }
import server/scenarios
import server/test_db
import server/two_worlds
import ./scenes/helpers/class { Class, Grade, add_class, grade, submit, take_back, worth }
import ./scenes/helpers/copying { CopyRequest, add_copy, post_copy, raw_json }
import ./scenes/helpers/school {
  Draft, add_assignment, add_course, add_fall, add_module, add_prerequisite, add_rubric,
  add_teacher, course_path, enroll, registrar, server_keys, with_server,
}

with scenarios
with Keys, KeyChecks = server_keys()

// A write takes seconds to try in two worlds. These never look at students' work, and a student's
// role alone gets them refused, so they're left to the test of access below.
const unrelated_writes: List<Str> = [
  "POST /accounts",
  "POST /accounts/:id/token",
  "POST /terms",
  "DELETE /terms/:id",
  "PUT /terms/:id/holidays/:day",
  "DELETE /terms/:id/holidays/:day",
  "POST /courses",
  "PUT /courses/:course/students/:student",
  "DELETE /courses/:course/students/:student",
  "POST /courses/:course/modules",
  "PATCH /courses/:course/modules/:id",
  "DELETE /courses/:course/modules/:id",
  "PUT /courses/:course/modules/:id/prerequisites/:required",
  "DELETE /courses/:course/modules/:id/prerequisites/:required",
  "POST /courses/:course/rubrics",
  "PATCH /courses/:course/rubrics/:id",
  "DELETE /courses/:course/rubrics/:id",
  "POST /courses/:course/assignments",
  "PATCH /courses/:course/assignments/:id",
]

test "no reply tells a student of a classmate's work or grade, or that their course was copied" {
  set_time_limit(10m)
  two_worlds.run(with_server, except: unrelated_writes, worlds => {
    Class { ann, fall, course, essay, sam, tia } = add_class()
    id = essay.trim_prefix("{course}/assignments/")
    _ = worlds.secretly(owner: ann, outsiders: [tia.client], () => {
      expect submit(sam, essay, "By Sam") == 204
      expect grade(ann, essay, sam, Grade { points: 9, feedback: "Good" }).status() == 204
      post_copy(ann, course, CopyRequest { term_id: fall, assignments: [id] })
    })

    _ = tia.client.delete(essay)
    _ = grade(tia.client, essay, sam, Grade { points: 9, feedback: "Poor" })
    _ = take_back(tia.client, essay, sam)
    _ = submit(tia, essay, "By Tia")
  })
}

// Above, Tia has handed in her own work, and Sam's is graded. Here she's sent the refusals for a
// student who hasn't, and there's work that's waiting for a grade too.
test "no reply tells a student who has handed in nothing of their classmates' work" {
  set_time_limit(10m)
  tried_above: List<Str> = [
    "PATCH /courses/:course",
    "DELETE /courses/:course",
    "POST /courses/:course/copies",
  ]

  two_worlds.run(with_server, except: unrelated_writes + tried_above, worlds => {
    Class { ann, course, essay, sam, tia, .. } = add_class()
    rex = enroll(ann, course, "rex")
    _ = worlds.secretly(owner: ann, outsiders: [tia.client], () => {
      expect submit(sam, essay, "By Sam") == 204
      expect grade(ann, essay, sam, Grade { points: 9, feedback: "Good" }).status() == 204
      expect submit(rex, essay, "By Rex") == 204
      ann.get("{essay}/submissions")
    })

    _ = tia.client.delete(essay)
  })
}

fn set_up_class(name: Str) -> Customer {
  (teacher, fall) = (add_teacher("{name} teacher"), add_fall())
  course = add_course(teacher, fall, "{name} course")
  (student, classmate) =
    (enroll(teacher, course, "{name} student"), enroll(teacher, course, "{name} classmate"))
  leaver = enroll(teacher, course, "{name} leaver")

  first = add_module(teacher, course, "{name} first", "{name} notes")
  module_id = add_module(teacher, course, "{name} second")
  _ = add_prerequisite(teacher, course, module_id, first)
  rubric_id = add_rubric(teacher, course, "{name} rubric")
  draft = Draft { title: "{name} essay", module_id, rubric_id, due_on: "2026-09-02" }
  essay = "{course}/assignments/{add_assignment(teacher, course, draft)}"
  _ = submit(student, essay, "{name} work")
  _ = submit(classmate, essay, "{name} private work")
  submitted_at = classmate.client.get("{essay}/submission").text_at("submitted_at")
  _ = grade(teacher, essay, classmate, worth(1, submitted_at))
  _ = take_back(teacher, essay, classmate)
  _ = grade(teacher, essay, classmate, Grade { points: 9, feedback: "{name} private feedback" })
  _ = student.client.get("{essay}/submission")

  request = CopyRequest { term_id: fall, modules: [module_id] }
  _ = teacher.get("{add_copy(teacher, course, request)}/copy-report")

  // The essay is moved, since the second Monday is a holiday.
  by_week = raw_json(`{"shift":1,"weekdays":{"tuesday":"monday","wednesday":"monday"}}`)
  moved = post_copy(teacher, course, CopyRequest { ..request, by_week })
  expect moved.int_at("report.moved_deadlines.size") == 1
  _ = teacher.get("{course_path(moved)}/copy-report")

  Customer {
    people: [teacher, student.client],
    staff: [registrar()],
    staff_only: [
      "POST /accounts",
      "POST /terms",
      "DELETE /terms/:id",
      "PUT /terms/:id/holidays/:day",
      "DELETE /terms/:id/holidays/:day",
    ],
    never_sees: [
      ([student.client], "select body, feedback from submission where student_id <> {student.id}"),
    ],
    never_changes: [
      ([student.client], "select * from course"),
      ([student.client], "select * from enrollment"),
      ([student.client], "select * from module"),
      ([student.client], "select * from prerequisite"),
      ([student.client], "select * from rubric"),
      ([student.client], "select * from assignment"),
      ([student.client], "select * from submission where points is not null"),
    ],
    leavers: [(leaver.client, teacher.new_request("DELETE", "{course}/students/{leaver.id}", ""))],
  }
}

// This finds each route by itself, including any that are added later.
test "each route keeps classes apart" {
  set_time_limit(10m)
  access_test.run(
    with_server,
    set_up_class,
    [
      :shared("/terms/*"),
      :shared_input("POST /courses", "term_id"),
      :shared_input("POST /courses/:course/copies", "term_id"),
      :shared_input("PUT /courses/:course/students/:student", "student"),  // Any may be enrolled.
      // It signs this test's people out. See the first scene.
      :untested("POST /accounts/:id/token"),
      :shared("GET /accounts"),  // Every teacher can list the school's students.
    ],
    read_rows: test_db.rows,
  )
}
