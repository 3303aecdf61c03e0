// A small class, whose students hand in work and whose teacher grades it.
import json
import server/scenarios { Reply, TestClient }
import ./school { Person, add_assignment, add_course, add_fall, add_teacher, enroll }

// Sam and Tia are in Ann's course, which has an essay.
pub data Class { ann: TestClient, fall: Int, course: Text, essay: Text, sam: Person, tia: Person }

pub fn add_class() -> Class {
  (ann, fall) = (add_teacher("ann"), add_fall())
  course = add_course(ann, fall)
  (sam, tia) = (enroll(ann, course, "sam"), enroll(ann, course, "tia"))
  essay = "{course}/assignments/{add_assignment(ann, course)}"
  Class { ann, fall, course, essay, sam, tia }
}

// Each of them has handed in "draft".
pub fn add_class_with_drafts() -> Class {
  class = add_class()
  for student in [class.sam, class.tia] { expect submit(student, class.essay, "draft") == 204 }
  class
}

pub fn submit(student: Person, assignment: Str, work: Str) -> Int {
  student.client.put("{assignment}/submission", json.object().put("body", work).finish()).status()
}

// Reads the first student's work as their teacher does, and returns its `submitted_at`.
pub fn read_work(teacher: TestClient, assignment: Str) -> Text {
  teacher.get("{assignment}/submissions").text_at("items.0.submitted_at")
}

// A field that's none is left out, and `some(none)` is sent as null.
pub data Grade is json.Json { points: Int, feedback: Text?? = none, submitted_at: Text?? = none }

// Its feedback repeats its points, to show which of several grades was saved.
pub fn worth(points: Int, submitted_at: Text? = none) -> Grade {
  Grade { points, feedback: "Worth {points}", submitted_at: submitted_at.map(time => some(time)) }
}

pub fn grade(client: TestClient, assignment: Str, student: Person, sent: Grade) -> Reply {
  client.put("{assignment}/grades/{student.id}", json.encode(sent))
}

pub fn take_back(client: TestClient, assignment: Str, student: Person) -> Int {
  client.delete("{assignment}/grades/{student.id}").status()
}

// What a student sees of one work.
pub data Seen { body: Text, submitted_at: Text, points: Int? = none, feedback: Text = "" }

pub fn seen_by(student: Person, assignment: Str) -> Seen {
  reply = student.client.get("{assignment}/submission")
  Seen {
    body: reply.text_at("body"),
    submitted_at: reply.text_at("submitted_at"),
    points: if reply.json_at("points") == "null" { none } else { reply.int_at("points") },
    feedback: reply.text_at("feedback"),
  }
}

// All but the time, on one line.
pub fn Seen.summary(self) -> Text {
  "{@body}, {@points.map(points => "{points}") else "null"}, {@feedback}"
}
