// Starts the real server beside an empty database, on a simulated network and clock, and fills its
// school. A `post_` helper returns the reply, so that a test can look at a refusal.
import json
import keys { FakeKeys }
import server/db { Schema }
import server/scenarios { Reply, TestClient, as_user }
import server/test_db
import ../../content
import ../../database
import ../../main

const registrar_token: Str = "the registrar's token for tests"

// Each file of scenes provides these. The test database accepts any client, so its password is
// empty.
pub fn server_keys() -> FakeKeys {
  FakeKeys.with_keys([("DATABASE_URL", "".bytes), ("REGISTRAR_TOKEN", registrar_token.bytes)])
}

pub fn with_server(scene: fn()) { test_db.run(main.main, database.Migrations.steps, scene) }

// ## Accounts

pub data Person { id: Int, client: TestClient }

fn with_token(name: Str, token: Str) -> TestClient {
  as_user(name).with_header("authorization", "Bearer {token}")
}

pub fn registrar() -> TestClient { with_token("registrar", registrar_token) }

pub fn add_person(name: Str, role: Str) -> Person {
  body = json.object().put("name", name).put("role", role).finish()
  id = registrar().post("/accounts", body).int_at("id")
  token = registrar().post("/accounts/{id}/token", "").text_at("token")
  Person { id, client: with_token(name, token) }
}

pub fn add_teacher(name: Str) -> TestClient { add_person(name, "teacher").client }

// ## Terms

pub fn post_term(client: TestClient, starts_on: Str, ends_on: Str) -> Reply {
  body = json.object().put("name", "Term").put("starts_on", starts_on).put("ends_on", ends_on)
  client.post("/terms", body.finish())
}

pub fn set_holiday(term: Int, day: Str) -> Reply {
  registrar().put("/terms/{term}/holidays/{day}", `{"name":"Holiday"}`)
}

pub fn add_term(starts_on: Str, ends_on: Str, holidays: [Str] = []) -> Int {
  id = post_term(registrar(), starts_on, ends_on).int_at("id")
  for day in holidays { expect set_holiday(id, day).status() == 204 }
  id
}

// Four weeks from a Monday, whose second Monday is a holiday.
pub fn add_fall() -> Int { add_term("2026-08-31", "2026-09-27", ["2026-09-07"]) }

// Three weeks from a Monday, whose first Thursday is a holiday.
pub fn add_spring() -> Int { add_term("2027-01-11", "2027-01-31", ["2027-01-14"]) }

// Two terms of full length, with no holidays.
pub fn add_whole_fall() -> Int { add_term("2026-08-31", "2026-12-11") }
pub fn add_whole_spring() -> Int { add_term("2027-01-11", "2027-04-30") }

// ## Courses

pub fn post_course(client: TestClient, term: Int, title: Str = "Biology") -> Reply {
  body = json.object().put("title", title).put("term_id", term)
  client.post("/courses", body.put("meets_on", ["monday", "wednesday"]).finish())
}

// The path of the course that a request has made.
pub fn course_path(reply: Reply) -> Text { "/courses/{reply.text_at("id")}" }

pub fn add_course(teacher: TestClient, term: Int, title: Str = "Biology") -> Text {
  course_path(post_course(teacher, term, title))
}

pub fn enroll(teacher: TestClient, course: Str, name: Str) -> Person {
  student = add_person(name, "student")
  expect teacher.put("{course}/students/{student.id}", "").status() == 204
  student
}

// ## A course's content

pub fn post_module(teacher: TestClient, course: Str, title: Str, body: Str = "") -> Reply {
  teacher.post("{course}/modules", json.object().put("title", title).put("body", body).finish())
}

pub fn add_module(teacher: TestClient, course: Str, title: Str, body: Str = "") -> Text {
  post_module(teacher, course, title, body).text_at("id")
}

pub fn add_prerequisite(teacher: TestClient, course: Str, module_id: Str, required_id: Str) -> Int {
  teacher.put("{course}/modules/{module_id}/prerequisites/{required_id}", "").status()
}

pub fn add_rubric(
  teacher: TestClient,
  course: Str,
  title: Str,
  description: Str = "Clear",
) -> Text {
  body = json.object()
    .put("title", title)
    .put("criteria", [content.Criterion { description, points: 5 }])
  teacher.post("{course}/rubrics", body.finish()).text_at("id")
}

pub data Draft is json.Json {
  title: Text = "Essay",
  body: Text = "",
  module_id: Text? = none,
  rubric_id: Text? = none,
  due_on: Text? = none,
}

pub fn post_assignment(teacher: TestClient, course: Str, draft: Draft) -> Reply {
  teacher.post("{course}/assignments", json.encode(draft))
}

pub fn add_assignment(teacher: TestClient, course: Str, draft: Draft = Draft {}) -> Text {
  post_assignment(teacher, course, draft).text_at("id")
}

pub fn set_deadline(teacher: TestClient, course: Str, id: Str, due_on: Text?) -> Reply {
  patch = "\{\"due_on\":{due_on.map(day => json.quote(day)) else "null"}}"
  teacher.patch("{course}/assignments/{id}", patch)
}

// Each assignment's title and deadline, in the outline's order.
pub fn schedule(client: TestClient, course: Str) -> List<Text> {
  outline = client.get("{course}/outline")
  List.filled_by(outline.int_at("assignments.size"), i => {
    due_on = outline.json_at("assignments.{i}.due_on").replace(`"`, "")
    "{outline.text_at("assignments.{i}.title")} {due_on}"
  })
}
