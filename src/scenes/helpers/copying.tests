// Asks for a copy, and reads its deadlines.
import json
import server/scenarios { Reply, TestClient }
import ./replies { entries }
import ./school { course_path, schedule }

// A field that's none is left out.
pub data CopyRequest is json.Json {
  term_id: Int,
  title: Text? = none,
  meets_on: List<Text>? = none,
  modules: List<Text>? = none,
  assignments: List<Text>? = none,
  rubrics: List<Text>? = none,
  by_week: json.RawJson? = none,
}

// For a `by_week`, which a test may get wrong on purpose.
pub fn raw_json(text: Str) -> json.RawJson {
  json.RawJson.read_json(text) else panic("the test's JSON is wrong")
}

pub fn post_copy(client: TestClient, course: Str, request: CopyRequest) -> Reply {
  client.post("{course}/copies", json.encode(request))
}

// Returns the copy's path.
pub fn add_copy(teacher: TestClient, course: Str, request: CopyRequest) -> Text {
  course_path(post_copy(teacher, course, request))
}

// Returns a copy's schedule, and then its unplaced deadlines and its moved ones.
pub fn deadlines_in(teacher: TestClient, reply: Reply) -> List<Text> {
  copied = course_path(reply)
  outline = teacher.get("{copied}/outline")
  for i in 0..outline.int_at("assignments.size") {
    expect outline.json_at("assignments.{i}.postponed_from") == "null"
  }

  // Each entry has the id of the copy with its title.
  pieces = entries(outline, "assignments", "", ["id", "title"])
  for list in ["report.unplaced_deadlines", "report.moved_deadlines"] {
    expect entries(reply, list, "", ["assignment_id", "title"]).all(entry => pieces.has(entry))
  }

  schedule(teacher, copied)
    + entries(reply, "report.unplaced_deadlines", "unplaced", ["title", "was_due_on"])
    + entries(reply, "report.moved_deadlines", "moved", ["title", "was_due_on", "due_on"])
}

pub fn copy_deadlines(teacher: TestClient, course: Str, term: Int, ids: [Text]) -> List<Text> {
  deadlines_in(teacher, post_copy(teacher, course, CopyRequest { term_id: term, assignments: ids }))
}
