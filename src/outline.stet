// A course's table of contents, from which a teacher picks what to copy. The quotas keep it small
// enough for one reply.
import json { Json }
import sql { Row }
import time { Date }
import uuid { Uuid }
import server/db { Tx }
import server/http
import server/verbs { Verbs }
import ./access { Member }
import ./content { Prerequisite }

pub fn add_routes(edit router: http.Router<Text>) {
  router.query("GET /courses/:course/outline", show_outline)
}

// The order of each list, for an `order by`. A copy is loaded in this order too. Each ends with
// `seq`, the order in which rows were added, so the copy breaks ties as the old course did.
pub const module_order: Sql = "position, seq"
pub const prerequisite_order: Sql = "seq"
pub const rubric_order: Sql = "seq"
pub const assignment_order: Sql = "due_on, postponed_from, seq"

data Heading is Json, Row { id: Uuid, title: Text }

data AssignmentHeading is Row {
  id: Uuid,
  title: Text,
  module_id: Uuid?,
  rubric_id: Uuid?,
  due_on: Date?,
  postponed_from: Date?,  // The day that the teacher chose, if a later holiday moved it.
}

AssignmentHeading is Json { writes_null = true }

data Outline is Json {
  modules: List<Heading>,
  prerequisites: List<Prerequisite>,
  rubrics: List<Heading>,
  assignments: List<AssignmentHeading>,
}

fn show_outline(member: Member, edit tx: Tx) -> Outline {
  Outline {
    modules: tx.all<Heading>(
      "select id, title from {access.modules(member)} order by {module_order}"
    ),
    prerequisites: tx.all<Prerequisite>(
      "select * from {access.prerequisites(member)} order by {prerequisite_order}"
    ),
    rubrics: tx.all<Heading>(
      "select id, title from {access.rubrics(member)} order by {rubric_order}"
    ),
    assignments: tx.all<AssignmentHeading>("""
      select id, title, module_id, rubric_id, due_on, postponed_from from {access.assignments(member)}
      order by {assignment_order}
      """),
  }
}
