// A course's table of contents, from which a teacher picks what to copy. The quotas keep it small
// enough for one reply.
import json { Json }
import sql { Row }
import time { Date }
import uuid { Uuid }
import server/db { Tx }
import server/http
import server/verbs { Verbs }
import ./access { Member }
import ./content { Prerequisite }

pub fn add_routes(edit router: http.Router<Text>) {
  router.query("GET /courses/:course/outline", show_outline)
}

data Heading is Json, Row { id: Uuid, title: Text }

data AssignmentHeading is Row {
  id: Uuid,
  title: Text,
  module_id: Uuid?,
  rubric_id: Uuid?,
  due_on: Date?,
  postponed_from: Date?,  // The day that the teacher chose, if a later holiday moved it.
}

AssignmentHeading is Json { writes_null = true }

data Outline is Json {
  modules: List<Heading>,
  prerequisites: List<Prerequisite>,
  rubrics: List<Heading>,
  assignments: List<AssignmentHeading>,
}

fn show_outline(member: Member, edit tx: Tx) -> Outline {
  Outline {
    modules: tx.all<Heading>(
      "select id, title from {access.modules(member)} order by position, seq"
    ),
    prerequisites: tx.all<Prerequisite>(
      "select * from {access.prerequisites(member)} order by seq"
    ),
    rubrics: tx.all<Heading>("select id, title from {access.rubrics(member)} order by seq"),
    assignments: tx.all<AssignmentHeading>("""
      select id, title, module_id, rubric_id, due_on, postponed_from from {access.assignments(member)}
      order by due_on, postponed_from, seq
      """),
  }
}
