// A course's table of contents, from which a teacher picks what to copy. The quotas keep it small
// enough for one reply.
import json { Json }
import sql { Row }
import uuid { Uuid }
import server/db { Tx }
import server/http
import server/verbs { Verbs }
import ./access { Member }
import ./content { Prerequisite }

pub fn add_routes(edit router: http.Router<Text>) {
  router.query("GET /courses/:course/outline", show_outline)
}

data Heading is Json, Row { id: Uuid, title: Text }

data Outline is Json {
  modules: List<Heading>,
  prerequisites: List<Prerequisite>,
  rubrics: List<Heading>,
}

fn show_outline(member: Member, edit tx: Tx) -> Outline {
  Outline {
    modules: tx.all<Heading>(
      "select id, title from {access.modules(member)} order by position, seq"
    ),
    prerequisites: tx.all<Prerequisite>(
      "select * from {access.prerequisites(member)} order by seq"
    ),
    rubrics: tx.all<Heading>("select id, title from {access.rubrics(member)} order by seq"),
  }
}
