// A course's grading rubrics. Any number of its assignments can share one.
import error
import uuid { Uuid }
import server/db { Tx }
import server/http { Created }
import server/row
import server/verbs { Verbs }
import ./access { Instructor, Member }
import ./content { Rubric, RubricDetails }
import ./fields { Added }

pub fn add_routes(edit router: http.Router<Text>) {
  router.change("POST /courses/:course/rubrics", add_rubric)
  router.query("GET /courses/:course/rubrics/:id", show_rubric)
  router.change("PATCH /courses/:course/rubrics/:id", change_rubric)
  router.change("DELETE /courses/:course/rubrics/:id", delete_rubric)
}

const max_rubrics = 200

fn add_rubric(instructor: Instructor, edit tx: Tx, new: RubricDetails) -> Created<Added> {
  rubrics = access.editable_rubrics(instructor)
  fields.check_quota(tx.one<Int>("select count(*) from {rubrics}"), max_rubrics)
  Created(
    row.required(
      tx.execute_one<Added>(
        "insert into {rubrics} (title, criteria) values ({new.title}, {new.criteria}) returning id"
      )
    )
  )
}

fn show_rubric(member: Member, edit tx: Tx, id: Uuid) -> RubricDetails {
  error.found(tx.find<Rubric>(access.rubrics(member), id)).details
}

fn change_rubric(instructor: Instructor, edit tx: Tx, id: Uuid, patch: http.Patch<RubricDetails>) {
  rubrics = access.editable_rubrics(instructor)
  before = error.found(tx.find<Rubric>(rubrics, id))
  tx.save(rubrics, before, Rubric { id, details: patch.applied_to(before.details) })
}

fn delete_rubric(instructor: Instructor, edit tx: Tx, id: Uuid) {
  tx.must_change("delete from {access.editable_rubrics(instructor)} where id = {id}")
}
