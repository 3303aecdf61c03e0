// A course's assignments. Each may be in a module, have a rubric and have a deadline.
import error
import uuid { Uuid }
import server/db { Tx }
import server/http { Created }
import server/row
import server/verbs { Verbs }
import ./access { Instructor, Member }
import ./content { Assignment, AssignmentDetails }
import ./deadlines
import ./fields { Added }

pub fn add_routes(edit router: http.Router<Text>) {
  router.change("POST /courses/:course/assignments", add_assignment)
  router.query("GET /courses/:course/assignments/:id", show_assignment)
  router.change("PATCH /courses/:course/assignments/:id", change_assignment)
  router.change("DELETE /courses/:course/assignments/:id", delete_assignment)
}

const max_assignments = 1_000

fn check_details(member: Member, edit tx: Tx, details: AssignmentDetails) {
  if details.module_id is some(id) and not fields.has_row(edit tx, access.modules(member), id) {
    fail error.new(422, "This course has no such module.", code: "unknown_module")
  }

  if details.rubric_id is some(id) and not fields.has_row(edit tx, access.rubrics(member), id) {
    fail error.new(422, "This course has no such rubric.", code: "unknown_rubric")
  }

  if details.due_on is some(day) { deadlines.check_day(edit tx, member.course, day) }
}

fn add_assignment(instructor: Instructor, edit tx: Tx, new: AssignmentDetails) -> Created<Added> {
  check_details(instructor.member, edit tx, new)
  assignments = access.editable_assignments(instructor)
  fields.check_quota(tx.one<Int>("select count(*) from {assignments}"), max_assignments)
  Created(row.required(tx.execute_one<Added>("""
    insert into {assignments} (title, body, module_id, rubric_id, due_on)
    values ({new.title}, {new.body}, {new.module_id}, {new.rubric_id}, {new.due_on}) returning id
    """)))
}

fn show_assignment(member: Member, edit tx: Tx, id: Uuid) -> AssignmentDetails {
  error.found(tx.find<Assignment>(access.assignments(member), id)).details
}

fn change_assignment(
  instructor: Instructor,
  edit tx: Tx,
  id: Uuid,
  patch: http.Patch<AssignmentDetails>,
) {
  assignments = access.editable_assignments(instructor)
  before = error.found(tx.find<Assignment>(assignments, id))
  details = patch.applied_to(before.details)
  check_details(instructor.member, edit tx, details)
  tx.save(assignments, before, Assignment { ..before, details })
  if details.due_on != before.details.due_on {
    tx.execute("update {assignments} set postponed_from = null where id = {id}")
  }
}

fn delete_assignment(instructor: Instructor, edit tx: Tx, id: Uuid) {
  tx.must_change("delete from {access.editable_assignments(instructor)} where id = {id}")
}
