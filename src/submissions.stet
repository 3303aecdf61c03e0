// Students' work and their grades. package.stet keeps every other module away from them.
import error
import json { Json }
import sql { Row }
import uuid { Uuid }
import server/db { Page, Tx }
import server/http
import server/verbs { Verbs }
import ./access { Instructor, Member, Student }
import ./fields { Added, Body, Paging, Points }

pub fn add_routes(edit router: http.Router<Text>) {
  router.change("PUT /courses/:course/assignments/:id/submission", submit)
  router.query("GET /courses/:course/assignments/:id/submission", show_own)
  router.query("GET /courses/:course/assignments/:id/submissions", list_submissions)
  router.change("PUT /courses/:course/assignments/:id/grades/:student", set_grade)
}

data Submission is Row {
  student_id: Int,
  body: Text,
  submitted_at: Moment,
  points: Int?,
  feedback: Text,
}

Submission is Json { writes_null = true }

fn check_assignment(member: Member, edit tx: Tx, id: Uuid) {
  _ = error.found(tx.find<Added>(access.assignments(member), id))
}

fn find_own(student: Student, edit tx: Tx, id: Uuid) -> Submission? {
  tx.one<Submission>("select * from {access.own_submissions(student)} where assignment_id = {id}")
}

data Work is Json { body: Body }

fn submit(student: Student, edit tx: Tx, id: Uuid, work: Work) {
  check_assignment(student.member, edit tx, id)
  own = access.own_submissions(student)
  earlier = find_own(student, edit tx, id) else return tx.execute(
    "insert into {own} (assignment_id, student_id, body) values ({id}, {student.id}, {work.body})"
  )

  if earlier.points is not none {
    fail error.conflict("That work has been graded.", code: "already_graded")
  }

  tx.execute("update {own} set body = {work.body}, submitted_at = now() where assignment_id = {id}")
}

fn show_own(student: Student, edit tx: Tx, id: Uuid) -> Submission {
  error.found(find_own(student, edit tx, id))
}

fn list_submissions(
  instructor: Instructor,
  edit tx: Tx,
  id: Uuid,
  paging: Paging,
) -> Page<Submission> {
  check_assignment(instructor.member, edit tx, id)
  handed_in = access.all_submissions(instructor).where("assignment_id = {id}")
  tx.page<Submission>(handed_in, "student_id", paging.page())
}

data Grade is Json { points: Points, feedback: Body = "" }

fn set_grade(instructor: Instructor, edit tx: Tx, id: Uuid, student: Int, grade: Grade) {
  tx.must_change("""
    update {access.all_submissions(instructor)}
    set points = {grade.points}, feedback = {grade.feedback}
    where assignment_id = {id} and student_id = {student}
    """)
}
