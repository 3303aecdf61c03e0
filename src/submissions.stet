// Students' work and their grades. package.stet keeps every other module away from them.
import error
import json { Json }
import sql { Row }
import uuid { Uuid }
import server/db { Page, Tx }
import server/http
import server/verbs { Verbs }
import ./access { Instructor, Member, Student }
import ./fields { Body, Paging, Points }

pub fn add_routes(edit router: http.Router<Text>) {
  router.change("PUT /courses/:course/assignments/:id/submission", submit)
  router.query("GET /courses/:course/assignments/:id/submission", show_own)
  router.query("GET /courses/:course/assignments/:id/submissions", list_submissions)
  router.change("PUT /courses/:course/assignments/:id/grades/:student", set_grade)
  router.change("DELETE /courses/:course/assignments/:id/grades/:student", take_back_grade)
}

data Submission is Row {
  student_id: Int,
  body: Text,
  submitted_at: Moment,
  points: Int?,
  feedback: Text,
}

Submission is Json { writes_null = true }

fn check_assignment(member: Member, edit tx: Tx, id: Uuid) {
  if not fields.has_row(edit tx, access.assignments(member), id) { fail error.not_found() }
}

fn find_own(student: Student, edit tx: Tx, id: Uuid) -> Submission? {
  tx.one<Submission>("select * from {access.own_submissions(student)} where assignment_id = {id}")
}

data Work is Json { body: Body }

fn submit(student: Student, edit tx: Tx, id: Uuid, work: Work) {
  check_assignment(student.member, edit tx, id)
  own = access.own_submissions(student)
  earlier = find_own(student, edit tx, id) else return tx.execute(
    "insert into {own} (assignment_id, student_id, body) values ({id}, {student.id}, {work.body})"
  )

  if earlier.points is not none {
    fail error.conflict("That work has been graded.", code: "already_graded")
  }

  // A grade names work by its time, so that has to move on even if the clock doesn't.
  tx.execute("""
    update {own} set body = {work.body}, submitted_at = greatest(now(), submitted_at + {1us})
    where assignment_id = {id}
    """)
}

fn show_own(student: Student, edit tx: Tx, id: Uuid) -> Submission {
  error.found(find_own(student, edit tx, id))
}

fn list_submissions(
  instructor: Instructor,
  edit tx: Tx,
  id: Uuid,
  paging: Paging,
) -> Page<Submission> {
  check_assignment(instructor.member, edit tx, id)
  handed_in = access.all_submissions(instructor).where("assignment_id = {id}")
  tx.page<Submission>(handed_in, "student_id", paging.page())
}

// Without `feedback`, what's there is kept. `submitted_at` names the work that the teacher read,
// and is the only field that may be null.
data Grade { points: Points, feedback: Body? = none, submitted_at: Moment?? = none }
Grade is Json { null_is_none = false }

fn present_work_time(instructor: Instructor, edit tx: Tx, id: Uuid, student: Int) -> Moment {
  error.found(tx.one<Moment>("""
    select submitted_at from {access.all_submissions(instructor)}
    where assignment_id = {id} and student_id = {student}
    """))
}

// Transactions are serializable, so the work can't be replaced between the check and the update.
fn set_grade(instructor: Instructor, edit tx: Tx, id: Uuid, student: Int, grade: Grade) {
  // A grade that names some work is only written once that's been found to be the present work.
  claim before Tx.must_change(_, _) {
    if grade.submitted_at is some(some(named)) {
      any present_work_time(_, _, assignment, whose) returned present {
        assignment == id and whose == student and present == named
      }
    }
  }

  claim never uses db.Db.write except [Tx.must_change]

  if grade.submitted_at is some(some(named))
      and named != present_work_time(instructor, edit tx, id, student) {
    fail error.conflict("That work has been replaced.", code: "work_replaced")
  }

  tx.must_change("""
    update {access.all_submissions(instructor)}
    set points = {grade.points}, feedback = coalesce({grade.feedback}, feedback)
    where assignment_id = {id} and student_id = {student}
    """)
}

// The work keeps its `submitted_at`, so a replacement still gets a later one.
fn take_back_grade(instructor: Instructor, edit tx: Tx, id: Uuid, student: Int) {
  tx.must_change("""
    update {access.all_submissions(instructor)} set points = null, feedback = ''
    where assignment_id = {id} and student_id = {student} and points is not null
    """)
}
