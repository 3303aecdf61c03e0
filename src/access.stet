// Who is calling, and which rows they may reach. A statement takes each table from one of these
// functions, so a handler can't forget whose rows it may use.

import error
import json { Json }
import keys
import sql { Row }
import time { Date }
import uuid { Uuid }
import server/auth
import server/db { Tx }
import server/http { SignedIn, Staff }
import server/tables
import server/verbs
import ./fields { MeetingDays, Title }

// ## Callers

// The library knows a role by its position, and takes the last one for staff.
pub type Role = student | teacher | registrar
pub Role is Json
pub Role is Row

pub type Registrar = Staff<Text>

// The first migration adds this account.
const first_registrar_id = 1

data TokenOwner is Row { id: Int, role: Role }

// The first registrar's token is a setting. Every other is stored, as its hash.
pub fn sign_in(request: http.SignInRequest, registrar_token: keys.Key) -> auth.SignIn<Text> {
  proof = auth.verify_key("REGISTRAR_TOKEN", request.bearer(), registrar_token) catch e {
    return auth.key_unavailable(e)
  }

  if proof is not none {
    return auth.by_proof_lookup(proof, _ => :found("{first_registrar_id}", Int(Role.registrar)))
  }

  auth.by_hash(request.bearer(), hash => {
    owner = Accounts.whole().find_by_token<TokenOwner>("token_hash", hash) else return :unknown
    :found("{owner.id}", Int(owner.role))
  })
}

fn account_id(caller: SignedIn<Text>) -> Int {
  caller.id.to_int() else panic("sign_in names each caller by their account's number")
}

pub check Teacher { pub readonly id: Int }

pub Teacher is verbs.Caller<Text> {
  checks = ["teacher"]
  fn admit(take by: SignedIn<Text>, _given: (), edit _tx: Tx) -> Teacher {
    if by.role != Int(Role.teacher) { fail error.forbidden() }
    Teacher { id: account_id(by) }
  }
}

pub data InCourse { course: Uuid }

// The teacher or a student of the course in the path. To anyone else, that course doesn't exist.
pub check Member { pub readonly course: Course, account_id: Int }

pub Member is verbs.Caller<Text> {
  checks = ["member"]
  fn admit(take by: SignedIn<Text>, given: InCourse, edit tx: Tx) -> Member {
    find_member(edit tx, by, given.course)
  }
}

fn find_member(edit tx: Tx, caller: SignedIn<Text>, course_id: Uuid) -> Member {
  course = error.found(tx.find<Course>(visible_courses(caller), course_id))
  Member { course, account_id: account_id(caller) }
}

// The teacher of the course in the path.
pub check Instructor { pub readonly teacher: Teacher, pub readonly member: Member }

pub Instructor is verbs.Caller<Text> {
  checks = ["member", "instructor"]
  fn admit(take by: SignedIn<Text>, given: InCourse, edit tx: Tx) -> Instructor {
    member = find_member(edit tx, by, given.course)
    if member.account_id != member.course.teacher_id { fail error.forbidden() }
    Instructor { teacher: Teacher { id: member.account_id }, member }
  }
}

// For a course that isn't in the path, such as a new copy. It's none unless they teach it.
pub fn Teacher.as_instructor_of(self, edit tx: Tx, course_id: Uuid) -> Instructor? {
  course = try tx.find<Course>(taught_courses(self), course_id)
  Instructor { teacher: Teacher { id: @id }, member: Member { course, account_id: @id } }
}

// A student of the course in the path.
pub check Student { pub readonly id: Int, pub readonly member: Member }

pub Student is verbs.Caller<Text> {
  checks = ["member", "student"]
  fn admit(take by: SignedIn<Text>, given: InCourse, edit tx: Tx) -> Student {
    member = find_member(edit tx, by, given.course)
    if by.role != Int(Role.student) { fail error.forbidden() }
    Student { id: member.account_id, member }
  }
}

// ## Accounts

pub type Accounts {}

Accounts is tables.Shared {
  name = "account"
  fixed = ["role"]
}

// The first registrar is left out, so that changing the setting is enough to lock its old holder
// out of that account.
pub fn managed_accounts(_: Registrar) -> sql.Writable<Accounts, sql.Everyone> {
  Accounts.rows().where("id <> {first_registrar_id}")
}

// A teacher needs to find students in order to enroll them.
pub fn visible_accounts(caller: SignedIn<Text>) -> sql.Rows<Accounts> {
  everyone = Accounts.rows().read_only()
  match Role.all[caller.role] {
    :registrar => everyone
    :teacher => everyone.where("role = 'student' or id = {account_id(caller)}")
    :student => everyone.where("id = {account_id(caller)}")
  }
}

pub fn students(_: Teacher) -> sql.Rows<Accounts> {
  Accounts.rows().where("role = 'student'").read_only()
}

// ## Terms

pub data Term is Json, Row { id: Int, name: Text, starts_on: Date, ends_on: Date }

Term is tables.Shared {
  name = "term"
  fixed = ["starts_on", "ends_on"]
}

pub fn Term.check_includes(self, day: Date) {
  if not (@starts_on <= day <= @ends_on) {
    fail error.new(422, "That day is outside the term.", code: "outside_term")
  }
}

pub type Holidays {}
Holidays is tables.Shared { name = "holiday" }

pub fn terms() -> sql.Rows<Term> { Term.rows().read_only() }

pub fn holidays(term_id: Int) -> sql.Rows<Holidays> {
  Holidays.rows().where("term_id = {term_id}").read_only()
}

pub fn managed_terms(_: Registrar) -> sql.Writable<Term, sql.Everyone> { Term.rows() }
pub fn managed_holidays(_: Registrar) -> sql.Writable<Holidays, sql.Everyone> { Holidays.rows() }

// ## Courses

pub data Course is Json, Row {
  id: Uuid,
  teacher_id: Int,
  term_id: Int,
  title: Title,
  meets_on: MeetingDays,
}

Course is tables.Shared {
  name = "course"
  fixed = ["teacher_id", "term_id"]
}

pub type Enrollments {}

Enrollments is tables.OfParent {
  Parent = Course
  name = "enrollment"
  parent_column = "course_id"
}

pub fn visible_courses(caller: SignedIn<Text>) -> sql.Rows<Course> {
  id = account_id(caller)
  if caller.role == Int(Role.teacher) {
    return Course.rows().where("teacher_id = {id}").read_only()
  }

  enrollments = Enrollments.under(Course.rows().as_parents()).readable().where("student_id = {id}")
  Course.rows().where("id in (select enrollment.course_id from {enrollments})").read_only()
}

pub fn taught_courses(teacher: Teacher) -> sql.Writable<Course, sql.Everyone> {
  Course.rows().restrict_to("teacher_id = {teacher.id}")
}

// The rows of a table that belong to the member's course.
fn Member.rows<T: tables.OfParent of Course>(self) -> sql.Writable<T> {
  this_course = Course.rows().where("id = {@course.id}").as_parents()
  T.under(this_course).writable().under_parent(@course.id)
}

pub fn enrollments(instructor: Instructor) -> sql.Writable<Enrollments> {
  instructor.member.rows<Enrollments>()
}

// ## A course's content
// Its members read it, and its teacher writes it.

pub type Modules {}

Modules is tables.OfParent {
  Parent = Course
  name = "module"
  parent_column = "course_id"
}

pub fn modules(member: Member) -> sql.Rows<Modules> { member.rows<Modules>().read_only() }

pub fn editable_modules(instructor: Instructor) -> sql.Writable<Modules> {
  instructor.member.rows<Modules>()
}

pub type Prerequisites {}

Prerequisites is tables.OfParent {
  Parent = Course
  name = "prerequisite"
  parent_column = "course_id"
  mentions = ["module_id", "required_id"]
}

pub fn prerequisites(member: Member) -> sql.Rows<Prerequisites> {
  member.rows<Prerequisites>().read_only()
}

pub fn editable_prerequisites(instructor: Instructor) -> sql.Writable<Prerequisites> {
  instructor.member.rows<Prerequisites>()
}

pub type Rubrics {}

Rubrics is tables.OfParent {
  Parent = Course
  name = "rubric"
  parent_column = "course_id"
}

pub fn rubrics(member: Member) -> sql.Rows<Rubrics> { member.rows<Rubrics>().read_only() }

pub fn editable_rubrics(instructor: Instructor) -> sql.Writable<Rubrics> {
  instructor.member.rows<Rubrics>()
}

pub type Assignments {}

Assignments is tables.OfParent {
  Parent = Course
  name = "assignment"
  parent_column = "course_id"
  mentions = ["module_id", "rubric_id"]
}

pub fn assignments(member: Member) -> sql.Rows<Assignments> {
  member.rows<Assignments>().read_only()
}

pub fn editable_assignments(instructor: Instructor) -> sql.Writable<Assignments> {
  instructor.member.rows<Assignments>()
}

// The courses that a new holiday disturbs, which are those with a deadline on that day.
pub fn courses_due_on(_: Registrar, term: Term, day: Date) -> sql.Rows<Course> {
  due = Assignments.under(Course.rows().as_parents()).readable().where("due_on = {day}")
  Course.rows()
    .where("term_id = {term.id} and id in (select assignment.course_id from {due})")
    .read_only()
}

pub fn assignments_to_postpone(_: Registrar) -> sql.Writable<Assignments, sql.Children> {
  Assignments.under(Course.rows().as_parents()).writable()
}

// ## Copy reports

pub type CopyReports {}

CopyReports is tables.OfParent {
  Parent = Course
  name = "copy_report"
  parent_column = "course_id"
}

pub fn copy_reports(instructor: Instructor) -> sql.Writable<CopyReports> {
  instructor.member.rows<CopyReports>()
}

// ## Students' work

pub type Submissions {}

Submissions is tables.OfParent {
  Parent = Course
  name = "submission"
  parent_column = "course_id"
  mentions = ["assignment_id"]
}

pub fn own_submissions(student: Student) -> sql.Writable<Submissions> {
  student.member.rows<Submissions>().restrict_to("student_id = {student.id}")
}

pub fn all_submissions(instructor: Instructor) -> sql.Writable<Submissions> {
  instructor.member.rows<Submissions>()
}
