// A teacher's courses, and the students who are enrolled in them.
import error
import json { Json }
import sql { Row }
import uuid { Uuid }
import server/db { Page, Tx }
import server/http { Created, SignedIn }
import server/verbs { Verbs }
import ./access { Course, Instructor, Member, Teacher, Term }
import ./fields { Added, MeetingDays, Paging, Title }

pub fn add_routes(edit router: http.Router<Text>) {
  router.query("GET /courses", list_courses)
  router.change("POST /courses", add_course)
  router.query("GET /courses/:course", show_course)
  router.change("PATCH /courses/:course", change_course)
  router.change("DELETE /courses/:course", delete_course)
  router.query("GET /courses/:course/students", list_students)
  router.change("PUT /courses/:course/students/:student", enroll)
  router.change("DELETE /courses/:course/students/:student", unenroll)
}

const max_courses_per_teacher = 1_000

fn list_courses(caller: SignedIn<Text>, edit tx: Tx, paging: Paging) -> Page<Course> {
  tx.page<Course>(access.visible_courses(caller), "term_id desc, id desc", paging.page())
}

pub data NewCourse is Json { title: Title, term_id: Int, meets_on: MeetingDays }

pub fn create(teacher: Teacher, edit tx: Tx, id: Uuid, new: NewCourse) {
  if tx.find<Term>(access.terms(), new.term_id) is none {
    fail error.new(422, "There's no such term.", code: "unknown_term")
  }

  courses = access.taught_courses(teacher)
  fields.check_quota(tx.one<Int>("select count(*) from {courses}"), max_courses_per_teacher)
  tx.execute("""
    insert into {courses} (id, teacher_id, term_id, title, meets_on)
    values ({id}, {teacher.id}, {new.term_id}, {new.title}, {new.meets_on}::text[])
    """)
}

fn add_course(teacher: Teacher, edit tx: Tx, new: NewCourse) -> Created<Added> {
  id = uuid.v4(Random.bytes(16))
  create(teacher, edit tx, id, new)
  Created(Added { id })
}

fn show_course(member: Member, edit _tx: Tx) -> Course { member.course }

data CourseSettings is Json { title: Title, meets_on: MeetingDays }

fn change_course(instructor: Instructor, edit tx: Tx, patch: http.Patch<CourseSettings>) {
  course = instructor.member.course
  changed = patch.applied_to(CourseSettings { title: course.title, meets_on: course.meets_on })
  tx.save(access.taught_courses(instructor.teacher), course, Course {
    ..course,
    title: changed.title,
    meets_on: changed.meets_on,
  })
}

fn delete_course(instructor: Instructor, edit tx: Tx) {
  tx.delete(access.taught_courses(instructor.teacher), instructor.member.course)
}

data Enrolled is Json, Row { id: Int, name: Text }

fn list_students(instructor: Instructor, edit tx: Tx, paging: Paging) -> Page<Enrolled> {
  enrolled = access.students(instructor.teacher)
    .where("id in (select enrollment.student_id from {access.enrollments(instructor)})")
  tx.page<Enrolled>(enrolled, "id", paging.page())
}

fn enroll(instructor: Instructor, edit tx: Tx, student: Int) {
  _ = error.found(tx.find<Enrolled>(access.students(instructor.teacher), student))
  tx.execute("""
    insert into {access.enrollments(instructor)} (student_id) values ({student})
    on conflict (course_id, student_id) do nothing
    """)
}

fn unenroll(instructor: Instructor, edit tx: Tx, student: Int) {
  tx.must_change("delete from {access.enrollments(instructor)} where student_id = {student}")
}
