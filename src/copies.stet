// Copies a course in one transaction, so there's either a whole copy with its report, or none.
import error
import json { Json }
import sql { Row }
import uuid { Uuid }
import server/db { Tx }
import server/http { Created }
import server/row
import server/verbs { Verbs }
import ./access { Instructor, Member }
import ./content { Assignment, Content, Module, Prerequisite, Rubric }
import ./copier { Copier }
import ./courses { NewCourse }
import ./deadlines
import ./fields { MeetingDays, Title }
import ./links
import ./report { Report }
import ./selection { Choice }

pub fn add_routes(edit router: http.Router<Text>) {
  // The largest course has about 40 MB of text.
  router.with(http.Options { cpu: 10s, memory: 512 << 20 }, group => {
    group.change_then("POST /courses/:course/copies", copy_course, show_copy)
    group.query("GET /courses/:course/copy-report", show_report)
  })
}

// The title and the meeting days are the old course's, unless they're given.
data CopyRequest is Json {
  term_id: Int,
  title: Title? = none,
  meets_on: MeetingDays? = none,
  modules: List<Uuid> = [],
  assignments: List<Uuid> = [],
  rubrics: List<Uuid> = [],
}

fn copy_course(
  source: Instructor,
  edit tx: Tx,
  request: CopyRequest,
) -> http.Noted<db.NoNote, Uuid> {
  old_course = source.member.course
  whole = load(source.member, edit tx)
  choice = checked_choice(request, whole)
  picked = selection.select(whole, choice)

  new_course = uuid.v4(Random.bytes(16))
  targets = copier.link_targets(old_course.id, new_course, whole, picked)
  courses.create(source.teacher, edit tx, new_course, NewCourse {
    // allow(slow-guard): a title has at most 200 characters to count.
    title: links.rewire(request.title else old_course.title, targets),
    term_id: request.term_id,
    meets_on: request.meets_on else old_course.meets_on,
  })

  destination = row.required(source.teacher.as_instructor_of(edit tx, new_course))
  to_new_course = Copier {
    new_course,
    targets,
    from: deadlines.calendar_of(edit tx, old_course),
    to: deadlines.calendar_of(edit tx, destination.member.course),
  }

  save(destination, edit tx, to_new_course.copy_of(picked))
  summary = json.AsText(Report(whole, choice, picked, to_new_course))
  tx.insert(access.copy_reports(destination), SavedReport { report: summary })
  http.Noted { note: (), reply: new_course }
}

fn checked_choice(request: CopyRequest, whole: Content) -> Choice {
  if request.modules.is_empty() and request.assignments.is_empty() and request.rubrics.is_empty() {
    fail error.new(422, "Choose a module, an assignment or a rubric.", code: "nothing_chosen")
  }

  choice = Choice {
    modules: request.modules,
    assignments: request.assignments,
    rubrics: request.rubrics,
  }

  if not choice.is_all_in(whole) {
    fail error.new(422, "Something that was chosen isn't in this course.", code: "unknown_piece")
  }

  choice
}

// Rows are loaded in the outline's order, and saved in that order. So deadlines that come to share
// a meeting are still listed as they were.
fn load(member: Member, edit tx: Tx) -> Content {
  Content {
    modules: tx.all<Module>("select * from {access.modules(member)} order by position, seq"),
    prerequisites: tx.all<Prerequisite>(
      "select * from {access.prerequisites(member)} order by seq"
    ),
    rubrics: tx.all<Rubric>("select * from {access.rubrics(member)} order by seq"),
    assignments: tx.all<Assignment>(
      "select * from {access.assignments(member)} order by due_on, postponed_from, seq"
    ),
  }
}

fn save(instructor: Instructor, edit tx: Tx, copied: Content) {
  _ = tx.insert_all(access.editable_modules(instructor), copied.modules)
  _ = tx.insert_all(access.editable_prerequisites(instructor), copied.prerequisites)
  _ = tx.insert_all(access.editable_rubrics(instructor), copied.rubrics)
  _ = tx.insert_all(access.editable_assignments(instructor), copied.assignments)
}

data SavedReport is Row { report: json.AsText<Report> }

fn find_report(instructor: Instructor, edit tx: Tx) -> Report? {
  saved = try tx.one<SavedReport>("select report from {access.copy_reports(instructor)}")
  saved.report.value
}

data Copied is Json { id: Uuid, report: Report }

fn show_copy(source: Instructor, edit tx: Tx, id: Uuid) -> Created<Copied>? {
  destination = try source.teacher.as_instructor_of(edit tx, id)
  Created(Copied { id, report: try find_report(destination, edit tx) })
}

fn show_report(instructor: Instructor, edit tx: Tx) -> Report {
  error.found(find_report(instructor, edit tx))
}
