// Copies a course in one transaction, so there's either a whole copy with its report, or none.
import error
import json { Json }
import uuid { Uuid }
import server/db { Db, Tx }
import server/http { Created }
import server/row
import server/verbs { Verbs }
import ./access { Instructor }
import ./content { Content }
import ./copier { Copier, Placing }
import ./courses { NewCourse }
import ./deadlines
import ./fields { MeetingDays, Title }
import ./links
import ./long_writes
import ./report { Report }
import ./selection { Choice }
import ./storage
import ./weekly { ByWeek }

// The largest course has about 40 MB of text.
pub const max_cpu = 10s

pub fn add_routes(edit router: http.Router<Text>) {
  options = http.Options { cpu: max_cpu, memory: 512 << 20, time_limit: long_writes.time_limit }
  router.with(options, group => {
    group.change_then("POST /courses/:course/copies", copy_course, show_copy)
    group.query("GET /courses/:course/copy-report", show_report)
  })
}

// The title and the meeting days are the old course's, unless they're given.
data CopyRequest is Json {
  term_id: Int,
  title: Title? = none,
  meets_on: MeetingDays? = none,
  by_week: ByWeek? = none,
  modules: List<Uuid> = [],
  assignments: List<Uuid> = [],
  rubrics: List<Uuid> = [],
}

spec fn CopyRequest.choice(self) -> Choice {
  Choice { modules: @modules, assignments: @assignments, rubrics: @rubrics }
}

// Whether `used` takes the chosen pieces of `source` to the course that was made for them, and
// takes their deadlines from the old course's calendar to that one's, in the way that was asked.
spec fn is_set_up(
  used: Copier,
  by_week: ByWeek?,
  source: Instructor,
  destination: Instructor,
  whole: Content,
  picked: Content,
) -> Bool {
  (any storage.load(member, _) returned loaded {
    identical(member, source.member) and loaded == whole
  })
    and (any courses.create(_, _, id, _) returned _ { id == used.new_course })
    and (any access.Teacher.as_instructor_of(_, _, id) returned found {
      id == used.new_course and identical(found, some(destination))
    })
    and identical(
      used.targets,
      copier.link_targets(source.member.course.id, used.new_course, whole, picked),
    )
    and (any deadlines.calendar_of(_, course) returned from {
      course == source.member.course and any deadlines.calendar_of(_, new_course) returned to {
        new_course == destination.member.course
          and identical(used.placing, Placing(by_week, from, to, picked))
      }
    })
}

fn copy_course(
  source: Instructor,
  edit tx: Tx,
  request: CopyRequest,
) -> http.Noted<db.NoNote, Uuid> {
  // It never asks for students' work, even through another function.
  claim access.own_submissions never called and access.all_submissions never called

  // It writes nothing but the new course and what's saved in it.
  claim never uses Db.write except [courses.create, storage.save]

  // No course is made until the choice has been checked against the old course's pieces.
  claim before courses.create(_, _, _, _) {
    any storage.load(_, _) returned whole {
      any Choice.check_against(choice, course) returned _ {
        choice == request.choice() and course == whole
      }
    }
  }

  // Nor is one made if the weekdays' replacements could swap two deadlines.
  claim before courses.create(_, _, _, _) {
    if request.by_week is some(by_week) { by_week.weekdays.is_in_order() }
  }

  // The new course is this teacher's, in the term and on the days that they asked for.
  claim before courses.create(teacher, _, id, new) {
    teacher.id == source.teacher.id
      and new.term_id == request.term_id
      and new.meets_on == (request.meets_on else source.member.course.meets_on)
      and any storage.load(_, _) returned whole {
        picked = selection.select(whole, request.choice())
        targets = copier.link_targets(source.member.course.id, id, whole, picked)
        new.title == links.rewire(request.title else source.member.course.title, targets)
          and is_free_of(new.title, source.member.course.id, whole)
      }
  }

  // What's saved is the copy of what was chosen, and the report on that same copy.
  claim before storage.save(destination, _, copied, report) {
    any Copier.copy_of(used, picked) returned made {
      made == copied and any storage.load(_, _) returned whole {
        picked == selection.select(whole, request.choice())
          and is_set_up(used, request.by_week, source, destination, whole, picked)
          and report == Report(whole, request.choice(), picked, used)
      }
    }
  }

  // No text that's saved mentions the old course, or any of its pieces.
  claim before storage.save(_, _, copied, _) {
    any storage.load(member, _) returned whole {
      identical(member, source.member) and every piece: Uuid, text: Text {
        if copied.has_text(piece, text) { is_free_of(text, source.member.course.id, whole) }
      }
    }
  }

  // A request that succeeds has made one course and filled it, and answers with that one.
  claim if succeeds {
    courses.create.calls.size == 1
      and storage.save.calls.size == 1
      and storage.save returned _
      and any courses.create(_, _, id, _) returned _ { id == result.reply }
  }

  if request.by_week is some(by_week) and not by_week.weekdays.is_in_order() {
    fail error.new(422, "The days as replaced can't go backward.", code: "days_out_of_order")
  }

  old_course = source.member.course
  whole = storage.load(source.member, edit tx)
  choice = Choice {
    modules: request.modules,
    assignments: request.assignments,
    rubrics: request.rubrics,
  }

  choice.check_against(whole)
  picked = selection.select(whole, choice)

  new_course = uuid.v4(Random.bytes(16))
  targets = copier.link_targets(old_course.id, new_course, whole, picked)
  title = links.rewire(request.title else old_course.title, targets)
  proof no_links_leaves_no_old_id(title, targets, old_course.id, whole)
  courses.create(source.teacher, edit tx, new_course, NewCourse {
    // allow(slow-guard): a title has at most 200 characters to count.
    title,
    term_id: request.term_id,
    meets_on: request.meets_on else old_course.meets_on,
  })

  destination = row.required(source.teacher.as_instructor_of(edit tx, new_course))
  from = deadlines.calendar_of(edit tx, old_course)
  to = deadlines.calendar_of(edit tx, destination.member.course)
  placing = Placing(request.by_week, from, to, picked)
  to_new_course = Copier { new_course, targets, placing }
  copied = to_new_course.copy_of(picked)

  // Stated here to steady the proof of what's saved, which otherwise takes a long search.
  prove is_set_up(to_new_course, request.by_week, source, destination, whole, picked)

  // The copy's texts have no links, and every old id would count as one.
  prove every piece: Uuid, text: Text {
    if copied.has_text(piece, text) { is_free_of(text, old_course.id, whole) }
  } by {
    prove links.has_no_links(text, to_new_course.targets)  // By the claims of `copy_of`.

    // The targets have every old id.
    no_links_leaves_no_old_id(text, to_new_course.targets, old_course.id, whole)
  }

  storage.save(destination, edit tx, copied, Report(whole, choice, picked, to_new_course))
  http.Noted { note: (), reply: new_course }
}

spec fn is_free_of(text: Str, old_course: Uuid, whole: Content) -> Bool {
  every id: Uuid {
    if links.mentions(text, id) { id != old_course and not whole.has_piece(id) }
  }
}

proof fn no_links_leaves_no_old_id(
  text: Str,
  targets: links.Targets,
  old_course: Uuid,
  whole: Content,
) {
  require links.has_no_links(text, targets)
  require targets.has(old_course),
    every id: Uuid {
      if whole.has_piece(id) { targets.has(id) }
    }

  claim is_free_of(text, old_course, whole)
}

data Copied is Json { id: Uuid, report: Report }

fn show_copy(source: Instructor, edit tx: Tx, id: Uuid) -> Created<Copied>? {
  destination = try source.teacher.as_instructor_of(edit tx, id)
  Created(Copied { id, report: try storage.find_report(destination, edit tx) })
}

fn show_report(instructor: Instructor, edit tx: Tx) -> Report {
  error.found(storage.find_report(instructor, edit tx))
}
