// Giving a grade, correcting it and taking it back.
import keys
import tasks
import time
import server/scenarios { move_clock, wait }
import ./helpers/class {
  Class, Grade, Seen, add_class, add_class_with_drafts, grade, read_work, seen_by, submit,
  take_back, worth,
}
import ./helpers/school {
  add_assignment, add_course, add_fall, add_teacher, enroll, registrar, server_keys, with_server,
}

with scenarios
with Keys, keys.KeyChecks = server_keys()

// ## Naming the work that was read

test "a grade for work that has since been replaced is refused" {
  with_server(() => {
    Class { ann, essay, sam, .. } = add_class()
    expect submit(sam, essay, "first") == 204
    first = read_work(ann, essay)
    expect submit(sam, essay, "second") == 204
    refused = grade(ann, essay, sam, worth(2, first))
    expect refused.status() == 409 and refused.text_at("code") == "work_replaced"
    expect seen_by(sam, essay).summary() == "second, null, "
    expect submit(sam, essay, "third") == 204

    third = read_work(ann, essay)
    for points in [4, 5] {
      expect grade(ann, essay, sam, worth(points, third)).status() == 204
    }

    expect grade(ann, essay, sam, worth(1, first)).text_at("code") == "work_replaced"
    expect seen_by(sam, essay).summary() == "third, 5, Worth 5"
    expect grade(ann, essay, sam, worth(3)).status() == 204
    expect seen_by(sam, essay).summary() == "third, 3, Worth 3"
    expect grade(ann, essay, sam, Grade { points: 6, submitted_at: some(none) }).status() == 204
    expect seen_by(sam, essay).summary() == "third, 6, Worth 3"
  })
}

test "a grade's submitted_at has to be a time, and that of this student's work for this assignment" {
  with_server(() => {
    Class { ann, course, essay, sam, tia, .. } = add_class()
    quiz = "{course}/assignments/{add_assignment(ann, course)}"
    expect submit(sam, essay, "By Sam") == 204
    sams = read_work(ann, essay)
    expect grade(ann, essay, sam, worth(1, "yesterday")).status() == 400
    expect grade(ann, essay, tia, worth(1, sams)).status() == 404
    expect grade(ann, quiz, sam, worth(1, sams)).status() == 404

    wait(1s)
    expect submit(tia, essay, "By Tia") == 204
    for time in [sams[..], "0000-01-01T00:00:00Z", "9999-12-31T23:59:59Z"] {
      expect grade(ann, essay, tia, worth(1, time)).text_at("code") == "work_replaced"
    }

    expect seen_by(sam, essay).summary() == "By Sam, null, "
    expect seen_by(tia, essay).summary() == "By Tia, null, "
  })
}

test "a grade can't name work whose replacement came while the clock was set back" {
  with_server(() => {
    Class { ann, essay, sam, .. } = add_class()
    expect submit(sam, essay, "first") == 204
    first = read_work(ann, essay)
    move_clock(0s - 1m)
    expect submit(sam, essay, "second") == 204
    expect grade(ann, essay, sam, worth(2, first)).text_at("code") == "work_replaced"
    expect grade(ann, essay, sam, worth(2, read_work(ann, essay))).status() == 204
  })
}

type OneOfFive = Int where 0 <= it < 5

// Before work is handed in, the clock jumps by some minutes, either way. A grade names one of the
// works so far, counting back from the latest.
type WorkStep = hand_in(minutes: i8) | grade(OneOfFive) | grade_unnamed | take_back
type WorkSteps = List<WorkStep> where it.size <= 12

test "whatever the clock does, a grade that names some work is saved just on that work" (
  minutes: i8,
  steps: WorkSteps,
) {
  with_server(() => {
    Class { ann, essay, sam, .. } = add_class()
    var times = List<Text>(), given: Int? = none
    for points, step in [WorkStep.hand_in(0), :hand_in(minutes)] + steps {
      match step {
        :hand_in(jump) => if given is none {
          move_clock(1m * Int(jump))
          expect submit(sam, essay, "Work {times.size + 1}") == 204
          times.push(read_work(ann, essay))
        } else {
          expect submit(sam, essay, "Too late") == 409
        }
        :grade(back) => {
          named = max(times.size - 1 - back, 0)
          is_present = named == times.size - 1
          expect grade(ann, essay, sam, worth(points, times[named])).status()
            == if is_present { 204 } else { 409 }
          if is_present { given = points }
        }
        :grade_unnamed => {
          expect grade(ann, essay, sam, worth(points)).status() == 204
          given = points
        }
        :take_back => {
          expect take_back(ann, essay, sam) == if given is none { 404 } else { 204 }
          given = none
        }
      }

      expect seen_by(sam, essay).summary()
        == "Work {times.size}, {given.map(it => "{it}, Worth {it}") else "null, "}"
    }

    // A time that could come round again could name two works.
    moments = times.map(text => time.parse(text) else panic("the server gave no time"))
    for i in 1..moments.size { expect moments[i - 1] < moments[i] }
  })
}

test "of a grade and a replacement that arrive together, just one is saved" {
  with_server(() => {
    Class { ann, essay, sam, .. } = add_class()
    expect submit(sam, essay, "first") == 204
    first = read_work(ann, essay)
    (graded, replaced) = simulate(
      only: [],
      () => tasks.all(
        () => grade(ann, essay, sam, worth(2, first)).status(),
        () => submit(sam, essay, "second"),
      ),
    )

    expect (graded, replaced, seen_by(sam, essay).summary()) is (204, 409, "first, 2, Worth 2")
      | (409, 204, "second, null, ")
  })
}

// ## Taking a grade back

test "once a grade is taken back, the work can be replaced as if it had never been graded" {
  with_server(() => {
    Class { ann, essay, sam, tia, .. } = add_class_with_drafts()
    draft = read_work(ann, essay)
    expect grade(ann, essay, sam, Grade { points: 5, feedback: "Good start" }).status() == 204
    expect grade(ann, essay, tia, Grade { points: 4, feedback: "Thin" }).status() == 204
    expect sam.client.put("{essay}/submission", `{"body":"final"}`).text_at("code")
      == "already_graded"

    expect take_back(ann, essay, sam) == 204
    expect seen_by(sam, essay) == Seen { body: "draft", submitted_at: draft }
    expect seen_by(tia, essay).summary() == "draft, 4, Thin"

    expect submit(sam, essay, "final") == 204
    refused = grade(ann, essay, sam, worth(9, draft))
    expect refused.status() == 409 and refused.text_at("code") == "work_replaced"
    expect grade(ann, essay, sam, Grade { points: 9 }).status() == 204
    expect seen_by(sam, essay).summary() == "final, 9, "
  })
}

test "only a grade that's there can be taken back, even one of no points" {
  with_server(() => {
    Class { ann, course, essay, sam, .. } = add_class_with_drafts()
    expect take_back(ann, essay, sam) == 404
    expect grade(ann, essay, sam, Grade { points: 0 }).status() == 204
    expect take_back(ann, essay, sam) == 204
    expect take_back(ann, essay, sam) == 404
    expect take_back(ann, essay, enroll(ann, course, "uma")) == 404
  })
}

test "a grade can be given and taken back while its student is unenrolled" {
  with_server(() => {
    Class { ann, course, essay, sam, .. } = add_class_with_drafts()
    expect ann.delete("{course}/students/{sam.id}").status() == 204
    expect grade(ann, essay, sam, Grade { points: 5, feedback: "Thin" }).status() == 204
    expect take_back(ann, essay, sam) == 204
    expect grade(ann, essay, sam, Grade { points: 6 }).status() == 204
    expect sam.client.get("{essay}/submission").status() == 404

    expect ann.put("{course}/students/{sam.id}", "").status() == 204
    expect seen_by(sam, essay).summary() == "draft, 6, "
  })
}

test "whoever may not give a grade is refused in the same way for taking it back" {
  with_server(() => {
    Class { ann, course, essay, sam, tia, .. } = add_class_with_drafts()
    expect grade(ann, essay, sam, Grade { points: 5 }).status() == 204
    bo = add_teacher("bo")
    for (client, status) in [(sam.client, 403), (tia.client, 403), (bo, 404), (registrar(), 404)] {
      expect grade(client, essay, sam, Grade { points: 9, feedback: "Poor" }).status() == status
      expect take_back(client, essay, sam) == status
    }

    expect take_back(bo, essay.replace(course, add_course(bo, add_fall())), sam) == 404
    expect seen_by(sam, essay).summary() == "draft, 5, "
  })
}

test "a grade that races a taking back and a replacement is never saved on the replacement" {
  set_time_limit(2m)
  with_server(() => {
    Class { ann, essay, sam, .. } = add_class_with_drafts()
    draft = read_work(ann, essay)
    expect grade(ann, essay, sam, worth(1, draft)).status() == 204
    statuses = simulate(only: [], () => tasks.map_index(3, i => match i {
      0 => take_back(ann, essay, sam)
      1 => submit(sam, essay, "final")
      else => grade(ann, essay, sam, worth(2, draft)).status()
    }))

    expect (statuses, seen_by(sam, essay).summary()) is ([204, 204, 204 | 409], "final, null, ")
      | ([204, 409, 204], "draft, null, " | "draft, 2, Worth 2")
  })
}

// ## Feedback

test "a grade that leaves out the feedback keeps it, and an empty text clears it" {
  with_server(() => {
    Class { ann, essay, sam, tia, .. } = add_class_with_drafts()
    expect grade(ann, essay, sam, Grade { points: 5, feedback: "Good start" }).status() == 204
    expect grade(ann, essay, sam, Grade { points: 6 }).status() == 204
    expect seen_by(sam, essay).summary() == "draft, 6, Good start"
    expect grade(ann, essay, sam, Grade { points: 7, feedback: some(none) }).status() == 400
    expect seen_by(sam, essay).summary() == "draft, 6, Good start"
    expect grade(ann, essay, sam, Grade { points: 7, feedback: "" }).status() == 204
    expect seen_by(sam, essay).summary() == "draft, 7, "
    expect grade(ann, essay, tia, Grade { points: 4 }).status() == 204
    expect seen_by(tia, essay).summary() == "draft, 4, "
  })
}

type FeedbackSent = left_out | as_null | empty | words

type GradingStep =
  | hand_in
  | grade(points: OneOfFive, sent: FeedbackSent)
  | take_back
  | leave_and_return

type OneOfFour = Int where 0 <= it < 4
type GradingSteps = List<(OneOfFour, GradingStep)> where it.size <= 12

test "feedback changes only as its teacher asks, and work only as its student does" (
  steps: GradingSteps,
) {
  set_time_limit(2m)
  with_server(() => {
    Class { ann, course, essay, sam, tia, .. } = add_class_with_drafts()
    quiz = "{course}/assignments/{add_assignment(ann, course)}"
    expect submit(sam, quiz, "draft") == 204 and submit(tia, quiz, "draft") == 204
    works = [(sam, essay), (sam, quiz), (tia, essay), (tia, quiz)]
    var expected = works.map(((student, assignment)) => seen_by(student, assignment))

    // Few steps that are drawn would find feedback to lose, so three of the works start with some.
    first = List.filled_by(3, i => (OneOfFour(i), GradingStep.grade(1, :words)))
    for n, (which, step) in first + steps {
      (student, assignment) = works[which]
      edit work = expected[which]
      match step {
        :hand_in => if work.points is none {
          expect submit(student, assignment, "Work {n}") == 204
          work = Seen { body: "Work {n}", submitted_at: seen_by(student, assignment).submitted_at }
        } else {
          expect submit(student, assignment, "Too late") == 409
        }
        :grade(points, sent) => {
          feedback: Text?? = match sent {
            :left_out => none
            :as_null => some(none)
            :empty => some(some(""))
            :words => some(some("Note {n}"))
          }

          expect grade(ann, assignment, student, Grade { points, feedback }).status()
            == if sent is :as_null { 400 } else { 204 }
          if sent is not :as_null { work.points = points }
          if feedback is some(some(text)) { work.feedback = text }
        }
        :take_back => {
          expect take_back(ann, assignment, student) == if work.points is none { 404 } else { 204 }
          work = Seen { ..work, points: none, feedback: "" }
        }
        :leave_and_return => {
          expect ann.delete("{course}/students/{student.id}").status() == 204
          expect ann.put("{course}/students/{student.id}", "").status() == 204
        }
      }

      expect works.map(((whose, path)) => seen_by(whose, path)) == expected
    }
  })
}
