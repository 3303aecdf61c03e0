// The deadlines of a copy without `by_week`, and the report on those that don't fit.
import keys
import server/scenarios
import ./helpers/copying { copy_deadlines }
import ./helpers/school {
  Draft, add_assignment, add_course, add_teacher, add_whole_fall, add_whole_spring, registrar,
  server_keys, set_deadline, set_holiday, with_server,
}

with scenarios
with Keys, keys.KeyChecks = server_keys()

test "a deadline that a late holiday took is reported, until the teacher sets another" {
  with_server(() => {
    (ann, fall, spring) = (add_teacher("ann"), add_whole_fall(), add_whole_spring())
    course = add_course(ann, fall)
    lab = add_assignment(ann, course, Draft { title: "Lab", due_on: "2026-11-16" })
    final = add_assignment(ann, course, Draft { title: "Final", due_on: "2026-12-09" })
    expect set_holiday(fall, "2026-12-09").status() == 204
    reported: List<Text> = ["Lab 2027-03-29", "Final null", "unplaced: Final, 2026-12-09"]
    expect copy_deadlines(ann, course, spring, [lab, final]) == reported
    expect copy_deadlines(ann, course, spring, [lab]) == ["Lab 2027-03-29"]

    expect registrar().delete("/terms/{fall}/holidays/2026-12-09").status() == 204
    expect copy_deadlines(ann, course, spring, [lab, final]) == reported

    // A null is no other day, and there's no deadline for it to remove.
    expect set_deadline(ann, course, final, none).status() == 204
    expect copy_deadlines(ann, course, spring, [lab, final]) == reported

    expect set_deadline(ann, course, final, "2026-12-07").status() == 204
    expect copy_deadlines(ann, course, spring, [final]) == ["Final 2027-04-19"]
    expect set_deadline(ann, course, final, none).status() == 204
    expect copy_deadlines(ann, course, spring, [final]) == ["Final null"]
  })
}

test "a deadline that was postponed and then taken is reported by the day that was chosen" {
  with_server(() => {
    (ann, fall) = (add_teacher("ann"), add_whole_fall())
    course = add_course(ann, fall)
    final = add_assignment(ann, course, Draft { title: "Final", due_on: "2026-12-07" })
    paper = add_assignment(ann, course, Draft { title: "Paper", due_on: "2026-12-11" })
    for day in ["2026-12-07", "2026-12-09"] { expect set_holiday(fall, day).status() == 204 }
    expect copy_deadlines(ann, course, add_whole_spring(), [final, paper])
      == ["Paper null", "Final null", "unplaced: Paper, 2026-12-11", "unplaced: Final, 2026-12-07"]
  })
}

test "a deadline that was only postponed is copied from where the holiday left it" {
  with_server(() => {
    (ann, fall) = (add_teacher("ann"), add_whole_fall())
    course = add_course(ann, fall)
    draft = add_assignment(ann, course, Draft { title: "Draft", due_on: "2026-11-04" })
    essay = add_assignment(ann, course, Draft { title: "Essay", due_on: "2026-11-09" })
    expect set_holiday(fall, "2026-11-04").status() == 204
    expect copy_deadlines(ann, course, add_whole_spring(), [draft, essay])
      == ["Draft 2027-03-17", "Essay 2027-03-17"]
  })
}
