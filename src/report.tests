import ./copier { Placing }
import ./samples { biology, date, id }
import ./weekly

fn report_on(course: Content, modules: [u8]) -> Report {
  choice = Choice { modules: modules.map(id), assignments: [], rubrics: [id(12)] }
  picked = selection.select(course, choice)
  Report(course, choice, picked, samples.copier_for(course, picked))
}

fn copy_id(number: u8) -> Uuid { copier.new_id(samples.new_course, id(number)) }

test "a report lists added rubrics, dropped prerequisites and deadlines that don't fit" {
  expect report_on(biology(), [1, 3]) == Report {
    added_rubrics: [AddedRubric { rubric_id: copy_id(11), title: "Lab" }],
    dropped_prerequisites: [
      DroppedPrerequisite { module_id: copy_id(3), title: "Evolution", required_title: "Genes" },
    ],
    unplaced_deadlines: [
      UnplacedDeadline {
        assignment_id: copy_id(24),
        title: "Finches",
        was_due_on: date("2026-09-23"),
      },
    ],
    broken_links: [],
  }
}

test "a moved deadline is reported by the copy's id and title" {
  var course = samples.with_links_to(biology(), [id(22)])
  course.assignments[0].details.due_on = date("2026-09-03")
  by_week = Placing(weekly.ByWeek {}, samples.fall(), samples.spring(), course)
  choice = Choice { modules: [id(1), id(2), id(3)], assignments: [], rubrics: [] }
  report = Report(course, choice, course, Copier {
    ..samples.copier_for(course, course),
    placing: by_week,
  })

  expect report.moved_deadlines == [
    MovedDeadline {
      assignment_id: copy_id(21),
      title: "Onion {copy_id(22)}",
      was_due_on: date("2026-09-03"),
      due_on: date("2027-01-19"),
    },
  ]
}

test "a report names each piece that has a broken link once, and has no old id" {
  course = samples.with_links_to(biology(), [id(1), id(22), id(2)])
  linked_from = [copy_id(1), copy_id(11), copy_id(12), copy_id(21)]
  report = report_on(course, [1])
  expect report.broken_links == [
    BrokenLink { missing_title: "Genes missing", linked_from },
    BrokenLink { missing_title: "Peas missing", linked_from },
  ]

  for old_id in course.ids() { expect not json.encode(report).contains("{old_id}") }
}
