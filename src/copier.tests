import ./samples { biology, id }
import ./selection { Choice }

test "whatever is picked, the copy mentions nothing of the old course, and has each rubric once" {
  course = samples.with_links_to(biology(), biology().ids() + [samples.old_course])
  choice = Choice {
    modules: [id(1), id(2), id(3)].filter(_ => each(true, false)),
    assignments: [id(21), id(22), id(24)].filter(_ => each(true, false)),
    rubrics: [id(11), id(13)].filter(_ => each(true, false)),
  }

  picked = selection.select(course, choice)
  copied = samples.copier_for(course, picked).copy_of(picked)
  printed = "{copied}"
  for old_id in course.ids() + [samples.old_course] { expect not printed.contains("{old_id}") }
  expect Set.of(copied.ids()).size == copied.ids().size

  lab_users = copied.assignments.filter(each => not each.details.title.starts_with("Finches"))
  labs = copied.rubrics.filter(each => each.details.title.starts_with("Lab"))
  expect labs.size == if lab_users.is_empty() and not choice.rubrics.has(id(11)) { 0 } else { 1 }
  expect lab_users.all(each => each.details.rubric_id == labs[0].id)
}

test "links lead to the new copies, and deadlines move to the new meetings" {
  course = samples.with_links_to(biology(), [id(22)])
  copied = samples.copier_for(course, course).copy_of(course)
  peas = copied.assignments[1].id
  expect copied.modules[0].details == ModuleDetails { title: "Cells {peas}", body: " {peas}" }
  expect copied.rubrics[0].details.criteria.value
    == [Criterion { description: "Clear {peas}", points: 5 }]
  expect copied.assignments.map(each => each.details.due_on.map(day => "{day}") else "none")
    == ["2027-01-19", "2027-01-21", "2027-01-26", "none"]
}
