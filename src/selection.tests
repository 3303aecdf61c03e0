import ./samples { biology, id }

fn choice(modules: [u8] = [], assignments: [u8] = [], rubrics: [u8] = []) -> Choice {
  Choice { modules: modules.map(id), assignments: assignments.map(id), rubrics: rubrics.map(id) }
}

test "a module brings its assignments, and the rubric that they share comes once" {
  picked = select(biology(), choice(modules: [2, 2], assignments: [22], rubrics: [11]))
  expect picked.modules.map(each => each.id) == [id(2)]
  expect picked.assignments.map(each => each.id) == [id(22), id(23)]
  expect picked.rubrics.map(each => each.id) == [id(11)]
}

test "an assignment comes without its module, and a rubric without its assignments" {
  picked = select(biology(), choice(assignments: [24], rubrics: [13]))
  expect picked.modules.is_empty()
  expect picked.assignments.map(each => (each.id, each.details.module_id)) == [(id(24), none)]
  expect picked.rubrics.map(each => each.id) == [id(12), id(13)]
}

test "a prerequisite is dropped if the module that it requires is left behind" {
  last_two = choice(modules: [3, 2])
  expect select(biology(), last_two).prerequisites == [biology().prerequisites[1]]
  expect dropped_prerequisites(biology(), last_two) == [biology().prerequisites[0]]
  expect dropped_prerequisites(biology(), choice(modules: [1])).is_empty()
}

test "a choice has to name the course's own pieces, each under its kind" {
  expect choice([1], [21], [11]).is_all_in(biology())
  for wrong in [choice(modules: [9]), choice(assignments: [11]), choice(rubrics: [1])] {
    expect not wrong.is_all_in(biology())
  }
}
