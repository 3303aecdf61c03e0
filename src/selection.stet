// Checks a teacher's choice, and decides which of a course's pieces go into a copy.
import error
import uuid { Uuid }
import ./content { Assignment, AssignmentDetails, Content, Prerequisite }

// The pieces that the teacher picked. They may be in any order, and may repeat.
pub data Choice { modules: List<Uuid>, assignments: List<Uuid>, rubrics: List<Uuid> }

pub fn Choice.check_against(self, course: Content) {
  // Any choice of the course's own pieces is accepted, unless it's empty.
  claim succeeds
    == (@modules.size + @assignments.size + @rubrics.size > 0
      and (every id in @modules { course.has_module(id) })
      and (every id in @assignments {
        any each in course.assignments { each.id == id }
      })
      and (every id in @rubrics { course.has_rubric(id) }))

  if @modules.is_empty() and @assignments.is_empty() and @rubrics.is_empty() {
    fail error.new(422, "Choose a module, an assignment or a rubric.", code: "nothing_chosen")
  }

  if not @is_all_in(course) {
    fail error.new(422, "Something that was chosen isn't in this course.", code: "unknown_piece")
  }
}

fn Choice.is_all_in(self, course: Content) -> Bool {
  @modules.all(id => course.modules.any(module => module.id == id))
    and @assignments.all(id => course.assignments.any(assignment => assignment.id == id))
    and @rubrics.all(id => course.rubrics.any(rubric => rubric.id == id))
}

spec fn is_wanted(assignment: Assignment, choice: Choice) -> Bool {
  choice.assignments.has(assignment.id)
    or any id in choice.modules { assignment.details.module_id == some(id) }
}

// It's the same assignment, and leaves its module only if that isn't chosen.
spec fn is_taken_from(taken: Assignment, original: Assignment, choice: Choice) -> Bool {
  module_id = if original.details.module_id is some(id) and choice.modules.has(id) {
    some(id)
  } else {
    none
  }

  taken == Assignment { ..original, details: AssignmentDetails { ..original.details, module_id } }
}

// Returns the chosen pieces, with the assignments in their modules and the rubrics that they need.
// They still have their old ids.
pub fn select(course: Content, choice: Choice) -> Content {
  claim every module in course.modules {
    result.modules.has(module) == choice.modules.has(module.id)
  }

  claim every original in course.assignments {
    if is_wanted(original, choice) {
      any taken in result.assignments { is_taken_from(taken, original, choice) }
    }
  }

  claim every taken in result.assignments {
    any original in course.assignments {
      is_wanted(original, choice) and is_taken_from(taken, original, choice)
    }
  }

  // Nothing is made up or repeated.
  claim every module in result.modules { course.modules.has(module) }
  claim every rubric in result.rubrics { course.rubrics.has(rubric) }
  claim every each in result.prerequisites { course.prerequisites.has(each) }
  claim result.modules.size == course.modules.count(each => choice.modules.has(each.id))
  claim result.assignments.size == course.assignments.count(each => is_wanted(each, choice))
  claim result.prerequisites.size == course.prerequisites.count(each => {
    choice.modules.has(each.module_id) and choice.modules.has(each.required_id)
  })

  // A rubric is taken if it's chosen or needed, and no more often than the course has it.
  claim every rubric in course.rubrics {
    result.rubrics.has(rubric)
      == (choice.rubrics.has(rubric.id)
        or result.assignments.any(each => each.details.rubric_id == some(rubric.id)))
  }

  claim every id: Uuid {
    result.rubrics.count(rubric => rubric.id == id)
      <= course.rubrics.count(rubric => rubric.id == id)
  }

  // A prerequisite of a chosen module is either kept or listed as dropped, and never both.
  claim every each in course.prerequisites {
    if choice.modules.has(each.module_id) {
      result.prerequisites.has(each) != dropped_prerequisites(course, choice).has(each)
    }
  }

  claim if course.is_self_contained() { result.is_self_contained() }

  assignments = course.assignments
    .filter(each => choice.assignments.has(each.id) or is_in_chosen_module(each, choice))
    .map(each => if is_in_chosen_module(each, choice) { each } else { without_module(each) })

  Content {
    modules: course.modules.filter(module => choice.modules.has(module.id)),
    prerequisites: course.prerequisites.filter(each => {
      choice.modules.has(each.module_id) and choice.modules.has(each.required_id)
    }),
    rubrics: course.rubrics.filter(rubric => {
      choice.rubrics.has(rubric.id)
        or assignments.any(each => each.details.rubric_id == some(rubric.id))
    }),
    assignments,
  }
}

fn is_in_chosen_module(assignment: Assignment, choice: Choice) -> Bool {
  assignment.details.module_id is some(id) and choice.modules.has(id)
}

fn without_module(take assignment: Assignment) -> Assignment {
  assignment.details.module_id = none
  assignment
}

// The prerequisites that chosen modules lose, because the module that they require is left behind.
pub fn dropped_prerequisites(course: Content, choice: Choice) -> List<Prerequisite> {
  claim every each: Prerequisite {
    result.has(each)
      == (course.prerequisites.has(each)
        and choice.modules.has(each.module_id)
        and not choice.modules.has(each.required_id))
  }

  // None is listed more often than the course has it.
  claim every each: Prerequisite {
    result.count(other => other == each) <= course.prerequisites.count(other => other == each)
  }

  course.prerequisites.filter(each => {
    choice.modules.has(each.module_id) and not choice.modules.has(each.required_id)
  })
}
