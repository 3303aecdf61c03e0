// Turns selected pieces into a new course's: new ids, rewired links and moved deadlines.
import json
import sha256
import time { Date }
import uuid { Uuid }
import ./calendar { Calendar }
import ./content {
  Assignment, AssignmentDetails, Content, Criteria, Criterion, Module, ModuleDetails, Prerequisite,
  Rubric, RubricDetails,
}
import ./links
import ./weekly { ByWeek }

// A copy's id follows from the original's, so everything that shared a piece shares its one copy.
pub fn new_id(new_course: Uuid, old_id: Uuid) -> Uuid {
  uuid.of_version(8, sha256.sha256(concat([new_course.bytes(), old_id.bytes()])))
}

pub fn link_targets(
  old_course: Uuid,
  new_course: Uuid,
  whole: Content,
  picked: Content,
) -> links.Targets {
  // A link leads to its target's copy if there is one, and nowhere if that's left behind. No other
  // id is touched.
  claim every id: Uuid {
    result.get(id)
      == if id == old_course {
        some(some(new_course))
      } else if picked.has_piece(id) {
        some(some(new_id(new_course, id)))
      } else if whole.has_piece(id) {
        some(none)
      } else {
        none
      }
  }

  var targets = links.Targets()
  (old_ids, copied_ids) = (whole.ids(), picked.ids())
  for at, id in old_ids {
    invariant every other: Uuid {
      targets.get(other) == if old_ids[..at].has(other) { some(none) } else { none }
    }

    targets[id] = none
  }

  spec left_behind = targets
  for at, id in copied_ids {
    invariant every other: Uuid {
      targets.get(other)
        == if copied_ids[..at].has(other) {
          some(some(new_id(new_course, other)))
        } else {
          left_behind.get(other)
        }
    }

    targets[id] = some(new_id(new_course, id))
  }

  targets[old_course] = some(new_course)
  targets
}

// How a copy takes deadlines from the old course's calendar to the new one's.
pub type Placing = by_meeting(from: Calendar, to: Calendar) | by_week(weekly.Schedule)

pub fn Placing.new(by_week: ByWeek?, from: Calendar, to: Calendar, picked: Content) -> Placing {
  claim match result {
    :by_meeting(old_calendar, new_calendar) =>
      by_week is none and old_calendar == from and new_calendar == to
    :by_week(schedule) => by_week is some(options)
      and schedule == weekly.Schedule(options, from, to, picked.deadlines())
  }

  options = by_week else return :by_meeting(from, to)
  :by_week(weekly.Schedule(options, from, to, picked.deadlines()))
}

// What a copy does with an assignment's deadline. One that's `moved` is placed too, but on a day
// that the teacher should check.
pub type Outcome =
  | no_deadline
  | placed(due_on: Date)
  | moved(was_due_on: Date, due_on: Date)
  | unplaced(was_due_on: Date)

pub fn Placing.outcome(self, original: Assignment) -> Outcome {
  claim (result is :no_deadline) == (@old_day(original) is none)
  claim (result is :moved(_, _)) == @moves(original)
  claim if result is :moved(was, _) | :unplaced(was) { @old_day(original) == some(was) }

  deadline = original.deadline() else return :no_deadline
  match self {
    :by_meeting(from, to) => {
      due_on = deadline.due_on else return :unplaced(deadline.chosen)
      :placed(calendar.matching_meeting(due_on, from, to) else return :unplaced(due_on))
    }
    :by_week(schedule) => {
      day = schedule.day_after_holding(deadline) else return :unplaced(deadline.chosen)
      if schedule.is_moved(deadline.chosen, day) {
        :moved(deadline.chosen, day)
      } else {
        :placed(day)
      }
    }
  }
}

// It's none if the assignment has no deadline to go from, or that doesn't fit.
pub fn Placing.new_day(self, original: Assignment) -> Date? {
  match @outcome(original) {
    :placed(day) | :moved(_, day) => day
    :no_deadline | :unplaced(_) => none
  }
}

// For claims, the day that a report should give as `was_due_on`.
pub spec fn Placing.old_day(self, original: Assignment) -> Date? {
  match self {
    :by_meeting(_, _) => original.details.due_on else original.postponed_from
    :by_week(_) => original.postponed_from else original.details.due_on
  }
}

// For claims, whether a copy by week puts the deadline anywhere but where the teacher asked.
pub spec fn Placing.moves(self, original: Assignment) -> Bool {
  opaque
  self is :by_week(schedule)
    and original.deadline() is some(deadline)
    and schedule.day_after_holding(deadline) is some(day)
    and not schedule.is_as_asked(deadline.chosen, day)
}

// No copy puts an assignment before one that's due earlier in the old course.
pub proof fn no_deadlines_swap(
  by_week: ByWeek?,
  from: Calendar,
  to: Calendar,
  picked: Content,
  placing: Placing,
  earlier: Assignment,
  later: Assignment,
) {
  require identical(placing, Placing(by_week, from, to, picked)), picked.assignments.has(earlier)
  require earlier.details.due_on is some(one)
    and later.details.due_on is some(other)
    and one < other
  claim if placing.new_day(earlier) is some(first) and placing.new_day(later) is some(second) {
    first <= second
  }

  if placing is :by_week(schedule)
      and earlier.deadline() is some(one)
      and later.deadline() is some(other) {
    weekly.holding_keeps_order(schedule, picked.deadlines(), one, other)
  }
}

pub data Copier { new_course: Uuid, targets: links.Targets, placing: Placing }

pub fn Copier.copy_of(self, picked: Content) -> Content {
  // Every module or rubric that a copied piece refers to is in the copy.
  claim if picked.is_self_contained() { result.is_self_contained() }

  // Each piece is copied once, and what it referred to is replaced by that piece's copy.
  claim result.modules.size == picked.modules.size
  claim result.rubrics.size == picked.rubrics.size
  claim result.assignments.size == picked.assignments.size
  claim result.prerequisites.size == picked.prerequisites.size
  claim every i, original in picked.modules { result.modules[i].id == @id(original.id) }
  claim every i, original in picked.rubrics { result.rubrics[i].id == @id(original.id) }
  claim every i, original in picked.prerequisites {
    result.prerequisites[i].module_id == @id(original.module_id)
      and result.prerequisites[i].required_id == @id(original.required_id)
  }

  claim every i, original in picked.assignments {
    result.assignments[i].id == @id(original.id)
      and result.assignments[i].details.module_id == original.details.module_id.map(id => @id(id))
      and result.assignments[i].details.rubric_id == original.details.rubric_id.map(id => @id(id))
  }

  // Each piece keeps its position, its points and its texts, with their links rewired.
  claim every i, original in picked.modules {
    result.modules[i].details.title == links.rewire(original.details.title, @targets)
      and result.modules[i].details.body == links.rewire(original.details.body, @targets)
      and result.modules[i].details.position == original.details.position
  }

  claim every i, original in picked.rubrics {
    (was, now) = (original.details.criteria.value, result.rubrics[i].details.criteria.value)
    result.rubrics[i].details.title == links.rewire(original.details.title, @targets)
      and now.size == was.size
      and every k, criterion in was {
        now[k].description == links.rewire(criterion.description, @targets)
          and now[k].points == criterion.points
      }
  }

  claim every i, original in picked.assignments {
    result.assignments[i].details.title == links.rewire(original.details.title, @targets)
      and result.assignments[i].details.body == links.rewire(original.details.body, @targets)
  }

  // The id that a link is given is that of a piece of the copy.
  claim every id: Uuid {
    if picked.has_piece(id) { result.has_piece(new_id(@new_course, id)) }
  }

  // No text of the copy has an old id.
  claim every piece: Uuid, text: Text {
    if result.has_text(piece, text) { links.has_no_links(text, @targets) }
  }

  // Each deadline is at the matching meeting, or on the day that the schedule by week gives it.
  claim every i, original in picked.assignments {
    result.assignments[i].details.due_on == match @placing {
      :by_meeting(from, to) => if original.details.due_on is some(due) {
        calendar.matching_meeting(due, from, to)
      } else {
        none
      }
      :by_week(schedule) => if original.deadline() is some(deadline) {
        schedule.day_after_holding(deadline)
      } else {
        none
      }
    }
  }

  // So it's on a day when the new class meets, or by week on any day of the term but a holiday.
  claim every copied in result.assignments {
    if copied.details.due_on is some(day) {
      match @placing {
        :by_meeting(_, to) => to.meetings.has(day)
        :by_week(schedule) => {
          to = schedule.to
          to.first <= day <= to.last and not to.holidays.has(day)
        }
      }
    }
  }

  // The old term's days are left behind.
  claim every copied in result.assignments { copied.postponed_from is none }

  Content {
    modules: picked.modules.map(each => @module(each)),
    prerequisites: picked.prerequisites.map(each => {
      Prerequisite { module_id: @id(each.module_id), required_id: @id(each.required_id) }
    }),
    rubrics: picked.rubrics.map(each => @rubric(each)),
    assignments: picked.assignments.map(each => @assignment(each)),
  }
}

pub fn Copier.id(self, old_id: Uuid) -> Uuid { new_id(@new_course, old_id) }
pub fn Copier.text(self, text: Str) -> Text { links.rewire(text, @targets) }

// These name every field, so that a new one isn't carried over without being rewired.

fn Copier.module(self, original: Module) -> Module {
  ModuleDetails { title, body, position } = original.details
  Module {
    id: @id(original.id),
    details: ModuleDetails { title: @text(title), body: @text(body), position },
  }
}

fn Copier.rubric(self, original: Rubric) -> Rubric {
  RubricDetails { title, criteria } = original.details
  rewired: Criteria = criteria.value.map(each => {
    Criterion { description: @text(each.description), points: each.points }
  })

  Rubric {
    id: @id(original.id),
    details: RubricDetails { title: @text(title), criteria: json.AsText(rewired) },
  }
}

fn Copier.assignment(self, original: Assignment) -> Assignment {
  AssignmentDetails { title, body, module_id, rubric_id, due_on: _ } = original.details
  Assignment {
    id: @id(original.id),
    details: AssignmentDetails {
      title: @text(title),
      body: @text(body),
      module_id: module_id.map(id => @id(id)),
      rubric_id: rubric_id.map(id => @id(id)),
      due_on: @placing.new_day(original),
    },
    postponed_from: none,
  }
}
