// What a teacher should look at after a copy. Its ids are all the new course's, and whatever was
// left behind is named only by its title, so not even the report points back.
import json { Json }
import time { Date }
import uuid { Uuid }
import ./content { Assignment, Content }
import ./copier { Copier }
import ./links
import ./selection { Choice }

pub data AddedRubric { rubric_id: Uuid, title: Text }
pub data DroppedPrerequisite { module_id: Uuid, title: Text, required_title: Text }
pub data UnplacedDeadline { assignment_id: Uuid, title: Text, was_due_on: Date }
pub data MovedDeadline { assignment_id: Uuid, title: Text, was_due_on: Date, due_on: Date }
pub data BrokenLink { missing_title: Text, linked_from: List<Uuid> }

pub data Report {
  added_rubrics: List<AddedRubric>,
  dropped_prerequisites: List<DroppedPrerequisite>,
  unplaced_deadlines: List<UnplacedDeadline>,
  moved_deadlines: List<MovedDeadline> = [],  // Older reports were saved without it.
  broken_links: List<BrokenLink>,
}

pub Report is Json { is_saved = true }

pub fn Report.new(whole: Content, choice: Choice, picked: Content, copier: Copier) -> Report {
  // Each deadline that the copy doesn't have is listed once, in order and under its own title, and
  // nothing else is.
  spec unplaced = picked.assignments.filter(each => loses_deadline(each, copier))
  claim result.unplaced_deadlines.size == unplaced.size
  claim every i, original in unplaced {
    entry = result.unplaced_deadlines[i]
    entry.assignment_id == copier.id(original.id)
      and some(entry.was_due_on) == copier.placing.old_day(original)
      and is_title_of(entry.title, original.id, whole, copier)
  }

  // So is each that a copy by week has moved, with its old day and its new one.
  spec moved = picked.assignments.filter(each => copier.placing.moves(each))
  claim result.moved_deadlines.size == moved.size
  claim every i, original in moved {
    entry = result.moved_deadlines[i]
    entry.assignment_id == copier.id(original.id)
      and some(entry.was_due_on) == copier.placing.old_day(original)
      and some(entry.due_on) == copier.placing.new_day(original)
      and is_title_of(entry.title, original.id, whole, copier)
  }

  claim if copier.placing is :by_meeting(_, _) { result.moved_deadlines.is_empty() }

  // There's an entry for each dropped prerequisite, under the module that lost it, and it names the
  // module that was required.
  spec dropped = selection.dropped_prerequisites(whole, choice)
  claim result.dropped_prerequisites.map(entry => entry.module_id)
    == dropped.map(each => copier.id(each.module_id))

  claim every i, original in dropped {
    entry = result.dropped_prerequisites[i]
    is_title_of(entry.title, original.module_id, whole, copier)
      and is_title_of(entry.required_title, original.required_id, whole, copier)
  }

  // There's an entry for each rubric that's copied without having been chosen.
  spec added = picked.rubrics.filter(each => not choice.rubrics.has(each.id))
  claim result.added_rubrics.size == added.size
  claim every i, original in added {
    result.added_rubrics[i].rubric_id == copier.id(original.id)
      and is_title_of(result.added_rubrics[i].title, original.id, whole, copier)
  }

  // There's one entry for each piece that's linked to and left behind, with all that link to it.
  spec broken = link_sources(picked, copier).entry_list()
  claim result.broken_links.size == broken.size
  claim every i, link in broken {
    is_title_of(result.broken_links[i].missing_title, link.key, whole, copier)
      and result.broken_links[i].linked_from == link.value.keys()
  }

  titles = rewired_titles(whole, copier)
  Report {
    added_rubrics: picked.rubrics
      .filter(each => not choice.rubrics.has(each.id))
      .map(each => AddedRubric { rubric_id: copier.id(each.id), title: title_of(titles, each.id) }),
    dropped_prerequisites: selection.dropped_prerequisites(whole, choice).map(each => {
      DroppedPrerequisite {
        module_id: copier.id(each.module_id),
        title: title_of(titles, each.module_id),
        required_title: title_of(titles, each.required_id),
      }
    }),
    unplaced_deadlines: picked.assignments.filter_map(each => {
      :unplaced(was_due_on) = copier.placing.outcome(each) else return none
      UnplacedDeadline {
        assignment_id: copier.id(each.id),
        title: title_of(titles, each.id),
        was_due_on,
      }
    }),
    moved_deadlines: picked.assignments.filter_map(each => {
      :moved(was_due_on, due_on) = copier.placing.outcome(each) else return none
      MovedDeadline {
        assignment_id: copier.id(each.id),
        title: title_of(titles, each.id),
        was_due_on,
        due_on,
      }
    }),
    broken_links: link_sources(picked, copier).map((target, pieces) => {
      BrokenLink { missing_title: title_of(titles, target), linked_from: pieces.keys() }
    }),
  }
}

// A deadline that the teacher has set, and hasn't removed, is either in the copy or in its report.
pub proof fn no_deadline_is_lost(
  whole: Content,
  choice: Choice,
  picked: Content,
  copier: Copier,
  copied: Content,
  report: Report,
) {
  require copied == copier.copy_of(picked), report == Report(whole, choice, picked, copier)
  claim every i, original in picked.assignments {
    if has_chosen_day(original) {
      copied.assignments[i].details.due_on is not none or any entry in report.unplaced_deadlines {
        entry.assignment_id == copied.assignments[i].id
      }
    }
  }
}

// In a copy by week, each deadline is in the teaching week and on the weekday that the teacher
// asked for, or else the report lists it.
pub proof fn no_deadline_moves_unreported(
  whole: Content,
  choice: Choice,
  picked: Content,
  copier: Copier,
  copied: Content,
  report: Report,
) {
  require copied == copier.copy_of(picked), report == Report(whole, choice, picked, copier)
  claim every i, original in picked.assignments {
    if copier.placing is :by_week(schedule) and copier.placing.old_day(original) is some(due) {
      id = copied.assignments[i].id
      match copied.assignments[i].details.due_on {
        some(day) => schedule.is_as_asked(due, day) or any entry in report.moved_deadlines {
          entry.assignment_id == id and entry.was_due_on == due and entry.due_on == day
        }
        none => any entry in report.unplaced_deadlines {
          entry.assignment_id == id and entry.was_due_on == due
        }
      }
    }
  }
}

spec fn has_chosen_day(assignment: Assignment) -> Bool {
  assignment.details.due_on is not none or assignment.postponed_from is not none
}

spec fn loses_deadline(assignment: Assignment, copier: Copier) -> Bool {
  has_chosen_day(assignment) and copier.placing.new_day(assignment) is none
}

// Whether `title` is that of the piece with this old id, once its links are rewired.
spec fn is_title_of(title: Str, id: Uuid, whole: Content, copier: Copier) -> Bool {
  links.has_no_links(title, copier.targets)
    and ((any each in whole.modules { each.id == id and title == copier.text(each.details.title) })
      or (any each in whole.rubrics { each.id == id and title == copier.text(each.details.title) })
      or (any each in whole.assignments {
        each.id == id and title == copier.text(each.details.title)
      }))
}

// By each piece's old id.
type Titles = Map<Uuid, Text>

fn rewired_titles(whole: Content, copier: Copier) -> Titles {
  claim every id, title in result { is_title_of(title, id, whole, copier) }

  var titles = Titles()
  for each in whole.modules { titles[each.id] = copier.text(each.details.title) }
  for each in whole.rubrics { titles[each.id] = copier.text(each.details.title) }
  for each in whole.assignments { titles[each.id] = copier.text(each.details.title) }
  titles
}

fn title_of(titles: Titles, id: Uuid) -> Text {
  titles.get(id) else panic("a course's pieces only refer to each other")
}

// By the old id of each piece that's linked to and left behind, the copies that link to it.
fn link_sources(picked: Content, copier: Copier) -> Map<Uuid, Set<Uuid>> {
  claim every _, pieces in result { not pieces.is_empty() }
  claim every target: Uuid, source: Uuid {
    (result.get(target) is some(pieces) and pieces.has(source))
      == (copier.targets.get(target) == some(none) and any passage in picked.passages() {
        copier.id(passage.piece) == source and links.mentions(passage.text, target)
      })
  }

  var sources = Map<Uuid, Set<Uuid>>()
  passages = picked.passages()
  for at, passage in passages {
    invariant every target: Uuid, source: Uuid {
      (sources.get(target) is some(pieces) and pieces.has(source))
        == (copier.targets.get(target) == some(none) and any earlier in passages[..at] {
          copier.id(earlier.piece) == source and links.mentions(earlier.text, target)
        })
    }

    add_source(edit sources, links.broken(passage.text, copier.targets), copier.id(passage.piece))
  }

  sources
}

fn add_source(edit sources: Map<Uuid, Set<Uuid>>, targets: [Uuid], source: Uuid) {
  claim if every _, pieces in old sources { not pieces.is_empty() } {
    every _, pieces in sources { not pieces.is_empty() }
  }

  claim every target: Uuid, piece: Uuid {
    (sources.get(target) is some(pieces) and pieces.has(piece))
      == (((old sources).get(target) is some(earlier) and earlier.has(piece))
        or (piece == source and targets.has(target)))
  }

  for target in targets { sources.get_or_insert(target, Set()).add(source) }
}
