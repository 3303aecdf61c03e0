// What a teacher should look at after a copy. Its ids are all the new course's, and whatever was
// left behind is named only by its title, so not even the report points back.
import json { Json }
import time { Date }
import uuid { Uuid }
import ./calendar
import ./content { Content, Prerequisite }
import ./copier { Copier }
import ./links
import ./selection { Choice }

pub data AddedRubric { rubric_id: Uuid, title: Text }
pub data DroppedPrerequisite { module_id: Uuid, title: Text, required_title: Text }
pub data UnplacedDeadline { assignment_id: Uuid, title: Text, was_due_on: Date }
pub data BrokenLink { missing_title: Text, linked_from: List<Uuid> }

pub data Report {
  added_rubrics: List<AddedRubric>,
  dropped_prerequisites: List<DroppedPrerequisite>,
  unplaced_deadlines: List<UnplacedDeadline>,
  broken_links: List<BrokenLink>,
}

pub Report is Json { is_saved = true }

pub fn Report.new(whole: Content, choice: Choice, picked: Content, copier: Copier) -> Report {
  // A deadline is listed just when the copy loses it.
  claim every each in picked.assignments {
    if each.details.due_on is some(due)
        and calendar.matching_meeting(due, copier.from, copier.to) is none {
      any entry in result.unplaced_deadlines {
        entry.assignment_id == copier.id(each.id) and entry.was_due_on == due
      }
    }
  }

  claim every entry in result.unplaced_deadlines {
    calendar.matching_meeting(entry.was_due_on, copier.from, copier.to) is none
  }

  // There's an entry for each dropped prerequisite, under the module that lost it.
  claim result.dropped_prerequisites.map(entry => entry.module_id)
    == selection.dropped_prerequisites(whole, choice).map(each => copier.id(each.module_id))

  titles = rewired_titles(whole, copier)
  Report {
    added_rubrics: picked.rubrics
      .filter(each => not choice.rubrics.has(each.id))
      .map(each => AddedRubric { rubric_id: copier.id(each.id), title: title_of(titles, each.id) }),
    dropped_prerequisites: selection.dropped_prerequisites(whole, choice).map(each => {
      DroppedPrerequisite {
        module_id: copier.id(each.module_id),
        title: title_of(titles, each.module_id),
        required_title: title_of(titles, each.required_id),
      }
    }),
    unplaced_deadlines: picked.assignments.filter_map(each => {
      due = try each.details.due_on
      if calendar.matching_meeting(due, copier.from, copier.to) is not none { return none }
      UnplacedDeadline {
        assignment_id: copier.id(each.id),
        title: title_of(titles, each.id),
        was_due_on: due,
      }
    }),
    broken_links: broken_links(picked, copier, titles),
  }
}

// By each piece's old id.
type Titles = Map<Uuid, Text>

fn rewired_titles(whole: Content, copier: Copier) -> Titles {
  var titles = Titles()
  for each in whole.modules { titles[each.id] = copier.text(each.details.title) }
  for each in whole.rubrics { titles[each.id] = copier.text(each.details.title) }
  for each in whole.assignments { titles[each.id] = copier.text(each.details.title) }
  titles
}

fn title_of(titles: Titles, id: Uuid) -> Text {
  titles.get(id) else panic("a course's pieces only refer to each other")
}

fn broken_links(picked: Content, copier: Copier, titles: Titles) -> List<BrokenLink> {
  var sources = Map<Uuid, Set<Uuid>>()
  picked.for_each_text((piece, text) => {
    source = copier.id(piece)
    for target in links.broken(text, copier.targets) {
      sources.get_or_insert(target, Set()).add(source)
    }
  })

  sources.map((target, pieces) => {
    BrokenLink { missing_title: title_of(titles, target), linked_from: pieces.keys() }
  })
}
