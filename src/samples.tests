// A small course for the tests of copying. Each piece's id is made from a number.
import json
import time { Date }
import uuid { Uuid }
import ./calendar { Calendar }
import ./content {
  Assignment, AssignmentDetails, Content, Criterion, Module, ModuleDetails, Prerequisite, Rubric,
  RubricDetails,
}
import ./copier { Copier }

pub fn date(text: Str) -> Date { Date.parse(text) else panic("the test's date is wrong") }

pub fn days_after(start: Str, days: Int) -> Date {
  date(start).plus_days(days) else panic("that's past the last date")
}

// Mondays and Wednesdays, apart from the second Monday.
pub fn fall() -> Calendar {
  Calendar(date("2026-08-31"), date("2026-09-27"), [:monday, :wednesday], [date("2026-09-07")])
}

// Tuesdays and Thursdays, apart from the first Thursday.
pub fn spring() -> Calendar {
  Calendar(date("2027-01-11"), date("2027-01-31"), [:thursday, :tuesday], [date("2027-01-14")])
}

pub fn id(number: u8) -> Uuid { Uuid { high: 0xabcd_ef01_2345_6789, low: number } }

fn module(number: u8, title: Str) -> Module {
  Module { id: id(number), details: ModuleDetails { title } }
}

fn rubric(number: u8, title: Str) -> Rubric {
  criteria: content.Criteria = [Criterion { description: "Clear", points: 5 }]
  Rubric { id: id(number), details: RubricDetails { title, criteria: json.AsText(criteria) } }
}

fn assignment(number: u8, title: Str, in_module: u8, with_rubric: u8, due: Str) -> Assignment {
  details = AssignmentDetails {
    title,
    module_id: id(in_module),
    rubric_id: id(with_rubric),
    due_on: Date.parse(due),
  }

  Assignment { id: id(number), details, postponed_from: none }
}

pub fn biology() -> Content {
  Content {
    modules: [module(1, "Cells"), module(2, "Genes"), module(3, "Evolution")],
    prerequisites: [
      Prerequisite { module_id: id(2), required_id: id(1) },
      Prerequisite { module_id: id(3), required_id: id(2) },
    ],
    rubrics: [rubric(11, "Lab"), rubric(12, "Essay"), rubric(13, "Spare")],
    assignments: [
      assignment(21, "Onion", 1, 11, "2026-09-02"),
      assignment(22, "Peas", 2, 11, "2026-09-09"),
      assignment(23, "Flies", 2, 11, "2026-09-13"),
      assignment(24, "Finches", 3, 12, "2026-09-23"),
    ],
  }
}

pub const old_course: Uuid = id(100)
pub const new_course: Uuid = id(200)

// Adds the links to every body and criterion. A title only has room for the last one.
pub fn with_links_to(take course: Content, ids: [Uuid]) -> Content {
  (links, last) = (ids.map(each => " {each}").join(""), " {ids[ids.size - 1]}")
  for edit each in course.modules {
    each.details.title = each.details.title + last
    each.details.body = links
  }

  for edit each in course.assignments {
    each.details.title = each.details.title + last
    each.details.body = links
  }

  for edit each in course.rubrics {
    criteria: content.Criteria = [Criterion { description: "Clear{links}", points: 5 }]
    each.details = RubricDetails {
      title: each.details.title + last,
      criteria: json.AsText(criteria),
    }
  }

  course
}

pub fn copier_for(whole: Content, picked: Content) -> Copier {
  targets = copier.link_targets(old_course, new_course, whole, picked)
  Copier { new_course, targets, placing: :by_meeting(fall(), spring()) }
}
