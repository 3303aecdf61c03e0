// A small course for the tests of copying. Each piece's id is made from a number.
import json
import time { Date }
import uuid { Uuid }
import ./content {
  Assignment, AssignmentDetails, Content, Criterion, Module, ModuleDetails, Prerequisite, Rubric,
  RubricDetails,
}

pub fn id(number: u8) -> Uuid { Uuid { high: 0xabcd_ef01_2345_6789, low: number } }

fn module(number: u8, title: Str) -> Module {
  Module { id: id(number), details: ModuleDetails { title } }
}

fn rubric(number: u8, title: Str) -> Rubric {
  criteria: content.Criteria = [Criterion { description: "Clear", points: 5 }]
  Rubric { id: id(number), details: RubricDetails { title, criteria: json.AsText(criteria) } }
}

fn assignment(number: u8, title: Str, in_module: u8, with_rubric: u8, due: Str) -> Assignment {
  details = AssignmentDetails {
    title,
    module_id: id(in_module),
    rubric_id: id(with_rubric),
    due_on: Date.parse(due),
  }

  Assignment { id: id(number), details }
}

pub fn biology() -> Content {
  Content {
    modules: [module(1, "Cells"), module(2, "Genes"), module(3, "Evolution")],
    prerequisites: [
      Prerequisite { module_id: id(2), required_id: id(1) },
      Prerequisite { module_id: id(3), required_id: id(2) },
    ],
    rubrics: [rubric(11, "Lab"), rubric(12, "Essay"), rubric(13, "Spare")],
    assignments: [
      assignment(21, "Onion", 1, 11, "2026-09-02"),
      assignment(22, "Peas", 2, 11, "2026-09-09"),
      assignment(23, "Flies", 2, 11, "2026-09-13"),
      assignment(24, "Finches", 3, 12, "2026-09-23"),
    ],
  }
}
