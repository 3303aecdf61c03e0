// What a teacher writes for a course. Students' work and grades are deliberately not here.
import json { Json }
import sql { Row }
import time { Date }
import uuid { Uuid }
import ./fields { Body, Points, Title }

// Modules are listed by position, and then in the order they were added.
pub data ModuleDetails is Json, Row { title: Title, body: Body = "", position: i32 = 0 }
pub data Module is Row { id: Uuid, details: ModuleDetails }

pub data Prerequisite is Json, Row { module_id: Uuid, required_id: Uuid }

pub type Description = Text where 1 <= it.size <= 1_000
pub data Criterion { description: Description, points: Points }
pub Criterion is Json { is_saved = true }

pub type Criteria = List<Criterion> where it.size <= 40
pub data RubricDetails is Json, Row { title: Title, criteria: json.AsText<Criteria> }
pub data Rubric is Row { id: Uuid, details: RubricDetails }

pub data AssignmentDetails is Row {
  title: Title,
  body: Body = "",
  module_id: Uuid? = none,
  rubric_id: Uuid? = none,
  due_on: Date? = none,
}

pub AssignmentDetails is Json { writes_null = true }

pub data Assignment is Row {
  id: Uuid,
  details: AssignmentDetails,
  // The day that the teacher chose, if a late holiday has moved the deadline or taken it away.
  postponed_from: Date?,
}

// The day that the teacher chose, and where late holidays have left it, if they haven't taken it.
pub data Deadline { chosen: Date, due_on: Date? }

pub fn Assignment.deadline(self) -> Deadline? {
  claim (result is none) == (@postponed_from is none and @details.due_on is none)
  claim if result is some(deadline) {
    deadline.due_on == @details.due_on
      and if @postponed_from is some(day) {
        deadline.chosen == day
      } else {
        some(deadline.chosen) == @details.due_on
      }
  }

  Deadline { chosen: try (@postponed_from else @details.due_on), due_on: @details.due_on }
}

pub data Content {
  modules: List<Module>,
  prerequisites: List<Prerequisite>,
  rubrics: List<Rubric>,
  assignments: List<Assignment>,
}

pub fn Content.ids(self) -> List<Uuid> {
  claim every id: Uuid { result.has(id) == @has_piece(id) }

  @modules.map(each => each.id) + @rubrics.map(each => each.id) + @assignments.map(each => each.id)
}

pub fn Content.deadlines(self) -> List<Deadline> {
  claim every deadline: Deadline {
    result.has(deadline) == any each in @assignments { each.deadline() == some(deadline) }
  }

  @assignments.filter_map(each => each.deadline())
}

// A text that can hold a link, with the id of the piece that it's in.
pub data Passage { piece: Uuid, text: Str }

pub fn Content.passages(self) -> List<Passage> {
  claim every piece: Uuid, text: Text {
    @has_text(piece, text) == any each in result { each.piece == piece and each.text == text }
  }

  @modules.flat_map(each => each.passages())
    + @rubrics.flat_map(each => each.passages())
    + @assignments.flat_map(each => each.passages())
}

fn Module.passages(self) -> List<Passage> {
  [Passage { piece: @id, text: @details.title }, Passage { piece: @id, text: @details.body }]
}

fn Rubric.passages(self) -> List<Passage> {
  [Passage { piece: @id, text: @details.title }]
    + @details.criteria.value.map(each => Passage { piece: @id, text: each.description })
}

fn Assignment.passages(self) -> List<Passage> {
  [Passage { piece: @id, text: @details.title }, Passage { piece: @id, text: @details.body }]
}

pub spec fn Content.has_module(self, id: Uuid) -> Bool {
  any module in @modules { module.id == id }
}

pub spec fn Content.has_rubric(self, id: Uuid) -> Bool {
  any rubric in @rubrics { rubric.id == id }
}

pub spec fn Content.has_piece(self, id: Uuid) -> Bool {
  @has_module(id) or @has_rubric(id) or any assignment in @assignments { assignment.id == id }
}

// Whether this is one of the piece's texts. It and the three below name every field, so that a new
// one has to be considered here.
pub spec fn Content.has_text(self, piece: Uuid, text: Str) -> Bool {
  Content { modules, prerequisites: _, rubrics, assignments } = self
  (any each in modules { each.id == piece and each.details.has_text(text) })
    or (any each in rubrics { each.id == piece and each.details.has_text(text) })
    or (any each in assignments { each.id == piece and each.details.has_text(text) })
}

spec fn ModuleDetails.has_text(self, text: Str) -> Bool {
  ModuleDetails { title, body, position: _ } = self
  text == title or text == body
}

spec fn RubricDetails.has_text(self, text: Str) -> Bool {
  RubricDetails { title, criteria } = self
  text == title or any each in criteria.value {
    Criterion { description, points: _ } = each
    text == description
  }
}

spec fn AssignmentDetails.has_text(self, text: Str) -> Bool {
  AssignmentDetails { title, body, module_id: _, rubric_id: _, due_on: _ } = self
  text == title or text == body
}

// Every module or rubric that a piece refers to is here too.
pub spec fn Content.is_self_contained(self) -> Bool {
  (every each in @prerequisites {
    @has_module(each.module_id) and @has_module(each.required_id)
  })
    and (every each in @assignments {
      if each.details.module_id is some(id) { @has_module(id) }
    })
    and (every each in @assignments {
      if each.details.rubric_id is some(id) { @has_rubric(id) }
    })
}
