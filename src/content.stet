// What a teacher writes for a course. Students' work and grades are deliberately not here.
import json { Json }
import sql { Row }
import time { Date }
import uuid { Uuid }
import ./fields { Body, Points, Title }

// Modules are listed by position, and then in the order they were added.
pub data ModuleDetails is Json, Row { title: Title, body: Body = "", position: i32 = 0 }
pub data Module is Row { id: Uuid, details: ModuleDetails }

pub data Prerequisite is Json, Row { module_id: Uuid, required_id: Uuid }

pub type Description = Text where 1 <= it.size <= 1_000
pub data Criterion { description: Description, points: Points }
pub Criterion is Json { is_saved = true }

pub type Criteria = List<Criterion> where it.size <= 40
pub data RubricDetails is Json, Row { title: Title, criteria: json.AsText<Criteria> }
pub data Rubric is Row { id: Uuid, details: RubricDetails }

pub data AssignmentDetails is Row {
  title: Title,
  body: Body = "",
  module_id: Uuid? = none,
  rubric_id: Uuid? = none,
  due_on: Date? = none,
}

pub AssignmentDetails is Json { writes_null = true }
pub data Assignment is Row { id: Uuid, details: AssignmentDetails }
