// What a teacher writes for a course. Students' work and grades are deliberately not here.
import json { Json }
import sql { Row }
import uuid { Uuid }
import ./fields { Body, Title }

// Modules are listed by position, and then in the order they were added.
pub data ModuleDetails is Json, Row { title: Title, body: Body = "", position: i32 = 0 }
pub data Module is Row { id: Uuid, details: ModuleDetails }

pub data Prerequisite is Json, Row { module_id: Uuid, required_id: Uuid }
