// Reads a whole course from the database, and saves a copy with its report.
import json
import sql { Row }
import server/db { Db, Tx }
import ./access { Instructor, Member }
import ./content { Assignment, Content, Module, Prerequisite, Rubric }
import ./outline
import ./report { Report }

// Rows are loaded in the outline's order, and saved in that order. So deadlines that come to share
// a meeting are still listed as they were.
pub fn load(member: Member, edit tx: Tx) -> Content {
  Content {
    modules: tx.all<Module>(
      "select * from {access.modules(member)} order by {outline.module_order}"
    ),
    prerequisites: tx.all<Prerequisite>(
      "select * from {access.prerequisites(member)} order by {outline.prerequisite_order}"
    ),
    rubrics: tx.all<Rubric>(
      "select * from {access.rubrics(member)} order by {outline.rubric_order}"
    ),
    assignments: tx.all<Assignment>(
      "select * from {access.assignments(member)} order by {outline.assignment_order}"
    ),
  }
}

pub fn save(instructor: Instructor, edit tx: Tx, copied: Content, take report: Report) {
  // Each list is sent to the database whole, and so is the report.
  claim if succeeds {
    (any Tx.insert_all<access.Modules, sql.OneOwner, Module>(_, _, items, _) returned _ {
      items == copied.modules
    })
      and (any Tx.insert_all<access.Prerequisites, sql.OneOwner, Prerequisite>(
        _, _, items, _,
      ) returned _ { items == copied.prerequisites })
      and (any Tx.insert_all<access.Rubrics, sql.OneOwner, Rubric>(_, _, items, _) returned _ {
        items == copied.rubrics
      })
      and (any Tx.insert_all<access.Assignments, sql.OneOwner, Assignment>(
        _, _, items, _,
      ) returned _ { items == copied.assignments })
      and (any Tx.insert<access.CopyReports, sql.OneOwner, SavedReport>(_, _, saved) returned _ {
        saved.report.value == old report
      })
  }

  // Nothing else is written.
  claim never uses Db.write except [Tx.insert_all, Tx.insert]
  claim Tx.insert_all.calls.size <= 4 and Tx.insert.calls.size <= 1

  _ = tx.insert_all(access.editable_modules(instructor), copied.modules)
  _ = tx.insert_all(access.editable_prerequisites(instructor), copied.prerequisites)
  _ = tx.insert_all(access.editable_rubrics(instructor), copied.rubrics)
  _ = tx.insert_all(access.editable_assignments(instructor), copied.assignments)
  tx.insert(access.copy_reports(instructor), SavedReport { report: json.AsText(report) })
}

data SavedReport is Row { report: json.AsText<Report> }

pub fn find_report(instructor: Instructor, edit tx: Tx) -> Report? {
  saved = try tx.one<SavedReport>("select report from {access.copy_reports(instructor)}")
  saved.report.value
}
