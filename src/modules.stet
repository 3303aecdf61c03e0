// A course's modules, and which of them a student should finish before which.
import error
import uuid { Uuid }
import server/db { Tx }
import server/http { Created }
import server/row
import server/verbs { Verbs }
import ./access { Instructor, Member }
import ./content { Module, ModuleDetails }
import ./fields { Added }

pub fn add_routes(edit router: http.Router<Text>) {
  router.change("POST /courses/:course/modules", add_module)
  router.query("GET /courses/:course/modules/:id", show_module)
  router.change("PATCH /courses/:course/modules/:id", change_module)
  router.change("DELETE /courses/:course/modules/:id", delete_module)
  router.change("PUT /courses/:course/modules/:id/prerequisites/:required", add_prerequisite)
  router.change("DELETE /courses/:course/modules/:id/prerequisites/:required", delete_prerequisite)
}

const max_modules = 200

fn add_module(instructor: Instructor, edit tx: Tx, new: ModuleDetails) -> Created<Added> {
  modules = access.editable_modules(instructor)
  fields.check_quota(tx.one<Int>("select count(*) from {modules}"), max_modules)
  Created(row.required(tx.execute_one<Added>("""
    insert into {modules} (title, body, position)
    values ({new.title}, {new.body}, {new.position}) returning id
    """)))
}

fn show_module(member: Member, edit tx: Tx, id: Uuid) -> ModuleDetails {
  error.found(tx.find<Module>(access.modules(member), id)).details
}

fn change_module(instructor: Instructor, edit tx: Tx, id: Uuid, patch: http.Patch<ModuleDetails>) {
  modules = access.editable_modules(instructor)
  before = error.found(tx.find<Module>(modules, id))
  tx.save(modules, before, Module { id, details: patch.applied_to(before.details) })
}

fn delete_module(instructor: Instructor, edit tx: Tx, id: Uuid) {
  tx.must_change("delete from {access.editable_modules(instructor)} where id = {id}")
}

fn add_prerequisite(instructor: Instructor, edit tx: Tx, id: Uuid, required: Uuid) {
  for module_id in [id, required] {
    if not fields.has_row(edit tx, access.modules(instructor.member), module_id) {
      fail error.not_found()
    }
  }

  if is_needed_for(instructor.member, edit tx, id, required) {
    fail error.conflict("A module can't come before itself.", code: "circular_prerequisite")
  }

  tx.execute("""
    insert into {access.editable_prerequisites(instructor)} (module_id, required_id)
    values ({id}, {required}) on conflict (course_id, module_id, required_id) do nothing
    """)
}

// Whether `earlier` is `later` itself, or one of its prerequisites at any depth.
fn is_needed_for(member: Member, edit tx: Tx, earlier: Uuid, later: Uuid) -> Bool {
  row.required(tx.one<Bool>("""
    with recursive needed (id) as (
      select {later}::uuid
      union
      select prerequisite.required_id from {access.prerequisites(member)}
      join needed on needed.id = prerequisite.module_id)
    select exists (select 1 from needed where id = {earlier})
    """))
}

fn delete_prerequisite(instructor: Instructor, edit tx: Tx, id: Uuid, required: Uuid) {
  tx.must_change("""
    delete from {access.editable_prerequisites(instructor)}
    where module_id = {id} and required_id = {required}
    """)
}
