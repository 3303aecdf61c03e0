// Holidays that are declared once deadlines have been set.
import keys
import sql
import tasks
import server/db { Schema }
import server/scenarios
import server/test_db
import ../database
import ../main
import ./helpers/school {
  Draft, add_assignment, add_course, add_fall, add_teacher, post_assignment, schedule, server_keys,
  set_holiday, with_server,
}

with scenarios
with Keys, keys.KeyChecks = server_keys()

test "a new holiday postpones its deadlines, in order, and leaves other courses alone" {
  with_server(() => {
    (ann, fall) = (add_teacher("ann"), add_fall())
    (course, calm, other_term) =
      (add_course(ann, fall), add_course(ann, fall), add_course(ann, add_fall()))
    ids = [("D", "2026-09-23"), ("C", "2026-09-16"), ("B", "2026-09-15"), ("A", "2026-09-14")].map(
      ((title, due_on)) => add_assignment(ann, course, Draft { title, due_on })
    )
    _ = add_assignment(ann, calm, Draft { due_on: "2026-09-15" })
    _ = add_assignment(ann, other_term, Draft { due_on: "2026-09-14" })

    for day in ["2026-09-14", "2026-09-23"] { expect set_holiday(fall, day).status() == 204 }
    expect schedule(ann, course) == ["A 2026-09-16", "B 2026-09-16", "C 2026-09-16", "D null"]
    expect schedule(ann, calm) == ["Essay 2026-09-15"]
    expect schedule(ann, other_term) == ["Essay 2026-09-14"]

    expect ann.get("{course}/outline").text_at("assignments.3.postponed_from") == "2026-09-23"
    expect ann.patch("{course}/assignments/{ids[0]}", `{"due_on":"2026-09-24"}`).status() == 204
    expect ann.get("{course}/outline").json_at("assignments.3.postponed_from") == "null"
  })
}

test "a deadline and a holiday that are set at once don't end up on the same day" {
  with_server(() => {
    (ann, fall) = (add_teacher("ann"), add_fall())
    course = add_course(ann, fall)
    (added, declared) = simulate(
      only: [],
      () => tasks.all(
        () => post_assignment(ann, course, Draft { due_on: "2026-09-14" }).status(),
        () => set_holiday(fall, "2026-09-14").status(),
      ),
    )

    expect declared == 204
    expect (added, schedule(ann, course)) is (201, ["Essay 2026-09-16"]) | (422, [])
  })
}

test "a school from before deadlines were indexed by course opens, and keeps them off holidays" {
  school: Sql = """
    insert into term (name, starts_on, ends_on) values ('Fall', '2026-08-31', '2026-09-27');
    insert into course (teacher_id, term_id, title, meets_on) values (1, 1, 'Art', array['monday']);
    insert into assignment (course_id, title, body, due_on)
    select id, 'Essay', '', '2026-09-07' from course
    """

  test_db.run(main.main, database.Migrations.steps[..15], inserts: [school], () => {
    expect set_holiday(1, "2026-09-07").status() == 204
    expect test_db.rows("select due_on from assignment") == [[some("2026-09-14")]]
    with db.Pool = db.new_pool(), db.Db = test_db.of_scene() {
      expect db.execute(
        "insert into holiday (term_id, day, name) values (1, '2026-09-14', 'Snow')"
      ) fails e and e.status == 409
    }
  })
}
