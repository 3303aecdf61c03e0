// The tables, and the rules that the database itself keeps.
import server/db
import server/db_rules
import server/idempotency_sql

pub type Migrations {}

// At startup the server runs any of these that it hasn't run before. To change a table, add a step
// at the end, and never edit one that has run.
pub Migrations is db.Schema {
  steps = [
    // Another app has another id, so neither starts on the other's database.
    db.app_id("69782b695a83263a"),
    idempotency_sql.create_table,
    db.step(
      "create_account",
      """
        create table account (
          id bigserial primary key,
          name text not null,
          role text not null check (role in ('student', 'teacher', 'registrar')),
          token_hash bytea unique);
        insert into account (name, role) values ('Registrar', 'registrar')
        """,
    ),
    db.step(
      "create_term",
      """
        create table term (
          id bigserial primary key,
          name text not null,
          starts_on date not null,
          ends_on date not null,
          check (starts_on <= ends_on));
        create table holiday (
          term_id bigint not null references term on delete cascade,
          day date not null,
          name text not null,
          primary key (term_id, day))
        """,
    ),
    db.step(
      "create_course",
      """
        create table course (
          id uuid primary key default gen_random_uuid(),
          teacher_id bigint not null references account,
          term_id bigint not null references term,
          title text not null,
          meets_on text[] not null);
        create index on course (teacher_id);
        create index on course (term_id);
        create table enrollment (
          course_id uuid not null references course on delete cascade,
          student_id bigint not null references account,
          primary key (course_id, student_id));
        create index on enrollment (student_id)
        """,
    ),

    // Each foreign key between a course's pieces includes the course, so none can point into
    // another. `seq` is the order in which rows were added.
    db.step(
      "create_module",
      """
        create table module (
          id uuid primary key default gen_random_uuid(),
          course_id uuid not null references course on delete cascade,
          seq bigserial,
          title text not null,
          body text not null,
          position integer not null,
          unique (course_id, id));
        create table prerequisite (
          course_id uuid not null references course on delete cascade,
          seq bigserial,
          module_id uuid not null,
          required_id uuid not null,
          primary key (course_id, module_id, required_id),
          foreign key (course_id, module_id) references module (course_id, id) on delete cascade,
          foreign key (course_id, required_id) references module (course_id, id) on delete cascade);
        create index on prerequisite (course_id, required_id)
        """,
    ),
    db.step(
      "create_rubric",
      """
        create table rubric (
          id uuid primary key default gen_random_uuid(),
          course_id uuid not null references course on delete cascade,
          seq bigserial,
          title text not null,
          criteria jsonb not null,
          unique (course_id, id))
        """,
    ),
    db.step(
      "create_assignment",
      """
        create table assignment (
          id uuid primary key default gen_random_uuid(),
          course_id uuid not null references course on delete cascade,
          seq bigserial,
          title text not null,
          body text not null,
          module_id uuid,
          rubric_id uuid,
          due_on date,
          unique (course_id, id),
          foreign key (course_id, module_id) references module (course_id, id),
          foreign key (course_id, rubric_id) references rubric (course_id, id));
        create index on assignment (due_on)
        """,
    ),
    db_rules.always(
      "no_deadline_on_a_holiday",
      "assignment",
      """
        not exists (
          select 1 from course join holiday on holiday.term_id = course.term_id
          where course.id = assignment.course_id and holiday.day = assignment.due_on)
        """,
      message: "A deadline can't be on a holiday.",
    ),
    db.step("add_postponed_from", "alter table assignment add column postponed_from date"),
    db.step(
      "create_submission",
      """
        create table submission (
          course_id uuid not null references course,
          assignment_id uuid not null,
          student_id bigint not null references account,
          body text not null,
          submitted_at timestamptz not null default now(),
          points integer,
          feedback text not null default '',
          primary key (course_id, assignment_id, student_id),
          foreign key (course_id, assignment_id) references assignment (course_id, id))
        """,
    ),
    db.step(
      "create_copy_report",
      """
        create table copy_report (
          course_id uuid primary key references course on delete cascade,
          report jsonb not null)
        """,
    ),
    db_rules.always(
      "deadline_is_in_its_term",
      "assignment",
      """
        not exists (
          select 1 from course join term on term.id = course.term_id
          where course.id = assignment.course_id
            and assignment.due_on not between term.starts_on and term.ends_on)
        """,
      message: "A deadline has to be inside its course's term.",
    ),

    // Imagine a student who, in each round, finishes every module whose prerequisites are done.
    // There's no circle just if a round comes when no module is left waiting. A circle's modules
    // all lie between some module and a newer one that it requires, so only those wait at first,
    // and most courses have none. A set of modules is a multirange of their `seq`s.
    //
    // The rule is on the course, so that a copy is checked once. It has no joins, because the
    // planner takes a new copy for an empty course, and picks one that needs 20 s for the largest.
    db_rules.always(
      "no_circle_of_prerequisites",
      "course",
      """
        exists (
          with recursive
            needs as materialized (
              select later.seq, (
                select range_agg(int8range(earlier.seq, earlier.seq, '[]')) from module earlier
                where earlier.course_id = course.id and earlier.id = any(array(
                  select required_id from prerequisite
                  where prerequisite.course_id = course.id and prerequisite.module_id = later.id))
              ) as required
              from module later where later.course_id = course.id),
            rounds as (
              select range_agg(int8range(needs.seq, upper(needs.required))) as waiting
              from needs where needs.seq < upper(needs.required)
              union
              select (
                select range_agg(int8range(needs.seq, needs.seq, '[]')) from needs
                where rounds.waiting @> needs.seq and rounds.waiting && needs.required)
              from rounds)
          select 1 from rounds where rounds.waiting is null)
        """,
      message: "Prerequisites can't form a circle.",
    ),

    // A grade names the work that it's for by this time, so no two of its versions may share one.
    db_rules.on_update(
      "new_work_has_a_later_time",
      "submission",
      """
        new.submitted_at > old.submitted_at
          or (new.submitted_at = old.submitted_at and new.body = old.body)
        """,
    ),

    // Postgres plans each rule's check once, for a term of average size. These steps have it start
    // from the term's own courses, and look up each one's deadlines. Given an index of days alone,
    // it may read all of a day's deadlines again for each course of the largest term.
    db.step(
      "index_deadlines_by_course",
      "create index concurrently if not exists assignment_deadline on assignment (course_id, due_on)",
    ),
    db.step("drop_index_of_days", "drop index concurrently if exists assignment_due_on_idx")
      .ignorable(),

    // If it knew of just one term, it would take any term to have every course, even a new one.
    // The setting counts from the next `analyze`, which would mislead it on an empty table.
    db.step(
      "expect_many_terms",
      """
        alter table course alter column term_id set (n_distinct = 100);
        do $$ begin if exists (select from course) then analyze course; end if; end $$
        """,
    ).ignorable(),
    db_rules.on_update(
      "grading_leaves_work_alone",
      "submission",
      """
        (new.points is not distinct from old.points and new.feedback = old.feedback)
          or (new.body = old.body and new.submitted_at = old.submitted_at)
        """,
    ).ignorable(),
  ]
}
