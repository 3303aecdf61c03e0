// Generated courses, terms and holidays, on which the server has to agree with src/model.tests.
import json
import keys
import server/scenarios { Reply, TestClient }
import ../content
import ../model { Piece, Plan }
import ../samples { days_after }
import ./helpers/copying { CopyRequest, copy_deadlines, deadlines_in, post_copy }
import ./helpers/replies { column, entries, fields_of }
import ./helpers/school {
  Draft, add_assignment, add_course, add_module, add_prerequisite, add_rubric, add_teacher,
  add_term, registrar, server_keys, set_deadline, set_holiday, with_server,
}

with scenarios
with Keys, keys.KeyChecks = server_keys()

fn old_day(day: Int) -> Text { "{days_after("2026-08-31", day)}" }
fn new_day(day: Int) -> Text { "{days_after("2027-01-11", day)}" }

const weekday_names: List<Text> = [
  "monday", "tuesday", "wednesday", "thursday", "friday", "saturday", "sunday",
]

fn names_of(weekdays: [model.Weekday]) -> List<Text> {
  weekdays.map(day => copy weekday_names[day])
}

fn add_modeled_term(calendar: model.Calendar, day_name: fn(Int) -> Text) -> Int {
  id = add_term(day_name(calendar.first), day_name(calendar.last))
  for day in calendar.holidays { expect set_holiday(id, day_name(day)).status() == 204 }
  id
}

fn set_weekdays(teacher: TestClient, course: Str, weekdays: model.Weekdays) -> Reply {
  teacher.patch(course, json.object().put("meets_on", names_of(weekdays)).finish())
}

// ## Copies of a whole course

// Builds the plan's course, and returns the id of each piece by its name.
fn add_planned_course(teacher: TestClient, plan: Plan) -> Map<Text, Text> {
  course = add_course(teacher, add_modeled_term(plan.old_calendar(), old_day))
  var ids = Map<Text, Text>()
  ids["course"] = course.trim_prefix("/courses/")
  for each in model.Module.all { ids[each.name] = add_module(teacher, course, "Untitled") }
  for each in model.Rubric.all { ids[each.name] = add_rubric(teacher, course, "Untitled") }
  for each in model.Assignment.all {
    ids[each.name] = add_assignment(teacher, course, Draft {
      module_id: plan.assignments[Int(each)].module.map(module => copy ids[module.name]),
      rubric_id: plan.assignments[Int(each)].rubric.map(rubric => copy ids[rubric.name]),
      due_on: plan.due(each).map(day => old_day(day)),
    })
  }

  for (module, required) in plan.prerequisites() {
    expect add_prerequisite(teacher, course, ids[module.name], ids[required.name]) == 204
  }

  // The texts come last, since they link to any piece.
  for piece in Piece.all {
    (id, linked) = (ids[piece.name], plan.links(piece))
    titled = json.object().put("title", "{piece.name} {ids[linked.title.name]}")
    text = "See {ids[linked.text.name].upper_ascii()}"
    (path, patch) = if model.Module.from_name(piece.name) is some(module) {
      position = Int(plan.modules[Int(module)].position)
      ("/modules/{id}", titled.put("body", text).put("position", position))
    } else if model.Rubric.from_name(piece.name) is some(rubric) {
      criterion = content.Criterion { description: text, points: plan.rubrics[Int(rubric)].points }
      ("/rubrics/{id}", titled.put("criteria", [criterion]))
    } else if piece is :course {
      ("", titled.put("meets_on", names_of(plan.old_weekdays)))
    } else {
      ("/assignments/{id}", titled.put("body", text))
    }

    expect teacher.patch("{course}{path}", patch.finish()).status() == 204
  }

  ids
}

fn copy_as_planned(teacher: TestClient, plan: Plan, ids: Map<Text, Text>) -> Reply {
  modules = model.Module.all.filter(each => plan.modules[Int(each)].is_chosen)
  rubrics = model.Rubric.all.filter(each => plan.rubrics[Int(each)].is_chosen)
  assignments = model.Assignment.all.filter(each => plan.assignments[Int(each)].is_chosen)
  post_copy(teacher, "/courses/{ids["course"]}", CopyRequest {
    term_id: add_modeled_term(plan.new_calendar(), new_day),
    meets_on: plan.new_weekdays.map(days => names_of(days)),
    modules: modules.map(each => copy ids[each.name]),
    rubrics: rubrics.map(each => copy ids[each.name]),
    assignments: assignments.map(each => copy ids[each.name]),
  })
}

// Reads a copy and its report from the server, in the words of `Plan.expected`.
fn described(teacher: TestClient, id: Str) -> List<Text> {
  course = "/courses/{id}"
  (settings, outline) = (teacher.get(course), teacher.get("{course}/outline"))
  weekdays = List.filled_by(settings.int_at("meets_on.size"), i => {
    weekday_names.find(settings.text_at("meets_on.{i}")) else panic("no such weekday")
  })

  var lines: List<Text> = ["course: {settings.text_at("title")}, {weekdays}"]
  var names = Map<Text, Text>()
  names[id] = "<course>"
  for kind in ["module", "rubric", "assignment"] {
    for piece in column(outline, "{kind}s", "id") {
      reply = teacher.get("{course}/{kind}s/{piece}")
      names[piece] = "<{reply.text_at("title").cut(' ').0}>"
      shown: List<Str> = match kind {
        "module" => ["title", "body", "position"]
        "rubric" => ["title", "criteria.0.description", "criteria.0.points"]
        else => ["title", "body", "module_id", "rubric_id", "due_on"]
      }

      lines.push("{kind}: {fields_of(reply, "", shown)}")
    }
  }

  report = teacher.get("{course}/copy-report")
  lines += entries(outline, "prerequisites", "prerequisite", ["module_id", "required_id"])
  lines += entries(report, "added_rubrics", "added", ["rubric_id", "title"])
  lines += entries(report, "dropped_prerequisites", "dropped", [
    "module_id", "title", "required_title",
  ])
  lines += entries(report, "unplaced_deadlines", "unplaced", [
    "assignment_id", "title", "was_due_on",
  ])
  for i, title in column(report, "broken_links", "missing_title") {
    sources = List.filled_by(report.int_at("broken_links.{i}.linked_from.size"), k => {
      copy names[report.text_at("broken_links.{i}.linked_from.{k}")]
    })

    lines.push("broken: {title}, {sources.sorted().join(" ")}")
  }

  for day in 0..21 {
    names[old_day(day)] = "old day {day}"
    names[new_day(day)] = "new day {day}"
  }

  for edit line in lines {
    for written, name in names { line = line.replace(written, name) }
  }

  lines
}

test "a copy of any course, into any term, is what the model says" (plan: Plan) {
  set_time_limit(2m)
  with_server(() => {
    ann = add_teacher("ann")
    reply = copy_as_planned(ann, plan, add_planned_course(ann, plan))
    if Piece.all.any(piece => piece != :course and plan.is_copied(piece)) {
      expect described(ann, reply.text_at("id")).sorted() == plan.expected().sorted()
    } else {
      expect reply.text_at("code") == "nothing_chosen"
    }
  })
}

// ## Copies by week

fn weekly_request(wanted: model.WeeklyCopy, term: Int, ids: [Text]) -> CopyRequest {
  var weekdays = json.object()
  for day, replacement in wanted.replacements() {
    if replacement != day {
      weekdays = weekdays.put(weekday_names[day], weekday_names[replacement])
    }
  }

  CopyRequest {
    term_id: term,
    meets_on: names_of(wanted.to.weekdays),
    assignments: ids,
    by_week: json.object()
      .put("shift", Int(wanted.shift))
      .object("weekdays", weekdays)
      .finish_raw(),
  }
}

test "a copy by week, between any terms, is what the model says" (wanted: model.WeeklyCopy) {
  set_time_limit(2m)
  with_server(() => {
    ann = add_teacher("ann")
    course = add_course(ann, add_modeled_term(wanted.from.calendar(), old_day))
    expect set_weekdays(ann, course, wanted.from.weekdays).status() == 204
    var ids: List<Text> = [add_assignment(ann, course, Draft { title: "Undated" })]
    for due in wanted.deadlines().reversed() {
      id = add_assignment(ann, course, Draft { title: "Day {due}", due_on: old_day(due) })
      if wanted.is_chosen(due) { ids.push(id) }
    }

    request = weekly_request(wanted, add_modeled_term(wanted.to.calendar(), new_day), ids)
    outcomes = wanted.outcomes()
    unplaced = outcomes.filter(each => each.now is none)
    expect deadlines_in(ann, post_copy(ann, course, request))
      == outcomes.filter_map(each => "Day {each.was} {new_day(try each.now)}")
        + unplaced.map(each => "Day {each.was} null")
        + ["Undated null"]
        + unplaced.map(each => "unplaced: Day {each.was}, {old_day(each.was)}")
        + outcomes.filter(each => each.is_moved).filter_map(each => {
          "moved: Day {each.was}, {old_day(each.was)}, {new_day(try each.now)}"
        })
  })
}

// ## A course under late holidays and edits

// A course on the server, and its model. `ids` has the assignment in each slot.
data Twin { teacher: TestClient, term: Int, course: Text, ids: List<Text>, modeled: model.Course }

fn add_twin(teacher: TestClient, term: Int, modeled: model.Course) -> Twin {
  course = add_course(teacher, term)
  expect set_weekdays(teacher, course, modeled.calendar.weekdays).status() == 204
  ids = modeled.slots().map(slot => {
    due_on = modeled.due(slot).map(day => old_day(day))
    add_assignment(teacher, course, Draft { title: "a{slot}", due_on })
  })

  Twin { teacher, term, course, ids, modeled }
}

// Takes the step in both, unless it's about a holiday and names no day.
fn Twin.apply(edit self, step: model.Step) {
  day = @modeled.day_of(step).map(it => old_day(it))
  reply = match step {
    :set_deadline(slot, _) | :set_after_chosen_day(slot, _, _) => {
      set_deadline(@teacher, @course, @ids[slot], day)
    }
    :declare_holiday(_) | :snow_on_due_day(_) => set_holiday(@term, day else return)
    :remove_holiday(_) | :remove_holiday_on_chosen_day(_) => {
      registrar().delete("/terms/{@term}/holidays/{day else return}")
    }
    :edit_body(slot) => @teacher.patch("{@course}/assignments/{@ids[slot]}", `{"body":"New"}`)
    :meet_on(weekdays) => set_weekdays(@teacher, @course, weekdays)
  }

  expect (reply.status() == 204) == @modeled.apply(step)
}

// The model's outcomes, in the words of `deadlines_in`.
fn in_words(outcomes: model.Outcomes) -> List<Text> {
  var days = List<(Int, Text)>(), unplaced = List<Text>(), moved = List<Text>()
  for (slot, outcome) in outcomes {
    now = outcome?.now
    days.push((model.none_last(now), "a{slot} {now.map(day => new_day(day)) else "null"}"))
    model.Outcome { was, is_moved, .. } = outcome else continue
    match now {
      none => unplaced.push("unplaced: a{slot}, {old_day(was)}")
      some(day) => if is_moved { moved.push("moved: a{slot}, {old_day(was)}, {new_day(day)}") }
    }
  }

  days.sorted_by(each => each.0).map(each => copy each.1) + unplaced + moved
}

test "late holidays move each course's deadlines as the model says" (
  courses: [(model.Weekdays, model.Days); 3],
  holidays: model.Days,
) {
  set_time_limit(2m)
  with_server(() => {
    (ann, term) = (add_teacher("ann"), add_term(old_day(0), old_day(20)))
    var twins = courses.map(((weekdays, days)) => {
      calendar = model.Calendar { last: 20, weekdays }
      add_twin(ann, term, model.Course(calendar, days.map(day => Int(day))))
    })

    for day in holidays {
      expect set_holiday(term, old_day(day)).status() == 204
      for edit twin in twins { twin.modeled.declare_holiday(day) }
    }

    for Twin { course, ids, modeled, .. } in twins {
      expect ids.map(id => fields_of(ann.get("{course}/assignments/{id}"), "", ["due_on"]))
        == modeled.slots().map(slot => modeled.due(slot).map(day => old_day(day)) else "null")
    }
  })
}

// Each term is one week, so that deadlines and holidays often meet.
test "whatever has happened to a course, each deadline that's set is in its copy or its report" (
  weekdays: model.Weekdays,
  days: [model.Weekday; 8],
  steps: model.Steps,
  snowed_out: model.Slot,
) {
  set_time_limit(2m)
  with_server(() => {
    (ann, term) = (add_teacher("ann"), add_term(old_day(0), old_day(6)))
    next_term = add_term(new_day(0), new_day(6))
    week = model.Calendar { last: 6, weekdays }
    var twin = add_twin(ann, term, model.Course(week, days.map(day => Int(day))))

    // Few holidays that are drawn would fall on a deadline, so one always does.
    for step in [model.Step.snow_on_due_day(snowed_out)] + steps {
      twin.apply(step)
      next_week = model.Calendar { ..twin.modeled.calendar, holidays: [] }
      expect copy_deadlines(ann, twin.course, next_term, twin.ids)
        == in_words(twin.modeled.copied_by_meeting(next_week))
    }
  })
}

test "after any late holidays and edits, a copy by week is what the model says, and changes nothing" (
  wanted: model.WeeklyCopy,
  snowed_out: model.Slot,
  gap: model.Gap,
  steps: model.Steps,
) {
  set_time_limit(2m)
  with_server(() => {
    (ann, term) = (add_teacher("ann"), add_modeled_term(wanted.from.calendar(), old_day))
    next_term = add_modeled_term(wanted.to.calendar(), new_day)
    var twin = add_twin(ann, term, wanted.old_course())
    slots =
      twin.modeled.slots().filter(slot => slot == 0 or wanted.is_chosen(wanted.days_due[slot]))
    request = weekly_request(wanted, next_term, slots.map(slot => copy twin.ids[slot]))

    // Few steps that are drawn would set a deadline ahead of a postponed one, so these try to.
    first: List<model.Step> = [
      :snow_on_due_day(snowed_out),
      :set_after_chosen_day(0, snowed_out, gap),
    ]
    for step in first + steps {
      twin.apply(step)
      before = ann.get("{twin.course}/outline").body
      expect deadlines_in(ann, post_copy(ann, twin.course, request))
        == in_words(twin.modeled.copied_by_week(wanted, slots))
      expect ann.get("{twin.course}/outline").body == before
    }
  })
}
