// A plain model of copying and of late holidays, written from README.md and NOTES.md. It shares no
// code with the server. A day is a number, counted from the Monday on which its term starts.

pub type Day = Int where 0 <= it < 21
pub type Days = List<Day> where it.size <= 4
pub type Weekday = Int where 0 <= it < 7
pub type Weekdays = List<Weekday> where 1 <= it.size <= 4

// ## Calendars

pub data Calendar { first: Int = 0, last: Int, weekdays: Weekdays, holidays: List<Int> = [] }

fn Calendar.has(self, day: Int) -> Bool { @first <= day <= @last }

// Whether the server accepts a deadline on this day.
fn Calendar.is_open(self, day: Int) -> Bool { @has(day) and not @holidays.has(day) }

// The server refuses a holiday that's outside the term, so any such day is left out.
fn Calendar.with_holidays(self, days: [Int]) -> Calendar {
  Calendar { ..self, holidays: days.filter(day => @has(day)) }
}

fn Calendar.meetings(self) -> List<Int> {
  List.filled_by(@last + 1, day => day).filter(day => @is_open(day) and @weekdays.has(day % 7))
}

fn Calendar.teaching_weeks(self) -> List<Int> { Set.of(@meetings().map(day => day / 7)).keys() }

fn matching_meeting(due: Int, from: Calendar, to: Calendar) -> Int? {
  before = from.meetings()
  passed = before.count(day => day < due)
  if passed < before.size { to.meetings().get(passed) } else { none }
}

// ## Copies of a whole course

pub type Module = m0 | m1 | m2
pub type Rubric = r0 | r1
pub type Assignment = a0 | a1 | a2 | a3
pub type Piece = course | m0 | m1 | m2 | r0 | r1 | a0 | a1 | a2 | a3

// What a piece's title and its other text link to.
pub data Links { title: Piece, text: Piece }
pub data ModulePlan { is_chosen: Bool, links: Links, position: i8 }
pub data RubricPlan { is_chosen: Bool, links: Links, points: u8 }

pub data AssignmentPlan {
  is_chosen: Bool,
  links: Links,
  module: Module?,
  rubric: Rubric?,
  due: Day?,
}

// A course, and a request to copy it.
pub data Plan {
  title_link: Piece,
  modules: [ModulePlan; 3],
  rubrics: [RubricPlan; 2],
  assignments: [AssignmentPlan; 4],
  has_prerequisite: [Bool; 3],  // Of those in `possible_prerequisites`.
  old_weekdays: Weekdays,
  old_holidays: Days,
  new_weekdays: Weekdays?,
  new_holidays: Days,
  days_cut_from_new_term: Day,
}

const possible_prerequisites: List<(Module, Module)> = [(:m1, :m0), (:m0, :m2), (:m1, :m2)]

pub fn Plan.prerequisites(self) -> List<(Module, Module)> {
  possible_prerequisites.filter(pair => {
    @has_prerequisite[possible_prerequisites.find(pair) else panic("it's from that list")]
  })
}

pub fn Plan.old_calendar(self) -> Calendar {
  Calendar { last: 20, weekdays: @old_weekdays }.with_holidays(@old_holidays.map(day => Int(day)))
}

pub fn Plan.new_calendar(self) -> Calendar {
  Calendar {
    last: 20 - @days_cut_from_new_term,
    weekdays: @new_weekdays else @old_weekdays,
  }.with_holidays(@new_holidays.map(day => Int(day)))
}

// The server refuses a deadline on a holiday, so such an assignment has none.
pub fn Plan.due(self, assignment: Assignment) -> Day? {
  day = try @assignments[Int(assignment)].due
  if @old_holidays.has(day) { none } else { day }
}

fn Plan.has_module(self, module: Module) -> Bool { @modules[Int(module)].is_chosen }

fn Plan.has_assignment(self, assignment: Assignment) -> Bool {
  plan = @assignments[Int(assignment)]
  plan.is_chosen or plan.module is some(module) and @has_module(module)
}

fn Plan.has_rubric(self, rubric: Rubric) -> Bool {
  @rubrics[Int(rubric)].is_chosen
    or Assignment.all.any(
      user => @has_assignment(user) and @assignments[Int(user)].rubric == rubric
    )
}

pub fn Plan.is_copied(self, piece: Piece) -> Bool {
  if Module.from_name(piece.name) is some(module) { return @has_module(module) }
  if Rubric.from_name(piece.name) is some(rubric) { return @has_rubric(rubric) }
  if Assignment.from_name(piece.name) is some(assignment) { return @has_assignment(assignment) }
  true
}

pub fn Plan.links(self, piece: Piece) -> Links {
  if Module.from_name(piece.name) is some(module) { return @modules[Int(module)].links }
  if Rubric.from_name(piece.name) is some(rubric) { return @rubrics[Int(rubric)].links }
  if Assignment.from_name(piece.name) is some(each) { return @assignments[Int(each)].links }
  Links { title: @title_link, text: @title_link }
}

pub fn piece(name: Str) -> Piece { Piece.from_name(name) else panic("no piece has that name") }

fn Plan.link(self, to: Piece) -> Text {
  if @is_copied(to) { "<{to.name}>" } else { "missing" }
}

fn Plan.title(self, name: Str) -> Text { "{name} {@link(@links(piece(name)).title)}" }
fn Plan.text(self, name: Str) -> Text { "See {@link(@links(piece(name)).text)}" }

// A line for each thing that the copy and its report should have, in no order. The id of a piece's
// copy is written as its name in angle brackets.
pub fn Plan.expected(self) -> List<Text> {
  var lines = List<Text>()
  lines.push("course: {@title("course")}, {@new_weekdays else @old_weekdays}")
  for module in Module.all.filter(each => @has_module(each)) {
    position = @modules[Int(module)].position
    lines.push("module: {@title(module.name)}, {@text(module.name)}, {position}")
  }

  for (module, required) in @prerequisites().filter(pair => @has_module(pair.0)) {
    lines.push(
      if @has_module(required) {
        "prerequisite: <{module.name}>, <{required.name}>"
      } else {
        "dropped: <{module.name}>, {@title(module.name)}, {@title(required.name)}"
      }
    )
  }

  for rubric in Rubric.all.filter(each => @has_rubric(each)) {
    plan = @rubrics[Int(rubric)]
    lines.push("rubric: {@title(rubric.name)}, {@text(rubric.name)}, {plan.points}")
    if not plan.is_chosen { lines.push("added: <{rubric.name}>, {@title(rubric.name)}") }
  }

  for assignment in Assignment.all.filter(each => @has_assignment(each)) {
    (name, plan) = (assignment.name, @assignments[Int(assignment)])
    module = if plan.module is some(its) and @has_module(its) { "<{its.name}>" } else { "null" }
    rubric = plan.rubric.map(its => "<{its.name}>") else "null"
    var due = "null"
    if @due(assignment) is some(was) {
      match matching_meeting(was, @old_calendar(), @new_calendar()) {
        some(day) => due = "new day {day}"
        none => lines.push("unplaced: <{name}>, {@title(name)}, old day {was}")
      }
    }

    lines.push("assignment: {@title(name)}, {@text(name)}, {module}, {rubric}, {due}")
  }

  for target in Piece.all.filter(each => not @is_copied(each)) {
    sources = Piece.all
      .filter(each => each != :course and @is_copied(each))
      .filter(each => @links(each).title == target or @links(each).text == target)
      .map(each => "<{each.name}>")
    if not sources.is_empty() {
      lines.push("broken: {@title(target.name)}, {sources.sorted().join(" ")}")
    }
  }

  lines
}

// ## Copies by week

pub type TermDay = Int where 0 <= it < 28
pub type TermDays = List<TermDay> where it.size <= 8

// A term of two to four weeks, which may start and end on any weekday.
pub data Term { first: Weekday, days_cut: Weekday, weekdays: Weekdays, days_off: TermDays }

pub fn Term.calendar(self) -> Calendar {
  Calendar { first: @first, last: 27 - @days_cut, weekdays: @weekdays }.with_holidays(
    @days_off.map(day => Int(day))
  )
}

pub type Shift = Int where -2 <= it <= 2

pub data WeeklyCopy {
  from: Term,
  to: Term,
  days_due: [TermDay; 8],
  left_behind: TermDays,
  shift: Shift,
  new_weekdays: [Weekday; 7]?,
}

// The old course's deadlines, in order. The server refuses any on a holiday or outside the term.
pub fn WeeklyCopy.deadlines(self) -> List<Int> {
  @days_due[..].map(day => Int(day)).filter(day => @from.calendar().is_open(day)).sorted()
}

pub fn WeeklyCopy.is_chosen(self, due: Int) -> Bool { not @left_behind.any(day => day == due) }

// What replaces each weekday. They're sorted, since the server refuses any that go backward.
pub fn WeeklyCopy.replacements(self) -> List<Weekday> {
  (@new_weekdays else [0, 1, 2, 3, 4, 5, 6]).sorted()
}

// What a copy does with a deadline. If `now` is none, it's reported as unplaced.
pub data Outcome { was: Int, now: Int? = none, is_moved: Bool = false }

// What becomes of each chosen deadline, in order.
pub fn WeeklyCopy.outcomes(self) -> List<Outcome> {
  @outcomes_of(@deadlines().filter(due => @is_chosen(due)), @from.calendar())
}

// The days are in order.
fn WeeklyCopy.outcomes_of(self, days: [Int], from: Calendar) -> List<Outcome> {
  to = @to.calendar()
  (old_weeks, new_weeks) = (from.teaching_weeks(), to.teaching_weeks())
  var outcomes = List<Outcome>(), latest_wait = 0
  for was in days {
    var counts_as = was
    while counts_as < 28 and not old_weeks.has(counts_as / 7) {
      counts_as = (counts_as / 7 + 1) * 7
    }

    var outcome = Outcome { was }
    if old_weeks.find(counts_as / 7) is some(number)
        and new_weeks.get(number + @shift) is some(week) {
      asked = week * 7 + @replacements()[counts_as % 7]
      if asked < to.first or to.holidays.has(asked) {
        outcome.now = to.meetings().filter(day => day > asked).min()
        latest_wait = outcome.now else latest_wait
      } else if asked <= to.last {
        outcome.now = max(asked, latest_wait)
      }

      outcome.is_moved = outcome.now is some(day) and (day != asked or counts_as != was)
    }

    outcomes.push(outcome)
  }

  outcomes
}

// ## A course under late holidays and edits

// The day that the teacher chose, and where holidays have left it.
data Deadline { chosen: Int?, due: Int? }

// An assignment is known by its slot, which is its place in `deadlines`.
pub type Course { pub readonly calendar: Calendar, deadlines: List<Deadline> }

// It has an assignment for each day, with no deadline if the server would refuse that day.
pub fn Course.new(calendar: Calendar, days: [Int]) -> Course {
  deadlines = days.map(day => {
    due = if calendar.is_open(day) { some(day) } else { none }
    Deadline { chosen: due, due }
  })

  Course { calendar, deadlines }
}

pub fn WeeklyCopy.old_course(self) -> Course {
  Course(@from.calendar(), @days_due[..].map(day => Int(day)))
}

pub fn Course.slots(self) -> List<Int> { List.filled_by(@deadlines.size, slot => slot) }
pub fn Course.due(self, slot: Int) -> Int? { @deadlines[slot].due }

pub fn Course.declare_holiday(edit self, holiday: Int) {
  @calendar.holidays.push(holiday)
  if not @deadlines.any(each => each.due == holiday) { return }
  next = @calendar.meetings().filter(day => day > holiday).min()
  for edit each in @deadlines {
    day = each.due else continue
    if day == holiday or (next is some(meeting) and holiday < day < meeting) { each.due = next }
  }
}

// A course that takes steps has eight assignments.
pub type Slot = Int where 0 <= it < 8
pub type Gap = Int where 0 <= it <= 3

// What can happen to a course before it's copied. A `Weekday` is that day of the term's first week.
// The last three name their day by an assignment's, so that deadlines and holidays often meet even
// in a longer term.
pub type Step =
  | set_deadline(Slot, Weekday?)
  | edit_body(Slot)
  | declare_holiday(Weekday)
  | remove_holiday(Weekday)
  | meet_on(Weekdays)
  | snow_on_due_day(Slot)
  | remove_holiday_on_chosen_day(Slot)
  | set_after_chosen_day(Slot, other: Slot, Gap)

pub type Steps = List<Step> where it.size <= 12

// The day that a step names, if any.
pub fn Course.day_of(self, step: Step) -> Int? {
  match step {
    :set_deadline(_, day) => Int(try day)
    :declare_holiday(day) | :remove_holiday(day) => Int(day)
    :snow_on_due_day(slot) => @due(slot)
    :remove_holiday_on_chosen_day(slot) => @deadlines[slot].chosen
    :set_after_chosen_day(_, other, gap) => (try @deadlines[other].chosen) + gap
    :edit_body(_) | :meet_on(_) => none
  }
}

// Returns false if the server should refuse it, and then nothing changes.
pub fn Course.apply(edit self, step: Step) -> Bool {
  named = @day_of(step)
  match step {
    :set_deadline(slot, _) | :set_after_chosen_day(slot, _, _) => {
      if named is some(day) and not @calendar.is_open(day) { return false }
      if named != @due(slot) { @deadlines[slot] = Deadline { chosen: named, due: named } }
    }
    :declare_holiday(_) | :snow_on_due_day(_) => {
      day = named else return false
      if not @calendar.has(day) { return false }
      @declare_holiday(day)
    }
    :remove_holiday(_) | :remove_holiday_on_chosen_day(_) => {
      day = named else return false
      if not @calendar.holidays.has(day) { return false }
      @calendar.holidays.retain(each => each != day)
    }
    :edit_body(_) => {}
    :meet_on(weekdays) => @calendar.weekdays = weekdays
  }

  true
}

// A key to sort by, since an outline lists no day after every day.
pub fn none_last(day: Int?) -> Int { day else Int.max_value() }

// By deadline, then by the day that it was postponed from, and then as they were added.
fn Course.in_outline_order(self, slots: [Int]) -> List<Int> {
  slots.sorted_by(slot => {
    Deadline { chosen, due } = @deadlines[slot]
    postponed_from = if chosen == due { none } else { chosen }
    (none_last(due), none_last(postponed_from))
  })
}

// What becomes of each slot's deadline in a copy, in the old outline's order. It's none for an
// assignment with no chosen day.
pub type Outcomes = List<(Int, Outcome?)>

pub fn Course.copied_by_meeting(self, to: Calendar) -> Outcomes {
  @in_outline_order(@slots()).map(slot => {
    Deadline { chosen, due } = @deadlines[slot]
    outcome = match due {
      some(was) => some(Outcome { was, now: matching_meeting(was, @calendar, to) })
      none => chosen.map(was => Outcome { was })
    }

    (slot, outcome)
  })
}

pub fn Course.copied_by_week(self, wanted: WeeklyCopy, slots: [Int]) -> Outcomes {
  usual = wanted.outcomes_of(slots.filter_map(slot => @deadlines[slot].chosen).sorted(), @calendar)
  var copied = Outcomes(), latest = 0
  for slot in @in_outline_order(slots) {
    Deadline { chosen, due } = @deadlines[slot]
    var outcome = usual.filter(each => each.was == chosen).pop()

    // Those that are still due keep the outline's order.
    if due is not none and outcome is some(Outcome { was, now: some(day), .. }) {
      if day < latest { outcome = Outcome { was, now: latest, is_moved: true } }
      latest = max(latest, day)
    }

    copied.push((slot, outcome))
  }

  copied
}
