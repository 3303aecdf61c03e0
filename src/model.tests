// A plain model of copying and of late holidays, written from README.md and NOTES.md. It shares no
// code with the server. A day is a number, counted from the Monday on which its term starts.

pub type Day = Int where 0 <= it < 21
pub type Days = List<Day> where it.size <= 4
pub type Weekday = Int where 0 <= it < 7
pub type Weekdays = List<Weekday> where 1 <= it.size <= 4

// ## Calendars

pub data Calendar { first: Int = 0, last: Int, weekdays: Weekdays, holidays: List<Int> = [] }

fn Calendar.has(self, day: Int) -> Bool { @first <= day <= @last }

// Whether the server accepts a deadline on this day.
fn Calendar.is_open(self, day: Int) -> Bool { @has(day) and not @holidays.has(day) }

// The server refuses a holiday that's outside the term, so any such day is left out.
fn Calendar.with_holidays(self, days: [Int]) -> Calendar {
  Calendar { ..self, holidays: days.filter(day => @has(day)) }
}

fn Calendar.meetings(self) -> List<Int> {
  List.filled_by(@last + 1, day => day).filter(day => @is_open(day) and @weekdays.has(day % 7))
}

fn Calendar.teaching_weeks(self) -> List<Int> { Set.of(@meetings().map(day => day / 7)).keys() }

fn matching_meeting(due: Int, from: Calendar, to: Calendar) -> Int? {
  before = from.meetings()
  passed = before.count(day => day < due)
  if passed < before.size { to.meetings().get(passed) } else { none }
}

// ## Copies of a whole course

pub type Module = m0 | m1 | m2
pub type Rubric = r0 | r1
pub type Assignment = a0 | a1 | a2 | a3
pub type Piece = course | m0 | m1 | m2 | r0 | r1 | a0 | a1 | a2 | a3

// What a piece's title and its other text link to.
pub data Links { title: Piece, text: Piece }
pub data ModulePlan { is_chosen: Bool, links: Links, position: i8 }
pub data RubricPlan { is_chosen: Bool, links: Links, points: u8 }

pub data AssignmentPlan {
  is_chosen: Bool,
  links: Links,
  module: Module?,
  rubric: Rubric?,
  due: Day?,
}

// A course, and a request to copy it.
pub data Plan {
  title_link: Piece,
  modules: [ModulePlan; 3],
  rubrics: [RubricPlan; 2],
  assignments: [AssignmentPlan; 4],
  has_prerequisite: [Bool; 3],  // Of those in `possible_prerequisites`.
  old_weekdays: Weekdays,
  old_holidays: Days,
  new_weekdays: Weekdays?,
  new_holidays: Days,
  days_cut_from_new_term: Day,
}

const possible_prerequisites: List<(Module, Module)> = [(:m1, :m0), (:m0, :m2), (:m1, :m2)]

pub fn Plan.prerequisites(self) -> List<(Module, Module)> {
  possible_prerequisites.filter(pair => {
    @has_prerequisite[possible_prerequisites.find(pair) else panic("it's from that list")]
  })
}

pub fn Plan.old_calendar(self) -> Calendar {
  Calendar { last: 20, weekdays: @old_weekdays }.with_holidays(@old_holidays.map(day => Int(day)))
}

pub fn Plan.new_calendar(self) -> Calendar {
  Calendar {
    last: 20 - @days_cut_from_new_term,
    weekdays: @new_weekdays else @old_weekdays,
  }.with_holidays(@new_holidays.map(day => Int(day)))
}

// The server refuses a deadline on a holiday, so such an assignment has none.
pub fn Plan.due(self, assignment: Assignment) -> Day? {
  day = try @assignments[Int(assignment)].due
  if @old_holidays.has(day) { none } else { day }
}

fn Plan.has_module(self, module: Module) -> Bool { @modules[Int(module)].is_chosen }

fn Plan.has_assignment(self, assignment: Assignment) -> Bool {
  plan = @assignments[Int(assignment)]
  plan.is_chosen or plan.module is some(module) and @has_module(module)
}

fn Plan.has_rubric(self, rubric: Rubric) -> Bool {
  @rubrics[Int(rubric)].is_chosen
    or Assignment.all.any(
      user => @has_assignment(user) and @assignments[Int(user)].rubric == rubric
    )
}

pub fn Plan.is_copied(self, piece: Piece) -> Bool {
  if Module.from_name(piece.name) is some(module) { return @has_module(module) }
  if Rubric.from_name(piece.name) is some(rubric) { return @has_rubric(rubric) }
  if Assignment.from_name(piece.name) is some(assignment) { return @has_assignment(assignment) }
  true
}

pub fn Plan.links(self, piece: Piece) -> Links {
  if Module.from_name(piece.name) is some(module) { return @modules[Int(module)].links }
  if Rubric.from_name(piece.name) is some(rubric) { return @rubrics[Int(rubric)].links }
  if Assignment.from_name(piece.name) is some(each) { return @assignments[Int(each)].links }
  Links { title: @title_link, text: @title_link }
}

pub fn piece(name: Str) -> Piece { Piece.from_name(name) else panic("no piece has that name") }

fn Plan.link(self, to: Piece) -> Text {
  if @is_copied(to) { "<{to.name}>" } else { "missing" }
}

fn Plan.title(self, name: Str) -> Text { "{name} {@link(@links(piece(name)).title)}" }
fn Plan.text(self, name: Str) -> Text { "See {@link(@links(piece(name)).text)}" }

// A line for each thing that the copy and its report should have, in no order. The id of a piece's
// copy is written as its name in angle brackets.
pub fn Plan.expected(self) -> List<Text> {
  var lines = List<Text>()
  lines.push("course: {@title("course")}, {@new_weekdays else @old_weekdays}")
  for module in Module.all.filter(each => @has_module(each)) {
    position = @modules[Int(module)].position
    lines.push("module: {@title(module.name)}, {@text(module.name)}, {position}")
  }

  for (module, required) in @prerequisites().filter(pair => @has_module(pair.0)) {
    lines.push(
      if @has_module(required) {
        "prerequisite: <{module.name}>, <{required.name}>"
      } else {
        "dropped: <{module.name}>, {@title(module.name)}, {@title(required.name)}"
      }
    )
  }

  for rubric in Rubric.all.filter(each => @has_rubric(each)) {
    plan = @rubrics[Int(rubric)]
    lines.push("rubric: {@title(rubric.name)}, {@text(rubric.name)}, {plan.points}")
    if not plan.is_chosen { lines.push("added: <{rubric.name}>, {@title(rubric.name)}") }
  }

  for assignment in Assignment.all.filter(each => @has_assignment(each)) {
    (name, plan) = (assignment.name, @assignments[Int(assignment)])
    module = if plan.module is some(its) and @has_module(its) { "<{its.name}>" } else { "null" }
    rubric = plan.rubric.map(its => "<{its.name}>") else "null"
    var due = "null"
    if @due(assignment) is some(was) {
      match matching_meeting(was, @old_calendar(), @new_calendar()) {
        some(day) => due = "new day {day}"
        none => lines.push("unplaced: <{name}>, {@title(name)}, old day {was}")
      }
    }

    lines.push("assignment: {@title(name)}, {@text(name)}, {module}, {rubric}, {due}")
  }

  for target in Piece.all.filter(each => not @is_copied(each)) {
    sources = Piece.all
      .filter(each => each != :course and @is_copied(each))
      .filter(each => @links(each).title == target or @links(each).text == target)
      .map(each => "<{each.name}>")
    if not sources.is_empty() {
      lines.push("broken: {@title(target.name)}, {sources.sorted().join(" ")}")
    }
  }

  lines
}

// A course's weekdays, and the deadline of each of its assignments.
pub data Timetable { weekdays: Weekdays, deadlines: Days }

// Where the deadlines end up once these holidays have been declared, one after another.
pub fn Timetable.after(self, holidays: [Day]) -> List<Int?> {
  var deadlines: List<Int?> = @deadlines.map(day => some(Int(day)))
  for at, holiday in holidays {
    calendar = Calendar {
      last: 20,
      weekdays: @weekdays,
      holidays: holidays[..=at].map(day => Int(day)),
    }

    deadlines = postponed(deadlines, holiday, calendar.meetings())
  }

  deadlines
}

fn postponed(take deadlines: List<Int?>, holiday: Int, meeting_days: [Int]) -> List<Int?> {
  if not deadlines.has(some(holiday)) { return deadlines }
  next = meeting_days.first_where(day => day > holiday).map(day => copy day)
  for edit due in deadlines {
    day = due else continue
    if day == holiday or (next is some(meeting) and holiday < day < meeting) { due = next }
  }

  deadlines
}

// What can happen to a course before it's copied. Its term is one week, so that deadlines and
// holidays often meet.
pub type Event =
  | set_deadline(Assignment, Weekday?)
  | edit_body(Assignment)
  | declare_holiday(Weekday)
  | remove_holiday(Weekday)
  | meet_on(Weekdays)

pub type Events = List<Event> where it.size <= 10

// The day that the teacher chose, and where holidays have left it.
data Deadline { chosen: Int?, due: Int? }

pub type Week { weekdays: Weekdays, holidays: List<Int>, deadlines: List<Deadline> }

pub fn Week.new(weekdays: Weekdays, days: [Weekday]) -> Week {
  Week { weekdays, holidays: [], deadlines: days.map(day => Deadline { chosen: day, due: day }) }
}

// Returns false if the server should refuse it.
pub fn Week.apply(edit self, event: Event) -> Bool {
  match event {
    :set_deadline(assignment, wanted) => {
      if wanted is some(day) and @holidays.has(day) { return false }
      due = wanted.map(day => Int(day))
      if due != @deadlines[Int(assignment)].due {
        @deadlines[Int(assignment)] = Deadline { chosen: due, due }
      }
    }
    :edit_body(_) => {}
    :declare_holiday(holiday) => {
      @holidays.push(holiday)
      moved = postponed(
        @deadlines.map(each => each.due),
        holiday,
        Calendar { last: 6, weekdays: @weekdays, holidays: @holidays }.meetings(),
      )
      for i, due in moved { @deadlines[i].due = due }
    }
    :remove_holiday(holiday) => {
      if not @holidays.has(holiday) { return false }
      @holidays.retain(day => day != holiday)
    }
    :meet_on(weekdays) => @weekdays = weekdays
  }

  true
}

// Each list is in the old outline's order.
pub data CopiedDeadlines {
  placed: List<(Assignment, Int)> = [],
  undated: List<Assignment> = [],
  reported: List<(Assignment, Int)> = [],
}

// A copy of every assignment, into a week with no holidays.
pub fn Week.copied(self) -> CopiedDeadlines {
  (before, after) = (
    Calendar { last: 6, weekdays: @weekdays, holidays: @holidays }.meetings(),
    Calendar { last: 6, weekdays: @weekdays }.meetings(),
  )
  outline = Assignment.all.sorted_by(each => {
    Deadline { chosen, due } = @deadlines[Int(each)]
    (due else 7, if chosen == due { 7 } else { chosen else 7 })
  })

  var copied = CopiedDeadlines {}
  for assignment in outline {
    Deadline { chosen, due } = @deadlines[Int(assignment)]
    if due is some(day) and before.find_where(meeting => day <= meeting) is some(number) {
      copied.placed.push((assignment, after[number]))
      continue
    }

    copied.undated.push(assignment)
    if chosen is some(day) { copied.reported.push((assignment, due else day)) }
  }

  copied
}

// ## Copies by week

// A term of two to four weeks, which may start and end on any weekday.
pub type TermDay = Int where 0 <= it < 28
pub type TermDays = List<TermDay> where it.size <= 8
pub data Term { first: Weekday, days_cut: Weekday, weekdays: Weekdays, days_off: TermDays }

pub fn Term.calendar(self) -> Calendar {
  Calendar { first: @first, last: 27 - @days_cut, weekdays: @weekdays }.with_holidays(
    @days_off.map(day => Int(day))
  )
}

pub type Shift = Int where -2 <= it <= 2

pub data WeeklyCopy {
  from: Term,
  to: Term,
  days_due: [TermDay; 8],
  left_behind: TermDays,
  shift: Shift,
  new_weekdays: [Weekday; 7]?,
}

// The old course's deadlines, in order. The server refuses any on a holiday or outside the term.
pub fn WeeklyCopy.deadlines(self) -> List<Int> {
  @days_due[..].map(day => Int(day)).filter(day => @from.calendar().is_open(day)).sorted()
}

pub fn WeeklyCopy.is_chosen(self, due: Int) -> Bool { not @left_behind.any(day => day == due) }

// What replaces each weekday. They're sorted, since the server refuses any that go backward.
pub fn WeeklyCopy.replacements(self) -> List<Weekday> {
  (@new_weekdays else [0, 1, 2, 3, 4, 5, 6]).sorted()
}

pub data Outcome { was: Int, now: Int? = none, is_moved: Bool = false }

// What becomes of each chosen deadline, in order.
pub fn WeeklyCopy.outcomes(self) -> List<Outcome> {
  @outcomes_of(@deadlines().filter(due => @is_chosen(due)), @from.calendar())
}

// The days are in order.
fn WeeklyCopy.outcomes_of(self, days: [Int], from: Calendar) -> List<Outcome> {
  to = @to.calendar()
  (old_weeks, new_weeks) = (from.teaching_weeks(), to.teaching_weeks())
  var outcomes = List<Outcome>(), latest_wait = 0
  for was in days {
    var counts_as = was
    while counts_as < 28 and not old_weeks.has(counts_as / 7) {
      counts_as = (counts_as / 7 + 1) * 7
    }

    var outcome = Outcome { was }
    if old_weeks.find(counts_as / 7) is some(number)
        and new_weeks.get(number + @shift) is some(week) {
      asked = week * 7 + @replacements()[counts_as % 7]
      if asked < to.first or to.holidays.has(asked) {
        outcome.now = to.meetings().filter(day => day > asked).min()
        latest_wait = outcome.now else latest_wait
      } else if asked <= to.last {
        outcome.now = max(asked, latest_wait)
      }

      outcome.is_moved = outcome.now is some(day) and (day != asked or counts_as != was)
    }

    outcomes.push(outcome)
  }

  outcomes
}

// ## Copies by week, after late holidays

// One of a WeeklyCopy's assignments.
pub type Slot = Int where 0 <= it < 8
pub type Gap = Int where 0 <= it <= 3

// Each names its day by an assignment's, so that deadlines and holidays often meet.
pub type Change =
  | snow_on_due_day(Slot)
  | remove_holiday_on_chosen_day(Slot)
  | set_after_chosen_day(Slot, Slot, Gap)

pub type Changes = List<Change> where it.size <= 5

pub type Course { wanted: WeeklyCopy, pub readonly calendar: Calendar, deadlines: List<Deadline> }

pub fn Course.new(wanted: WeeklyCopy) -> Course {
  deadlines = wanted.days_due[..].map(day => {
    due = if wanted.deadlines().has(day) { some(Int(day)) } else { none }
    Deadline { chosen: due, due }
  })

  Course { wanted, calendar: wanted.from.calendar(), deadlines }
}

pub fn Course.due(self, slot: Int) -> Int? { @deadlines[slot].due }

// Returns the change's day. If it has none, or the server would refuse it, nothing changes.
pub fn Course.apply(edit self, change: Change) -> Int? {
  match change {
    :snow_on_due_day(slot) => {
      day = try @due(slot)
      @calendar.holidays.push(day)
      moved = postponed(@deadlines.map(each => each.due), day, @calendar.meetings())
      for i, due in moved { @deadlines[i].due = due }
      day
    }
    :remove_holiday_on_chosen_day(slot) => {
      day = try @deadlines[slot].chosen
      if not @calendar.holidays.has(day) { return none }
      @calendar.holidays.retain(each => each != day)
      day
    }
    :set_after_chosen_day(slot, other, gap) => {
      day = (try @deadlines[other].chosen) + gap
      if not @calendar.is_open(day) { return none }
      if @due(slot) != day { @deadlines[slot] = Deadline { chosen: day, due: day } }
      day
    }
  }
}

// What becomes of each of these assignments, in the old outline's order. It's none for one that has
// never had a deadline.
pub fn Course.copied(self, slots: [Int]) -> List<(Int, Outcome?)> {
  outline = slots.sorted_by(slot => {
    Deadline { chosen, due } = @deadlines[slot]
    (due else 28, if chosen == due { 28 } else { chosen else 28 })
  })

  usual = @wanted.outcomes_of(slots.filter_map(slot => @deadlines[slot].chosen).sorted(), @calendar)
  var copied = List<(Int, Outcome?)>(), latest = 0
  for slot in outline {
    Deadline { chosen, due } = @deadlines[slot]
    var outcome = usual.filter(each => each.was == chosen).pop()

    // Those that are still due keep the outline's order.
    if due is not none and outcome is some(Outcome { was, now: some(day), .. }) {
      if day < latest { outcome = Outcome { was, now: latest, is_moved: true } }
      latest = max(latest, day)
    }

    copied.push((slot, outcome))
  }

  copied
}
