// The actions that change the plan. Each goes through `change`.
part of app

// This leaves room in a notice for two names, and the words around them.
const max_notice_name_columns = 50

// Names each neighborhood and scenario that has such an outlook, as in "North in Baseline".
fn pairs_where(plan: Plan, holds: fn(Outlook) -> Bool) -> List<Text> {
  var pairs = List<Text>()
  for scenario in plan.scenarios {
    for at, expected in scenario.outlooks {
      if not holds(expected) { continue }
      area = names.cut_middle(plan.district.neighborhoods[at].name, max_notice_name_columns)
      pairs.push("{area} in {names.cut_middle(scenario.name, max_notice_name_columns)}")
    }
  }

  pairs
}

fn first_and_others(pairs: [Text]) -> Text? {
  first = try pairs.first()
  if pairs.size == 1 {
    first
  } else {
    "{first}, and {(pairs.size - 1).with_noun("other", "others")}"
  }
}

// Points out the homes and intakes to check, if the last counted year has moved on from `before`.
fn counting_notices(plan: Plan, before: Period) -> List<Cell> {
  now = plan.district.period
  var texts = List<Text>()

  built = pairs_where(plan, expected => expected.has_homes_to_check(before, now))
  if first_and_others(built) is some(pairs) {
    comma = if built.size > 1 { "," } else { "" }
    advice = "If they weren't, correct them under History."
    texts.push("Homes for {pairs}{comma} are now taken as built through {now.last}. {advice}")
  }

  outdated = pairs_where(plan, expected => expected.has_intakes_to_check(before, now))
  if first_and_others(outdated) is some(pairs) {
    reason = "They must now cover the homes built through {now.last}."
    texts.push("Check the intakes for {pairs}. {reason}")
  }

  texts.map(text => Cell { text, tone: :short })
}

// Edits a copy of the plan, and forecasts it. If either fails, nothing has changed.
fn App.change(edit self, action: fn(edit Plan) fails Refusal) {
  claim if fails { identical(self, old self) }
  claim if @revision > old @revision { ends_with_plan(@earlier, old @figures.plan) }

  var plan = copy @figures.plan
  action(edit plan)
  if plan == @figures.plan { return }
  changed = Figures.of(plan) catch e {
    fail Refusal { message: "That can't be right: {e.explanation()}." }
  }

  @earlier.push(@version(@focus, @cursor))
  if @earlier.size > max_undo { @earlier.remove(0) }
  @later.clear()
  @notices = counting_notices(changed.plan, @figures.plan.district.period)
  @figures = Frozen.of(changed)
  @revision += 1
}

fn App.current_cell(self) -> Cell? {
  (try @sheet().rows.get(@cursor.row)).cells.get(@cursor.column)
}

fn App.current_field(edit self) -> Field? {
  field = @current_cell()?.field
  if field is none { @warn("Nothing can be typed here.") }
  field
}

fn App.enter(edit self, field: Field, text: Str) {
  scenario = @focus.scenario
  @change((edit plan) => field.enter(edit plan, scenario, text))
}

pub fn App.clear_cell(edit self) {
  if @current_cell()?.zone is some(place) { return @cancel_assignment(place) }
  field = @current_field() else return
  @enter(field, "") catch e { @warn(e.message) }
}

// For a change that has no prompt to keep open if it's refused.
fn App.attempt(edit self, action: fn(edit Plan) fails Refusal) {
  @change(action) catch e { @warn(e.message) }
}

// This leaves room in a dialog's title for the grades and the year.
const max_choice_name_columns = 28

fn App.assignment_title(self, place: ZoneCell, from: Year) -> Text {
  name = tui.truncate(@name_of(:neighborhood(place.neighborhood)), max_choice_name_columns)
  "{name} {place.grades.name()}, from {from}"
}

fn App.choose_school(edit self, place: ZoneCell) {
  district = @figures.plan.district
  zone = @figures.plan.scenarios[@focus.scenario].zones[place.neighborhood]
  current = zone.assigned_school(district.schools, place.year, place.grades.first)
  var options = List<Option>(), selected: Size = 0
  for at, school in district.schools {
    if not school.grades.covers(place.grades) { continue }
    if some(at) == current { selected = options.size }
    options.push(school_option(school, :reassign(place, at)))
  }

  if options.is_empty() {
    return @warn("No school teaches {place.grades.name()}. Add one under Buildings.")
  }

  @mode = :choosing(Choice { title: @assignment_title(place, place.year), options, selected })
}

// Nobody, and then ever longer runs of the row's top grades. Its lowest grade always moves.
fn staying_options(place: ZoneCell) -> List<Option> {
  var options: List<Option> = [Option { label: "Nobody", action: :let_stay(place, none) }]
  for lowest in reverse place.grades.first + 1..place.grades.last + 1 {
    run = Span { first: lowest, last: place.grades.last }
    label = if run.first == run.last { units.grade_title(lowest) } else { "Grades {run.name()}" }
    options.push(Option { label, action: :let_stay(place, lowest) })
  }

  options
}

pub fn App.choose_who_stays(edit self) {
  place = @current_cell()?.zone else return @warn("There's no assignment here.")
  grades = place.grades
  if grades.first == grades.last {
    return @warn("Nobody can stay: this row has one grade, and the lowest grade always moves.")
  }

  zone = @figures.plan.scenarios[@focus.scenario].zones[place.neighborhood]
  if not zone.is_assigned(place.year, grades.first) {
    return @warn("Nobody can stay: this row has no assignment in {place.year}.")
  }

  move = zone.move_in_effect(place.year, grades.first)
    else return @warn("Nobody can stay: this row has no assignment before this one.")

  // The upper part of a row that was split can have more grades staying than are offered.
  selected = if zone.lowest_staying(place.year, grades) is some(lowest) {
    grades.last + 1 - max(lowest, grades.first + 1)
  } else {
    0
  }

  @mode = :choosing(Choice {
    title: @assignment_title(place, move.from),
    question: "Who stays to finish, by their grades in {move.from}?",
    options: staying_options(place),
    selected,
  })
}

fn App.reassign(edit self, place: ZoneCell, school: Size) {
  // The old school is kept for Del to bring back. A row's first grade stands for all of them.
  claim @figures.plan.scenarios[old @focus.scenario].zones[place.neighborhood].keeps_years_before(
    old @figures.plan.scenarios[@focus.scenario].zones[place.neighborhood],
    place.year,
    place.grades.first,
  )

  zone = @figures.plan.scenarios[@focus.scenario].zones[place.neighborhood]

  // Grades that get their first school in the first column keep it if the projection later begins
  // sooner.
  starts_out = place.year == @figures.plan.district.period.year_at(0)
    and not zone.is_assigned(place.year, place.grades.first)
  from = if starts_out { units.min_year } else { place.year }
  lowest_staying = zone.staying_kept(from, place.grades.first, school)
  assignment = Assignment { from, grades: place.grades, school, lowest_staying }
  if not zone.is_changed_by(assignment, @figures.plan.district.schools) { return }

  scenario = @focus.scenario
  @attempt((edit plan) => plan.reassign(scenario, place.neighborhood, assignment))
  @move(0, 0)
}

fn App.let_stay(edit self, place: ZoneCell, lowest: Grade?) {
  scenario = @focus.scenario
  zone = @figures.plan.scenarios[scenario].zones[place.neighborhood]
  if zone.lowest_staying(place.year, place.grades) == lowest { return }
  @attempt(
    (edit plan) => plan.let_stay(scenario, place.neighborhood, place.year, place.grades, lowest)
  )
}

// The cursor follows the assignment to its new year, so that the key can be pressed again.
pub fn App.delay_assignment(edit self, delay: Delay) {
  place = @current_cell()?.zone else return @warn("There's no assignment here.")
  scenario = @focus.scenario
  var from = place.year
  @change((edit plan) => {
    from = plan.delay_assignment(scenario, place.neighborhood, place.year, place.grades, delay)
  }) catch e {
    return @warn(e.message)
  }

  @move(0, from - place.year)
}

fn App.cancel_assignment(edit self, place: ZoneCell) {
  scenario = @focus.scenario
  @attempt(
    (edit plan) => plan.cancel_assignment(scenario, place.neighborhood, place.year, place.grades)
  )
  @move(0, 0)
}

// Enters a block that was copied from a spreadsheet, with its top left at the cursor. It's one
// change, so either all of it goes in or none does.
pub fn App.paste(edit self, text: Str) {
  entries = @sheet().fields_under(@cursor, typed.block(text)) catch e { return @warn(e.message) }
  scenario = @focus.scenario
  @change(
    (edit plan) => for entry in entries {
      entry.field.enter(edit plan, scenario, entry.text) catch e {
        fail Refusal { message: "{entry.place}: {e.message}" }
      }
    }
  ) catch e {
    return @warn("Nothing was pasted. {e.message}")
  }

  done = "Pasted {entries.size.with_noun("cell", "cells")}."
  if @notices.is_empty() { @tell(done) } else { @notices[0].text.insert(0, "{done} ") }
  @move(0, 0)
}
