// The actions of Zones: choosing a school or who stays, and delaying or canceling an assignment.
part of app

// This leaves room in a dialog's title for the grades and the year.
const max_choice_name_columns = 28

fn App.assignment_title(self, place: ZoneCell, from: Year) -> Text {
  name = tui.truncate(@name_of(:neighborhood(place.neighborhood)), max_choice_name_columns)
  "{name} {place.band.name()}, from {from}"
}

fn App.choose_school(edit self, place: ZoneCell) {
  district = @figures.plan.district
  zone = @figures.plan.scenarios[@focus.scenario].zones[place.neighborhood]
  current = zone.assigned_school(district.schools, place.year, place.band.first)
  var options = List<Option>(), selected: Size = 0
  for at, school in district.schools {
    if not school.grades.covers(place.band) { continue }
    if some(at) == current { selected = options.size }
    options.push(school_option(school, :reassign(place, at)))
  }

  if options.is_empty() {
    return @warn("No school teaches {place.band.name()}. Add one under Buildings.")
  }

  @mode = :choosing(Choice { title: @assignment_title(place, place.year), options, selected })
}

fn App.reassign(edit self, place: ZoneCell, school: Size) {
  // The old school is kept for Del to bring back. A row's first grade stands for all of them.
  claim @figures.plan.scenarios[old @focus.scenario].zones[place.neighborhood].keeps_years_before(
    old @figures.plan.scenarios[@focus.scenario].zones[place.neighborhood],
    place.year,
    place.band.first,
  )

  zone = @figures.plan.scenarios[@focus.scenario].zones[place.neighborhood]

  // Grades that get their first school in the first column keep it if the projection later begins
  // sooner.
  starts_out = place.year == @figures.plan.district.period.year_at(0)
    and not zone.is_assigned(place.year, place.band.first)
  from = if starts_out { units.min_year } else { place.year }
  lowest_staying = zone.staying_kept(from, place.band.first, school)
  assignment = Assignment { from, grades: place.band, school, lowest_staying }
  if not zone.is_changed_by(assignment, @figures.plan.district.schools) { return }

  scenario = @focus.scenario
  @attempt((edit plan) => plan.reassign(scenario, place.neighborhood, assignment))
  @move(0, 0)
}

// Nobody, and then ever longer runs of the row's top grades. Its lowest grade always moves.
fn staying_options(place: ZoneCell) -> List<Option> {
  var options: List<Option> = [Option { label: "Nobody", action: :let_stay(place, none) }]
  for lowest in reverse place.band.first + 1..place.band.last + 1 {
    run = Span { first: lowest, last: place.band.last }
    label = if run.first == run.last { units.grade_title(lowest) } else { "Grades {run.name()}" }
    options.push(Option { label, action: :let_stay(place, lowest) })
  }

  options
}

pub fn App.choose_who_stays(edit self) {
  place = @current_cell()?.zone else return @warn("There's no assignment here.")
  band = place.band
  if band.first == band.last {
    return @warn("Nobody can stay: this row has one grade, and the lowest grade always moves.")
  }

  zone = @figures.plan.scenarios[@focus.scenario].zones[place.neighborhood]
  if not zone.is_assigned(place.year, band.first) {
    return @warn("Nobody can stay: this row has no assignment in {place.year}.")
  }

  move = zone.move_in_effect(place.year, band.first)
    else return @warn("Nobody can stay: this row has no assignment before this one.")

  // The upper part of a row that was split can have more grades staying than are offered.
  selected = if zone.lowest_staying(place.year, band) is some(lowest) {
    band.last + 1 - max(lowest, band.first + 1)
  } else {
    0
  }

  @mode = :choosing(Choice {
    title: @assignment_title(place, move.from),
    question: "Who stays to finish, by their grades in {move.from}?",
    options: staying_options(place),
    selected,
  })
}

fn App.let_stay(edit self, place: ZoneCell, lowest: Grade?) {
  scenario = @focus.scenario
  zone = @figures.plan.scenarios[scenario].zones[place.neighborhood]
  if zone.lowest_staying(place.year, place.band) == lowest { return }
  @attempt(
    (edit plan) => plan.let_stay(scenario, place.neighborhood, place.year, place.band, lowest)
  )
}

// The cursor follows the assignment to its new year, so that the key can be pressed again.
pub fn App.delay_assignment(edit self, delay: Delay) {
  place = @current_cell()?.zone else return @warn("There's no assignment here.")
  scenario = @focus.scenario
  var from = place.year
  @change((edit plan) => {
    from = plan.delay_assignment(scenario, place.neighborhood, place.year, place.band, delay)
  }) catch e {
    return @warn(e.message)
  }

  @move(0, from - place.year)
}

fn App.cancel_assignment(edit self, place: ZoneCell) {
  scenario = @focus.scenario
  @attempt(
    (edit plan) => plan.cancel_assignment(scenario, place.neighborhood, place.year, place.band)
  )
  @move(0, 0)
}
