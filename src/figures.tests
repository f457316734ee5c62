// Makes every kind of change to both a plan and a plain model, and compares their forecasts, and
// the pages and exports that are made from those.
import ./district { Neighborhood }
import ./helpers { entering_caution, export_of, texts_after, without_tags }
import ./model { Building, Extension, Future, Model, Move }
import ./pages { Focus }
import ./results
import ./scenario { Assumption, Wing }
import ./sheet { Sheet }
import ./units { Span }
import ./zoning { Assignment, Delay, School }

// The district is small, so that the changes often overlap. It starts with grades K to 3, and with
// counts from 2024 to 2026. A Pick is a position, which wraps round its list.
const longest_list = 4
type Pick = Int where 0 <= it < longest_list
type Level = Int where 0 <= it < 4
type Past = Int where 2023 <= it <= 2028
type Ahead = Int where 2026 <= it <= 2037
type Few = Int where 0 <= it <= 40
type Limit = Int where 1 <= it <= 40

type Change =
  | count(area: Pick, Past, Level, Few?)
  | count_between(Past, Past)
  | last_grade(Level)
  | add_area
  | remove_area(Pick)
  | add_school(Level, Level, Few)
  | alter_school(Pick, Level, Level, Few)
  | remove_school(Pick)
  | copy_scenario(Pick)
  | remove_scenario(Pick)
  | assume(scenario: Pick, area: Pick, Guess)
  | rezone(scenario: Pick, area: Pick, Rezoning)
  | build(scenario: Pick, Works)

type Guess =
  | intake(Ahead, Few?)
  | homes(Ahead, Few?)
  | past_homes(Past, u8)
  | overtype(Ahead, Level, Few?)
  | class_limit(Level, Limit)
  | pupils_from_homes(Level, u8)

type Rezoning =
  | reassign(Ahead, Level, Level, school: Pick)
  | cancel(Ahead, Level)
  | let_stay(Ahead, Level, top_grades: Level)
  | delay(Ahead, Level, Delay)

type Works = add(school: Pick, Ahead, Few) | alter(Pick, Ahead, Few) | remove(Pick)

// `named` is how many names have been given out.
type Twins { plan: Plan = Plan.new(2026), model: Model = Model {}, named: Int = 0 }

fn Twins.new_name(edit self, kind: Str) -> Text {
  @named += 1
  "{kind} {@named}"
}

fn text_of(number: Int?) -> Text {
  if number is some(value) { "{value}" } else { "" }
}

fn span_of(a: Level, b: Level) -> Span { Span { first: min(a, b), last: max(a, b) } }

fn Twins.apply(edit self, change: Change) {
  (areas, schools, futures) = (@model.areas.size, @model.schools.size, @model.futures.size)
  match change {
    :count(area, year, level, pupils) => if areas > 0 {
      @plan.enter_fact(:count(area % areas, year, level), text_of(pupils))
      @model.counts[(@model.areas[area % areas], year, level)] = pupils
    }
    :count_between(a, b) => {
      @plan.enter_fact(:first_year, "1900")
      @plan.enter_fact(:last_year, "{max(a, b)}")
      @plan.enter_fact(:first_year, "{min(a, b)}")
      (@model.first_year, @model.last_year) = (min(a, b), max(a, b))
    }
    :last_grade(level) => {
      @plan.enter_fact(:last_grade, "{level}")
      @model.last_grade = level
    }
    :add_area => if areas < longest_list {
      name = @new_name("Area")
      @plan.add_neighborhood(Neighborhood { name })
      @model.areas.push(name)
    }
    :remove_area(area) => if areas > 0 {
      @plan.remove_neighborhood(area % areas)
      @model.areas.remove(area % areas)
    }
    :add_school(a, b, rooms) => if schools < longest_list {
      name = @new_name("School")
      @plan.add_school(School { name, grades: span_of(a, b), rooms })
      @model.schools.push(Building { name, first: min(a, b), last: max(a, b), rooms })
    }
    :alter_school(school, a, b, rooms) => if schools > 0 {
      @plan.enter_fact(:school_grades(school % schools), "{min(a, b)}-{max(a, b)}")
      @plan.enter_fact(:school_rooms(school % schools), "{rooms}")
      edit building = @model.schools[school % schools]
      (building.first, building.last, building.rooms) = (min(a, b), max(a, b), rooms)
    }
    :remove_school(school) => if schools > 0 {
      @plan.remove_school(school % schools)
      @model.close(@model.schools[school % schools].name)
    }
    :copy_scenario(scenario) => if futures < longest_list {
      name = @new_name("Scenario")
      @plan.copy_scenario(scenario % futures, name)
      @model.futures.push(Future { ..@model.futures[scenario % futures], name })
    }
    :remove_scenario(scenario) => if futures > 1 {
      @plan.remove_scenario(scenario % futures)
      @model.futures.remove(scenario % futures)
    }
    :assume(scenario, area, guess) => if areas > 0 {
      @assume(scenario % futures, area % areas, guess)
    }
    :rezone(scenario, area, rezoning) => if areas > 0 and schools > 0 {
      @rezone(scenario % futures, area % areas, rezoning)
    }
    :build(scenario, works) => if schools > 0 { @build(scenario % futures, works) }
  }
}

fn Twins.assume(edit self, scenario: Size, at: Size, guess: Guess) {
  area = @model.areas[at]
  edit future = @model.futures[scenario]
  match guess {
    :intake(year, pupils) => future.intakes[(area, year)] = pupils
    :homes(year, homes) => future.homes[(area, year)] = homes
    :past_homes(year, homes) => future.homes[(area, year)] = Int(homes)
    :overtype(year, level, pupils) => future.overtypes[(area, year, level)] = pupils
    :class_limit(level, limit) => future.limits[level] = limit
    :pupils_from_homes(level, pupils) => future.yields[level] = pupils
  }

  entry: (Assumption, Text) = match guess {
    :intake(year, pupils) => (:intake(at, year), text_of(pupils))
    :homes(year, homes) => (:new_homes(at, year), text_of(homes))
    :past_homes(year, homes) => (:new_homes(at, year), "{homes}")
    :overtype(year, level, pupils) => (:overtype(at, year, level), text_of(pupils))
    :class_limit(level, limit) => (:class_limit(level), "{limit}")
    :pupils_from_homes(level, pupils) => (:pupils_from_homes(level), "{pupils}")
  }

  @plan.enter_assumption(scenario, entry.0, entry.1)
}

fn Twins.rezone(edit self, scenario: Size, at: Size, rezoning: Rezoning) {
  area = @model.areas[at]
  projected = @model.years()
  edit future = @model.futures[scenario]
  match rezoning {
    :reassign(from, a, b, pick) => {
      school = pick % @model.schools.size
      @plan.reassign(scenario, at, Assignment { from, grades: span_of(a, b), school })
      for grade in min(a, b)..=max(a, b) {
        future.reassign(area, grade, Move { from, school: @model.schools[school].name })
      }
    }
    :cancel(year, level) => {
      band = row_with(@plan, scenario, at, level)
      @plan.cancel_assignment(scenario, at, year, band)
      for grade in band.first..=band.last { future.cancel(area, year, grade) }
    }
    :let_stay(year, level, top_grades) => {
      band = row_with(@plan, scenario, at, level)
      grades = grades_of(band)
      staying = grades[1..].last_items(top_grades)
      @plan.let_stay(scenario, at, year, band, staying.first().map(lowest => Level(lowest)))
      for grade in grades { future.let_stay(area, year, grade, staying) }
    }
    :delay(year, level, by) => {
      band = row_with(@plan, scenario, at, level)
      from: Int? = @plan.delay_assignment(scenario, at, year, band, by) catch _ { none }
      for grade in grades_of(band) {
        expect future.delay(area, year, grade, by, projected) == from
      }
    }
  }
}

// A planner changes a row of Zones, which is one band of grades.
fn row_with(plan: Plan, scenario: Size, at: Size, level: Level) -> Span {
  bands = plan.scenarios[scenario].zones[at].bands(plan.district.schools, 3)
  bands.first_where(each => each.has(level)) else panic("grade {level} has no row")
}

fn grades_of(span: Span) -> List<Int> {
  List.filled_by(span.last - span.first + 1, above => span.first + above)
}

fn Twins.build(edit self, scenario: Size, works: Works) {
  edit wings = @model.futures[scenario].wings
  match works {
    :add(pick, opens, rooms) => {
      school = pick % @model.schools.size
      @plan.add_wing(scenario, Wing { school, rooms, opens })
      wings.push(Extension { school: @model.schools[school].name, rooms, opens })
    }
    :alter(pick, opens, rooms) => if wings.size > 0 {
      at = pick % wings.size
      @plan.enter_assumption(scenario, :wing_opens(at), "{opens}")
      @plan.enter_assumption(scenario, :wing_rooms(at), "{rooms}")
      wings[at] = Extension { ..wings[at], opens, rooms }
    }
    :remove(pick) => if wings.size > 0 {
      @plan.remove_wing(scenario, pick % wings.size)
      wings.remove(pick % wings.size)
    }
  }
}

// Two neighborhoods' counts, by year and grade.
type History = [[[Few?; 4]; 3]; 2]

// Each neighborhood has a school of its own, and each of three schools has a wing. There are two
// scenarios.
fn twins_after(history: History, changes: [Change]) -> Twins {
  var twins = Twins {}
  twins.apply(:last_grade(3))
  for school in 0..3 {
    twins.apply(:add_school(0, 3, 2))
    twins.apply(:build(0, :add(school, 2029 + school, 1 + school)))
  }

  for area in 0..2 {
    twins.apply(:add_area)
    twins.apply(:rezone(0, area, :reassign(2027, 0, 3, 2 * area)))
    for year in 0..3 {
      for level in 0..4 {
        twins.apply(:count(area, 2024 + year, level, history[area][year][level]))
      }
    }
  }

  twins.apply(:copy_scenario(0))
  for change in changes { twins.apply(change) }
  twins
}

fn expect_same_forecast(model: Model, future: Future, forecast: Forecast) {
  expect forecast.years.size == 10 and forecast.projections.size == model.areas.size
  for step, year in model.years() {
    found = forecast.years[step]
    var total = 0
    for grade in 0..4 {
      expect forecast.projections.map(each => Int(each[step][grade]))
        == model.areas.map(area => model.thousandths(future, area, year, grade))
      expect List.filled_by(found.schools.size, at => Int(found.grades[grade].at_school(at)))
        == model.schools.map(school => model.pupils_at(future, school.name, year, grade))
      expect found.grades[grade].unplaced() == model.pupils_at(future, none, year, grade)
      total += model.pupils(future, model.areas, year, grade)
    }

    expect found.pupils() == total
    expect found.schools.map(each => (each.needed, each.available)) == model.schools.map(
      school => (model.rooms_needed(future, school, year), future.rooms_available(school, year))
    )
  }
}

// A row as its label and its cells, with spaces between them.
fn lines_of(sheet: Sheet) -> List<Text> {
  sheet.rows.map(row => "{row.label} {row.cells.map(cell => cell.text).join(" ")}".trim())
}

fn expect_same_pages(model: Model, figures: Figures, scenario: Size, page: Str) {
  future = model.futures[scenario]
  focus = Focus { scenario }
  rooms = model.rooms_page(future)
  expect lines_of(pages.main_sheet(figures, focus)) == rooms
  expect lines_of(pages.main_sheet(figures, Focus { ..focus, page: :scenarios }))
    == model.scenarios_page()
  if pages.lower_sheet(figures, Focus { ..focus, page: :zones }) is some(lower) {
    expect lines_of(lower) == rooms
  }

  verdict = model.verdict(future)
  expect results.verdict(figures.plan.district, figures.forecasts[scenario]).text == verdict

  exported = without_tags(page)
  expect exported.contains(verdict) and exported.contains(rooms.join(" "))
  expect exported.contains("no school in")
    == model.years().any(year => model.without_school(future, year) > 0)
  expect entering_caution(page) == model.entering_warning(future)

  for school, building in model.schools {
    classes = model.classes_page(future, building)
    expect lines_of(pages.main_sheet(figures, Focus { ..focus, page: :classes, school })) == classes
    expect exported.contains(classes.join(" "))
  }

  for neighborhood, area in model.areas {
    shown = lines_of(pages.main_sheet(figures, Focus { ..focus, page: :pupils, neighborhood }))
    for row, line in model.projection_lines(future, area) {
      expect shown[row + 2].starts_with(line)
    }
  }

  tables = page.split_text("</table>").map(each => without_tags(each))
  expect tables.filter(each => each.contains("Homes taken as built"))
    == model.areas.filter_map(area => model.built_homes(future, area))

  totals = model.totals_page(future)
  expect lines_of(pages.main_sheet(figures, Focus { ..focus, page: :pupils, shows_totals: true }))
    == totals
  expect exported.contains(totals.join(" "))
}

fn expect_same_zones(model: Model, figures: Figures, scenario: Size, page: Str) {
  future = model.futures[scenario]

  // Every grade of a row of Zones goes to the school that the row shows, unless that has a ».
  zones = pages.main_sheet(figures, Focus { scenario, page: :zones })
  expect zones.rows.sum(row => if row.cells[0].zone is some(place) {
    place.band.last - place.band.first + 1
  } else {
    0
  }) == model.areas.size * model.grades().size

  var whereabouts = List<Text>()
  for row in zones.rows {
    for step, year in model.years() {
      place = row.cells[step].zone else panic("a cell of Zones has no place")
      area = model.areas[place.neighborhood]
      expect row.label.ends_with(area) and place.year == year
      (shown, grades) = (row.cells[step].shown(), grades_of(place.band))
      expect shown == model.zone_cell(future, area, year, grades)
      if model.who_is_where(future, area, year, grades) is some(text) {
        whereabouts.push("{area} in {year}: {text}")
      }

      if shown.starts_with("»") { continue }
      for grade in grades {
        expect shown == (model.school_of(future, area, year, grade) else "(no school)")
      }
    }
  }

  expect texts_after(page, "<li>") == whereabouts
}

fn Twins.expect_agreement(self) {
  // Opening its file would find nothing to drop, so staying groups keep their earlier schools.
  var reopened = copy @plan
  reopened.drop_overruled_assignments()
  expect reopened == @plan

  if @model.futures.any(future => @model.has_too_many(future)) {
    expect Figures.of(@plan) fails forecast.TooManyPupils { .. }
    return
  }

  figures = Figures.of(@plan)
  expect figures.plan.scenario_names().join(",") == @model.futures.map(each => each.name).join(",")
  for index, future in @model.futures {
    expect_same_forecast(@model, future, figures.forecasts[index])
    page = export_of(figures, index)
    expect_same_pages(@model, figures, index, page)
    expect_same_zones(@model, figures, index, page)
  }
}

test "pupils and rooms match a plain model" (history: History, changes: List<Change>) {
  twins_after(history, changes).expect_agreement()
}

// Among all the kinds of change, guesses would seldom meet the same cell twice.
test "many guesses about one neighborhood match the model" (
  history: History,
  guesses: [Guess; 12],
  last: Past,
) {
  twins_after(
    history,
    guesses.map(guess => Change.assume(1, 1, guess)) + [:count_between(2023, last)],
  ).expect_agreement()
}

// Among all the kinds of change, reassignments would seldom meet the same row twice.
test "many reassignments of one neighborhood match the model" (
  rezonings: [Rezoning; 10],
  closed: Pick?,
) {
  var changes = rezonings.map(rezoning => Change.rezone(1, 1, rezoning))
  if closed is some(school) { changes.push(:remove_school(school)) }
  twins_after([[[20; 4]; 3]; 2], changes).expect_agreement()
}

// Each move comes within three years of the one before, so that their staying groups overlap.
test "phased moves match the model, whatever then happens to their schools and rows" (
  history: History,
  moves: [(Level, Pick, Level); 3],
  altered: (Pick, Level, Level)?,
  rezonings: [Rezoning?; 2],
  closed: Pick?,
) {
  var changes: List<Change> = [:rezone(1, 1, :reassign(2026, 0, 3, 2))], year = 2027
  for (wait, school, top_grades) in moves {
    year += wait
    changes.push(:rezone(1, 1, :reassign(year, 0, 3, school)))
    changes.push(:rezone(1, 1, :let_stay(year, 0, top_grades)))
  }

  if altered is some((school, a, b)) { changes.push(:alter_school(school, a, b, 2)) }
  for drawn in rezonings {
    if drawn is some(rezoning) { changes.push(:rezone(1, 1, rezoning)) }
  }

  if closed is some(school) { changes.push(:remove_school(school)) }
  twins_after(history, changes).expect_agreement()
}

// The moves are a year or two apart, so that a delay often meets the next one.
test "delays of phased moves match the model, in a row that may be split" (
  history: History,
  moves: [(Bool, Pick, Level); 3],
  split_above: Level,
  delays: [(Pick, Level, Delay); 8],
) {
  var changes = List<Change>(), years = List<Ahead>(), year = 2027
  for (is_close, school, top_grades) in moves {
    year += if is_close { 1 } else { 2 }
    years.push(year)
    changes.push(:rezone(1, 1, :reassign(year, 0, 3, school)))
    changes.push(:rezone(1, 1, :let_stay(year, 0, top_grades)))
  }

  changes.push(:add_school(0, split_above, 2))
  for (move, level, by) in delays {
    changes.push(:rezone(1, 1, :delay(years.get(move) else 2036, level, by)))
  }

  twins_after(history, changes).expect_agreement()
}

test "a year with nobody in the grades that are taught matches the model" (
  history: History,
  year: Past,
  last_grade: Level,
  blanks: [Bool; 4],
) {
  var changes: List<Change> = [:last_grade(last_grade)]
  for level in 0..=last_grade {
    changes.push(:count(0, year, level, if blanks[level] { none } else { 0 }))
  }

  twins_after(history, changes).expect_agreement()
}

// Up to 40 homes a year bring a grade up to 1.2 pupils, so some years round to 0 and some don't.
test "neighborhoods that pupils enter above kindergarten match the model" (
  history: History,
  entering: [Level; 2],
  yearly: [(Few?, Few?); 10],
  later: [Change; 2],
) {
  var changes = List<Change>()
  for area, grade in entering {
    for year in 2024..=2026 {
      for level in 0..grade { changes.push(:count(area, year, level, 0)) }
    }
  }

  for step, (homes, typed) in yearly {
    changes.push(:assume(1, 0, :homes(2027 + step, homes)))
    changes.push(:assume(1, 0, :overtype(2027 + step, entering[0], typed)))
  }

  twins_after(history, changes + later).expect_agreement()
}

test "a projection that runs away is refused, in any scenario" {
  sparse: [[Few?; 4]; 3] = [[none; 4], [1; 4], [0, 40, 40, 40]]
  twins = twins_after([sparse, [[none; 4]; 3]], [:assume(1, 0, :intake(2030, 2))])
  expect twins.model.futures.map(future => twins.model.has_too_many(future)) == [false, true]
  twins.expect_agreement()
}
