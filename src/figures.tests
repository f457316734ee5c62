// Compares the whole program's arithmetic with a plain model, which keeps a value for every cell,
// follows one group at a time, and fills classrooms a pupil at a time. The model calls none of the
// program's code.
import ./district { Neighborhood }
import ./scenario { Wing }
import ./units { Span }
import ./zoning { Assignment, School }

// The district is small, so that the changes often overlap. It has grades K to 3, and was counted
// from 2024 to 2026. The ranges keep its projection well below the largest count.
type Area = Int where 0 <= it < 2
type Building = Int where 0 <= it < 3
type Level = Int where 0 <= it < 4
type Past = Int where 0 <= it < 3
type Ahead = Int where 0 <= it < 10
type Few = Int where 0 <= it <= 40
type Counted = Int where 10 <= it <= 40

type Change =
  | count(Area, Past, Level, Counted?)
  | intake(Area, Ahead, Few?)
  | homes(Area, Ahead, Few?)
  | overtype(Area, Ahead, Level, Few?)
  | class_limit(Level, Counted)
  | pupils_from_homes(Level, u8)
  | reassign(Area, Ahead, Level, Level, Building)
  | wing(Building, Ahead, Few)

type Model {
  counts: Map<(Int, Int, Int), Int?> = Map(),
  intakes: Map<(Int, Int), Int?> = Map(),
  homes: Map<(Int, Int), Int?> = Map(),
  overtypes: Map<(Int, Int, Int), Int?> = Map(),
  schools: Map<(Int, Int, Int), Int> = Map(),
  limits: [Int; 4] = [25; 4],
  yields: [Int; 4] = [30; 4],
  rooms: [[Int; 10]; 3] = [[2; 10]; 3],
}

fn Model.apply(edit self, change: Change) {
  match change {
    :count(area, year, level, pupils) => @counts[(area, year, level)] = pupils
    :intake(area, year, pupils) => @intakes[(area, year)] = pupils
    :homes(area, year, homes) => @homes[(area, year)] = homes
    :overtype(area, year, level, pupils) => @overtypes[(area, year, level)] = pupils
    :class_limit(level, limit) => @limits[level] = limit
    :pupils_from_homes(level, pupils) => @yields[level] = pupils
    :reassign(area, from, a, b, school) => for year in from..10 {
      for level in min(a, b)..=max(a, b) { @schools[(area, year, level)] = school }
    }
    :wing(school, opens, rooms) => for year in opens..10 { @rooms[school][year] += rooms }
  }
}

fn Model.count(self, area: Int, year: Int, level: Int) -> Int? {
  try @counts.get((area, year, level))
}

fn Model.new_homes(self, area: Int, year: Int) -> Int {
  (@homes.get((area, year)) else none) else 0
}

// How many there were before and after moving up into this level.
fn Model.moved(self, areas: [Int], level: Int) -> (Int, Int) {
  var before = 0, after = 0
  for area in areas {
    for year in 0..2 {
      if @count(area, year, level - 1) is some(was)
          and @count(area, year + 1, level) is some(became) {
        before += was
        after += became
      }
    }
  }

  (before, after)
}

fn Model.thousandths(self, area: Int, year: Int, level: Int) -> Int {
  if year < 0 { return 1000 * (@count(area, 2, level) else 0) }
  if @overtypes.get((area, year, level)) is some(some(typed)) { return 1000 * typed }
  if level == 0 {
    var intake = @count(area, 2, 0) else 0, homes = 0
    for earlier in 0..=year {
      if @intakes.get((area, earlier)) is some(some(typed)) { intake = typed }
      homes += @new_homes(area, earlier)
    }

    return 1000 * intake + homes * @yields[0]
  }

  var rate = @moved([area], level)
  if rate.0 < 30 { rate = @moved([0, 1], level) }
  if rate.0 == 0 { rate = (1, 1) }
  @thousandths(area, year - 1, level - 1) * rate.1 / rate.0
    + @new_homes(area, year) * @yields[level]
}

fn Model.pupils(self, area: Int, year: Int, level: Int) -> Int {
  (@thousandths(area, year, level) + 500) / 1000
}

fn Model.rooms_needed(self, school: Int, year: Int) -> Int {
  var rooms = 0
  for level in 0..4 {
    var free_seats = 0
    for area in 0..2 {
      if @schools.get((area, year, level)) != some(school) { continue }
      for _ in 0..@pupils(area, year, level) {
        if free_seats == 0 { (rooms, free_seats) = (rooms + 1, @limits[level]) }
        free_seats -= 1
      }
    }
  }

  rooms
}

fn text_of(number: Int?) -> Text {
  if number is some(value) { "{value}" } else { "" }
}

fn Plan.apply(edit self, change: Change) {
  match change {
    :count(area, year, level, pupils) =>
      @enter_fact(:count(area, 2024 + year, level), text_of(pupils))
    :intake(area, year, pupils) => @enter_assumption(0, :intake(area, 2027 + year), text_of(pupils))
    :homes(area, year, homes) => @enter_assumption(0, :new_homes(area, 2027 + year), text_of(homes))
    :overtype(area, year, level, pupils) =>
      @enter_assumption(0, :overtype(area, 2027 + year, level), text_of(pupils))
    :class_limit(level, limit) => @enter_assumption(0, :class_limit(level), "{limit}")
    :pupils_from_homes(level, pupils) => @enter_assumption(0, :pupils_from_homes(level), "{pupils}")
    :reassign(area, year, a, b, school) => {
      grades = Span { first: min(a, b), last: max(a, b) }
      @reassign(0, area, Assignment { from: 2027 + year, grades, school })
    }
    :wing(school, year, rooms) => @add_wing(0, Wing { school, rooms, opens: 2027 + year })
  }
}

fn blank_plan() -> Plan {
  var plan = Plan.new(2026)
  plan.enter_fact(:last_grade, "3")
  for area in 0..2 { plan.add_neighborhood(Neighborhood { name: "Area {area}" }) }
  for school in 0..3 {
    plan.add_school(School {
      name: "School {school}",
      grades: Span { first: 0, last: 3 },
      rooms: 2,
    })
  }

  plan
}

test "pupils and rooms match a plain model" (
  history: [[[Counted?; 4]; 3]; 2],
  changes: List<Change>,
) {
  var all_changes: List<Change> = [:reassign(0, 0, 0, 3, 0)]
  for area in 0..2 {
    for year in 0..3 {
      for level in 0..4 {
        all_changes.push(:count(area, year, level, history[area][year][level]))
      }
    }
  }

  var plan = blank_plan(), model = Model {}
  for change in all_changes + changes {
    plan.apply(change)
    model.apply(change)
  }

  figures = Figures.of(plan)
  for step, year in figures.forecasts[0].years {
    var total = 0
    for area in 0..2 {
      for level in 0..4 {
        expect figures.forecasts[0].projections[area][step][level]
          == model.pupils(area, step, level)
        total += model.pupils(area, step, level)
      }
    }

    expect year.pupils() == total
    for school, balance in year.schools {
      expect balance.needed == model.rooms_needed(school, step)
        and balance.available == model.rooms[school][step]
    }
  }
}
