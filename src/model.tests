// A plain model of a plan, written from SPEC.md and NOTES.md. It calls none of the program's code.
// It keeps a value for every cell, follows one group at a time, and fills one classroom at a time.
// Neighborhoods and schools go by their names, so nothing is renumbered when one is removed.

pub data Building { name: Text, first: Int, last: Int, rooms: Int }
pub data Extension { school: Text, rooms: Int, opens: Int }

// `staying` has the groups that stay to finish, each by the year that it was in kindergarten.
pub data Move { from: Int, school: Text, staying: List<Int> = [] }

// A scenario. Its cells are keyed by neighborhood, and then by year and grade.
pub data Future {
  name: Text,
  intakes: Map<(Text, Int), Int?> = Map(),
  homes: Map<(Text, Int), Int?> = Map(),
  overtypes: Map<(Text, Int, Int), Int?> = Map(),
  // Each grade has its own moves, with the earliest first.
  moves: Map<(Text, Int), List<Move>> = Map(),
  limits: [Int; 13] = [25; 13],
  yields: [Int; 13] = [30; 13],
  wings: List<Extension> = [],
}

pub data Model {
  first_year: Int = 2022,
  last_year: Int = 2026,
  last_grade: Int = 12,
  areas: List<Text> = [],
  schools: List<Building> = [],
  counts: Map<(Text, Int, Int), Int?> = Map(),
  futures: List<Future> = [Future { name: "Baseline" }],
}

pub fn Future.reassign(edit self, area: Text, grade: Int, move: Move) {
  edit moves = @moves.get_or_insert((area, grade), [])
  moves.retain(each => each.from < move.from)
  moves.push(move)
}

// A school is chosen on Zones. In the first projected year, a grade that has no assignment in
// effect takes it for earlier years too. A move's own school, in its own year, keeps who stays.
pub fn Model.choose(self, edit future: Future, area: Text, grade: Int, move: Move) {
  begun = future.begun(area, move.from, grade)
  from = if move.from == @last_year + 1 and begun.is_empty() { 1900 } else { move.from }
  staying = begun
    .filter(each => each.from == move.from and each.school == move.school)
    .flat_map(each => each.staying)
  future.reassign(area, grade, Move { from, school: move.school, staying })
}

pub fn Future.cancel(edit self, area: Text, year: Int, grade: Int) {
  edit moves = @moves.get_or_insert((area, grade), [])
  begun = moves.count(each => each.from <= year)
  if begun > 0 { moves.remove(begun - 1) }
}

// A grade's moves that have begun by this year.
pub fn Future.begun(self, area: Text, year: Int, grade: Int) -> List<Move> {
  moves = @moves.get((area, grade)) else return []
  moves.filter(each => each.from <= year)
}

// `grades` are those of the staying groups in the year that the move begins.
pub fn Future.let_stay(edit self, area: Text, year: Int, grade: Int, grades: [Int]) {
  edit moves = @moves.get_or_insert((area, grade), [])
  edit move = moves.last_where(each => each.from <= year) else return
  move.staying = grades.map(then => move.from - then)
}

// Changes the year of the move that `cancel` would cancel. Returns its new year, or none if that's
// refused.
pub fn Future.delay(
  edit self,
  area: Text,
  year: Int,
  grade: Int,
  by: Int,
  projected: [Int],
) -> Int? {
  begun = @begun(area, year, grade)
  if begun.size < 2 { return none }
  was = begun[begun.size - 1].from
  if not (projected.has(was) and projected.has(was + by)) { return none }

  edit moves = @moves[(area, grade)]
  if moves.any(each => each.from == was + by) { return none }
  edit move = moves[begun.size - 1]
  move.from += by
  for edit group in move.staying { group += by }
  move.from
}

pub fn Model.close(edit self, school: Text) {
  @schools.retain(each => each.name != school)
  for edit future in @futures {
    future.wings.retain(wing => wing.school != school)
    for key in future.moves.keys() { future.moves[key].retain(move => move.school != school) }
  }
}

fn Model.count(self, area: Text, year: Int, grade: Int) -> Int? {
  try @counts.get((area, year, grade))
}

fn Future.new_homes(self, area: Text, year: Int) -> Int {
  (@homes.get((area, year)) else none) else 0
}

// The thousandths that there were before and after moving up into this grade, without those whom
// new homes brought to it.
fn Model.promoted(self, future: Future, areas: [Text], grade: Int) -> (Int, Int) {
  var before = 0, after = 0
  for area in areas {
    for year in @first_year..@last_year {
      if @grades().sum(taught => @count(area, year, taught) else 0) == 0 { continue }
      if @count(area, year, grade - 1) is some(was)
          and @count(area, year + 1, grade) is some(became) {
        before += 1000 * was
        after += max(0, 1000 * became - future.new_homes(area, year + 1) * future.yields[grade])
      }
    }
  }

  (before, after)
}

pub fn Model.thousandths(self, future: Future, area: Text, year: Int, grade: Int) -> Int {
  if grade > @last_grade { return 0 }
  if year == @last_year { return 1000 * (@count(area, year, grade) else 0) }
  if future.overtypes.get((area, year, grade)) is some(some(typed)) { return 1000 * typed }
  if grade == 0 {
    var intake = @count(area, @last_year, 0) else 0, homes = 0
    for earlier in @last_year + 1..=year {
      if future.intakes.get((area, earlier)) is some(some(typed)) { intake = typed }
      homes += future.new_homes(area, earlier)
    }

    return 1000 * intake + homes * future.yields[0]
  }

  var rate = @promoted(future, [area], grade)
  if rate.0 < 30_000 {
    rate = @promoted(future, @areas.filter(each => @promoted(future, [each], grade).0 > 0), grade)
  }

  if rate.0 == 0 { rate = (1, 1) }
  @thousandths(future, area, year - 1, grade - 1) * rate.1 / rate.0
    + future.new_homes(area, year) * future.yields[grade]
}

// These neighborhoods are added up first, and then rounded once, with halves up.
pub fn Model.pupils(self, future: Future, areas: [Text], year: Int, grade: Int) -> Int {
  sum = areas.sum(area => @thousandths(future, area, year, grade))
  if sum % 1000 < 500 { sum / 1000 } else { sum / 1000 + 1 }
}

pub fn Model.years(self) -> List<Int> { List.filled_by(10, ahead => @last_year + 1 + ahead) }

pub fn Model.grades(self) -> List<Int> { List.filled_by(@last_grade + 1, grade => grade) }

pub fn Model.has_too_many(self, future: Future) -> Bool {
  @areas.any(area => @years()
    .any(year => @grades().any(grade => { @thousandths(future, area, year, grade) > 99_999_000 })))
}

fn Model.if_taught(self, name: Text, grade: Int) -> Text? {
  school = try @schools.first_where(each => each.name == name)
  if school.first <= grade <= school.last { school.name } else { none }
}

pub fn Model.school_of(self, future: Future, area: Text, year: Int, grade: Int) -> Text? {
  move = try (try future.moves.get((area, grade))).last_where(each => each.from <= year)
  if move.staying.has(year - grade)
      and @school_if_canceled(future, area, year, grade) is some(was) {
    return was
  }

  @if_taught(move.school, grade)
}

fn Model.school_if_canceled(self, future: Future, area: Text, year: Int, grade: Int) -> Text? {
  var without = Future { name: future.name, moves: future.moves }
  without.cancel(area, year, grade)
  @school_of(without, area, year, grade)
}

// By year and grade, for long enough that a move in any projected year has run its course.
pub fn Model.every_school(self, future: Future, area: Text) -> Map<(Int, Int), Text?> {
  var found = Map<(Int, Int), Text?>()
  for year in @first_year..=@last_year + 10 + @last_grade {
    for grade in @grades() { found[(year, grade)] = @school_of(future, area, year, grade) }
  }

  found
}

// A cell of Zones, in the row of these grades.
pub fn Model.zone_cell(self, future: Future, area: Text, year: Int, grades: [Int]) -> Text {
  moves = future.begun(area, year, grades[0])
  move = moves.last() else return "(no school)"
  is_phased = moves.size > 1 and grades.any(grade => move.staying.has(move.from - grade))
  "{if is_phased { "»" } else { "" }}{@if_taught(move.school, grades[0]) else "(no school)"}"
}

// Returns none if the grades are all where their cell of Zones says.
pub fn Model.who_is_where(self, future: Future, area: Text, year: Int, grades: [Int]) -> Text? {
  shown = @zone_cell(future, area, year, grades)
  if grades.all(
    grade => shown.trim_prefix("»") == (@school_of(future, area, year, grade) else "(no school)")
  ) {
    return none
  }

  var parts = List<Text>()
  for run in grades.chunks_by(grade => @school_of(future, area, year, grade)) {
    first = if run[0] == 0 { "K" } else { "{run[0]}" }
    rest = if run.size > 1 { "-{run[run.size - 1]}" } else { "" }
    school = @school_of(future, area, year, run[0]).map(name => "at {name}") else "with no school"
    parts.push("{first}{rest} {school}")
  }

  parts.join(", ")
}

// With no school, these are the pupils who have none.
pub fn Model.pupils_at(self, future: Future, school: Text?, year: Int, grade: Int) -> Int {
  areas = @areas.filter(area => @school_of(future, area, year, grade) == school)
  @pupils(future, areas, year, grade)
}

pub fn Model.rooms_needed(self, future: Future, school: Building, year: Int) -> Int {
  var rooms = 0
  for grade in @grades() {
    var standing = @pupils_at(future, school.name, year, grade)
    while standing > 0 {
      (rooms, standing) = (rooms + 1, standing - future.limits[grade])
    }
  }

  rooms
}

pub fn Future.rooms_available(self, school: Building, year: Int) -> Int {
  school.rooms + @wings
    .filter(wing => wing.school == school.name and wing.opens <= year)
    .sum(wing => wing.rooms)
}

fn Model.spare(self, future: Future, school: Building, year: Int) -> Int {
  future.rooms_available(school, year) - @rooms_needed(future, school, year)
}

fn Model.lacking(self, future: Future, year: Int) -> Int {
  @schools.sum(school => max(0, -@spare(future, school, year)))
}

fn Model.everyone(self, future: Future, year: Int) -> Int {
  @grades().sum(grade => @pupils(future, @areas, year, grade))
}

pub fn Model.without_school(self, future: Future, year: Int) -> Int {
  @grades().sum(grade => @pupils_at(future, none, year, grade))
}

fn Model.is_uprooted(self, future: Future, area: Text, year: Int, grade: Int) -> Bool {
  future.begun(area, year, grade).any(move => move.from == year)
    and @school_of(future, area, year - 1, grade - 1) is some(was)
    and @school_if_canceled(future, area, year, grade) == was
    and @school_of(future, area, year, grade) != was
}

fn Model.uprooted(self, future: Future, year: Int) -> Int {
  @grades().sum(grade => {
    @pupils(future, @areas.filter(area => @is_uprooted(future, area, year, grade)), year, grade)
  })
}

// The pages are modeled as a line of text for each row.
fn Model.line(self, label: Str, value: fn(Int) -> Int) -> Text {
  "{label} {@years().map(year => "{value(year)}").join(" ")}".trim()
}

fn Model.first_year_that(self, holds: fn(Int) -> Bool) -> Text {
  if @years().first_where(holds) is some(year) { "{year}" } else { "-" }
}

fn Model.lacking_line(self, label: Str, future: Future) -> Text {
  "{@line(label, year => @lacking(future, year))} {@first_year_that(year => @lacking(future, year) > 0)}"
}

fn Model.no_school_lines(self, label: Str, future: Future) -> List<Text> {
  if @years().all(year => @without_school(future, year) == 0) { return [] }
  [@line(label, year => @without_school(future, year))]
}

pub fn Model.rooms_page(self, future: Future) -> List<Text> {
  var lines = @schools.map(school => {
    first = @first_year_that(year => @spare(future, school, year) < 0)
    "{@line(school.name, year => @spare(future, school, year))} {first}"
  })

  lines.push(@lacking_line("Rooms short", future))
  lines.push(@line("All pupils", year => @everyone(future, year)))
  lines += @no_school_lines("No school", future)
  if @years().any(year => @uprooted(future, year) > 0) {
    lines.push(@line("Pupils moved", year => @uprooted(future, year)))
  }

  lines
}

pub fn Model.scenarios_page(self) -> List<Text> {
  @futures.flat_map(
    future => [@lacking_line(future.name, future)] + @no_school_lines("no school", future)
  )
}

fn title_of(grade: Int) -> Text {
  if grade == 0 { "Kindergarten" } else { "Grade {grade}" }
}

pub fn Model.totals_page(self, future: Future) -> List<Text> {
  @grades().map(grade => @line(title_of(grade), year => @pupils(future, @areas, year, grade)))
    + [@line("All pupils", year => @everyone(future, year))]
}

// The rows of Pupils that are below the intakes and the homes.
pub fn Model.projection_lines(self, future: Future, area: Text) -> List<Text> {
  @grades().map(grade => {
    label = if grade == 0 { "Grade K" } else { "Grade {grade}" }
    @line(label, year => @pupils(future, [area], year, grade))
  }) + [@line("All pupils", year => @grades().sum(grade => @pupils(future, [area], year, grade)))]
}

// The export's table of a neighborhood's homes in the counted years, if it has any.
pub fn Model.built_homes(self, future: Future, area: Text) -> Text? {
  var years = "", homes = ""
  for year in @first_year..=@last_year {
    if future.new_homes(area, year) == 0 { continue }
    years.add(" {year}")
    homes.add(" {future.new_homes(area, year)}")
  }

  if years.is_empty() { none } else { "Homes taken as built in {area}{years} New homes{homes}" }
}

pub fn Model.classes_page(self, future: Future, school: Building) -> List<Text> {
  var lines = List<Text>()
  for grade in @grades().filter(grade => school.first <= grade <= school.last) {
    limit = future.limits[grade]
    lines.push(@line(title_of(grade), year => @pupils_at(future, school.name, year, grade)))
    lines.push(
      @line(
        "rooms of {limit}",
        year => (@pupils_at(future, school.name, year, grade) + limit - 1) / limit,
      )
    )
  }

  lines + [
    @line(
      "All pupils",
      year => @grades().sum(grade => @pupils_at(future, school.name, year, grade)),
    ),
    @line("Rooms needed", year => @rooms_needed(future, school, year)),
    @line("Rooms available", year => future.rooms_available(school, year)),
    @line("Spare", year => @spare(future, school, year)),
  ]
}

pub fn Model.verdict(self, future: Future) -> Text {
  if @years().all(year => @everyone(future, year) == 0) {
    return "There are no pupils to house yet."
  }

  year = @years().first_where(each => @lacking(future, each) > 0)
    else return "No school runs short through {@last_year + 10}."
  places = @schools.filter(school => @spare(future, school, year) < 0).map(school => {
    lacking = -@spare(future, school, year)
    "{school.name} by {lacking.with_commas()} {if lacking == 1 { "room" } else { "rooms" }}"
  })

  "First short in {year}: {places.join(", ")}."
}

// The warning about neighborhoods that pupils enter above kindergarten.
pub fn Model.entering_warning(self, future: Future) -> Text? {
  counted = List.filled_by(@last_year - @first_year + 1, since => @first_year + since)
  var found = List<Text>()
  for area in @areas {
    grade = @grades().first_where(each => counted.sum(year => @count(area, year, each) else 0) > 0)
      else continue
    if grade == 0 or @grades().sum(each => @count(area, @last_year, each) else 0) < 30 { continue }
    year = @years().first_where(
      each => @pupils(future, [area], each, grade) == 0
        and future.overtypes.get((area, each, grade)) is not some(some(_))
    ) else continue
    found.push("Nobody enters grade {grade} in {area} in {year}. Type that grade under Pupils.")
  }

  first = try found.first()
  match found.size {
    1 => first
    2 => "{first} 1 other neighborhood needs this too."
    else => "{first} {found.size - 1} other neighborhoods need this too."
  }
}
