// A scenario's results: the sheets that show its classrooms, and the verdict that sums them up.
// Nothing is typed into these.
import ./district { District }
import ./forecast { Forecast, YearForecast, is_short }
import ./rooms { Balance }
import ./scenario { Scenario }
import ./sheet { Cell, Row, Sheet, Tone }
import ./units { grade_title, horizon }

pub fn year_columns(district: District) -> List<Text> {
  List.filled_by(horizon, step => "{district.period.year_at(step)}")
}

pub fn number(value: Int, tone: Tone = :plain) -> Cell { Cell { text: "{value}", tone } }

// The cell has the spare rooms, and is marked just when that's a shortage.
spec fn shows_balance(cell: Cell, balance: Balance) -> Bool {
  cell.text.bytes == signed_decimal(balance.available - balance.needed)
    and (cell.tone is :short) == is_short(balance)
}

fn balance_cell(balance: Balance) -> Cell {
  claim shows_balance(result, balance)

  spare = balance.spare()
  number(spare, if spare < 0 { :short } else if spare == 0 { :tight } else { :plain })
}

// A number that ought to be 0.
fn trouble_cell(value: Int) -> Cell {
  number(value, if value > 0 { :short } else { :muted })
}

fn first_year_cell(district: District, step: Size?) -> Cell {
  first = step else return Cell { text: "-", tone: :muted }
  number(district.period.year_at(first), :short)
}

fn yearly_row(label: Str, forecast: Forecast, cell: fn(YearForecast) -> Cell) -> Row {
  Row { label, cells: forecast.years.map(year => cell(year)) }
}

// The pupils who have no school, if there ever are any.
fn unplaced_row(label: Str, forecast: Forecast) -> Row? {
  if forecast.years.all(year => year.unplaced() == 0) { return none }
  yearly_row(label, forecast, year => trouble_cell(year.unplaced())).followed_by(Cell { text: "" })
}

// The row has the school's name, its balance in each year, and then the first year that it's short.
spec fn shows_school(row: Row, district: District, forecast: Forecast, school: Size) -> Bool {
  district.schools.get(school)?.name == row.label
    and row.cells.size == forecast.years.size + 1
    and (every step, year in forecast.years {
      year.schools.get(school) is some(balance) and shows_balance(row.cells[step], balance)
    })
    and row.cells[forecast.years.size].text.bytes
      == if forecast.years.find_where(
        year => year.schools.get(school) is some(balance) and is_short(balance)
      ) is some(step) {
        signed_decimal(district.period.last + 1 + step)
      } else {
        "-".bytes
      }
}

// Every school's spare or missing classrooms, and the year from which it's short.
pub fn rooms_sheet(district: District, forecast: Forecast) -> Sheet {
  claim result.rows.size > district.schools.size
  claim every school in 0..district.schools.size {
    shows_school(result.rows[school], district, forecast, school)
  }

  claim every step in 0..horizon { result.columns[step] == "{district.period.last + 1 + step}" }

  var rows = List<Row>()
  for index, school in district.schools {
    invariant every done in 0..index { shows_school(rows[done], district, forecast, done) }

    row = yearly_row(school.name, forecast, year => balance_cell(year.schools[index]))
    first = first_year_cell(district, forecast.first_short(index))
    rows.push(Row { ..row.followed_by(first), item: :school(index) })
  }

  short = yearly_row("Rooms short", forecast, year => trouble_cell(year.shortage()))
  rows.push(short.followed_by(first_year_cell(district, forecast.first_shortage())))

  pupils = yearly_row("All pupils", forecast, year => number(year.pupils(), :total))
  rows.push(pupils.followed_by(Cell { text: "" }))

  if unplaced_row("No school", forecast) is some(unplaced) { rows.push(unplaced) }
  uproots_any = forecast.years.any(year => year.uprooted() > 0)
  if uproots_any {
    uprooted = yearly_row("Pupils moved", forecast, year => number(year.uprooted(), :total))
    rows.push(uprooted.followed_by(Cell { text: "" }))
  }

  Sheet {
    title: "Spare classrooms (a minus is a shortage)",
    corner: "School",
    columns: year_columns(district) + ["Short"],
    rows,
    has_footer: uproots_any,
  }
}

// One school's pupils and classrooms, in all.
pub fn school_sheet(district: District, forecast: Forecast, school: Size) -> Sheet {
  rows: List<Row> = [
    yearly_row(
      "All pupils",
      forecast,
      year => number(year.grades.sum(grade => grade.at_school(school)), :total),
    ),
    yearly_row("Rooms needed", forecast, year => number(year.schools[school].needed, :total)),
    yearly_row("Rooms available", forecast, year => number(year.schools[school].available, :total)),
    yearly_row("Spare", forecast, year => balance_cell(year.schools[school])),
  ]
  Sheet { title: district.schools[school].name, corner: "", columns: year_columns(district), rows }
}

// The same, after the pupils and rooms of each grade.
pub fn classes_sheet(
  district: District,
  scenario: Scenario,
  forecast: Forecast,
  school: Size,
) -> Sheet {
  grades = district.schools[school].grades
  var rows = List<Row>()
  for grade in grades.first..=min(grades.last, district.last_grade) {
    limit = scenario.class_limits[grade]
    rows.push(
      yearly_row(grade_title(grade), forecast, year => number(year.grades[grade].at_school(school)))
    )
    rows.push(yearly_row("  rooms of {limit}", forecast, year => {
      number(rooms.for_grade(year.grades[grade].at_school(school), limit), :muted)
    }))
  }

  totals = school_sheet(district, forecast, school)
  Sheet { ..totals, title: "Classes at {totals.title}", rows: rows + totals.rows }
}

// The whole district's pupils, by grade.
pub fn totals_sheet(district: District, forecast: Forecast) -> Sheet {
  var rows = List.filled_by(district.last_grade + 1, grade => {
    yearly_row(grade_title(grade), forecast, year => number(year.grades[grade].total()))
  })

  rows.push(yearly_row("All pupils", forecast, year => number(year.pupils(), :total)))
  Sheet {
    title: "Projected pupils in the whole district",
    corner: "",
    columns: year_columns(district),
    rows,
  }
}

// The rooms that each scenario lacks.
pub fn scenarios_sheet(district: District, scenarios: [Scenario], forecasts: [Forecast]) -> Sheet {
  var rows = List<Row>()
  for index, forecast in forecasts {
    row = yearly_row(scenarios[index].name, forecast, year => trouble_cell(year.shortage()))
    first = first_year_cell(district, forecast.first_shortage())
    rows.push(Row { ..row.followed_by(first), item: :scenario(index) })

    // Otherwise a scenario would look better for leaving pupils out.
    if unplaced_row("  no school", forecast) is some(unplaced) {
      rows.push(Row { ..unplaced, item: :scenario(index) })
    }
  }

  Sheet {
    title: "Rooms short in each scenario",
    corner: "Scenario",
    columns: year_columns(district) + ["Short"],
    rows,
  }
}

// When and where the classrooms first run out, in a sentence.
pub fn verdict(district: District, forecast: Forecast) -> Cell {
  // It raises the alarm just when some school is short in some year, and it names the first.
  claim (result.tone is :short)
    == forecast.years.any(year => year.schools.any(balance => is_short(balance)))
  claim if forecast.first_shortage() is some(step) {
    result.text.starts_with("First short in {district.period.last + 1 + step}: ")
  }

  step = forecast.first_shortage() else {
    if forecast.years.all(year => year.pupils() == 0) {
      return Cell { text: "There are no pupils to house yet.", tone: :muted }
    }

    last = district.period.year_at(horizon - 1)
    return Cell { text: "No school runs short through {last}." }
  }

  var places = List<Text>()
  for index, balance in forecast.years[step].schools {
    if balance.shortage() > 0 {
      places.push(
        "{district.schools[index].name} by {balance.shortage().with_noun("room", "rooms")}"
      )
    }
  }

  Cell {
    text: "First short in {district.period.year_at(step)}: {places.join(", ")}.",
    tone: :short,
  }
}
