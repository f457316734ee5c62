// The sheets that a planner types into.
import ./district { District, Fact }
import ./fields { ZoneCell }
import ./forecast { Forecast }
import ./growth { Rate }
import ./results { number, year_columns }
import ./scenario { Assumption, Scenario }
import ./sheet { Cell, Row, Sheet, Tone }
import ./units { Count, Year, grade_count, grade_name, grade_title, horizon, whole_pupils }

fn text_of(count: Count?) -> Text {
  if count is some(value) { "{value}" } else { "" }
}

fn fact_cell(fact: Fact, text: Str) -> Cell { Cell { text, field: :fact(fact) } }

fn assumption_cell(assumption: Assumption, text: Str, tone: Tone = :plain) -> Cell {
  Cell { text, tone, field: :assumption(assumption) }
}

fn homes_cell(scenario: Scenario, at: Size, year: Year) -> Cell {
  assumption_cell(:new_homes(at, year), text_of(scenario.outlooks[at].new_homes.get(year)))
}

// One neighborhood's past enrollment, and the homes that this scenario has for those years.
pub fn history_sheet(district: District, scenario: Scenario, at: Size) -> Sheet {
  neighborhood = district.neighborhoods[at]
  years = List.filled_by(
    district.period.last - district.period.first + 1,
    index => district.period.first + index,
  )

  var rows = List<Row>(), totals = List.filled(years.size, 0)
  for grade in 0..=district.last_grade {
    var cells = List<Cell>()
    for column, year in years {
      count = neighborhood.history.get(year, grade)
      cells.push(fact_cell(:count(at, year, grade), text_of(count)))
      if count is some(pupils) { totals[column] += pupils }
    }

    rows.push(Row { label: grade_title(grade), cells })
  }

  rows.push(Row { label: "All pupils", cells: totals.map(total => number(total, :total)) })
  rows.push(Row { label: "New homes", cells: years.map(year => homes_cell(scenario, at, year)) })
  Sheet {
    title: "Past enrollment in {neighborhood.name}",
    corner: "",
    columns: years.map(year => "{year}"),
    rows,
  }
}

// A ~ marks a rate that wasn't learned from the neighborhood's own counts.
fn rate_cell(rate: Rate) -> Cell {
  mark = if rate.source is :neighborhood { "" } else { "~" }
  Cell { text: "{mark}{rate.percent()}", tone: :muted }
}

// One neighborhood's intakes and new homes, and its projection.
pub fn pupils_sheet(district: District, scenario: Scenario, forecast: Forecast, at: Size) -> Sheet {
  period = district.period
  neighborhood = district.neighborhoods[at]
  expected = scenario.outlooks[at]
  pupils = forecast.projections[at]
  no_rate = Cell { text: "" }

  intakes = List.filled_by(horizon, step => {
    year = period.year_at(step)
    intake = expected.intake(neighborhood.history, period, step)
    assumption_cell(
      :intake(at, year),
      "{intake}",
      if expected.intakes.has(year) { :typed } else { :muted },
    )
  })

  homes = List.filled_by(horizon, step => homes_cell(scenario, at, period.year_at(step)))

  var rows: List<Row> = [
    Row { label: "K intake", cells: intakes + [no_rate] },
    Row { label: "New homes", cells: homes + [no_rate] },
  ]

  for grade in 0..=district.last_grade {
    cells = List.filled_by(horizon, step => {
      year = period.year_at(step)
      tone: Tone = if expected.overtypes.get(year, grade) is none { :plain } else { :typed }
      assumption_cell(:overtype(at, year, grade), "{whole_pupils(pupils[step][grade])}", tone)
    })

    rate = if grade == 0 { no_rate } else { rate_cell(forecast.rates[at][grade]) }
    rows.push(Row { label: "Grade {grade_name(grade)}", cells: cells + [rate] })
  }

  totals = pupils.map(year => number(year.sum(parts => whole_pupils(parts)), :total))
  rows.push(Row { label: "All pupils", cells: totals + [no_rate] })
  Sheet {
    title: "Projected pupils in {neighborhood.name}",
    corner: "",
    columns: year_columns(district) + ["Rate"],
    rows,
  }
}

// Each neighborhood's school in each year, with the youngest grades first.
pub fn zones_sheet(district: District, scenario: Scenario) -> Sheet {
  var by_grade: List<List<Row>> = List.filled(grade_count, [])
  for at, zone in scenario.zones {
    for band in zone.bands(district.schools, district.last_grade) {
      cells = List.filled_by(horizon, step => {
        place = ZoneCell { neighborhood: at, band, year: district.period.year_at(step) }
        is_phased = zone.lowest_staying(place.year, band) is not none
        school = zone.assigned_school(district.schools, place.year, band.first)
          else return Cell { text: "(no school)", tone: :short, zone: place, is_phased }
        Cell { text: district.schools[school].name, zone: place, is_phased }
      })

      prefix = "{band.name().pad_end(4)} "
      label = "{prefix}{district.neighborhoods[at].name}"
      by_grade[band.first].push(Row {
        label,
        name_start: prefix.size,
        cells,
        item: :neighborhood(at),
      })
    }
  }

  var rows = List<Row>()
  for each in take by_grade { rows.append(each) }
  Sheet { title: "Each neighborhood's schools", corner: "", columns: year_columns(district), rows }
}

// As in "K-2 at Elm, 3-5 at Oak". Returns none if they're all at the school that the cell shows.
pub fn who_is_where(district: District, scenario: Scenario, place: ZoneCell) -> Text? {
  zone = scenario.zones[place.neighborhood]
  shown = zone.assigned_school(district.schools, place.year, place.band.first)
  seatings = zone.seatings(district.schools, place.year, place.band)
  if seatings.all(each => each.school == shown) { return none }

  seatings
    .map(each => {
      school = each.school else return "{each.grades.name()} with no school"
      "{each.grades.name()} at {district.schools[school].name}"
    })
    .join(", ")
}

pub fn wings_sheet(district: District, scenario: Scenario) -> Sheet {
  var rows = List<Row>()
  for at, wing in scenario.wings {
    cells: List<Cell> = [
      assumption_cell(:wing_rooms(at), "{wing.rooms}"),
      assumption_cell(:wing_opens(at), "{wing.opens}"),
    ]
    rows.push(Row { label: district.schools[wing.school].name, cells, item: :wing(at) })
  }

  Sheet { title: "Planned wings", corner: "School", columns: ["Classrooms", " Opens"], rows }
}

pub fn buildings_sheet(district: District) -> Sheet {
  var rows = List<Row>()
  for at, school in district.schools {
    cells: List<Cell> = [
      fact_cell(:school_grades(at), school.grades.name()),
      fact_cell(:school_rooms(at), "{school.rooms}"),
    ]
    rows.push(Row { label: school.name, cells, item: :school(at) })
  }

  Sheet {
    title: "Schools, without their planned wings",
    corner: "School",
    columns: ["Grades", " Classrooms"],
    rows,
  }
}

pub fn grades_sheet(district: District, scenario: Scenario) -> Sheet {
  Sheet {
    title: "Class sizes and new housing",
    corner: "",
    columns: ["Class size limit", " Pupils from 1,000 new homes"],
    rows: List.filled_by(district.last_grade + 1, grade => Row {
      label: grade_title(grade),
      cells: [
        assumption_cell(:class_limit(grade), "{scenario.class_limits[grade]}"),
        assumption_cell(:pupils_from_homes(grade), "{scenario.yields[grade]}"),
      ],
    }),
  }
}

pub fn district_sheet(district: District) -> Sheet {
  Sheet {
    title: "The district's years and grades",
    corner: "",
    columns: ["Value"],
    rows: [
      Row {
        label: "First counted year",
        cells: [fact_cell(:first_year, "{district.period.first}")],
      },
      Row { label: "Last counted year", cells: [fact_cell(:last_year, "{district.period.last}")] },
      Row { label: "Last grade", cells: [fact_cell(:last_grade, grade_name(district.last_grade))] },
    ],
  }
}
