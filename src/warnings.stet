// Warns of what would make a scenario's verdict too hopeful.
import ./district { District }
import ./entering
import ./forecast { Forecast }
import ./names
import ./scenario { Scenario }

// Where a warning will be read.
pub type Medium = screen | export

pub fn of(
  district: District,
  scenario: Scenario,
  forecast: Forecast,
  medium: Medium,
) -> List<Text> {
  // Pupils with no school need no rooms, so they mustn't go unmentioned.
  claim if forecast.years.find_where(year => year.grades.any(grade => grade.unplaced_parts >= 500))
      is some(step) {
    result.size > 0 and result[0].ends_with(" no school in {district.period.last + 1 + step}.")
  }

  var found = List<Text>()
  if no_school(district, forecast) is some(warning) { found.push(warning) }
  if blank_counts(district) is some(warning) { found.push(warning) }
  if nobody_enters(district, scenario, forecast, medium) is some(warning) { found.push(warning) }
  found
}

fn no_school(district: District, forecast: Forecast) -> Text? {
  step = try forecast.years.find_where(year => year.unplaced() > 0)
  pupils = forecast.years[step].unplaced().with_noun("pupil has", "pupils have")
  "{pupils} no school in {district.period.year_at(step)}."
}

// The name comes last, so it can't push other words off the screen, and isn't cut.
fn blank_counts(district: District) -> Text? {
  var blanks = 0, first: Text? = none
  for neighborhood in district.neighborhoods {
    for grade in 0..=district.last_grade {
      if neighborhood.history.get(district.period.last, grade) is not none { continue }
      blanks += 1
      if first is none { first = neighborhood.name }
    }
  }

  name = try first
  counts = blanks.with_noun("blank count", "blank counts")
  "{counts} for {district.period.last} taken as 0, first in {name}."
}

// Its advice comes after the name, so the name is cut on the screen.
fn nobody_enters(
  district: District,
  scenario: Scenario,
  forecast: Forecast,
  medium: Medium,
) -> Text? {
  var gaps = List<(Size, entering.Gap)>()
  for at, neighborhood in district.neighborhoods {
    gap = entering.first_gap(
      neighborhood.history,
      district.period,
      district.last_grade,
      scenario.outlooks[at].overtypes,
      forecast.projections[at],
    ) else continue
    gaps.push((at, gap))
  }

  (first, gap) = try gaps.first()
  var name: Text = district.neighborhoods[first].name
  if medium is :screen { name = names.cut_for_message(name) }
  place = "grade {gap.grade} in {name} in {district.period.year_at(gap.step)}"
  warning = "Nobody enters {place}. Type that grade under Pupils."
  if gaps.size == 1 { return warning }
  others = (gaps.size - 1).with_noun("other neighborhood needs", "other neighborhoods need")
  "{warning} {others} this too."
}
