import ./district { Neighborhood }
import ./helpers { steady_plan }
import ./plan { Plan }
import ./scenario { Wing }
import ./units { Count, Span }
import ./zoning { Assignment, School }

const lower = Span { first: 0, last: 2 }

fn level(name: Str, pupils: Count) -> Neighborhood {
  var neighborhood = Neighborhood { name }
  for grade in 0..=2 { neighborhood.history.set(2026, grade, pupils) }
  neighborhood
}

// Three grades of 30 go to Ash, which has 5 rooms, and three of 20 to Birch, which has 6.
fn small_plan() -> Plan {
  var plan = Plan.new(2026)
  plan.add_neighborhood(level("North", 30))
  plan.add_neighborhood(level("South", 20))
  plan.add_school(School { name: "Ash", grades: lower, rooms: 5 })
  plan.add_school(School { name: "Birch", grades: lower, rooms: 6 })
  for index in 0..2 {
    plan.reassign(0, index, Assignment { from: 2027, grades: lower, school: index })
  }

  plan
}

fn forecast_of(plan: Plan) -> Forecast {
  Forecast.of(District { ..plan.district, last_grade: 2 }, plan.scenarios[0])
}

fn shortages(plan: Plan) -> List<Int> { forecast_of(plan).years[..4].map(year => year.shortage()) }

test "a school's need is its own grades' classes" {
  result = forecast_of(small_plan())
  expect result.years[9].schools
    == [Balance { needed: 6, available: 5 }, Balance { needed: 3, available: 6 }]
  expect result.first_short(0) == 0 and result.first_short(1) is none
}

test "neighborhoods at one school share classes, from the year of the reassignment" {
  var plan = small_plan()
  plan.reassign(0, 0, Assignment { from: 2029, grades: lower, school: 1 })
  expect shortages(plan) == [1, 1, 0, 0]
  expect forecast_of(plan).years[2].schools.map(school => school.needed) == [0, 6]
  expect forecast_of(plan).years.all(year => year.pupils() == 150)
}

test "a later wing means a longer shortage" {
  var plan = small_plan()
  opens = each(2028, 2030)
  plan.add_wing(0, Wing { school: 0, rooms: 1, opens })
  expect shortages(plan) == if opens == 2028 { [1, 0, 0, 0] } else { [1, 1, 1, 0] }
}

test "a closed school's pupils stay in the total" {
  var plan = small_plan()
  plan.remove_school(0)
  year = forecast_of(plan).years[0]
  expect year.pupils() == 150 and year.unplaced() == 90
}

test "an empty plan has an empty forecast" {
  expect forecast_of(Plan.new(2026)).years.all(year => year.pupils() == 0 and year.shortage() == 0)
}

type Digit = Int where 0 <= it <= 9

// Hundreds of homes, at tens of pupils to the thousand, bring whole pupils who can be counted.
test "counting years just as they were projected changes no later year, whatever was built" (
  size: u8,
  hundreds: [Digit; 3],
  tens: [Digit; 6],
) {
  var plan = steady_plan([size])
  for step in 0..3 {
    plan.enter_assumption(0, :new_homes(0, 2027 + step), "{100 * hundreds[step]}")
  }

  for grade in 0..6 {
    plan.enter_assumption(0, :pupils_from_homes(grade), "{10 * tens[grade]}")
  }

  first = Forecast.of(plan.district, plan.scenarios[0]).projections[0]

  for step in 0..3 {
    plan.enter_fact(:last_year, "{2027 + step}")
    for grade in 0..6 {
      plan.enter_fact(:count(0, 2027 + step, grade), "{first[step][grade] / 1000}")
    }

    again = Forecast.of(plan.district, plan.scenarios[0]).projections[0]
    expect again[..horizon - step - 1] == first[step + 1..]
  }
}
