import ./district { Neighborhood }
import ./helpers { row_text, steady_plan }
import ./plan { Plan }
import ./scenario { Wing }
import ./units { Count, Span }
import ./warnings
import ./zoning { Assignment, School }

// Kindergarten has 30 and grade 1 has 10, so Ash needs 3 rooms now and 4 from next year. It has 3.
fn one_school() -> Plan {
  var plan = Plan.new(2026), north = Neighborhood { name: "North" }
  north.history.set(2026, 0, 30)
  north.history.set(2026, 1, 10)
  grades = Span { first: 0, last: 1 }
  plan.add_neighborhood(north)
  plan.add_school(School { name: "Ash", grades, rooms: 3 })
  plan.reassign(0, 0, Assignment { from: 2027, grades, school: 0 })
  plan.add_wing(0, Wing { school: 0, rooms: 2, opens: 2030 })
  plan
}

test "the sheets show when and where rooms run out" {
  plan = one_school()
  district = District { ..plan.district, last_grade: 1 }
  forecast = Forecast.of(district, plan.scenarios[0])
  expect verdict(district, forecast).text == "First short in 2027: Ash by 1 room."
  expect warnings.of(district, plan.scenarios[0], forecast, :export).is_empty()

  overview = rooms_sheet(district, forecast)
  expect row_text(overview, "Ash") == "-1 -1 -1 1 1 1 1 1 1 1 2027"
  expect row_text(overview, "Rooms short") == "1 1 1 0 0 0 0 0 0 0 2027"
  expect row_text(scenarios_sheet(district, plan.scenarios, [forecast]), "Baseline")
    == "1 1 1 0 0 0 0 0 0 0 2027"

  classes = classes_sheet(district, plan.scenarios[0], forecast, 0)
  expect classes.rows.map(row => "{row.label.trim()}: {row.cells[3].text}") == [
    "Kindergarten: 30", "rooms of 25: 2", "Grade 1: 30", "rooms of 25: 2",
    "All pupils: 60", "Rooms needed: 4", "Rooms available: 5", "Spare: 1",
  ]
}

test "pupils with no school, and blank counts, are pointed out" {
  plan = one_school()
  forecast = Forecast.of(plan.district, plan.scenarios[0])
  expect row_text(rooms_sheet(plan.district, forecast), "No school").starts_with("10 40 70")
  expect warnings.of(plan.district, plan.scenarios[0], forecast, :export)
    == ["10 pupils have no school in 2027.", "11 blank counts for 2026 taken as 0, first in North."]
}

type Area { pupils: u8, homes: u8 }

test "rounding moves a school's grade by half a pupil at most, however many areas feed it" (
  areas: List<Area>,
) {
  var plan = steady_plan(areas.map(area => Count(area.pupils)))
  for at, area in areas {
    plan.enter_assumption(0, :new_homes(at, 2027), "{area.homes}")
  }

  thousandths = areas.sum(area => 1000 * Int(area.pupils) + 30 * Int(area.homes))

  forecast = Forecast.of(plan.district, plan.scenarios[0])
  classes = classes_sheet(plan.district, plan.scenarios[0], forecast, 0)
  for grade in 0..=5 {
    for cell in row_text(classes, grade_title(grade)).words() {
      expect cell.to_int() is some(shown) and -500 < 1000 * shown - thousandths <= 500
    }
  }
}
