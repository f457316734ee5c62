import ./district { Neighborhood }
import ./helpers { row_text }
import ./plan { Plan }

// A district that ends at grade 2. Last year's kindergarten of 40 has become 44.
fn north() -> Plan {
  var plan = Plan.new(2026)
  plan.enter_fact(:last_grade, "2")
  plan.enter_fact(:first_year, "2025")
  plan.add_neighborhood(Neighborhood { name: "North" })
  plan.enter_fact(:count(0, 2025, 0), "40")
  plan.enter_fact(:count(0, 2026, 0), "50")
  plan.enter_fact(:count(0, 2026, 1), "44")
  plan
}

test "history shows blanks apart from counts, and adds up each year" {
  plan = north()
  table = history_sheet(plan.district, plan.scenarios[0], 0)
  expect table.columns == ["2025", "2026"] and table.rows.size == 5
  expect row_text(table, "Grade 1") == "· 44" and row_text(table, "All pupils") == "40 94"
}

test "the projection marks what was typed, and rates that aren't its own" {
  var plan = north()
  plan.enter_assumption(0, :intake(0, 2029), "60")
  plan.enter_assumption(0, :overtype(0, 2028, 1), "70")
  table =
    pupils_sheet(plan.district, plan.scenarios[0], Forecast.of(plan.district, plan.scenarios[0]), 0)
  expect row_text(table, "K intake") == "50 50 *60 60 60 60 60 60 60 60"
  expect row_text(table, "Grade 1") == "55 *70 55 66 66 66 66 66 66 66 110.0%"
  expect row_text(table, "Grade 2") == "44 55 70 55 66 66 66 66 66 66 ~100.0%"
  expect row_text(table, "All pupils").starts_with("149 175 185")
}
