import ./helpers { export_of }
import ./plan { Plan }
import ./sample

fn page_text(plan: Plan, scenario: Size) -> Text { export_of(Figures.of(plan), scenario) }

test "each scenario's page has its own verdict, rooms and wings" {
  baseline = page_text(sample.plan(), 0)
  expect baseline.contains("First short in 2029: Oakwood by 3 rooms.")
  expect baseline.contains(
    ">Oakwood</th><td class='plain'>3</td><td class='plain'>1</td><td class='short'>-3</td>"
  )
  expect baseline.contains("colspan='10'>Oakwood</td></tr>") and not baseline.contains("Caution")

  extended = page_text(sample.plan(), 1)
  expect extended.contains("<h1>Classroom needs: Oakwood wing</h1>")
  expect extended.contains("First short in 2036: Central High by 1 room.")
  expect extended.contains(">Oakwood</th><td class='plain'>6</td><td class='plain'>2029</td>")
}

test "the board is told of pupils with no school, and of overtypes" {
  var plan = sample.plan()
  plan.remove_school(4)
  plan.enter_assumption(0, :overtype(0, 2030, 3), "777")
  text = page_text(plan, 0)
  projections = Figures.of(plan).forecasts[0].projections
  high_school = [9, 10, 11, 12].sum(grade => (projections.sum(each => each[0][grade]) + 500) / 1000)
  expect text.contains("Caution: {high_school} pupils have no school in 2027.")
    and text.contains(">*777<")
}

test "a name can't become markup, or choose a folder" {
  var plan = sample.plan()
  plan.enter_fact(:school_name(0), "<b>A & B")
  expect not page_text(plan, 0).contains("<b>")
  expect file_name("../Plan B: École 2/3") == "Plan-B-École-2-3" and file_name("...") == "scenario"
  expect file_name("é".repeat(300)).size == 100
}

test "the board is told why the tables may not add up" {
  expect page_text(sample.plan(), 0).contains("may not add up exactly to the district.")
}
