import ./units { Span }

const lower = Span { first: 0, last: 5 }

// North goes to Ash and South to Birch, and Birch gets four more rooms in 2029.
fn two_schools() -> Plan {
  var plan = Plan.new(2026)
  for index, (neighborhood, school) in [("North", "Ash"), ("South", "Birch")] {
    plan.add_neighborhood(Neighborhood { name: neighborhood })
    plan.add_school(School { name: school, grades: lower, rooms: 10 })
    plan.reassign(0, index, Assignment { from: 2027, grades: lower, school: index })
  }

  plan.add_wing(0, Wing { school: 1, rooms: 4, opens: 2029 })
  plan
}

fn Plan.school_of(self, scenario: Size, neighborhood: Size) -> Text? {
  @district.schools[
    try @scenarios[scenario].zones[neighborhood].school_for(@district.schools, 2027, 0)
  ].name
}

test "a wing's rooms count from the year that it opens, at its own school" {
  plan = two_schools()
  expect [2028, 2029, 2036].map(year => plan.scenarios[0].rooms_at(plan.district, 1, year))
    == [10, 14, 14]
  expect plan.scenarios[0].rooms_at(plan.district, 0, 2036) == 10
}

test "a copied scenario starts the same, and then goes its own way" {
  var plan = two_schools()
  plan.copy_scenario(0, "Copy")
  expect plan.scenarios[1] == Scenario { ..plan.scenarios[0], name: "Copy" }

  plan.reassign(1, 0, Assignment { from: 2027, grades: lower, school: 1 })
  plan.remove_wing(1, 0)
  expect plan.scenarios[0] == two_schools().scenarios[0]

  plan.remove_scenario(0)
  expect plan.school_of(0, 0) == "Birch" and plan.scenarios[0].wings.is_empty()
}

test "removing a school leaves another's neighborhoods and wings with it, in every scenario" {
  var plan = two_schools()
  plan.copy_scenario(0, "Copy")
  plan.remove_school(0)
  scenario = each(0..2)
  expect plan.school_of(scenario, 0) is none and plan.school_of(scenario, 1) == "Birch"
  expect plan.scenarios[scenario].rooms_at(plan.district, 0, 2029) == 14
}

test "a removed school takes its wings with it" {
  var plan = two_schools()
  plan.remove_school(1)
  expect plan.scenarios[0].wings.is_empty()
}

test "removing a neighborhood leaves the next one with its own school" {
  var plan = two_schools()
  plan.remove_neighborhood(0)
  expect plan.district.neighborhoods[0].name == "South" and plan.school_of(0, 0) == "Birch"
}

test "an entry goes to its own cell, and a blank clears it" {
  var plan = two_schools()
  plan.enter_fact(:count(1, 2025, 3), "41")
  plan.enter_assumption(0, :intake(1, 2028), "42")
  plan.enter_assumption(0, :new_homes(1, 2029), "43")
  plan.enter_assumption(0, :overtype(1, 2030, 4), "44")
  expect plan.district.neighborhoods[1].history.get(2025, 3) == 41
  expected = plan.scenarios[0].outlooks[1]
  expect expected.intakes.get(2028) == 42 and expected.new_homes.get(2029) == 43
  expect expected.overtypes.get(2030, 4) == 44 and plan.scenarios[0].outlooks[0] == Outlook {}

  plan.enter_assumption(0, :intake(1, 2028), "")
  expect plan.scenarios[0].outlooks[1].intakes.is_empty()
}

test "an entry that's refused changes nothing" {
  var plan = two_schools()
  (fact, text) = each(
    (Fact.first_year, "2027"),
    (:last_year, "2021"),
    (:school_name(0), "birch"),
    (:school_rooms(0), ""),
  )
  expect plan.enter_fact(fact, text) fails typed.Refusal { .. }
  expect plan == two_schools()
}
