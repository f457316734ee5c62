import ./helpers { steady_plan }

type Counted = Int where 2026 <= it <= 2028
type Homes = Int where 0 <= it <= 2

// What one scenario has for one neighborhood: its homes from 2026 to 2029, and whether an intake is
// typed for each of `intake_years`. Those are at both ends of the projection.
type Guesses { homes: [Homes?; 4], has_intake: [Bool; 5] }
const intake_years = [2027, 2028, 2029, 2038, 2039]

fn plan_with(guesses: [[Guesses; 2]; 2], last_counted: Counted) -> Plan {
  var plan = steady_plan([20, 20])
  plan.enter_fact(:last_year, "{last_counted}")
  plan.copy_scenario(0, "Copy")
  for scenario, areas in guesses {
    for at, own in areas {
      for step, homes in own.homes {
        if homes is some(count) {
          plan.enter_assumption(scenario, :new_homes(at, 2026 + step), "{count}")
        }
      }

      for step, year in intake_years {
        if own.has_intake[step] { plan.enter_assumption(scenario, :intake(at, year), "20") }
      }
    }
  }

  plan
}

fn expected_names(pairs: [Text]) -> Text {
  pairs[0] + ["", ", and 1 other", ", and 2 others", ", and 3 others"][pairs.size - 1]
}

fn expected_notice(guesses: [[Guesses; 2]; 2], from: Counted, to: Counted) -> Text? {
  var with_homes = List<Text>(), with_intakes = List<Text>()
  for scenario, name in ["Baseline", "Copy"] {
    for at, own in guesses[scenario] {
      var built = 0, is_typed = false
      for year in from + 1..=to { built += own.homes[year - 2026] else 0 }
      for year in to + 1..=to + 10 {
        if intake_years.find(year) is some(step) and own.has_intake[step] { is_typed = true }
      }

      if built > 0 { with_homes.push("Area {at + 1} in {name}") }
      if built > 0 and is_typed { with_intakes.push("Area {at + 1} in {name}") }
    }
  }

  if with_homes.is_empty() { return none }
  var text = "Homes for {expected_names(with_homes)}{if with_homes.size > 1 { "," } else { "" }}"
  text.add(" are now taken as built through {to}. If they weren't, correct them under History.")
  if with_intakes.size > 0 {
    text.add(" Check the intakes for {expected_names(with_intakes)}.")
    text.add(" They must now cover the homes built through {to}.")
  }

  text
}

fn App.take_notice(edit self) -> Text? {
  notices = replace(edit @notices, [])
  if notices.is_empty() { none } else { notices.map(each => each.text).join(" ") }
}

test "however the last counted year moves, the notices have just the homes and intakes to check" (
  guesses: [[Guesses; 2]; 2],
  from: Counted,
  to: Counted,
) {
  var app = App.new(Figures.of(plan_with(guesses, from)))
  app.open(:district)
  app.move(1, 0)
  expected = expected_notice(guesses, from, to)

  var pasting = copy app
  pasting.paste("{to}")
  expect pasting.take_notice() == "Pasted 1 cell. {expected else ""}".trim()

  app.mode = :typing(Prompt {
    title: "",
    text: "{to}",
    purpose: :entry(:fact(:last_year)),
    opening: :over_cell,
  })

  app.submit()
  expect app.take_notice() == expected
  if from == to { return }

  app.undo()
  expect app.take_notice() == expected_notice(guesses, to, from)
  app.redo()
  expect app.take_notice() == expected
}
