// Words the notices that follow a change to the plan.
import ./names
import ./outlook { Outlook }
import ./plan { Plan }
import ./sheet { Cell }
import ./units { Period }

// Names each neighborhood and scenario that has such an outlook, as in "North in Baseline".
fn pairs_where(plan: Plan, holds: fn(Outlook) -> Bool) -> List<Text> {
  var pairs = List<Text>()
  for scenario in plan.scenarios {
    for at, expected in scenario.outlooks {
      if not holds(expected) { continue }
      area = names.cut_for_message(plan.district.neighborhoods[at].name)
      pairs.push("{area} in {names.cut_for_message(scenario.name)}")
    }
  }

  pairs
}

fn first_and_others(pairs: [Text]) -> Text? {
  first = try pairs.first()
  if pairs.size == 1 {
    first
  } else {
    "{first}, and {(pairs.size - 1).with_noun("other", "others")}"
  }
}

fn homes_to_check(plan: Plan, before: Period) -> Text? {
  now = plan.district.period
  built = pairs_where(plan, expected => expected.has_homes_to_check(before, now))
  pairs = try first_and_others(built)
  comma = if built.size > 1 { "," } else { "" }
  advice = "If they weren't, correct them under History."
  "Homes for {pairs}{comma} are now taken as built through {now.last}. {advice}"
}

fn intakes_to_check(plan: Plan, before: Period) -> Text? {
  now = plan.district.period
  outdated = pairs_where(plan, expected => expected.has_intakes_to_check(before, now))
  pairs = try first_and_others(outdated)
  "Check the intakes for {pairs}. They must now cover the homes built through {now.last}."
}

// Points out the homes and intakes to check, if the last counted year has moved on from `before`.
// `summary` says what was done. It shares the first notice's lines, to leave room for the table.
pub fn after_change(plan: Plan, before: Period, summary: Str? = none) -> List<Cell> {
  // With no homes to check, there are no intakes to check either.
  homes = homes_to_check(plan, before) else {
    done = summary else return []
    return [Cell { text: done, tone: :total }]
  }

  var texts: List<Text> = [if summary is some(done) { "{done} {homes}" } else { homes }]
  if intakes_to_check(plan, before) is some(intakes) { texts.push(intakes) }
  texts.map(text => Cell { text, tone: :short })
}
