// Generated keys on every page, against the rules that must always hold.
import json
import extra/term_ui as ui
import ../app { App }
import ../figures { Figures }
import ../files
import ../keyboard { delete, down, end, escape, page_down, pasted, right, up }
import ../pages { Page }
import ../plan { Plan }
import ../results
import ../sample
import ./driver { edits, press, render }
import ./starts { app_of, sample_app }

// Single keys seldom get through a prompt, so these mix in whole actions.
const moves: List<Text> = [
  "r",
  "c",
  "p",
  "h",
  "z",
  "w",
  "b",
  "g",
  "d",
  "s",
  "t",
  "v",
  "[",
  "]",
  "u",
  "U",
  "<",
  ">",
  "\r",
  up,
  down,
  right,
  page_down,
  end,
  delete,
  escape,
  "xy",
  "xyxyxyxyxyxy",
  "aNew\r",
  "n2\r",
  "0\r",
  "7\r",
  "99999\r",
  "K-8\r",
  "2025\r",
  "\r{down}\r",
  "f",
  "z\r{down}\rf{end}\r",
  pasted("1\t2\r3\t4"),
]

test "no keys break the screen, and undo takes them all back" (
  choices: List<u8>,
  size: (u8, u8),
  is_empty: Bool,
) {
  start = if is_empty { Plan.new(2026) } else { sample.plan() }
  var app = app_of(start), session = ui.Session.new((size.0 % 100, size.1 % 30))
  for choice in choices.first_items(16) {
    session.send_keys(moves[choice % moves.size])
    _ = render(edit session, edit app)
  }

  for _ in 0..app.revision { app.undo() }
  expect app.figures.plan == start
}

fn yearly_pupils(app: App) -> List<Int> {
  app.figures.forecasts.flat_map(forecast => forecast.years.map(year => year.pupils()))
}

// Looks at one change that was made from `before`, which wasn't an undo or a redo.
fn expect_rules_kept(before: App, after: App) {
  (was, now) = (before.figures.plan, after.figures.plan)
  if before.focus.page is :zones
      and now.district.neighborhoods.size == was.district.neighborhoods.size {
    expect yearly_pupils(after) == yearly_pupils(before)
  }

  if now.district == was.district {
    for at, scenario in was.scenarios {
      expect at == before.focus.scenario or now.scenarios.has(scenario)
    }
  }
}

type Visit { page: Page, switches_scenario: Bool, down: u8, right: u8, edit_keys: u8 }

test "whatever is edited, the rules hold on the screen and the plan reads back" (
  visits: [Visit; 6],
) {
  var app = sample_app()
  for visit in visits {
    if visit.switches_scenario { app.next_scenario() }
    app.open(visit.page)
    app.move(visit.down % 8, visit.right % 8)

    before = copy app
    keys = edits[visit.edit_keys % edits.size]
    _ = press(edit app, keys)
    screen = press(edit app, escape)
    if keys != "u" and keys != "U" { expect_rules_kept(before, app) }

    plan = json.decode_saved<Plan>(files.encode(app.figures.plan))
    scenario = plan.scenarios[app.focus.scenario]
    verdict = results.verdict(plan.district, Figures.of(plan).forecasts[app.focus.scenario])
    expect plan == app.figures.plan
    expect screen.lines()[1].starts_with("{scenario.name}  {verdict.text}".first_bytes(70).trim())
  }
}
