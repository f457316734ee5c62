// The warnings and the notices, and that none hides another.
import ../app { App }
import ../helpers {
  entering_caution, high_school_plan, line_of, row_text, steady_plan, without_tags,
}
import ../keyboard { delete, down, left, right }
import ../pages { Page }
import ../plan { Plan }
import ../results
import ../sample
import ../warnings
import ./driver { cell, every_year, exported, press, rooms_row, shows }
import ./starts { app_of, before_an_estate, north_history, sample_app }

pub type Troubles { has_blank: Bool, lacks_school: Bool, is_unsaved: Bool }

pub fn app_with(take plan: Plan, troubles: Troubles) -> App {
  if troubles.has_blank { plan.enter_fact(:count(0, 2026, 3), "") }
  if troubles.lacks_school { plan.remove_school(4) }

  var app = app_of(plan)
  if troubles.is_unsaved { app.save_problem = "NOT SAVED: the disk is full" }
  app
}

// The screen has every message whole, and each warning as the export words it.
pub fn expect_every_message(app: App, screen: Str) {
  district = app.figures.plan.district
  forecast = app.figures.forecasts[app.focus.scenario]
  expect shows(screen, results.verdict(district, forecast).text)
  scenario = app.figures.plan.scenarios[app.focus.scenario]
  for warning in warnings.of(district, scenario, forecast, :export) {
    expect shows(screen, warning)
  }

  if app.save_problem is some(problem) { expect shows(screen, problem) }
  for notice in app.notices { expect shows(screen, notice.text) }
}

// The warning that nobody enters a grade, as the export has it. The screen has to say the same.
pub fn entering_warning(edit app: App) -> Text? {
  screen = press(edit app, "")
  warning = entering_caution(exported(app)) else {
    expect not screen.contains("Nobody enters")
    return none
  }

  expect shows(screen, warning)
  warning
}

pub fn nobody_enters(name: Str, year: Int) -> Text {
  "Nobody enters grade 9 in {name} in {year}. Type that grade under Pupils."
}

pub const taken_as_built =
  "are now taken as built through 2027. If they weren't, correct them under History."

test "no message takes another's place" (troubles: Troubles, page: Page, is_refused: Bool) {
  var app = app_with(sample.plan(), troubles)
  app.open(page)
  screen = press(edit app, if is_refused { "1x\r" } else { "" })
  expect_every_message(app, screen)
}

test "a warning stays on the screen while the plan can't be saved" {
  var app = sample_app()
  app.save_problem = "NOT SAVED: the disk is full"
  screen = press(edit app, "d{down}2027\r")
  expect screen.contains("No school runs short") and screen.contains("NOT SAVED")
  expect screen.contains("78 blank counts for 2027 taken as 0")
}

test "a scenario doesn't look better for leaving pupils out" {
  var app = sample_app()
  screen = press(edit app, "z{delete}s")
  expect line_of(screen, "  no school").starts_with("276 ")
  expect press(edit app, "v").lines()[1].starts_with("Oakwood wing") and app.cursor.row == 2
}

test "pupils who join above kindergarten bring a warning, until their grade is typed in every year" {
  var app = app_of(high_school_plan([("North", 0, 60)]))
  expect entering_warning(edit app) == nobody_enters("North", 2027)
  expect rooms_row(app, "All pupils") == "180 120 60 0 0 0 0 0 0 0"

  _ = press(edit app, "saCopy\rp{down.repeat(11)}60\t")
  expect entering_warning(edit app) == nobody_enters("North", 2028)
  _ = press(edit app, "60\t".repeat(9))
  expect entering_warning(edit app) is none and rooms_row(app, "High") == every_year("-2")
  _ = press(edit app, "{left}0\r")
  expect cell(app, 11, 9) == "*0" and entering_warning(edit app) is none

  _ = press(edit app, "v")
  expect entering_warning(edit app) == nobody_enters("North", 2027)
}

test "it takes 30 pupils to bring the warning that nobody enters, and the sample has none" {
  var app = app_of(high_school_plan([("North", 0, 7)]))
  expect entering_warning(edit app) is none
  _ = press(edit app, "h{down.repeat(12)}{right.repeat(4)}8\t")
  expect entering_warning(edit app) is none
  _ = press(edit app, "9\t")
  expect entering_warning(edit app) == nobody_enters("North", 2027)

  app = sample_app()
  expect entering_warning(edit app) is none
}

test "one pupil a year from new homes silences the warning that nobody enters" {
  var app = app_of(high_school_plan([("North", 0, 60)]))
  _ = press(edit app, "p{down}16{left}")
  expect entering_warning(edit app) == nobody_enters("North", 2027)
  _ = press(edit app, "17\r")
  expect row_text(app.sheet(), "Grade 9").starts_with(every_year("1"))
  expect entering_warning(edit app) is none
}

test "counting a year with homes says that they're taken as built, and the board sees them" {
  var plan = steady_plan([26])
  plan.enter_fact(:neighborhood_name(0), "North")
  plan.enter_fact(:school_rooms(0), "9")
  var app = app_of(plan)
  screen = press(edit app, "p{down}300\rd{down}2027{each("\r", down)}")
  expect shows(screen, "Homes for North in Baseline {taken_as_built}")

  _ = press(edit app, "h{right.repeat(5)}{"26\r".repeat(6)}")
  expect rooms_row(app, "Oak") == every_year("2")
  expect without_tags(exported(app)).contains("Homes taken as built in North 2027 New homes 300")

  _ = press(edit app, "{down}{delete}")
  expect rooms_row(app, "Oak") == every_year("-3")
  expect not without_tags(exported(app)).contains("taken as built")
}

test "counting a year with homes points out a later intake, and leaves it as typed" {
  var app = before_an_estate()
  expect not press(edit app, "d{down}2027\r").contains("intake")

  screen = press(edit app, "up{right}24\rd{down}2027\r")
  expect shows(
    screen,
    "Check the intakes for Area 1 in Baseline. They must now cover the homes built through 2027.",
  )
  _ = press(edit app, "h{right.repeat(5)}{"33\r".repeat(6)}p")
  expect cell(app, 0, 0) == "*24" and cell(app, 2, 0) == "24"
}

test "the notices about homes and intakes come and go together" {
  var app = north_history()
  year = each(2027, 2028)
  homes = "p{down}{right.repeat(year - 2027)}300\r"
  screen = press(edit app, "{homes}]{homes}p{right}{right}20\rd{down}2027\r")
  expect shows(screen, "Homes for North in Baseline, and 1 other, {taken_as_built}")
    == (year == 2027)
  expect shows(screen, "Check the intakes for South in Baseline.") == (year == 2027)

  later = press(edit app, " ")
  expect not later.contains("built") and (later == screen) == (year == 2028)
}
