// Adding, delaying and removing wings.
import ../helpers { line_of, north_and_south, row_text }
import ../keyboard { down }
import ../sample
import ./driver { every_year, press, rooms_row }
import ./starts { app_of, sample_app }

test "delaying a wing changes the shortages at once, in its own scenario" {
  var app = sample_app()
  expect line_of(press(edit app, "vw{down}"), "Oakwood") == "3 1 3 3 3 3 3 3 3 3 -"
  expect line_of(press(edit app, ">>"), "Oakwood") == "3 1 -3 -3 3 3 3 3 3 3 2029"
  expect line_of(press(edit app, "<"), "Oakwood") == "3 1 -3 3 3 3 3 3 3 3 2029"
  expect app.figures.plan.scenarios[0] == sample.plan().scenarios[0]
}

test "a wing can be brought forward into a counted year, but not delayed past 2999" {
  var app = app_of(north_and_south())
  _ = press(edit app, "wa\r3\r<")
  expect row_text(app.sheet(), "Oak") == "3 2026" and rooms_row(app, "Oak") == every_year("0")

  expect press(edit app, "2999\r>").lines()[22] == "Expected a whole number from 1900 to 2999."
  expect row_text(app.sheet(), "Oak") == "3 2999" and rooms_row(app, "Oak") == every_year("-3")
}

test "the wing that's removed is the one under the cursor, and a new one is at the chosen school" {
  var app = sample_app()
  _ = press(edit app, "vw{down}xy")
  expect app.sheet().rows.map(row => row.label) == ["Carver Middle"]
  _ = press(edit app, "a{down}\r5\r")
  expect row_text(app.sheet(), "Lincoln") == "5 2027"
}
