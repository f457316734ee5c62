// Changing a reassignment's year with < and >.
import ../app { App }
import ../helpers { line_of, row_text }
import ../keyboard { delete, down, pasted, right }
import ../sample
import ../sheet { Cursor }
import ./driver { every_year, go_to_zone, moved_in, pick, press, rooms_row, whereabouts }
import ./starts { moved_north, phased_north, sample_app }

// The key says why it's refused, and changes nothing else.
fn expect_refusal(edit app: App, key: Str, reason: Str) {
  before = copy app
  expect press(edit app, key).contains(reason)
  app.notices = before.notices
  expect app == before
}

test "bringing Mill Pond's phased move forward cures Oakwood's shortage, and moves nobody" {
  var app = sample_app()
  _ = pick(edit app, "\r", 1, 2029, "Lincoln")
  var screen = pick(edit app, "f", 1, 2029, "Grades 1-5")
  for spare in ["3 2 -1 0 1 2 3 3 3 3 2029", "4 3 1 2 3 4 3 3 3 3 -"] {
    screen = press(edit app, "<")
    expect line_of(screen, "Oakwood") == spare and rooms_row(app, "Pupils moved") is none
    expect line_of(screen, "All pupils").words().get(2) == "3046"
    expect app.figures.plan.scenarios[1] == sample.plan().scenarios[1]
  }

  expect screen.contains("In 2027: K at Lincoln, 1-5 at Oakwood")
  expect screen.contains("First short in 2036: Central High by 1 room.")
  expect_refusal(edit app, "<", "2026 isn't one of the ten projected years.")
}

test "> delays the move that's in effect, the cursor follows it, and each press is one change" {
  var app = moved_north()
  screen = press(edit app, "{right.repeat(5)}>>")
  expect app.cursor == Cursor { row: 0, column: 4 }
  expect line_of(screen, "Oak") == "-3 -3 -3 -3 3 3 3 3 3 3 2027"
  expect line_of(screen, "Pupils moved") == moved_in(2031, 100)
  expect line_of(press(edit app, "u"), "Pupils moved") == moved_in(2030, 100)
  expect line_of(press(edit app, "U"), "Pupils moved") == moved_in(2031, 100)
  expect line_of(press(edit app, "uu"), "Pupils moved") == moved_in(2029, 100)
  expect app.cursor == Cursor { row: 0, column: 7 }
}

test "< and > change just the cursor's row, in the scenario on the screen" {
  var app = sample_app()
  _ = press(edit app, "v")
  _ = pick(edit app, "\r", 1, 2029, "Lincoln")
  before = app.sheet()
  (key, column) = each(("<", 1), (">", 3))
  _ = press(edit app, key)
  expect app.cursor == Cursor { row: 1, column }
  expect row_text(app.sheet(), "K-5  Mill Pond")
    == "{"Oakwood ".repeat(column)}{"Lincoln ".repeat(10 - column)}".trim()
  for at, row in app.sheet().rows { expect at == 1 or row == before.rows[at] }
  expect app.figures.plan.scenarios[0] == sample.plan().scenarios[0]
  expect app.figures.plan.scenarios[1].wings == sample.plan().scenarios[1].wings
}

test "a delayed move lets the same grades stay, and still takes one Del" {
  var app = moved_north()
  _ = pick(edit app, "f", 0, 2029, "Grades 4-5")
  screen = press(edit app, ">")
  expect line_of(screen, "Oak") == "-3 -3 -3 1 2 3 3 3 3 3 2027"
  expect line_of(screen, "Pupils moved") == moved_in(2030, 60)
  expect whereabouts(edit app, 0, 2030) == "K-3 at Elm, 4-5 at Oak"
  _ = press(edit app, delete)
  expect rooms_row(app, "Oak") == every_year("-3")
}

test "bringing a move forward keeps the one after it" {
  var app = moved_north()
  _ = pick(edit app, "\r", 0, 2034, "Ash")
  go_to_zone(edit app, 0, 2029)
  screen = press(edit app, "<")
  expect line_of(screen, "Elm") == "6 0 0 0 0 0 0 6 6 6 -"
  expect line_of(screen, "Ash") == "6 6 6 6 6 6 6 0 0 0 -"
  expect line_of(screen, "Pupils moved") == "0 100 0 0 0 0 0 100 0 0"
}

test "a row of one grade is brought forward by itself" {
  var app = moved_north()
  _ = press(edit app, "baFir\rK\r")
  go_to_zone(edit app, 0, 2029)
  screen = press(edit app, "<")
  expect line_of(screen, "Elm") == "6 5 0 0 0 0 0 0 0 0 -"
  expect line_of(screen, "Pupils moved") == moved_in(2029, 80)
}

test "bringing only the lower row forward sends a group back to its old school" {
  var app = phased_north()
  _ = press(edit app, "baFir\rK-2\r")
  go_to_zone(edit app, 0, 2029)
  _ = press(edit app, "<")
  expect whereabouts(edit app, 0, 2028) == "K at Elm, 1-2 at Oak"
  expect whereabouts(edit app, 2, 2031) == "3-5 at Oak"
}

test "< and > need an assignment, and one before it" {
  var app = moved_north()
  (keys, reason) = each(
    (down, "This row has no assignment before this one."),
    ("z{right}", "This row has no assignment before this one."),
    ("z{delete}{right}{right}", "This row has no assignment before this one."),
    ("z{delete}", "This row has no assignment in 2027."),
    ("xyxy", "There's no assignment here."),
  )
  _ = press(edit app, keys)
  expect_refusal(edit app, each("<", ">"), reason)
}

test "a move can be delayed to the last projected year, and no further" {
  var app = moved_north()
  for year in 2030..=2036 {
    expect line_of(press(edit app, ">"), "Pupils moved") == moved_in(year, 100)
  }

  expect_refusal(edit app, ">", "2037 isn't one of the ten projected years.")
  expect line_of(press(edit app, "u"), "Pupils moved") == moved_in(2035, 100)
}

test "a move that has already happened keeps its year" {
  var app = moved_north()
  counts = pasted("20\t20\t20\r".repeat(6))
  _ = press(edit app, "d{down}2029\rh{right.repeat(5)}{counts}]{counts}[z")
  expect_refusal(edit app, each("<", ">"), "This move has already happened, in 2029.")
}

test "a move doesn't take another's year, even if they look like one" {
  var app = moved_north()
  _ = pick(edit app, "\r", 0, 2030, "Ash")
  _ = pick(edit app, "\r", 0, 2031, "Elm")
  expect_refusal(edit app, "<", "This row has another assignment from 2030.")
  go_to_zone(edit app, 0, 2030)
  expect line_of(press(edit app, "{delete}>"), "Pupils moved") == moved_in(2030, 100)
  expect_refusal(edit app, ">", "This row has another assignment from 2031.")
}
