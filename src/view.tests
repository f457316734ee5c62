// A Session runs the view with no terminal.
import ./figures { Figures }
import ./sample

const up = "\x1b[A"
const down = "\x1b[B"
const shift_tab = "\x1b[Z"

fn sample_app() -> App { App.new(Figures.of(sample.plan())) }

// Types the keys, and returns the text on the screen.
fn press(edit app: App, keys: Str) -> Text {
  var session = ui.Session.new((80, 24))
  session.send_keys(keys)
  session.render((edit provider) => with ui.View = edit provider { show(edit app) }).text()
}

test "the arrows move through the table, and stop at its edges" {
  var app = sample_app()
  expect press(edit app, "{up}{down}{down}").contains("Spare classrooms") and app.cursor.row == 2
  _ = press(edit app, down.repeat(20))
  expect app.cursor.row == 6
}

test "Classes opens on the school under the cursor, and the brackets go to others" {
  var app = sample_app()
  expect press(edit app, "{down}c").contains("Classes at Lincoln")
  expect press(edit app, "[[").contains("Classes at Central High")
}

test "Tab goes round the pages" {
  var app = sample_app()
  expect press(edit app, shift_tab).contains("Rooms short in each scenario")
  expect press(edit app, "\t").contains("Spare classrooms")
}

test "v, or the cursor on Scenarios, picks the scenario" {
  var app = sample_app()
  expect press(edit app, "v").lines()[1].starts_with("Oakwood wing")
  expect press(edit app, "s{up}").lines()[1].starts_with("Baseline")
}

test "Pupils and History show one neighborhood at a time, and t shows them all" {
  var app = sample_app()
  expect press(edit app, "p]").contains("Projected pupils in Mill Pond")
  expect press(edit app, "t").contains("Projected pupils in the whole district")
  expect press(edit app, "h").contains("Past enrollment in Mill Pond")
}

test "every page of the sample fits a screen of 80 by 24" {
  var app = sample_app()
  page = each(Page.all)
  screen = press(edit app, "{page.key}")
  expect app.focus.page == page and not screen.contains("more →") and not screen.contains("rows 1-")
}
