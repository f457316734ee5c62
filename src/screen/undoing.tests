// Undo and redo, and what counts as a change.
import ../keyboard { delete, down, escape, right }
import ../pages { Page }
import ../plan { Plan }
import ../sample
import ./driver { cell, edits, press }
import ./starts { app_of, sample_app }

test "undo goes back to the change, and redo makes it again" {
  var app = sample_app()
  expect press(edit app, "g20\rvr").contains("Spare classrooms")
  changed = app.figures.plan
  expect press(edit app, "u").contains("Class size limit") and app.focus.scenario == 0
  expect app.figures.plan == sample.plan() and press(edit app, "u").contains("nothing to undo")
  _ = press(edit app, "U")
  expect app.figures.plan == changed
  expect press(edit app, "u21\rU").contains("nothing to redo")
}

test "redo shows the change that it makes" {
  var app = sample_app()
  expect press(edit app, "g20\rvruU").contains("Class size limit")
  expect app.focus.scenario == 0 and cell(app, 0, 0) == "20"
}

test "undo and redo go to the change, wherever they're pressed" {
  var app = sample_app()
  page = each(Page.all)

  // This is the last scenario, neighborhood and school, so a removal leaves nothing in its place.
  _ = press(edit app, "vh[c[{page.key}")
  before = copy app
  _ = press(edit app, edits[each(0..edits.size)])
  _ = press(edit app, escape)
  if app.revision == 0 { return }
  changed = app.figures.plan

  for _ in 0..2 {
    _ = press(edit app, "vh]\tu")
    expect app.figures.plan == before.figures.plan
    expect app.focus == before.focus and app.cursor == before.cursor

    _ = press(edit app, "vh]\tU")
    expect app.figures.plan == changed and app.focus.page == page
    expect app.focus.scenario == min(before.focus.scenario, changed.scenarios.size - 1)
  }
}

test "the last 100 changes can be undone, and an entry that changes nothing isn't one" {
  var app = app_of(Plan.new(2026))
  app.open(:grades)
  for limit in 101..=202 {
    app.paste("{limit}")
    app.paste("{limit}")
  }

  for _ in 0..100 { app.undo() }
  expect cell(app, 0, 0) == "102"
  expect press(edit app, "u").contains("nothing to undo")
}

test "Del on a projected number, or choosing the same school, leaves a change to be redone" {
  var app = sample_app()
  _ = press(edit app, "g20\r")
  changed = app.figures.plan
  _ = press(edit app, "u{each("p{down}{down}{delete}", "z{right}\r\r")}U")
  expect app.figures.plan == changed
}

test "an edit counts as a change just when it changes the table" {
  var app = sample_app()
  app.open(each(Page.all))
  app.move(each(0, 3), each(0, 1))
  before = app.sheet()
  _ = press(edit app, edits[each(0..edits.size)])
  expect (app.revision > 0) == (app.sheet() != before)
}
