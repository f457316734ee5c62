// Choosing a neighborhood's school on Zones.
import ../helpers { line_of, row_text }
import ../keyboard { delete, down, end, escape, right }
import ../sample
import ./driver { moved_in, press, rooms_row }
import ./starts { moved_north, sample_app }

test "reassigning a neighborhood changes the shortages at once, and not the total" {
  var app = sample_app()
  before = press(edit app, "z{down}{right}{right}")
  expect line_of(before, "Oakwood").ends_with(" 2029")

  choices = press(edit app, "\r")
  expect choices.contains("Mill Pond K-5, from 2029") and not choices.contains("(6-8)")
  after = press(edit app, "{down}\r")
  expect after.contains("K-5  Mill Pond") and after.contains("Oakwood ─── Lincoln ───")
  expect line_of(after, "Oakwood").ends_with(" -")
    and line_of(after, "Lincoln") != line_of(before, "Lincoln")
  expect line_of(after, "All pupils") == line_of(before, "All pupils")
  expect press(edit app, delete) == before
}

test "a reassignment begins in the cursor's year, for the cursor's row alone" {
  var app = sample_app()
  column = each(0..10)
  _ = press(edit app, "vz{down}{right.repeat(column)}")
  before = app.sheet()
  _ = press(edit app, "\r{down}\r")
  expect row_text(app.sheet(), "K-5  Mill Pond")
    == "{"Oakwood ".repeat(column)}{"Lincoln ".repeat(10 - column)}".trim()
  for at, row in app.sheet().rows { expect at == 1 or row == before.rows[at] }
}

test "choosing the school that a neighborhood has still replaces a later move" {
  var app = sample_app()
  _ = press(edit app, "z{end}\r{down}\r")
  expect row_text(app.sheet(), "K-5  Eastfield").ends_with("Oakwood Lincoln")
  _ = press(edit app, "z{right}\r\r")
  expect row_text(app.sheet(), "K-5  Eastfield") == "Oakwood ".repeat(10).trim()
}

test "Esc leaves a neighborhood where it was" {
  var app = sample_app()
  _ = press(edit app, "z\r{down}{escape}")
  expect app.mode is :browsing and app.figures.plan == sample.plan()
}

test "a neighborhood's first school still holds if the projection starts a year sooner" {
  var app = sample_app()
  expect not press(edit app, "z{delete}\r\rd{down}2025\r").contains("no school")
}

test "pupils whose school stops teaching their grade are pointed out" {
  var app = sample_app()
  expect press(edit app, "bK-4\rz").contains("pupils have no school in 2027")
  expect row_text(app.sheet(), "5    Eastfield").starts_with("(no school)")
}

test "a school's grades split the rows of Zones until it's removed, and change no figure" {
  var app = moved_north()
  for (keys, rows) in [
    ("z", "K-5  North, K-5  South"),
    ("baFir\rK-2\rz", "K-2  North, K-2  South, 3-5  North, 3-5  South"),
    ("bxyz", "K-5  North, K-5  South"),
  ] {
    _ = press(edit app, keys)
    expect app.sheet().rows.map(row => row.label).join(", ") == rows
    expect rooms_row(app, "Oak") == "-3 -3 3 3 3 3 3 3 3 3"
    expect rooms_row(app, "Pupils moved") == moved_in(2029, 100)
  }
}
