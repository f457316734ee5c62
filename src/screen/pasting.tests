// Pasting a block from a spreadsheet.
import ../helpers { north_and_south }
import ../keyboard { down, end, pasted, right }
import ../sample
import ./driver { cell, press }
import ./messages { taken_as_built }
import ./starts { before_an_estate, north_history, sample_app }

test "a block from a spreadsheet is pasted at the cursor, and undone as one" {
  var app = sample_app()
  expect press(edit app, "h{down}{right}{pasted("1\t2\r3\t\r")}").contains("Pasted 4 cells.")
  expect [cell(app, 1, 1), cell(app, 1, 2), cell(app, 2, 1), cell(app, 2, 2)]
    == ["1", "2", "3", "·"]
  _ = press(edit app, "u")
  expect app.figures.plan == sample.plan()
}

test "a block with a bad cell, or that doesn't fit, changes nothing" {
  var app = sample_app()
  (block, message) = each(
    ("1\t2\r3\tx", "Grade 1, 2023: Expected"),
    ("1\r".repeat(14), "runs past"),
    ("1\t".repeat(5), "runs past"),
  )
  expect press(edit app, "h{pasted(block)}").contains(message) and app.figures.plan == sample.plan()
}

test "a refused paste says once that nothing was pasted, and then why" {
  var app = north_history()
  (block, reason) = each(
    ("1\t2", "It runs past the cells that can be typed into."),
    ("1\rx", "Grade 1, 2026: Expected a whole number from 0 to 99999."),
  )
  expect press(edit app, "{end}{pasted(block)}").lines()[22] == "Nothing was pasted. {reason}"
  expect app.notices.size == 1 and app.figures.plan == north_and_south()
}

test "a paste's count leads the first notice that it brings, and takes that notice's tone" {
  var app = before_an_estate()
  _ = press(edit app, "d{down}{pasted("2027")}")
  expect app.notices.map(notice => (notice.text, notice.tone))
    == [("Pasted 1 cell. Homes for Area 1 in Baseline {taken_as_built}", :short)]
  _ = press(edit app, pasted("2028"))
  expect app.notices.map(notice => (notice.text, notice.tone)) == [("Pasted 1 cell.", :total)]
}
