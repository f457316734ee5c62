// Pasting a block from a spreadsheet.
import ../keyboard { down, pasted, right }
import ../sample
import ./driver { cell, press }
import ./starts { sample_app }

test "a block from a spreadsheet is pasted at the cursor, and undone as one" {
  var app = sample_app()
  expect press(edit app, "h{down}{right}{pasted("1\t2\r3\t\r")}").contains("Pasted 4 cells.")
  expect [cell(app, 1, 1), cell(app, 1, 2), cell(app, 2, 1), cell(app, 2, 2)]
    == ["1", "2", "3", "·"]
  _ = press(edit app, "u")
  expect app.figures.plan == sample.plan()
}

test "a block with a bad cell, or that doesn't fit, changes nothing" {
  var app = sample_app()
  (block, message) = each(
    ("1\t2\r3\tx", "Grade 1, 2023: Expected"),
    ("1\r".repeat(14), "runs past"),
    ("1\t".repeat(5), "runs past"),
  )
  expect press(edit app, "h{pasted(block)}").contains(message) and app.figures.plan == sample.plan()
}
