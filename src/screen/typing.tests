// Typing into a cell, and the keys that accept an entry.
import ../fields { Field }
import ../helpers { north_and_south, row_text }
import ../keyboard {
  backspace, ctrl_u, delete, down, end, escape, home, left, page_down, page_up, pasted, right,
  shift_tab, up,
}
import ../pages { Page }
import ../sample
import ../sheet { Cursor }
import ../units { Grade, Year }
import ./driver { cell, press, rooms_row }
import ./starts { app_of, north_history, sample_app }

// The keys that reach a cell in the sample's second scenario, what to type there, and its field.
// Pupils and History show the third neighborhood.
fn cell_case(page: Page, row: Size, column: Size) -> (Text, Text, Field) {
  keys = "vp]]{page.key}{down.repeat(row)}{right.repeat(column)}"
  ahead = Year(2027 + column)
  match (page, row, column) {
    (:pupils, 0, _) => (keys, "77", :assumption(:intake(2, ahead)))
    (:pupils, 1, _) => (keys, "77", :assumption(:new_homes(2, ahead)))
    (:pupils, _, _) => (keys, "77", :assumption(:overtype(2, ahead, Grade(row - 2))))
    (:history, _, _) => (keys, "77", :fact(:count(2, Year(2022 + column), Grade(row))))
    (:grades, _, 0) => (keys, "77", :assumption(:class_limit(Grade(row))))
    (:grades, _, _) => (keys, "77", :assumption(:pupils_from_homes(Grade(row))))
    (:wings, _, 0) => (keys, "77", :assumption(:wing_rooms(row)))
    (:wings, _, _) => (keys, "2033", :assumption(:wing_opens(row)))
    (:buildings, _, 0) => (keys, "1-4", :fact(:school_grades(row)))
    (:buildings, _, _) => (keys, "77", :fact(:school_rooms(row)))
    (:district, 0, _) => (keys, "2023", :fact(:first_year))
    (:district, 1, _) => (keys, "2025", :fact(:last_year))
    (:district, _, _) => (keys, "8", :fact(:last_grade))
    else => panic("nothing is typed into {page.title}")
  }
}

test "what's typed goes to the cell under the cursor, in the current scenario, and shows there" {
  (page, rows, columns) = each(
    (Page.pupils, 15, 10),
    (:history, 13, 5),
    (:grades, 13, 2),
    (:wings, 2, 2),
    (:buildings, 5, 2),
    (:district, 3, 1),
  )
  (row, column) = (Size(each(0, 1, 2, rows - 1) % rows), Size(each(0, 1, columns - 1) % columns))
  (keys, text, field) = cell_case(page, row, column)

  var app = sample_app(), expected = sample.plan()
  _ = press(edit app, "{keys}{text}\r")
  field.enter(edit expected, 1, text)
  expect app.figures.plan == expected and app.sheet().rows[row].cells[column].text == text
}

test "a series is typed down the grades, or along the years" {
  var app = sample_app()
  _ = press(edit app, "h11\r12\r")
  expect cell(app, 0, 0) == "11" and cell(app, 1, 0) == "12"
  _ = press(edit app, "p21\r22\r")
  expect row_text(app.sheet(), "K intake").starts_with("*21 *22 22")
}

test "Enter edits the text that's there, and q is then just a letter" {
  var app = sample_app()
  expect press(edit app, "b\rq").contains("Oakwood, Grades: K-5q")
}

test "Enter opens a cell at its end, even straight after leaving the middle of the same text" {
  var app = north_history()
  _ = press(edit app, "\r{left}{down}\r5\r")
  expect cell(app, 0, 0) == "20" and cell(app, 1, 0) == "205"
}

test "Home and End move within an entry's text" {
  var app = north_history()
  _ = press(edit app, "\r{home}1{end}5\r")
  expect cell(app, 0, 0) == "1205"
}

test "the hint names the keys that accept what's being typed" {
  var app = north_history()
  for (key, hint) in [
    ("2", "Enter, Tab or an arrow accepts, and Esc cancels."),
    ("\r", "Enter, Tab, Up or Down accepts, and Esc cancels."),
    ("a", "Enter accepts, and Esc cancels."),
  ] {
    expect press(edit app, key).lines()[22] == hint
    _ = press(edit app, escape)
  }
}

test "Backspace clears a count, which is then projected as 0 with a warning" {
  var app = north_history()
  screen = press(edit app, "{end}{backspace}")
  expect row_text(app.sheet(), "Kindergarten") == "20 20 20 20 ·"
  expect screen.lines()[2] == "1 blank count for 2026 taken as 0, first in North."
  expect rooms_row(app, "Oak") == "-1 0 1 2 3 3 3 3 3 3"
}

test "Del is refused on a cell that can't be blank" {
  var app = app_of(north_and_south())
  screen = press(edit app, "b{right}{delete}")
  expect screen.lines()[22] == "Expected a whole number from 0 to 99999."
  expect row_text(app.sheet(), "Oak") == "K-5 9"
}

test "a worked-out cell can't be typed into" {
  var app = sample_app()
  expect press(edit app, "5").contains("Nothing can be typed here.") and app.mode is :browsing
}

test "a refused entry stays to be corrected, and Esc drops it" {
  var app = sample_app()
  screen = press(edit app, "g0\r")
  expect screen.contains("from 1 to 999") and screen.contains("Kindergarten, Class size limit: 0")
  expect not press(edit app, escape).contains("from 1 to 999")
  expect app.mode is :browsing and app.figures.plan == sample.plan()
}

test "an entry that would make the projection run away is refused" {
  var app = sample_app()
  expect press(edit app, "p99999\r")
    .contains("grade 2 in Eastfield would pass 99999 pupils in 2029")
  expect app.figures.plan == sample.plan()
}

test "a minus or a point before a number isn't dropped" {
  var app = sample_app()
  expect press(edit app, "p{down}{each("-200", ".5", "<5")}\r").contains("Expected a whole number")
  expect app.figures.plan == sample.plan()
}

test "typing a text does to the plan what pasting it does" (marks: [u8; 2], number: u8) {
  // These are the keys that aren't letters or commands.
  keys = `!"#$%&'()*+,-./:;<=>@\^_{|}~−≈½0123456789`.char_list()
  page = each("p", "h", "g", "b")
  start = marks[..each(1, 2)].map(mark => "{keys[mark % keys.size]}").join("")
  text = "{start}{number % 13}"

  var by_keys = sample_app(), by_paste = copy by_keys
  _ = press(edit by_keys, "{page}{text}\r")
  _ = press(edit by_paste, "{page}{pasted(text)}")
  expect by_keys.figures.plan == by_paste.figures.plan
}

test "the arrows and Tab accept an entry and move, and each entry is one change" {
  var app = north_history()
  _ = press(edit app, "25{down}30\t21{up}22{right}23\r")
  expect row_text(app.sheet(), "Kindergarten") == "25 22 23 20 20"
  expect row_text(app.sheet(), "Grade 1") == "30 21 20 20 20"
  _ = press(edit app, "u")
  expect row_text(app.sheet(), "Kindergarten") == "25 22 20 20 20"
  expect row_text(app.sheet(), "Grade 1") == "30 21 20 20 20"
}

test "an arrow leaves a refused entry open, stops at the edge, and moves in a text after Enter" {
  var app = north_history()
  screen = press(edit app, "2x{down}")
  expect screen.contains("Expected a whole number") and screen.contains("Kindergarten, 2022: 2x")
  expect app.figures.plan == north_and_south() and app.cursor == Cursor {}

  _ = press(edit app, escape)
  _ = press(edit app, "24{up}")
  expect cell(app, 0, 0) == "24" and app.cursor == Cursor {}
  _ = press(edit app, "\r{left}0\r")
  expect cell(app, 0, 0) == "204"
}

// Each key that leaves an entry, and the one that moves as far when nothing is being typed.
const exits: [(Str, Str)] = [
  (up, up),
  (down, down),
  (left, left),
  (right, right),
  ("\t", right),
  (shift_tab, left),
  (page_up, page_up),
  (page_down, page_down),
]

type Typing { opens_with_enter: Bool, text: u8, exit: u8 }

test "on any page, typing and then moving does just what pasting and then moving does" (
  page: u8,
  entries: [Typing; 5],
) {
  var app = north_history()
  _ = press(edit app, "wa\ra\r{["p", "h", "w", "b", "g", "d"][page % 6]}")
  for entry in entries {
    text = ["7", "12", "2025", "2027", "2x"][entry.text % 5]
    (exit, arrow) = exits[entry.exit % exits.size]
    if app.sheet().rows[app.cursor.row].cells[app.cursor.column].field is none {
      _ = press(edit app, arrow)
      continue
    }

    var expected = copy app
    stays_open = (entry.opens_with_enter and [left, right].has(exit))
      or press(edit expected, pasted(text)).contains("Nothing was pasted.")
    if not stays_open { _ = press(edit expected, arrow) }

    // Ctrl-U clears the text that Enter opens.
    opening = if entry.opens_with_enter { "\r{ctrl_u}" } else { "" }
    _ = press(edit app, "{opening}{text}{exit}")
    expect (app.mode is :typing(_)) == stays_open
    expect app.figures.plan == expected.figures.plan and app.revision == expected.revision
    expect app.focus == expected.focus and app.cursor == expected.cursor
    _ = press(edit app, escape)
  }
}

test "a prompt for a name stays open at the keys that leave a cell" {
  var app = north_history()
  (exit, _) = exits[each(0..exits.size)]
  _ = press(edit app, "{each("h", "b", "s")}{each("a", "n")}2{exit}")
  expect app.mode is :typing(prompt) and prompt.text.ends_with("2")
  expect app.figures.plan == north_and_south() and app.cursor == Cursor {}
}
