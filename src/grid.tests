import extra/term_ui as ui
import ./fields { ZoneCell }
import ./units { Span }

// Cells that have a zone are merged with their like.
const zone = ZoneCell { neighborhood: 0, band: Span { first: 0, last: 5 }, year: 2027 }

// Each cell holds its row and its column, as in 3.1.
fn numbered(rows: Size, columns: Size) -> Sheet {
  Sheet {
    title: "Title",
    corner: "Name",
    columns: List.filled_by(columns, column => "C{column}"),
    rows: List.filled_by(rows, row => Row {
      label: "Row {row}",
      cells: List.filled_by(columns, column => Cell { text: "{row}.{column}" }),
    }),
  }
}

fn drawn(sheet: Sheet, cursor: Cursor, size: (Int, Int)) -> Frame {
  var frame = Frame.new(size)
  draw(edit frame, sheet, cursor)
  frame
}

test "cells line up under their headings, and a wide number isn't cut" {
  var sheet = numbered(2, 2)
  sheet.rows[1].cells[0].text = "12345678"
  expect drawn(sheet, Cursor {}, (40, 4)).text().lines() == [
    "Title",
    "Name               C0    C1",
    "Row 0             0.0   0.1",
    "Row 1        12345678   1.1",
  ]
}

test "a sheet that doesn't fit says so" {
  text = drawn(numbered(30, 10), Cursor { row: 15, column: 7 }, (40, 7)).text()
  expect text.contains("rows 14-18 of 30 ← more more →")
}

test "the cursor is always in view" (down: u8, right: u8) {
  sheet = numbered(40, 20)
  cursor = sheet.moved(Cursor {}, Int(down), Int(right))
  expect ui.highlighted_text(drawn(sheet, cursor, (40, 8))).trim()
    == "{min(down, 39)}.{min(right, 19)}"
}

test "a sheet of any size can be drawn on a screen of any size" (
  rows: u8,
  columns: u8,
  size: (u8, u8),
) {
  sheet = numbered(rows % 8, columns % 8)
  _ = drawn(sheet, sheet.moved(Cursor {}, 5, 5), (Int(size.0), Int(size.1)))
}

test "merged cells show their text once, and a long one is cut to fit" {
  var sheet = numbered(1, 4)
  sheet.rows[0].cells =
    ["Oakwood", "Oakwood", "Oakwood", "Lincoln"].map(text => Cell { text, zone })
  frame = drawn(sheet, Cursor { column: 1 }, (40, 3))
  expect frame.text().lines()[2] == "Row 0        Oakwood ───────── Linc…"
  expect ui.highlighted_text(frame) == "od ───"
}

test "a phased cell keeps its mark, isn't merged with a plain one, and is told from other names" {
  var sheet = numbered(1, 3)
  sheet.rows[0].cells = ["School 11", "School 12", "School 12"].map(text => Cell { text, zone })
  sheet.rows[0].cells[1].is_phased = true
  expect drawn(sheet, Cursor {}, (40, 3)).text().lines()[2] == "Row 0        Sc…11 »S…12 Sc…12"
}

// Some are two columns wide, and some are made of several characters.
const letters: [Str] = ["a", "e\u{301}", "学", "👩‍🏫"]

test "names that end differently look different, in labels and in merged cells" (
  picks: List<u8>,
  spare: u8,
) {
  start = picks.map(pick => letters[pick % letters.size]).join("")
  var sheet = numbered(2, 2)
  for at, edit row in sheet.rows {
    row.label = "{start}{at}"
    row.cells[0] = Cell { text: "{start}{at}", zone }
  }

  // The screen has room for one row, so the other is out of sight.
  for row in 0..2 {
    line = drawn(sheet, Cursor { row }, (24 + spare % 30, 3)).text().lines()[2]
    words = line.replace("─", "").words().map(word => "{word}")
    expect words.size == 3 and words[0].ends_with("{row}") and words[1].ends_with("{row}")
  }
}

test "a name that looks like no other is cut at its end, even if it's there twice" {
  var sheet = numbered(4, 1)
  for at, name in [
    "Oakwood Elementary",
    "Oakwood Elementary",
    "Oakwood El",
    "Oakwood Middle School",
  ] {
    sheet.rows[at].label = name
  }

  expect drawn(sheet, Cursor {}, (18, 6)).text().lines()[2..]
    == ["Oakwood El…    0.0", "Oakwood El…    1.0", "Oakwood El     2.0", "Oakwood Mi…    3.0"]
}

type School = Int where 0 <= it < 3

test "merged cells only look alike if there's no room left for their names, and lose no column" (
  ends: (List<u8>, List<u8>),
  zones: [[(School, Bool); 4]; 2],
  spare: u8,
) {
  [start, end] = [ends.0, ends.1].map(
    picks => picks.first_items(12).map(pick => letters[pick % letters.size]).join("")
  ) else panic("there are two ends")
  var sheet = numbered(2, 4)
  for at, edit row in sheet.rows {
    row.cells =
      zones[at].map(((school, is_phased)) => Cell { text: "{start}{school}{end}", zone, is_phased })
  }

  columns = 36 + Int(spare) / 2
  lines = drawn(sheet, Cursor {}, (columns, 4)).text().lines()
  expect lines[0] == "Title" and lines[1].words().count() == 5
  unused = columns - tui.display_width(lines[1])

  var meanings = Map<Text, Text>()
  for at, row in sheet.rows {
    shown = lines[2 + at].replace("─", "").replace("»", "").words().map(word => "{word}")
    for run, cells in row.cells.chunks_by(cell => cell.shown()) {
      name = cells[0].text
      expect meanings.get_or_insert(shown[2 + run], name) == name
        or unused < tui.display_width(name) - 4
    }
  }
}

test "a wide letter that lies across two merged cells is drawn, wherever the cursor is" {
  var sheet = numbered(1, 4)
  sheet.rows[0].cells =
    ["北京东小学", "北京东小学", "北京西小学", "北京西小学"].map(text => Cell { text, zone })
  (column, highlighted) = each((0, "北京"), (1, "小学"))
  frame = drawn(sheet, Cursor { column }, (40, 3))
  expect frame.text().lines()[2] == "Row 0        北京东小学  北京西小学"
  expect ui.highlighted_text(frame).trim() == highlighted
}
