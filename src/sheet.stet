// A table of text, as it's shown on the screen.
import ./fields { Field, Item, ZoneCell }
import ./typed { Refusal }

// What a cell means to its reader, which decides how it's colored.
pub type Tone = plain | muted | total | typed | tight | short

// A cell that has neither a field nor a zone is worked out, and can't be changed.
pub data Cell {
  text: Text,
  tone: Tone = :plain,
  field: Field? = none,
  zone: ZoneCell? = none,
  // Its text is the school of an assignment that lets some groups finish where they were.
  is_phased: Bool = false,
}

// `name_start` is where the name begins, in a label such as "K-5  Mill Pond".
pub data Row { label: Text, name_start: Size = 0, cells: List<Cell>, item: Item? = none }

pub fn Row.name(self) -> Str { @label[@name_start..] }

// A star marks a typed value among others that are worked out, for a reader who has no colors.
pub fn Cell.mark(self) -> Str {
  if @is_phased { "»" } else if @tone is :typed { "*" } else { "" }
}

// A dot shows where something can be typed.
pub fn Cell.shown(self) -> Text {
  if @text.is_empty() and @field is not none { "·" } else { "{@mark()}{@text}" }
}

// Each row has a cell for each of `columns`. `corner` is the heading of the rows' labels.
pub data Sheet {
  title: Text,
  corner: Text,
  columns: List<Text>,
  rows: List<Row>,
  // Its last row stays in view when it's cut short below another sheet.
  has_footer: Bool = false,
}

// A position among a sheet's cells.
pub data Cursor { row: Size = 0, column: Size = 0 }

// Moves the cursor, stopping at the sheet's edges.
pub fn Sheet.moved(self, cursor: Cursor, down: Int, right: Int) -> Cursor {
  Cursor {
    row: (cursor.row + down).clamp(0, max(@rows.size - 1, 0)),
    column: (cursor.column + right).clamp(0, max(@columns.size - 1, 0)),
  }
}

pub fn Row.followed_by(take self, take cell: Cell) -> Row { Row { ..self, cells: @cells + [cell] } }

// The years that a neighborhood spends at one school are shown as one cell.
pub fn Cell.merges(self) -> Bool { @zone is not none }

fn Cell.reads_like(self, other: Cell) -> Bool {
  @text == other.text and @is_phased == other.is_phased
}

// The first column, and one past the last, of the cells that are shown as one with this column's.
pub fn Row.merged_with(self, column: Size) -> (Size, Size) {
  var first = column, end = column + 1
  if not @cells[column].merges() { return (first, end) }
  while first > 0 and @cells[first - 1].reads_like(@cells[column]) { first -= 1 }
  while end < @cells.size and @cells[end].reads_like(@cells[column]) { end += 1 }
  (first, end)
}

pub fn Sheet.row_names(self) -> Set<Text> { Set.of(@rows.map(row => "{row.name()}")) }

pub fn Sheet.merged_names(self) -> Set<Text> {
  var found = Set<Text>()
  for row in @rows {
    for cell in row.cells {
      if cell.merges() { found.add(cell.text) }
    }
  }

  found
}

fn Row.has_trouble(self) -> Bool { @cells.any(cell => cell.tone is :short) }

// For a space that holds only `room` rows: those with trouble come first, led by their totals. A
// footer is the last that fits.
pub fn Sheet.worst_first(take self, room: Size) -> Sheet {
  require 0 < room < @rows.size

  footer: Row? = if @has_footer { @rows.pop() } else { none }
  @rows.sort_by(row => (not row.has_trouble(), row.item is not none))
  if footer is some(row) { @rows.insert(room - 1, row) }
  self
}

// Names a cell, as in "Grade 3, 2029".
pub fn Sheet.place(self, row: Size, column: Size) -> Text {
  "{@rows[row].label}, {@columns[column].trim()}"
}

pub data Entry { field: Field, text: Text, place: Text }

// Lays a block of texts over the sheet from the cursor, and pairs each with the field below it.
pub fn Sheet.fields_under(self, cursor: Cursor, block: [List<Text>]) -> List<Entry> {
  var entries = List<Entry>()
  for down, line in block {
    for right, text in line {
      (row, column) = (cursor.row + down, cursor.column + right)
      field = @rows.get(row)?.cells.get(column)?.field
        else fail Refusal { message: "It runs past the cells that can be typed into." }
      entries.push(Entry { field, text, place: @place(row, column) })
    }
  }

  entries
}
