// A table of text, as it's shown on the screen.
import ./fields { Field, Item }

// What a cell means to its reader, which decides how it's colored.
pub type Tone = plain | muted | total | typed | tight | short

// A cell with no field is worked out, and can't be typed into.
pub data Cell { text: Text, tone: Tone = :plain, field: Field? = none }
pub data Row { label: Text, cells: List<Cell>, item: Item? = none }

// A dot shows where something can be typed. A star marks a typed value among others that are worked
// out, for a reader who has no colors.
pub fn Cell.shown(self) -> Text {
  if @text.is_empty() and @field is not none { return "·" }
  if @tone is :typed { "*{@text}" } else { @text }
}

// Each row has a cell for each of `columns`. `corner` is the heading of the rows' labels.
pub data Sheet { title: Text, corner: Text, columns: List<Text>, rows: List<Row> }

// A position among a sheet's cells.
pub data Cursor { row: Size = 0, column: Size = 0 }

// Moves the cursor, stopping at the sheet's edges.
pub fn Sheet.moved(self, cursor: Cursor, down: Int, right: Int) -> Cursor {
  Cursor {
    row: (cursor.row + down).clamp(0, max(@rows.size - 1, 0)),
    column: (cursor.column + right).clamp(0, max(@columns.size - 1, 0)),
  }
}

pub fn Row.followed_by(take self, take cell: Cell) -> Row { Row { ..self, cells: @cells + [cell] } }
