// A table of text, as it's shown on the screen.

// What a cell means to its reader, which decides how it's colored.
pub type Tone = plain | muted | total | typed | tight | short

pub data Cell { text: Text, tone: Tone = :plain }
pub data Row { label: Text, cells: List<Cell> }

// Each row has a cell for each of `columns`. `corner` is the heading of the rows' labels.
pub data Sheet { title: Text, corner: Text, columns: List<Text>, rows: List<Row> }

// A position among a sheet's cells.
pub data Cursor { row: Size = 0, column: Size = 0 }

// Moves the cursor, stopping at the sheet's edges.
pub fn Sheet.moved(self, cursor: Cursor, down: Int, right: Int) -> Cursor {
  Cursor {
    row: (cursor.row + down).clamp(0, max(@rows.size - 1, 0)),
    column: (cursor.column + right).clamp(0, max(@columns.size - 1, 0)),
  }
}

pub fn Row.followed_by(take self, take cell: Cell) -> Row { Row { ..self, cells: @cells + [cell] } }
