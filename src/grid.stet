// Draws a sheet on the terminal. The headings and the rows' labels stay put, and the cells scroll
// to keep the cursor in view.
import extra/tui { Frame, Style }
import ./names
import ./sheet { Cell, Cursor, Row, Sheet, Tone }

// The title and the columns' headings.
pub const heading_rows = 2

// Five digits and a space.
const min_cell_width = 6
const min_label_width = 12

pub table tone_style(tone: Tone) -> Style {
  :plain => Style {}
  :muted => Style { dim: true }
  :total => Style { bold: true }
  :typed => Style { color: :cyan, bold: true }
  :tight => Style { color: :yellow }
  :short => Style { color: :red, bold: true }
}

// Where a column is on the screen.
data Slot { column: Size, left: Int, width: Int }

// A number is never cut short, so a column is as wide as its widest cell.
fn column_width(sheet: Sheet, column: Size) -> Int {
  var widest = tui.display_width(sheet.columns[column])
  for row in sheet.rows {
    cell = row.cells[column]
    if not cell.merges() { widest = max(widest, tui.display_width(cell.shown())) }
  }

  max(widest + 1, min_cell_width)
}

// Long labels give way to the cells, but a footer's is kept whole.
fn label_width(sheet: Sheet, spare: Int) -> Int {
  var widest = tui.display_width(sheet.corner)
  for row in sheet.rows { widest = max(widest, tui.display_width(row.label)) }
  footer = if sheet.has_footer {
    tui.display_width(sheet.rows[sheet.rows.size - 1].label)
  } else {
    0
  }

  max(min(widest + 1, spare), max(footer + 1, min_label_width))
}

// The columns that merged cells of this width have for their name, after a space and any mark.
fn name_width(cell: Cell, width: Int) -> Int { width - 1 - tui.display_width(cell.mark()) }

// Widens merged cells until their names differ, where the columns then still fit in `room`. Cells
// grow in their last column, from left to right, so that those that overlap share what's added.
fn widen_for_names(edit widths: List<Int>, sheet: Sheet, merged_names: Set<Text>, room: Int) {
  if widths.sum() >= room { return }
  needed = names.widths_to_differ(merged_names, room)
  for column in 0..widths.size {
    for row in sheet.rows {
      cell = row.cells[column]
      if not cell.merges() { continue }
      wanted = needed.get(cell.text) else continue
      (first, end) = row.merged_with(column)
      extra = wanted - name_width(cell, widths[first..end].sum())
      if column == end - 1 and 0 < extra <= room - widths.sum() { widths[column] += extra }
    }
  }
}

// Returns the columns that fit between `left` and `right`, which include the cursor's.
fn visible_columns(widths: [Int], cursor: Size, left: Int, right: Int) -> List<Slot> {
  var first = 0
  while first < cursor and left + widths[first..cursor + 1].sum() > right { first += 1 }

  var slots = List<Slot>(), at = left
  for column in first..widths.size {
    if at + widths[column] > right { break }
    slots.push(Slot { column, left: at, width: widths[column] })
    at += widths[column]
  }

  slots
}

// Keeps the cursor's row near the middle of a sheet that's too tall.
fn first_visible_row(count: Size, cursor: Size, height: Int) -> Int {
  (cursor - height / 2).clamp(0, max(count - height, 0))
}

fn put_right(edit frame: Frame, slot: Slot, line: Int, text: Str, style: Style) {
  padding = " ".repeat(slot.width - tui.display_width(text))
  frame.put(slot.left, line, "{padding}{text}", style)
}

// Merged cells show their text once across their slots, followed by a line. It's drawn whole and
// the cursor goes over it, since a wide letter may lie across two slots.
fn put_merged(
  edit frame: Frame,
  shared: [Slot],
  line: Int,
  cell: Cell,
  merged_names: Set<Text>,
  selected: Size?,
) {
  width = shared.sum(each => each.width)
  name = names.fit(cell.text, merged_names, name_width(cell, width))
  text = " {cell.mark()}{name} {"─".repeat(width)}"
  var whole = Frame.new((width, 1))
  whole.put(0, 0, text, tone_style(cell.tone))
  frame.put_frame(shared[0].left, line, whole)

  slot = shared.first_where(each => selected == some(each.column)) else return
  var part = Frame.new((slot.width, 1))
  part.put(shared[0].left - slot.left, 0, text, Style { ..tone_style(cell.tone), reverse: true })
  frame.put_frame(slot.left, line, part)
}

fn put_cells(
  edit frame: Frame,
  slots: [Slot],
  line: Int,
  row: Row,
  merged_names: Set<Text>,
  selected: Size?,
) {
  for shared in slots.chunks_by(slot => row.merged_with(slot.column)) {
    slot = shared[0]
    cell = row.cells[slot.column]
    if cell.merges() {
      put_merged(edit frame, shared, line, cell, merged_names, selected)
    } else {
      style = Style { ..tone_style(cell.tone), reverse: selected == some(slot.column) }
      put_right(edit frame, slot, line, cell.shown(), style)
    }
  }
}

// Says which part of the sheet is showing, if some of it doesn't fit.
fn scroll_note(sheet: Sheet, top: Int, bottom: Int, slots: [Slot]) -> Text {
  var note = ""
  if bottom - top < sheet.rows.size { note.add(" rows {top + 1}-{bottom} of {sheet.rows.size}") }
  if slots.first() is some(slot) and slot.column > 0 { note.add(" ← more") }
  if slots.last() is some(slot) and slot.column < sheet.columns.size - 1 { note.add(" more →") }
  note
}

pub fn draw(edit frame: Frame, sheet: Sheet, cursor: Cursor, shows_cursor: Bool = true) {
  (row_names, merged_names) = (sheet.row_names(), sheet.merged_names())
  var widths = List.filled_by(sheet.columns.size, column => column_width(sheet, column))
  labels = label_width(sheet, frame.columns - widths.sum())
  widen_for_names(edit widths, sheet, merged_names, frame.columns - labels)
  slots = visible_columns(widths, cursor.column, labels, frame.columns)
  height = max(frame.rows - heading_rows, 0)
  top = first_visible_row(sheet.rows.size, cursor.row, height)
  bottom = min(top + height, sheet.rows.size)

  note = scroll_note(sheet, top, bottom, slots)
  frame.put(0, 0, sheet.title, Style { bold: true })
  frame.put(frame.columns - tui.display_width(note), 0, note, tone_style(:muted))

  heading = Style { underline: true }
  frame.put(0, 1, sheet.corner.pad_end(labels), heading)
  for slot in slots {
    put_right(edit frame, slot, 1, sheet.columns[slot.column], heading)
  }

  for index in top..bottom {
    row = sheet.rows[index]
    line = heading_rows + index - top
    is_current = shows_cursor and index == cursor.row
    prefix = row.label[..row.name_start]
    name = names.fit(row.name(), row_names, labels - 1 - tui.display_width(prefix))
    frame.put(0, line, "{prefix}{name}", Style { bold: is_current })
    selected: Size? = if is_current { cursor.column } else { none }
    put_cells(edit frame, slots, line, row, merged_names, selected)
  }
}
