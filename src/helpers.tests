import ./sheet { Sheet }

// The cells of the first row that has this label, with spaces between them.
pub fn row_text(sheet: Sheet, label: Str) -> Text {
  row = sheet.rows.first_where(row => row.label == label) else panic("there's no row {label}")
  row.cells.map(cell => cell.shown()).join(" ").trim()
}
