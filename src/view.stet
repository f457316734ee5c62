// What the screen shows, and what each key does.
import extra/term_ui as ui
import ./app { App }
import ./grid

const rows_per_page = 10

// This runs again after every key, so it changes the state only inside a handler.
pub fn show(edit app: App) {
  ui.canvas((edit frame) => grid.draw(edit frame, app.sheet(), app.cursor))
  movement_keys(edit app)
  if ui.is_pressed(:char('q'), help: "quit") { ui.quit() }
  ui.key_help()
}

fn movement_keys(edit app: App) {
  if ui.is_pressed(:up) { app.move(-1, 0) }
  if ui.is_pressed(:down) { app.move(1, 0) }
  if ui.is_pressed(:left) { app.move(0, -1) }
  if ui.is_pressed(:right) { app.move(0, 1) }
  if ui.is_pressed(:page_up) { app.move(-rows_per_page, 0) }
  if ui.is_pressed(:page_down) { app.move(rows_per_page, 0) }
  if ui.is_pressed(:home) { app.move(0, -app.cursor.column) }
  if ui.is_pressed(:end) { app.move(0, app.sheet().columns.size) }
}
