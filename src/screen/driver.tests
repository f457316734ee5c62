// The tests in this folder press keys and read the screen, as a planner would. These are their
// helpers. A Session runs the view with no terminal.
import extra/term_ui as ui
import ../app { App }
import ../helpers { export_of, line_of }
import ../keyboard { delete, down, up }
import ../results
import ../view

pub fn render(edit session: ui.Session, edit app: App) -> Text {
  session.render((edit provider) => with ui.View = edit provider { view.show(edit app) }).text()
}

// Types the keys, and returns the text on the screen.
pub fn press(edit app: App, keys: Str, size: (Int, Int) = (80, 24)) -> Text {
  var session = ui.Session.new(size)
  session.send_keys(keys)
  render(edit session, edit app)
}

pub fn go_to_zone(edit app: App, row: Size, year: Int) {
  app.open(:zones)
  app.move(row - app.cursor.row, year - app.figures.plan.district.period.year_at(0))
}

// Opens a dialog on this row and year of Zones, and picks the option that starts with `label`.
pub fn pick(edit app: App, key: Str, row: Size, year: Int, label: Str) -> Text {
  go_to_zone(edit app, row, year)
  _ = press(edit app, key)
  :choosing(choice) = copy app.mode else panic("nothing is being chosen")
  at = choice.options.find_where(each => each.label.starts_with(label)) else panic("no {label}")
  press(edit app, "{up.repeat(choice.selected)}{down.repeat(at)}\r")
}

// Each of these makes one change at most.
pub const edits: List<Text> = [
  "7\r",
  "2030\r",
  "\r\r",
  "\r{down}\r",
  delete,
  "<",
  ">",
  "xy",
  "aNEW\r",
  "n2\r",
  "u",
  "U",
]

// Whether all of the text is on the screen, wherever its lines break.
pub fn shows(screen: Str, text: Str) -> Bool {
  screen.words().list().join("").contains(text.words().list().join(""))
}

// A cell of the current sheet, as it's shown.
pub fn cell(app: App, row: Size, column: Size) -> Text {
  app.sheet().rows[row].cells[column].shown()
}

// A row of the Rooms table without its last column, or none if there's no such row.
pub fn rooms_row(app: App, label: Str) -> Text? {
  rooms = results.rooms_sheet(app.figures.plan.district, app.figures.forecasts[app.focus.scenario])
  (try rooms.rows.first_where(row => row.label == label)).cells[..10]
    .map(each => each.text)
    .join(" ")
}

// The export of the scenario that's on the screen.
pub fn exported(app: App) -> Text { export_of(app.figures.value, app.focus.scenario) }

// What the screen says of one of North's rows in a year. The export has to say the same.
pub fn whereabouts(edit app: App, row: Size, year: Int) -> Text? {
  go_to_zone(edit app, row, year)
  screen = press(edit app, "")
  html = exported(app)
  if not screen.contains("In {year}: ") {
    expect not html.contains("North in {year}")
    return none
  }

  text = line_of(screen, "In {year}: ")
  expect html.contains("<li>North in {year}: {text}</li>")
  text
}

pub fn every_year(text: Str) -> Text { "{text} ".repeat(10).trim() }

// The row of pupils moved, where that's these in one year and none in the others.
pub fn moved_in(year: Int, pupils: Int) -> Text {
  List.filled_by(10, step => "{if 2027 + step == year { pupils } else { 0 }}").join(" ")
}
