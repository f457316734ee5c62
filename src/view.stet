// What the screen shows, and what each key does.
import extra/term_ui as ui
import extra/tui { Run, Style }
import ./app { App, Choice, Opening }
import ./fields { Item }
import ./grid { tone_style }
import ./inputs
import ./names
import ./pages { Page }
import ./results
import ./sheet { Cursor, Sheet }
import ./warnings

const rows_per_page = 10
const max_message_lines = 3

// On a screen of 80 columns, these leave room for the verdict, and for what's typed.
const max_scenario_name_columns = 78
const max_prompt_columns = 50

// This runs again after every key, so it changes the state only inside a handler.
pub fn show(edit app: App) {
  page_tabs(app.focus.page)
  headline(app)
  sheet = app.sheet()
  ui.canvas((edit frame) => draw_sheets(edit frame, app, sheet))

  // Any key clears the notices, and then goes on to its handler.
  ui.intercept_keys(_ => {
    app.notices.clear()
    false
  })

  notice_line(app, sheet)

  ui.column(height: :fixed(1), () => match copy app.mode {
    :browsing => browsing_keys(edit app)
    :typing(prompt) => prompt_line(edit app, prompt.opening)
    :choosing(choice) => ui.with_size((columns, _) => choice_dialog(edit app, choice, columns))
    :removing(item) => removal_dialog(edit app, item)
    :reading_help => help_dialog(edit app)
  })
}

// Where the row under the cursor is in that year, if Zones can't show it in one cell.
fn who_is_where(app: App, sheet: Sheet) -> Text? {
  place = try sheet.rows.get(app.cursor.row)?.cells.get(app.cursor.column)?.zone
  plan = app.figures.plan
  text = try inputs.who_is_where(plan.district, plan.scenarios[app.focus.scenario], place)
  "In {place.year}: {text}"
}

// Who's where takes the hint's line, so that the table doesn't jump as the cursor moves.
fn notice_line(app: App, sheet: Sheet) {
  whereabouts = who_is_where(app, sheet)
  if whereabouts is some(text) { ui.text(text) }
  for notice in app.notices {
    message([Run { text: notice.text, style: tone_style(notice.tone) }])
  }

  if whereabouts is none and app.notices.is_empty() {
    ui.label(hint(app), style: tone_style(:muted))
  }
}

table typing_hint(opening: Opening) -> Str {
  :for_name    => "Enter accepts, and Esc cancels."
  :over_cell   => "Enter, Tab or an arrow accepts, and Esc cancels."
  :inside_cell => "Enter, Tab, Up or Down accepts, and Esc cancels."
}

fn hint(app: App) -> Text {
  if app.mode is :typing(prompt) { return typing_hint(prompt.opening) }
  if app.focus.page is :rooms and app.figures.plan.district.schools.is_empty() {
    return "There are no schools yet. Press ? to see how to begin."
  }

  app.focus.page.hint
}

// How far down and right the cursor goes, if this key accepts a cell's entry and leaves it.
fn exit_offset(event: tui.Event, opening: Opening) -> (Int, Int)? {
  if opening is :for_name { return none }
  match event {
    :key(:up, :plain) => (-1, 0)
    :key(:down, :plain) => (1, 0)
    :key(:page_up, :plain) => (-rows_per_page, 0)
    :key(:page_down, :plain) => (rows_per_page, 0)
    :key(:tab, :shift) => (0, -1)
    :key(:tab, :plain) => (0, 1)
    :key(:left, :plain) if opening is :over_cell => (0, -1)
    :key(:right, :plain) if opening is :over_cell => (0, 1)
    else => none
  }
}

fn prompt_line(edit app: App, opening: Opening) {
  // The input would otherwise take Left and Right.
  ui.intercept_keys(event => {
    offset = exit_offset(event, opening) else return false
    app.submit(offset)
    true
  })

  var is_submitted = false
  if edit app.mode is :typing(prompt) {
    ui.row(gap: 1, () => {
      ui.label("{tui.truncate(prompt.title, max_prompt_columns)}:", style: Style { bold: true })
      is_submitted = ui.text_input("prompt", edit prompt.text)
    })
  }

  if is_submitted { app.submit() }
  if ui.is_pressed(:escape) { app.mode = :browsing }
}

// A list's usual width, and what its dialog adds for a border, margins and a scroll bar.
const option_columns = 45
const choice_frame_columns = 5

// Options that would look alike are shown in full, as far as the screen allows.
fn options_width(labels: [Text], screen_columns: Size) -> Size {
  var width = option_columns
  for label in names.alike_at_start(labels, option_columns) {
    width = max(width, tui.display_width(label))
  }

  min(width, max(screen_columns - choice_frame_columns, 1))
}

fn choice_dialog(edit app: App, choice: Choice, screen_columns: Size) {
  labels = Set.of(choice.options.map(option => option.label))
  width = options_width(labels.keys(), screen_columns)
  ui.dialog("choice", choice.title, width: :fixed(width + choice_frame_columns), () => {
    if choice.question is some(question) { ui.label(question) }
    height = ui.Length.fixed(min(choice.options.size, rows_per_page))
    selected = ui.list("options", choice.options.size, choice.selected, height: height, row => {
      ui.label(names.fit(choice.options[row].label, labels, width))
    })

    app.mode = :choosing(Choice { ..choice, selected })

    if ui.is_pressed(:enter, help: "choose") { app.accept_choice() }
    if ui.is_pressed(:escape, help: "cancel") { app.mode = :browsing }
    ui.key_help()
  })
}

table removal_effect(item: Item) -> Str {
  :neighborhood(_) => "Its past enrollment goes, and all that any scenario has for it."
  :school(_)       => "Its wings and assignments go from every scenario."
  :wing(_)         => "Other scenarios keep theirs."
  :scenario(_)     => "Its intakes, homes, overtypes, zones and wings go."
}

fn removal_dialog(edit app: App, item: Item) {
  ui.dialog("removal", "Remove {app.name_of(item)}?", () => {
    ui.text(removal_effect(item))
    if ui.is_pressed(:char('y'), help: "remove") { app.confirm_removal() }
    if ui.is_pressed(:escape, help: "keep") or ui.is_pressed(:char('n')) { app.mode = :browsing }
    ui.key_help()
  })
}

const help = """
  To begin: set the years under District, add schools under Buildings,
  add neighborhoods under History, and give them schools under Zones.

  r c p h z w b g d s   go to the page with that initial (or Tab)
  arrows, Home, End     move (arrows and Tab also accept a typed cell)
  [ ]                   previous or next neighborhood, or school
  0-9, Enter, Del       type over, edit or clear a cell (or paste a block)
  a n x                 add, rename or remove what the page shows
  f                     under Zones, choose who stays to finish at a school
  < >                   bring forward or delay a wing or a reassignment
  t                     under Pupils, show the whole district
  v e                   switch scenario, export it for the board
  u U                   undo, redo
  q                     quit (changes are saved as you go)

  *52 was typed. ~101.0% is a rate from the whole district, or 100% if
  there's nothing to learn from. · is a blank. »Elm is a phased move, in
  which some stay to finish at their old school. "Pupils moved" counts
  those whom an assignment takes out of a school where they'd have stayed.
  Each grade is added up first and then rounded, so schools or
  neighborhoods may not add up exactly to the district.
  """

fn help_dialog(edit app: App) {
  ui.dialog("help", "Help", width: :fixed(78), () => {
    for line in help.lines() { ui.label(line) }
    if ui.is_pressed(:escape, help: "close")
        or ui.is_pressed(:char('?'))
        or ui.is_pressed(:char('q')) {
      app.mode = :browsing
    }

    ui.key_help()
  })
}

fn listing_keys(edit app: App) {
  if pages.adds(app.focus.page) is some(kind) and ui.is_pressed(:char('a'), help: "add") {
    app.start_adding(kind)
  }

  item = app.subject() else return
  if item is not :wing(_) and ui.is_pressed(:char('n'), help: "name") { app.start_renaming(item) }
  if ui.is_pressed(:char('x'), help: "remove") { app.start_removing(item) }
  if item is :wing(_) and ui.is_pressed(:char('>')) { app.delay_wing(1) }
  if item is :wing(_) and ui.is_pressed(:char('<')) { app.delay_wing(-1) }
}

fn browsing_keys(edit app: App) {
  if ui.is_pressed(:char('?'), help: "help") { app.mode = :reading_help }
  movement_keys(edit app)
  listing_keys(edit app)
  page_keys(edit app)
  editing_keys(edit app)  // This takes the punctuation that those above leave.
  if ui.is_pressed(:char('q'), help: "quit") { ui.quit() }
  ui.key_help()
}

// Letters are kept for commands, apart from kindergarten's. A sign or a point can't be ignored, or
// -200 would be entered as 200.
fn starts_entry(key: Char) -> Bool { key is 'k' | 'K' or key is not 'a'..='z' | 'A'..='Z' | ' ' }

fn editing_keys(edit app: App) {
  ui.on_event(event => {
    match event {
      :key(:char(key), :plain) if starts_entry(key) => app.edit_cell(key)
      :paste(text) => app.paste(text)
      else => return false
    }

    true
  })

  if ui.is_pressed(:enter) { app.edit_cell() }
  if ui.is_pressed(:delete) or ui.is_pressed(:backspace) { app.clear_cell() }
  if ui.is_pressed(:char('u'), help: "undo") { app.undo() }
  if ui.is_pressed(:char('U')) { app.redo() }
}

// The underlined initial of each page is its key.
fn page_tabs(current: Page) {
  var runs = List<Run>()
  for page in Page.all {
    style = Style { reverse: page == current, bold: page == current }
    runs.push(Run { text: page.title[..1], style: Style { ..style, underline: true } })
    runs.push(Run { text: page.title[1..], style })
    runs.push(Run { text: " " })
  }

  ui.styled_text(runs, wraps: false)
}

fn headline(app: App) {
  plan = app.figures.plan
  scenario = plan.scenarios[app.focus.scenario]
  forecast = app.figures.forecasts[app.focus.scenario]
  verdict = results.verdict(plan.district, forecast)
  name = tui.truncate(scenario.name, max_scenario_name_columns)
  message([
    Run { text: "{name}  ", style: Style { bold: true } },
    Run { text: verdict.text, style: tone_style(verdict.tone) },
  ])

  cautions = warnings.of(plan.district, scenario, forecast, :screen)
  for text in cautions { message([Run { text, style: tone_style(:tight) }]) }

  // A line is kept for a warning, so that the table doesn't jump.
  if cautions.is_empty() { ui.label("") }
  if app.save_problem is some(problem) {
    message([Run { text: problem, style: tone_style(:short) }])
  }
}

// It wraps, but leaves room for the table.
fn message(take runs: List<Run>) {
  ui.column(height: :at_most(max_message_lines), () => ui.styled_text(runs))
}

fn height_of(sheet: Sheet) -> Int { grid.heading_rows + sheet.rows.size }

// The lower sheet gets the lines that the main one leaves, if those show enough of it. Where the
// main one moves pupils or rooms between schools, the shortages always get up to half of the
// screen, and a footer gets a line of its own.
fn lower_lines(page: Page, main: Sheet, lower: Sheet, lines: Int) -> Int {
  left = lines - height_of(main) - 1
  assured = lines / 2 + if lower.has_footer { 1 } else { 0 }
  share = min(
    height_of(lower),
    if page is :zones | :wings | :buildings { max(left, assured) } else { left },
  )
  if share >= min(height_of(lower), grid.heading_rows + 4) { share } else { 0 }
}

fn draw_sheets(edit frame: tui.Frame, app: App, sheet: Sheet) {
  var lines = frame.rows
  if pages.lower_sheet(app.figures.value, app.focus) is some(lower) {
    share = lower_lines(app.focus.page, sheet, lower, lines)
    if share > 0 {
      var pane = tui.Frame.new((frame.columns, share))
      room = share - grid.heading_rows
      shown = if room < lower.rows.size { lower.worst_first(room) } else { lower }
      grid.draw(edit pane, shown, Cursor {}, shows_cursor: false)
      frame.put_frame(0, lines - share, pane)
      lines -= share + 1
    }
  }

  var pane = tui.Frame.new((frame.columns, lines))
  grid.draw(edit pane, sheet, app.cursor)
  frame.put_frame(0, 0, pane)
}

fn movement_keys(edit app: App) {
  if ui.is_pressed(:up) { app.move(-1, 0) }
  if ui.is_pressed(:down) { app.move(1, 0) }
  if ui.is_pressed(:left) { app.move(0, -1) }
  if ui.is_pressed(:right) { app.move(0, 1) }
  if ui.is_pressed(:page_up) { app.move(-rows_per_page, 0) }
  if ui.is_pressed(:page_down) { app.move(rows_per_page, 0) }
  if ui.is_pressed(:home) { app.move(0, -app.cursor.column) }
  if ui.is_pressed(:end) { app.move(0, app.sheet().columns.size) }
}

fn page_keys(edit app: App) {
  for page in Page.all {
    if ui.is_pressed(:char(page.key)) { app.open(page) }
  }

  if ui.is_pressed(:tab) { app.turn_page(1) }
  if ui.is_pressed(:tab, mods: :shift) { app.turn_page(-1) }
  if ui.is_pressed(:char('[')) { app.turn_subject(-1) }
  if ui.is_pressed(:char(']')) { app.turn_subject(1) }
  if app.focus.page is :pupils and ui.is_pressed(:char('t'), help: "totals") { app.toggle_totals() }
  if app.focus.page is :zones and ui.is_pressed(:char('f'), help: "finish") {
    app.choose_who_stays()
  }

  if app.focus.page is :zones and ui.is_pressed(:char('>')) { app.delay_assignment(1) }
  if app.focus.page is :zones and ui.is_pressed(:char('<')) { app.delay_assignment(-1) }
  if ui.is_pressed(:char('v'), help: "scenario") { app.next_scenario() }
}
