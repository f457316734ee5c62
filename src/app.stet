// The state of the interface, and what the user can do to it. There are no ports here.
part editing, listing, pasting, prompts, rezoning, undoing

import extra/tui
import ./district { Neighborhood }
import ./fields { Field, Item, Kind, ZoneCell }
import ./figures { Figures }
import ./notices
import ./pages { Focus, Page }
import ./plan { Plan }
import ./scenario { Wing }
import ./sheet { Cell, Cursor, Entry, Sheet }
import ./typed { Refusal }
import ./units { Grade, Span, Year }
import ./zoning { Assignment, Delay, School }

pub type Mode = browsing | typing(Prompt) | choosing(Choice) | removing(Item) | reading_help

pub type App {
  // The state is copied for each key, so what's large is shared.
  pub readonly figures: Frozen<Figures>,
  pub readonly focus: Focus = Focus {},
  pub readonly cursor: Cursor = Cursor {},
  pub mode: Mode = :browsing,
  // The answers to the last key, which stay until the next.
  pub notices: List<Cell> = [],
  // Why the plan isn't in its file, for as long as that lasts.
  pub save_problem: Text? = none,
  // This goes up whenever the plan changes.
  pub readonly revision: Int = 0,
  earlier: List<Version> = [],
  later: List<Version> = [],
}
  // Saving goes by the revision, so a change that kept it would be lost.
  claim every method {
    @revision > old @revision or (@revision == old @revision and identical(@figures, old @figures))
  }

  // An action changes no scenario but the one on the screen. Those that are left out either go back
  // to an earlier plan, or carry out another's change.
  claim every method except [undo, redo, restore, change, attempt] {
    @figures.plan.keeps_other_scenarios(old @figures.plan, old @focus.scenario)
  }

pub fn App.new(take figures: Figures) -> App { App { figures: Frozen.of(figures) } }

pub fn App.sheet(self) -> Sheet { pages.main_sheet(@figures.value, @focus) }

pub fn App.tell(edit self, text: Str) { @notices = [Cell { text, tone: :total }] }

pub fn App.warn(edit self, text: Str) { @notices = [Cell { text, tone: :short }] }

// Moves the cursor. Whatever its row stands for comes into focus.
pub fn App.move(edit self, down: Int, right: Int) {
  sheet = @sheet()
  @cursor = sheet.moved(@cursor, down, right)
  if sheet.rows.get(@cursor.row)?.item is some(item) { @focus.select(item) }
}

// The cursor starts on whatever is in focus.
pub fn App.open(edit self, page: Page) {
  @focus = Focus { ..@focus, page, shows_totals: false }
  row = @sheet().rows.find_where(each => each.item is some(item) and @focus.is_on(item))
  @cursor = Cursor { row: row else 0 }
}

pub fn App.turn_page(edit self, by: Int) {
  @open(Page.all[turned(Int(@focus.page), by, Page.all.size)])
}

fn turned(position: Size, by: Int, count: Size) -> Size {
  if count == 0 { 0 } else { (position + by).floor_mod(count) }
}

// Goes on to another school or neighborhood, on a page that shows one at a time.
pub fn App.turn_subject(edit self, by: Int) {
  district = @figures.plan.district
  if @focus.page is :classes {
    @focus.school = turned(@focus.school, by, district.schools.size)
  }

  if @focus.page is :pupils | :history {
    @focus.neighborhood = turned(@focus.neighborhood, by, district.neighborhoods.size)
    @focus.shows_totals = false
  }

  @move(0, 0)
}

pub fn App.toggle_totals(edit self) {
  @focus.shows_totals = not @focus.shows_totals
  @move(0, 0)
}

pub fn App.next_scenario(edit self) {
  @focus.scenario = turned(@focus.scenario, 1, @figures.plan.scenarios.size)
  if @focus.page is :scenarios { @open(:scenarios) }
  @move(0, 0)
}
