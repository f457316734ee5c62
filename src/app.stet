// The state of the interface, and what the user can do to it. There are no ports here.
import ./figures { Figures }
import ./pages { Focus, Page }
import ./sheet { Cursor, Sheet }

pub data App {
  // The state is copied for each key, so what's large is shared.
  figures: Frozen<Figures>,
  focus: Focus = Focus {},
  cursor: Cursor = Cursor {},
}

pub fn App.new(take figures: Figures) -> App { App { figures: Frozen.of(figures) } }

pub fn App.sheet(self) -> Sheet { pages.main_sheet(@figures.value, @focus) }

// Moves the cursor. The school or scenario in its row becomes the one in focus.
pub fn App.move(edit self, down: Int, right: Int) {
  @cursor = @sheet().moved(@cursor, down, right)
  match @focus.page {
    :rooms => if @cursor.row < @figures.plan.district.schools.size { @focus.school = @cursor.row }
    :scenarios => @focus.scenario = @cursor.row
    :classes => {}
  }
}

// The cursor starts on whatever is in focus.
pub fn App.open(edit self, page: Page) {
  @focus.page = page
  @cursor = Cursor {
    row: match page {
      :rooms => @focus.school
      :scenarios => @focus.scenario
      :classes => 0
    },
  }
}

pub fn App.turn_page(edit self, by: Int) {
  @open(Page.all[(Int(@focus.page) + by).floor_mod(Page.all.size)])
}

// Goes on to another school.
pub fn App.turn_subject(edit self, by: Int) {
  count = @figures.plan.district.schools.size
  if @focus.page is :classes and count > 0 { @focus.school = (@focus.school + by).floor_mod(count) }
  @move(0, 0)
}

pub fn App.next_scenario(edit self) {
  @focus.scenario = (@focus.scenario + 1) % @figures.plan.scenarios.size
  if @focus.page is :scenarios { @cursor.row = @focus.scenario }
  @move(0, 0)
}
