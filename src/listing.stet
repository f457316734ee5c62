// The actions that add, rename and remove neighborhoods, schools, wings and scenarios.
part of app

// What `rename` and `remove` act on.
pub fn App.subject(self) -> Item? {
  sheet = @sheet()
  if sheet.rows.is_empty() or @focus.shows_totals { return none }
  match @focus.page {
    :pupils | :history => :neighborhood(@focus.neighborhood)
    :classes => :school(@focus.school)
    else => sheet.rows[@cursor.row].item
  }
}

pub fn App.name_of(self, item: Item) -> Text {
  plan = @figures.plan
  match item {
    :neighborhood(at) => plan.district.neighborhoods[at].name
    :school(at) => plan.district.schools[at].name
    :wing(at) =>
      "the wing at {plan.district.schools[plan.scenarios[@focus.scenario].wings[at].school].name}"
    :scenario(at) => plan.scenarios[at].name
  }
}

pub fn App.start_adding(edit self, kind: Kind) {
  match kind {
    :neighborhood => @ask_name("New neighborhood's name", :new_neighborhood)
    :school => @ask_name("New school's name", :new_school)
    :scenario =>
      @ask_name("Name for a copy of {@name_of(:scenario(@focus.scenario))}", :new_scenario)
    :wing => {
      schools = @figures.plan.district.schools
      if schools.is_empty() {
        return @warn("A wing needs a school. Add one under Buildings.")
      }

      options = List.filled_by(schools.size, at => school_option(schools[at], :add_wing(at)))
      @mode = :choosing(Choice { title: "Add a wing to", options, selected: @focus.school })
    }
  }
}

fn App.add_neighborhood(edit self, text: Str) {
  name = typed.name(text, @figures.plan.district.neighborhood_names())
  @change((edit plan) => plan.add_neighborhood(Neighborhood { name }))
  @focus.neighborhood = @figures.plan.district.neighborhoods.size - 1
  @open(:history)
}

// It starts with no rooms, so that a number that's forgotten can't hide a shortage.
fn App.add_school(edit self, text: Str) {
  name = typed.name(text, @figures.plan.district.school_names())
  @change((edit plan) => plan.add_school(School {
    name,
    grades: Span { first: 0, last: 5 },
    rooms: 0,
  }))

  @focus.school = @figures.plan.district.schools.size - 1
  @open(:buildings)
}

fn App.add_scenario(edit self, text: Str) {
  name = typed.name(text, @figures.plan.scenario_names())
  original = @focus.scenario
  @change((edit plan) => plan.copy_scenario(original, name))
  @focus.scenario = @figures.plan.scenarios.size - 1
  @open(:scenarios)
}

fn App.add_wing(edit self, school: Size) {
  scenario = @focus.scenario
  opens = @figures.plan.district.period.year_at(0)
  @attempt((edit plan) => plan.add_wing(scenario, Wing { school, rooms: 0, opens }))
  @cursor = Cursor { row: @figures.plan.scenarios[scenario].wings.size - 1 }
}

pub fn App.start_renaming(edit self, item: Item) {
  field: Field = match item {
    :neighborhood(at) => :fact(:neighborhood_name(at))
    :school(at) => :fact(:school_name(at))
    :scenario(_) => :scenario_name
    :wing(_) => return  // It goes by its school's name.
  }

  name = @name_of(item)
  @ask_name("New name", :entry(field), name)
}

pub fn App.start_removing(edit self, item: Item) {
  if item is :scenario(_) and @figures.plan.scenarios.size == 1 {
    return @warn("A plan keeps at least one scenario.")
  }

  @mode = :removing(item)
}

fn within(position: Size, count: Size) -> Size { min(position, max(count - 1, 0)) }

pub fn App.confirm_removal(edit self) {
  :removing(item) = replace(edit @mode, :browsing) else return
  scenario = @focus.scenario
  @attempt((edit plan) => match item {
    :neighborhood(at) => plan.remove_neighborhood(at)
    :school(at) => plan.remove_school(at)
    :wing(at) => plan.remove_wing(scenario, at)
    :scenario(at) => plan.remove_scenario(at)
  })

  @keep_focus_in_plan()
}

// What was in focus may have been removed.
fn App.keep_focus_in_plan(edit self) {
  @focus.neighborhood = within(@focus.neighborhood, @figures.plan.district.neighborhoods.size)
  @focus.school = within(@focus.school, @figures.plan.district.schools.size)
  @focus.scenario = within(@focus.scenario, @figures.plan.scenarios.size)
  @move(0, 0)
}
