// The program's pages, and the sheets that each shows.
import ./fields { Item, Kind }
import ./figures { Figures }
import ./inputs
import ./results
import ./sheet { Sheet }

pub table Page | title: Str  | key: Char | hint: Str {
  rooms        | "Rooms"     | 'r'       | "Move to a school to see its totals, or press c for its classes."
  classes      | "Classes"   | 'c'       | "Each grade is rounded up to whole rooms. [ and ] change the school."
  pupils       | "Pupils"    | 'p'       | "Type over any number, and Del takes it back. [ and ] change the neighborhood."
  history      | "History"   | 'h'       | "Type pupils. New homes belong to this scenario. [ and ] change the neighborhood."
  zones        | "Zones"     | 'z'       | "Enter reassigns from this year on, Del cancels, < brings forward and > delays."
  wings        | "Wings"     | 'w'       | "> delays this wing by a year, and < brings it forward."
  buildings    | "Buildings" | 'b'       | "Grades are typed as K-5 or 9-12. Every scenario shares these."
  grades       | "Grades"    | 'g'       | "These belong to this scenario alone."
  district     | "District"  | 'd'       | "The projection starts from the last counted year. 2026 means 2026-27."
  scenarios    | "Scenarios" | 's'       | "The scenario under the cursor is the one that the other pages show."
}

// What can be added on a page.
pub table adds(page: Page) -> Kind? {
  :rooms or :classes or :buildings => :school
  :pupils or :history or :zones    => :neighborhood
  :wings                           => :wing
  :scenarios                       => :scenario
  :grades or :district             => none
}

// What's being looked at. The positions are in the plan's lists, or 0 if a list is empty.
pub data Focus {
  page: Page = :rooms,
  scenario: Size = 0,
  school: Size = 0,
  neighborhood: Size = 0,
  // Pupils shows the whole district, in place of the neighborhood.
  shows_totals: Bool = false,
}

pub fn Focus.select(edit self, item: Item) {
  match item {
    :neighborhood(at) => @neighborhood = at
    :school(at) => @school = at
    :wing(_) => {}
    :scenario(at) => @scenario = at
  }
}

pub fn Focus.is_on(self, item: Item) -> Bool {
  match item {
    :neighborhood(at) => @neighborhood == at
    :school(at) => @school == at
    :wing(_) => false
    :scenario(at) => @scenario == at
  }
}

fn empty(title: Str) -> Sheet { Sheet { title, corner: "", columns: [], rows: [] } }

pub fn main_sheet(figures: Figures, focus: Focus) -> Sheet {
  district = figures.plan.district
  scenario = figures.plan.scenarios[focus.scenario]
  forecast = figures.forecasts[focus.scenario]
  match focus.page {
    :rooms => results.rooms_sheet(district, forecast)
    :classes if district.schools.is_empty() =>
      empty("There are no schools yet. Press a to add one.")
    :classes => results.classes_sheet(district, scenario, forecast, focus.school)
    :pupils if focus.shows_totals => results.totals_sheet(district, forecast)
    :pupils | :history if district.neighborhoods.is_empty() =>
      empty("There are no neighborhoods yet. Press a to add one.")
    :pupils => inputs.pupils_sheet(district, scenario, forecast, focus.neighborhood)
    :history => inputs.history_sheet(district, scenario, focus.neighborhood)
    :zones => inputs.zones_sheet(district, scenario)
    :wings => inputs.wings_sheet(district, scenario)
    :buildings => inputs.buildings_sheet(district)
    :grades => inputs.grades_sheet(district, scenario)
    :district => inputs.district_sheet(district)
    :scenarios => results.scenarios_sheet(district, figures.plan.scenarios, figures.forecasts)
  }
}

// The sheet that goes below the main one, to show what follows from it.
pub fn lower_sheet(figures: Figures, focus: Focus) -> Sheet? {
  district = figures.plan.district
  forecast = figures.forecasts[focus.scenario]
  if district.schools.is_empty() { return none }
  if focus.page is :rooms {
    return results.school_sheet(district, forecast, focus.school)
  }

  results.rooms_sheet(district, forecast)
}
