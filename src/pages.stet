// The program's pages, and the sheets that each shows.
import ./figures { Figures }
import ./results
import ./sheet { Sheet }

pub table Page | title: Str  | key: Char {
  rooms        | "Rooms"     | 'r'
  classes      | "Classes"   | 'c'
  scenarios    | "Scenarios" | 's'
}

// What's being looked at. The positions are in the plan's lists, or 0 if a list is empty.
pub data Focus { page: Page = :rooms, scenario: Size = 0, school: Size = 0 }

fn empty(title: Str) -> Sheet { Sheet { title, corner: "", columns: [], rows: [] } }

pub fn main_sheet(figures: Figures, focus: Focus) -> Sheet {
  district = figures.plan.district
  scenario = figures.plan.scenarios[focus.scenario]
  forecast = figures.forecasts[focus.scenario]
  match focus.page {
    :rooms => results.rooms_sheet(district, forecast)
    :classes if district.schools.is_empty() => empty("There are no schools yet.")
    :classes => results.classes_sheet(district, scenario, forecast, focus.school)
    :scenarios => results.scenarios_sheet(district, figures.plan.scenarios, figures.forecasts)
  }
}

// The sheet that goes below the main one, to show what follows from it.
pub fn lower_sheet(figures: Figures, focus: Focus) -> Sheet? {
  district = figures.plan.district
  forecast = figures.forecasts[focus.scenario]
  if district.schools.is_empty() { return none }
  if focus.page is :rooms {
    return results.school_sheet(district, forecast, focus.school)
  }

  results.rooms_sheet(district, forecast)
}
