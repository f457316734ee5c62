// What a sheet's cells and rows stand for in the plan.
import ./district { Fact }
import ./plan { Plan }
import ./scenario { Assumption }
import ./units { Span, Year }

// What typing into a cell changes. The last two belong to the current scenario.
pub type Field = fact(Fact) | assumption(Assumption) | scenario_name

pub fn Field.enter(self, edit plan: Plan, scenario: Size, text: Str) {
  match self {
    :fact(fact) => plan.enter_fact(fact, text)
    :assumption(assumption) => plan.enter_assumption(scenario, assumption, text)
    :scenario_name => plan.rename_scenario(scenario, text)
  }
}

// How far down and right the cursor goes after an entry, so that a series can be typed in one go.
pub fn Field.next_cell(self) -> (Int, Int) {
  match self {
    :fact(:count(_, _, _)) | :assumption(:class_limit(_) | :pupils_from_homes(_)) => (1, 0)
    :fact(:school_grades(_)) | :assumption(:intake(_, _) | :new_homes(_, _) | :wing_rooms(_)) =>
      (0, 1)
    else => (0, 0)
  }
}

// The school that a band of a neighborhood's grades attends in a year. It's chosen, and not typed.
pub data ZoneCell { neighborhood: Size, band: Span, year: Year }

// Something in one of the plan's lists. A wing is in the current scenario's.
pub type Item = neighborhood(Size) | school(Size) | wing(Size) | scenario(Size)
pub type Kind = neighborhood | school | wing | scenario
