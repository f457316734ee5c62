// What a scenario expects of one neighborhood: its kindergarten intakes, its new homes and the
// projections that a planner has overtyped.
import ./cohorts { Drivers, Overtypes, parts_per_pupil }
import ./counts { Counts }
import ./growth { Rates }
import ./units { Count, Grade, Period, Step, Year, grade_count, horizon }

// The pupils in each grade who come with 1,000 new homes. That's also the thousandths of a pupil
// who come with one.
pub type Yields = [Count; grade_count]

// Everything is kept by its year, so it stays put when another year is counted.
pub data Outlook {
  intakes: Map<Year, Count> = Map(),
  new_homes: Map<Year, Count> = Map(),
  overtypes: Counts = Counts {},
}

// The kindergartners expected from the homes that are already there. A blank year repeats the year
// before it.
pub fn Outlook.intake(self, history: Counts, period: Period, step: Step) -> Count {
  for earlier in reverse 0..step + 1 {
    if @intakes.get(period.year_at(earlier)) is some(intake) { return intake }
  }

  history.get(period.last, 0) else 0
}

pub fn Outlook.drivers(
  self,
  history: Counts,
  rates: Rates,
  yields: Yields,
  period: Period,
  last_grade: Grade,
) -> Drivers {
  // The screen warns of blanks in the last counted year, since they're taken as nobody.
  var counted: [Count; grade_count] = [0; grade_count]
  for grade in 0..grade_count { counted[grade] = history.get(period.last, grade) else 0 }

  // Families bring their older children once, when they move in. But their homes send children to
  // kindergarten every year from then on.
  var arrivals: [[Size; grade_count]; horizon] = [[0; grade_count]; horizon], homes_so_far = 0
  for step in 0..horizon {
    homes = @new_homes.get(period.year_at(step)) else 0
    homes_so_far += homes
    arrivals[step][0] = @intake(history, period, step) * parts_per_pupil + homes_so_far * yields[0]
    for grade in 1..grade_count { arrivals[step][grade] = homes * yields[grade] }
  }

  Drivers { counted, rates, arrivals, last_grade }
}

pub fn Outlook.overtypes_after(self, period: Period) -> Overtypes {
  claim every s in 0..horizon {
    every g in 0..grade_count { result[s][g] == @overtypes.get(period.last + 1 + s, g) }
  }

  var overtypes: Overtypes = [[none; grade_count]; horizon]
  for step in 0..horizon {
    for grade in 0..grade_count {
      overtypes[step][grade] = @overtypes.get(period.year_at(step), grade)
    }
  }

  overtypes
}
