// What a scenario expects of one neighborhood: its kindergarten intakes, its new homes and the
// projections that a planner has overtyped.
import ./cohorts { Drivers, Overtypes }
import ./counts { Counts }
import ./growth { Rates }
import ./units { Count, Grade, Period, Step, Year, grade_count, horizon, parts_per_pupil }

// The pupils in each grade who come with 1,000 new homes. That's also the thousandths of a pupil
// who come with one.
pub type Yields = [Count; grade_count]

// Everything is kept by its year, so it stays put when another year is counted.
pub data Outlook {
  intakes: Map<Year, Count> = Map(),
  new_homes: Map<Year, Count> = Map(),
  overtypes: Counts = Counts {},
}

// Step -1 is the last counted year.
spec fn Outlook.intake_in(self, history: Counts, period: Period, step: Int) -> Int {
  if not (0 <= step < horizon) { return history.get(period.last, 0) else 0 }
  if @intakes.get(period.last + 1 + step) is some(typed) { return typed }
  @intake_in(history, period, step - 1)
}

spec fn Outlook.homes_in(self, period: Period, step: Int) -> Int {
  if 0 <= step < horizon { @new_homes.get(period.last + 1 + step) else 0 } else { 0 }
}

// Who joins a grade without moving up into it, in thousandths of a pupil.
spec fn Outlook.joining(
  self,
  history: Counts,
  yields: Yields,
  period: Period,
  step: Step,
  grade: Grade,
) -> Int {
  if grade > 0 { return @homes_in(period, step) * yields[grade] }
  @intake_in(history, period, step) * 1000
    + range_list(0, step + 1).sum(s => @homes_in(period, s)) * yields[0]
}

// The kindergartners expected from the homes that stand in the last counted year. A blank year
// repeats the year before it.
pub fn Outlook.intake(self, history: Counts, period: Period, step: Step) -> Count {
  claim result == @intake_in(history, period, step)

  for earlier in reverse 0..step + 1 {
    if @intakes.get(period.year_at(earlier)) is some(intake) { return intake }
  }

  history.get(period.last, 0) else 0
}

// Whether homes have just become past, and so are taken as built.
pub fn Outlook.has_homes_to_check(self, before: Period, now: Period) -> Bool {
  @new_homes.any((year, homes) => homes > 0 and before.last < year <= now.last)
}

// Whether an intake that was typed without those homes now has to cover them.
pub fn Outlook.has_intakes_to_check(self, before: Period, now: Period) -> Bool {
  @has_homes_to_check(before, now)
    and @intakes.any((year, _) => now.last < year <= now.last + horizon)
}

pub fn Outlook.drivers(
  self,
  history: Counts,
  rates: Rates,
  yields: Yields,
  period: Period,
  last_grade: Grade,
) -> Drivers {
  claim result.rates == rates and result.last_grade == last_grade
  claim every g in 0..grade_count { result.counted[g] == (history.get(period.last, g) else 0) }
  claim every s in 0..horizon {
    every g in 0..grade_count {
      result.arrivals[s][g] == @joining(history, yields, period, s, g)
    }
  }

  // The screen warns of blanks in the last counted year, since they're taken as nobody.
  var counted: [Count; grade_count] = [0; grade_count]
  for grade in 0..grade_count { counted[grade] = history.get(period.last, grade) else 0 }

  // Families bring their older children once, when they move in. But their homes send children to
  // kindergarten every year from then on.
  var arrivals: [[Size; grade_count]; horizon] = [[0; grade_count]; horizon], homes_so_far = 0
  for step in 0..horizon {
    invariant homes_so_far == range_list(0, step).sum(s => @homes_in(period, s))
    invariant every s in 0..step {
      every g in 0..grade_count { arrivals[s][g] == @joining(history, yields, period, s, g) }
    }

    homes = @new_homes.get(period.year_at(step)) else 0
    homes_so_far += homes
    arrivals[step][0] = @intake(history, period, step) * parts_per_pupil + homes_so_far * yields[0]
    prove homes_so_far == range_list(0, step + 1).sum(s => @homes_in(period, s))
    for grade in 1..grade_count {
      invariant every g in 0..grade {
        arrivals[step][g] == @joining(history, yields, period, step, g)
      }

      arrivals[step][grade] = homes * yields[grade]
    }
  }

  Drivers { counted, rates, arrivals, last_grade }
}

pub fn Outlook.overtypes_after(self, period: Period) -> Overtypes {
  claim every s in 0..horizon {
    every g in 0..grade_count { result[s][g] == @overtypes.get(period.last + 1 + s, g) }
  }

  var overtypes: Overtypes = [[none; grade_count]; horizon]
  for step in 0..horizon {
    for grade in 0..grade_count {
      overtypes[step][grade] = @overtypes.get(period.year_at(step), grade)
    }
  }

  overtypes
}
