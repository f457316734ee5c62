// Moves one neighborhood's pupils up through the grades, a year at a time.
import ./growth { Rate, Rates }
import ./units { Count, Grade, Parts, Step, grade_count, horizon, parts_per_pupil }

// These are indexed by the year's step, and then by grade.
pub type Projection = [[Parts; grade_count]; horizon]
pub type Overtypes = [[Count?; grade_count]; horizon]

pub data Drivers {
  // The pupils in the last counted year.
  counted: [Count; grade_count],
  rates: Rates,
  // Who joins each grade each year without moving up into it, in thousandths of a pupil.
  arrivals: [[Size; grade_count]; horizon],
  // Pupils leave the district after this grade.
  last_grade: Grade,
}

// The projection for this year and grade is over `max_count`.
pub data Runaway { step: Step, grade: Grade }

// What the projection means, in thousandths of a pupil. Step -1 is the last counted year.
pub spec fn exact(drivers: Drivers, overtypes: Overtypes, step: Int, grade: Int) -> Int {
  decreases grade
  claim result >= 0

  if not (0 <= grade <= drivers.last_grade and step < horizon) { return 0 }
  if step < 0 { return drivers.counted[grade] * 1000 }
  if overtypes[step][grade] is some(typed) { return typed * 1000 }
  if grade == 0 { return drivers.arrivals[step][0] }
  rate = drivers.rates[grade]
  exact(drivers, overtypes, step - 1, grade - 1) * rate.after / rate.before
    + drivers.arrivals[step][grade]
}

// The limit is written out, so that a slip in `units.max_count` fails a proof.
pub spec fn is_too_many(parts: Int) -> Bool { parts > 99_999 * 1000 }

pub spec fn runs_away(drivers: Drivers, overtypes: Overtypes) -> Bool {
  any s in 0..horizon {
    any g in 0..grade_count { is_too_many(exact(drivers, overtypes, s, g)) }
  }
}

fn move_up(group: Parts, rate: Rate, arrivals: Size) -> Parts? {
  claim if result is some(parts) { parts == group * rate.after / rate.before + arrivals }
  claim (result is none) == is_too_many(group * rate.after / rate.before + arrivals)

  promoted = try Parts.of(try group.mul_div(rate.after, rate.before, :down))
  Parts.of(promoted + arrivals)
}

fn next_year(
  drivers: Drivers,
  overtypes: Overtypes,
  step: Step,
  previous: [Parts; grade_count],
) -> [Parts; grade_count] {
  proved require every g in 0..=drivers.last_grade {
    previous[g] == exact(drivers, overtypes, step - 1, g)
  }

  claim if succeeds {
    every g in 0..grade_count { result[g] == exact(drivers, overtypes, step, g) }
  }

  claim if fails {
    any g in 0..grade_count { is_too_many(exact(drivers, overtypes, step, g)) }
  }

  var groups: [Parts; grade_count] = [0; grade_count]
  for grade in 0..drivers.last_grade + 1 {
    arrivals = drivers.arrivals[step][grade]
    group: Parts? = if overtypes[step][grade] is some(typed) {
      typed * parts_per_pupil
    } else if grade == 0 {
      Parts.of(arrivals)
    } else {
      move_up(previous[grade - 1], drivers.rates[grade], arrivals)
    }

    groups[grade] = group else fail Runaway { step, grade }
  }

  groups
}

pub fn project(drivers: Drivers, overtypes: Overtypes) -> Projection {
  claim if succeeds {
    every s in 0..horizon {
      every g in 0..grade_count { result[s][g] == exact(drivers, overtypes, s, g) }
    }
  }

  // It's only refused if a grade would pass the largest count.
  claim if fails { runs_away(drivers, overtypes) }

  var pupils: Projection = [[0; grade_count]; horizon]
  var groups: [Parts; grade_count] = [0; grade_count]
  for grade in 0..grade_count { groups[grade] = drivers.counted[grade] * parts_per_pupil }
  for step in 0..horizon {
    // `groups` is the year before this step.
    invariant every g in 0..=drivers.last_grade {
      groups[g] == exact(drivers, overtypes, step - 1, g)
    }

    groups = next_year(drivers, overtypes, step, groups)
    pupils[step] = groups
  }

  pupils
}

spec fn differ_only_at(a: Overtypes, b: Overtypes, step: Step, grade: Grade) -> Bool {
  every s in 0..horizon {
    every g in 0..grade_count { (s == step and g == grade) or a[s][g] == b[s][g] }
  }
}

// Typing, changing or clearing the overtype at `step` and `grade` leaves earlier years alone, and
// every other group too.
pub proof fn overtype_stays_in_its_group(
  drivers: Drivers,
  a: Overtypes,
  b: Overtypes,
  step: Step,
  grade: Grade,
  s: Int,
  g: Int,
) {
  require differ_only_at(a, b, step, grade)
  require s < step or s - step != g - grade
  decreases g
  claim exact(drivers, a, s, g) == exact(drivers, b, s, g)

  if g > 0 and s >= 0 {
    overtype_stays_in_its_group(drivers, a, b, step, grade, s - 1, g - 1)
  }
}

// An overtype is shown as typed. If the group's later grades neither grow nor shrink, and nobody
// joins it or overtypes it again, it's still that size `years` later.
pub proof fn overtype_carries_forward(
  drivers: Drivers,
  overtypes: Overtypes,
  step: Step,
  grade: Grade,
  typed: Count,
  years: Size,
) {
  require overtypes[step][grade] == some(typed)
  require step + years < horizon and grade + years <= drivers.last_grade
  require every later in 1..=years {
    drivers.rates[grade + later].after == drivers.rates[grade + later].before
      and drivers.arrivals[step + later][grade + later] == 0
      and overtypes[step + later][grade + later] is none
  }

  decreases years
  claim exact(drivers, overtypes, step + years, grade + years) == typed * 1000

  if years > 0 {
    overtype_carries_forward(drivers, overtypes, step, grade, typed, years - 1)
  }
}
