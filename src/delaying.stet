// Delaying a reassignment by a year, or bringing it forward.
part of zoning

// In years. A delay of -1 brings an assignment forward.
pub type Delay = Int where it == -1 or it == 1

// The grade has an assignment in effect, and one before it. Its old and new years are both
// projected, and no other assignment for that grade begins in the new one.
pub spec fn Zone.can_delay(self, period: Period, year: Year, grade: Grade, delay: Delay) -> Bool {
  at = in_effect(@assignments, year, grade) else return false
  was = @assignments[at].from
  rulings(@assignments, year, grade).size >= 2
    and 1 <= was - period.last <= 10
    and 1 <= was + delay - period.last <= 10
    and every each in @assignments {
      each.from != was + delay or not (each.grades.first <= grade <= each.grades.last)
    }
}

// For this band, the assignment that was in effect now begins in `from`, which is `delay` later.
// It has the same school, and the same grades stay. The other grades stay put.
pub spec fn Zone.is_delayed(
  self,
  before: Zone,
  year: Year,
  band: Span,
  delay: Delay,
  from: Year,
) -> Bool {
  at = in_effect(before.assignments, year, band.first) else return false
  from == before.assignments[at].from + delay
    and @is_amended(before, at, band, Assignment { ..before.assignments[at], from })
}

// Each grade's assignments begin in ever later years, so every one of them has a year in effect.
spec fn has_none_overruled(assignments: [Assignment]) -> Bool {
  every later in 0..assignments.size {
    every sooner in 0..later {
      assignments[sooner].from < assignments[later].from
        or assignments[sooner].grades.last < assignments[later].grades.first
        or assignments[later].grades.last < assignments[sooner].grades.first
    }
  }
}

// Delays the assignment that `cancel` would cancel, for this band alone, and returns its new year.
pub fn Zone.delay(edit self, period: Period, year: Year, band: Span, delay: Delay) -> Year {
  claim succeeds == (old self).can_delay(period, year, band.first, delay)
  claim if succeeds {
    @is_delayed(old self, year, band, delay, result)
  } else {
    identical(self, old self)
  }

  // Delaying a row's assignment never costs the planner that one, or another.
  claim if has_none_overruled(old @assignments) and is_one_band(old self, [], band) {
    has_none_overruled(@assignments)
  }

  at = position_in_effect(@assignments, year, band.first)
    else fail Refusal { message: "This row has no assignment in {year}." }
  move = @move_in_effect(year, band.first)
    else fail Refusal { message: "This row has no assignment before this one." }
  if not period.projects(move.from) {
    fail Refusal { message: "This move has already happened, in {move.from}." }
  }

  from = move.from + delay
  if not period.projects(from) {
    fail Refusal { message: "{from} isn't one of the ten projected years." }
  }

  // Of two that began together, one would be overruled, and so lost.
  if @assignments.any(each => each.from == from and each.grades.has(band.first)) {
    fail Refusal { message: "This row has another assignment from {from}." }
  }

  @amend(at, band, Assignment { ..move, from })
  from
}

// A delay changes no group's school in other grades, or before the earlier of its two years.
pub proof fn a_delay_keeps_other_rows_and_earlier_years(
  before: Zone,
  after: Zone,
  schools: [School],
  year: Year,
  band: Span,
  delay: Delay,
  from: Year,
  y: Year,
  grade: Grade,
) {
  require after.is_delayed(before, year, band, delay, from)
  require not band.has(grade) or y < min(from - delay, from)

  claim attended(after, schools, y, grade) == attended(before, schools, y, grade)
  claim assigned(after.assignments, y, grade) == assigned(before.assignments, y, grade)
}
