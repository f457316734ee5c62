// Delaying a reassignment by a year, or bringing it forward.
part of zoning

// In years. A delay of -1 brings an assignment forward.
pub type Delay = Int where it == -1 or it == 1

// Delays the assignment that `cancel` would cancel, for these grades alone, and returns its new
// year.
pub fn Zone.delay(edit self, period: Period, year: Year, grades: Span, delay: Delay) -> Year {
  at = position_in_effect(@assignments, year, grades.first)
    else fail Refusal { message: "This row has no assignment in {year}." }
  move = @move_in_effect(year, grades.first)
    else fail Refusal { message: "This row has no assignment before this one." }
  if not period.projects(move.from) {
    fail Refusal { message: "This move has already happened, in {move.from}." }
  }

  from = move.from + delay
  if not period.projects(from) {
    fail Refusal { message: "{from} isn't one of the ten projected years." }
  }

  // Of two that began together, one would be overruled, and so lost.
  if @assignments.any(each => each.from == from and each.grades.has(grades.first)) {
    fail Refusal { message: "This row has another assignment from {from}." }
  }

  @amend(at, grades, Assignment { ..move, from })
  from
}
