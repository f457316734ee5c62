// Finds the neighborhoods that empty out because their pupils join above kindergarten, where the
// projection has no intake.
import ./cohorts { Projection }
import ./counts { Counts }
import ./units { Grade, Period, Step, horizon, whole_pupils }

// A neighborhood with fewer pupils may lack its lowest grades just by chance.
const min_pupils = 30

// A neighborhood's entering grade, and the first year in which nobody enters it.
pub data Gap { grade: Grade, step: Step }

fn had_pupils(history: Counts, period: Period, grade: Grade) -> Bool {
  history.by_year.any(
    (year, grades) => period.first <= year <= period.last and (grades[grade] else 0) > 0
  )
}

// The lowest taught grade that has pupils in any counted year.
fn entering_grade(history: Counts, period: Period, last_grade: Grade) -> Grade? {
  for grade in 0..last_grade + 1 {
    if had_pupils(history, period, grade) { return grade }
  }

  none
}

fn last_count(history: Counts, period: Period, last_grade: Grade) -> Int {
  var pupils = 0
  for grade in 0..last_grade + 1 { pupils += history.get(period.last, grade) else 0 }
  pupils
}

pub fn first_gap(
  history: Counts,
  period: Period,
  last_grade: Grade,
  overtypes: Counts,
  pupils: Projection,
) -> Gap? {
  grade = try entering_grade(history, period, last_grade)
  if grade == 0 or last_count(history, period, last_grade) < min_pupils { return none }
  for step in 0..horizon {
    if whole_pupils(pupils[step][grade]) == 0
        and overtypes.get(period.year_at(step), grade) is none {
      return Gap { grade, step }
    }
  }

  none
}
