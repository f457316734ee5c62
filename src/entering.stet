// Finds the neighborhoods that empty out because their pupils join above kindergarten, where the
// projection has no intake.
import ./cohorts { Projection }
import ./counts { Counts }
import ./units { Grade, Period, Step, horizon, whole_pupils }

// A neighborhood with fewer pupils may lack its lowest grades just by chance.
const min_pupils = 30

// A neighborhood's entering grade, and the first year in which nobody enters it.
pub data Gap { grade: Grade, step: Step }

spec fn was_counted(history: Counts, period: Period, grade: Grade) -> Bool {
  any year in period.first..=period.last { history.get(year, grade) is some(count) and count > 0 }
}

// Its entering grade is this one, which is above K, and it has 30 pupils or more. The 30 is written
// out, so that a slip in `min_pupils` fails a proof.
spec fn enters_late(history: Counts, period: Period, last_grade: Grade, grade: Grade) -> Bool {
  0 < grade <= last_grade
    and was_counted(history, period, grade)
    and (every lower in 0..grade { not was_counted(history, period, lower) })
    and range_list(0, last_grade + 1).sum(each => history.get(period.last, each) else 0) >= 30
}

spec fn shows_untyped_zero(
  period: Period,
  overtypes: Counts,
  pupils: Projection,
  step: Step,
  grade: Grade,
) -> Bool {
  pupils[step][grade] < 500 and overtypes.get(period.last + 1 + step, grade) is none
}

fn had_pupils(history: Counts, period: Period, grade: Grade) -> Bool {
  claim result == was_counted(history, period, grade)

  for year in period.first..period.last + 1 {
    if history.get(year, grade) is some(count) and count > 0 { return true }
  }

  false
}

// The lowest taught grade that has pupils in any counted year.
fn entering_grade(history: Counts, period: Period, last_grade: Grade) -> Grade? {
  claim if result is some(grade) { grade <= last_grade and was_counted(history, period, grade) }
  claim every lower in 0..(result else (last_grade + 1)) { not was_counted(history, period, lower) }

  for grade in 0..last_grade + 1 {
    if had_pupils(history, period, grade) { return grade }
  }

  none
}

fn last_count(history: Counts, period: Period, last_grade: Grade) -> Int {
  claim result == range_list(0, last_grade + 1).sum(each => history.get(period.last, each) else 0)

  var pupils = 0
  for grade in 0..last_grade + 1 { pupils += history.get(period.last, grade) else 0 }
  pupils
}

pub fn first_gap(
  history: Counts,
  period: Period,
  last_grade: Grade,
  overtypes: Counts,
  pupils: Projection,
) -> Gap? {
  // It's never a false alarm, and no gap comes before it or goes unreported.
  claim if result is some(gap) {
    enters_late(history, period, last_grade, gap.grade)
      and shows_untyped_zero(period, overtypes, pupils, gap.step, gap.grade)
  }

  claim every g: Grade {
    every s: Step {
      if enters_late(history, period, last_grade, g)
          and shows_untyped_zero(period, overtypes, pupils, s, g) {
        result is some(gap) and gap.grade == g and gap.step <= s
      }
    }
  }

  grade = try entering_grade(history, period, last_grade)
  if grade == 0 or last_count(history, period, last_grade) < min_pupils { return none }
  for step in 0..horizon {
    if whole_pupils(pupils[step][grade]) == 0
        and overtypes.get(period.year_at(step), grade) is none {
      return Gap { grade, step }
    }
  }

  none
}
