// One neighborhood's pupils by year and grade, as a planner has typed them. A blank isn't a zero.
import ./units { Count, Grade, Year, grade_count }

pub data Counts { by_year: Map<Year, [Count?; grade_count]> = Map() }

pub fn Counts.get(self, year: Year, grade: Grade) -> Count? { (try @by_year.get(year))[grade] }

// Whether anyone was counted that year, in the grades up to this one.
pub fn Counts.has_pupils(self, year: Year, last_grade: Grade) -> Bool {
  claim result == any grade in 0..=last_grade { @get(year, grade) is some(count) and count > 0 }

  row = @by_year.get(year) else return false
  row[..last_grade + 1].any(cell => cell is some(count) and count > 0)
}

// This is `before`, except that one cell holds `count`.
pub spec fn Counts.is_with(self, before: Counts, year: Year, grade: Grade, count: Count?) -> Bool {
  @get(year, grade) == count and every y: Year {
    every g: Grade { (y == year and g == grade) or @get(y, g) == before.get(y, g) }
  }
}

pub fn Counts.set(edit self, year: Year, grade: Grade, count: Count?) {
  claim @is_with(old self, year, grade, count)

  // Plans are compared to tell whether there's anything to undo or save.
  claim if (old self).get(year, grade) == count { identical(self, old self) }

  if @get(year, grade) == count { return }
  edit row = @by_year.get_or_insert(year, [none; grade_count])
  row[grade] = count
}
