// One neighborhood's pupils by year and grade, as a planner has typed them. A blank isn't a zero.
import ./units { Count, Grade, Year, grade_count }

pub data Counts { by_year: Map<Year, [Count?; grade_count]> = Map() }

pub fn Counts.get(self, year: Year, grade: Grade) -> Count? { (try @by_year.get(year))[grade] }

// This is `before`, except that one cell holds `count`.
pub spec fn Counts.is_with(self, before: Counts, year: Year, grade: Grade, count: Count?) -> Bool {
  @get(year, grade) == count and every y: Year {
    every g: Grade { (y == year and g == grade) or @get(y, g) == before.get(y, g) }
  }
}

pub fn Counts.set(edit self, year: Year, grade: Grade, count: Count?) {
  claim @is_with(old self, year, grade, count)

  // Plans are compared to tell whether there's anything to undo or save.
  claim if (old self).get(year, grade) == count { identical(self, old self) }

  if @get(year, grade) == count { return }
  edit row = @by_year.get_or_insert(year, [none; grade_count])
  row[grade] = count
}
