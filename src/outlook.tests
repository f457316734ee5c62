import ./cohorts
import ./growth

const period = Period { first: 2025, last: 2026 }

// Projects a neighborhood with 40 pupils in each grade, where 100 homes bring 3 more to each.
fn project(outlook: Outlook) -> cohorts.Projection {
  var history = Counts {}
  for grade in 0..grade_count { history.set(2026, grade, 40) }
  drivers = outlook.drivers(history, [growth.steady; grade_count], [30; grade_count], period, 12)
  cohorts.project(drivers, outlook.overtypes_after(period))
}

// The first five years of a grade.
fn grade_row(outlook: Outlook, grade: Grade) -> List<Int> {
  project(outlook)[..5].map(year => Int(units.whole_pupils(year[grade])))
}

test "a blank intake repeats the year before it" {
  expect grade_row(Outlook { intakes: Map.of_pairs([(2028, 50), (2030, 0)]) }, 0)
    == [40, 50, 50, 0, 0]
}

test "new homes add to every grade from their year on, and only once" {
  outlook = Outlook { new_homes: Map.of_pairs([(2028, 100), (2030, 200)]) }
  expect grade_row(outlook, each(0..grade_count)) == [40, 43, 43, 49, 49]
}

test "what was expected of a year is ignored once it has been counted" {
  var outlook = Outlook {
    intakes: Map.of_pairs([(2026, 90)]),
    new_homes: Map.of_pairs([(2026, 500)]),
  }

  outlook.overtypes.set(2026, 0, 90)
  expect project(outlook) == project(Outlook {})
}

test "an overtyped kindergarten moves up, and isn't the next year's intake" {
  var outlook = Outlook {}
  outlook.overtypes.set(2028, 0, 70)
  expect grade_row(outlook, 0) == [40, 70, 40, 40, 40]
  expect grade_row(outlook, 1) == [40, 40, 70, 40, 40]
}
