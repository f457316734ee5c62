import ./units { whole_pupils }

const no_overtypes: Overtypes = [[none; grade_count]; horizon]

// Every grade has `size` pupils and grows by `percent` on moving up, and kindergarten takes 20.
fn even_drivers(size: Count, percent: Size) -> Drivers {
  var arrivals: [[Size; grade_count]; horizon] = [[0; grade_count]; horizon]
  for edit year in arrivals { year[0] = 20 * parts_per_pupil }
  Drivers {
    counted: [size; grade_count],
    rates: [Rate { before: 100, after: 100 + percent, source: :neighborhood }; grade_count],
    arrivals,
    last_grade: 12,
  }
}

// Follows the group that's in `grade` in the first projected year.
fn follow(pupils: Projection, grade: Grade, years: Size) -> List<Int> {
  List.filled_by(years, step => Int(whole_pupils(pupils[step][grade + step])))
}

test "each group moves up a grade a year, at that grade's rate" {
  var drivers = even_drivers(100, 10)
  drivers.rates[3] = Rate { before: 2, after: 1, source: :district }
  pupils = project(drivers, no_overtypes)
  expect follow(pupils, 1, 4) == [110, 121, 61, 67]
  expect follow(pupils, 0, 3) == [20, 22, 24]
}

test "a small group's growth isn't rounded away" {
  expect follow(project(even_drivers(10, 4), no_overtypes), 1, 5) == [10, 11, 11, 12, 12]
}

test "pupils leave after the district's last grade" {
  pupils = project(Drivers { ..even_drivers(50, 0), last_grade: 8 }, no_overtypes)
  expect follow(pupils, 7, 3) == [50, 50, 0]
}

test "an overtype grows with its group until the next one, and earlier years stay" {
  var overtypes = no_overtypes
  overtypes[2][3] = 200
  overtypes[5][6] = 0
  expect follow(project(even_drivers(100, 10), overtypes), 1, 7) == [110, 121, 200, 220, 242, 0, 0]
}

test "a projection that outgrows a count is refused, and not capped" {
  expect project(even_drivers(units.max_count, 0), no_overtypes)[9][12] == units.max_count * 1000
  expect project(even_drivers(10_000, 200), no_overtypes) fails Runaway { step: 2, grade: 3 }
}
