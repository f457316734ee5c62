// The "Pupils moved" row of the Rooms table.
import ../helpers { line_of, steady_plan }
import ../keyboard { down, pasted, right, up }
import ../sample
import ../units { Span }
import ../zoning { School }
import ./driver { moved_in, pick, press, rooms_row }
import ./starts { app_of, phased_north, sample_app, twenty_small_neighborhoods }

test "Rooms ends with the pupils that sending Mill Pond to Lincoln moves, if it moves any" {
  var app = sample_app()
  expect rooms_row(app, "Pupils moved") is none
  _ = pick(edit app, "\r", 1, 2029, "Lincoln")
  expect line_of(press(edit app, "r"), "Pupils moved") == moved_in(2029, 161)
  expect not press(edit app, "v").contains("Pupils moved")

  _ = press(edit app, "v")
  _ = pick(edit app, "f", 1, 2029, "Grades 1-5")
  expect rooms_row(app, "Pupils moved") is none
  _ = pick(edit app, "f", 1, 2029, "Grades 3-5")
  expect rooms_row(app, "Pupils moved") == moved_in(2029, 64)
}

test "those who don't stay are moved, and so are staying groups that a later assignment takes" {
  var app = phased_north()
  (key, year, label, pupils) =
    each(("f", 2029, "Grades 4-5", 60), ("\r", 2031, "Ash", 100), ("\r", 2031, "Elm", 60))
  _ = pick(edit app, key, 0, year, label)
  expect rooms_row(app, "Pupils moved") == moved_in(year, pupils)
  _ = pick(edit app, "f", 0, year, "Grades 1-5")
  expect rooms_row(app, "Pupils moved") is none
}

test "nobody is moved who had to leave anyway, or who gets a first school" {
  var app = phased_north()
  _ = press(edit app, each("bK-3\r", "bxy"))
  expect app.revision == 3 and rooms_row(app, "Pupils moved") is none
}

test "a middle school's move in the first projected year leaves out those coming up to it" {
  var plan = steady_plan([20])
  plan.enter_fact(:last_grade, "8")
  for year in 2022..=2026 {
    for grade in 6..=8 { plan.enter_fact(:count(0, year, grade), "20") }
  }

  for name in ["Pine", "Fir"] {
    plan.add_school(School { name, grades: Span { first: 6, last: 8 }, rooms: 3 })
  }

  var app = app_of(plan)
  _ = pick(edit app, "\r", 1, 2027, "Pine")
  _ = pick(edit app, "\r", 1, 2027, "Fir")
  expect rooms_row(app, "Pupils moved") == moved_in(2027, 40)
  _ = pick(edit app, "f", 1, 2027, "Grades 7-8")
  expect rooms_row(app, "Pupils moved") is none
  expect rooms_row(app, "Fir") == "2 1 0 0 0 0 0 0 0 0"
}

test "pupils moved are added up before each grade is rounded" {
  var app = twenty_small_neighborhoods()
  _ = press(edit app, "baElm\r")
  for row in 0..7 { _ = pick(edit app, "\r", row, 2029, "Elm") }
  expect rooms_row(app, "Pupils moved") == moved_in(2029, 5 * 38)
}

test "below another table, Rooms still ends with the pupils moved, however many schools it has" {
  var app = sample_app()
  _ = pick(edit app, "\r", 1, 2029, "Lincoln")
  added = each(0, 9)
  for at in 0..added { _ = press(edit app, "baAnnex {at}\r") }
  if each(true, false) {
    _ = press(edit app, "b{up.repeat(20)}{right}{pasted("0\r".repeat(5))}")
  }

  screen = press(edit app, each("z", "w", "b", "d", "s"))
  expect line_of(screen.lines()[21], "Pupils moved") == moved_in(2029, 161)
  for school in sample.plan().district.schools {
    expect line_of(screen, school.name).words().count() == 11
  }
}

test "a large district's wide numbers don't cut the label of the pupils moved" {
  var app = app_of(steady_plan([30_000]))
  screen = press(edit app, "baElm\rz\r{down}\r{each("z", "r")}")
  expect line_of(screen, "Pupils moved").starts_with("150000 0 ")
}
