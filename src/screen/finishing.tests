// Letting pupils stay to finish at their old school.
import json
import ../files
import ../helpers { line_of, row_text }
import ../keyboard { delete, down, escape, pasted, right, up }
import ../plan { Plan }
import ../sample
import ./driver { every_year, go_to_zone, pick, press, rooms_row, whereabouts }
import ./starts { app_of, phased_north, sample_app }

const phased_oak = "-3 -3 -2 -1 0 1 2 3 3 3"
const phased_elm = "6 6 5 4 3 2 1 0 0 0"

test "letting Mill Pond's pupils finish keeps Oakwood short for two years" {
  var app = sample_app()
  _ = pick(edit app, "\r", 1, 2029, "Lincoln")
  everyone = rooms_row(app, "All pupils")
  expect everyone is some(line) and line.words().get(2) == "3046"

  screen = pick(edit app, "f", 1, 2029, "Grades 1-5")
  expect line_of(screen, "Oakwood") == "3 1 -2 -1 0 1 2 3 3 3 2029"
  expect screen.contains("First short in 2029: Oakwood by 2 rooms.")
  expect screen.contains("Oakwood ─── »Lincoln ───") and not screen.contains("more →")
  expect rooms_row(app, "All pupils") == everyone

  _ = pick(edit app, "f", 1, 2029, "Grades 3-5")
  expect rooms_row(app, "Oakwood") == "3 1 1 2 3 4 3 3 3 3"
  expect rooms_row(app, "All pupils") == everyone
  expect app.figures.plan.scenarios[1] == sample.plan().scenarios[1]
}

test "f names the year that the assignment begins, and opens on who stays now" {
  var app = phased_north()
  before = app.revision
  screen = press(edit app, "{right.repeat(each(0, 3, 7))}f")
  expect screen.contains("North K-5, from 2029")
  expect screen.contains("Who stays to finish, by their grades in 2029?")
  expect app.mode is :choosing(choice)
    and choice.options.map(each => each.label)
      == ["Nobody", "Grade 5", "Grades 4-5", "Grades 3-5", "Grades 2-5", "Grades 1-5"]

  _ = press(edit app, each("\r", "{up}{escape}"))
  expect app.revision == before
  expect not pick(edit app, "f", 0, 2036, "Nobody").contains("»")
}

test "f says why it's refused" {
  var app = sample_app()
  (keys, reason) = each(
    ("z", "no assignment before this one"),
    ("z{right}\r{down}\rz", "no assignment before this one"),
    ("z{delete}", "no assignment in 2027"),
    ("z\r{down}\rb1-5\rz", "this row has one grade"),
    ("h{"xy".repeat(6)}z", "There's no assignment here."),
  )
  _ = press(edit app, keys)
  before = app.revision
  expect press(edit app, "f").contains(reason) and app.mode is :browsing and app.revision == before
}

test "who stays is undone, redone, saved and copied" {
  var app = phased_north()
  expect rooms_row(app, "Oak") == phased_oak and rooms_row(app, "Elm") == phased_elm
  fewer = pick(edit app, "f", 0, 2031, "Grades 4-5")
  expect rooms_row(app, "Oak") == "-3 -3 1 2 3 3 3 3 3 3"
  expect press(edit app, "uU") == fewer

  _ = press(edit app, "u")
  app = app_of(json.decode_saved<Plan>(files.encode(app.figures.plan)))
  _ = press(edit app, "saCopy\r")
  expect rooms_row(app, "Oak") == phased_oak and rooms_row(app, "Elm") == phased_elm
  _ = pick(edit app, "f", 0, 2029, "Nobody")
  expect line_of(press(edit app, "v"), "Oak") == "{phased_oak} 2027"
}

test "a staying group keeps its overtypes, and the pupils who join it from new homes" {
  var app = phased_north()
  _ = press(edit app, "p{down}{right.repeat(3)}400\r")
  year = app.figures.forecasts[0].years[3]
  expect year.grades[..6].map(grade => grade.at_school(1)) == [32, 32, 0, 0, 0, 0]
  expect year.grades[..6].map(grade => grade.at_school(0)) == [20, 20, 52, 52, 52, 52]
  expect year.schools[0].shortage() == 5 and year.pupils() == 312

  _ = press(edit app, "p{down.repeat(4)}{right.repeat(3)}70\r")
  expect app.figures.forecasts[0].years[4].grades[3].at_school(0) == 90
}

test "the same groups stay when a school's grades split the row" {
  var app = phased_north()
  _ = press(edit app, "baFir\rK-2\rz")
  expect rooms_row(app, "Oak") == phased_oak and rooms_row(app, "Elm") == phased_elm
  expect row_text(app.sheet(), "3-5  North") == "Oak Oak{" »Elm".repeat(8)}"

  _ = pick(edit app, "f", 2, 2029, "Nobody")
  expect row_text(app.sheet(), "3-5  North") == "Oak Oak{" Elm".repeat(8)}"
  expect row_text(app.sheet(), "K-2  North") == "Oak Oak{" »Elm".repeat(8)}"
}

test "groups that their old school stops teaching go to the new one" {
  var app = phased_north()
  _ = press(edit app, "bK-3\r")
  year = app.figures.forecasts[0].years[2]
  expect year.grades[..6].map(grade => grade.at_school(1)) == [20, 0, 0, 0, 20, 20]
  expect year.grades[..6].map(grade => grade.at_school(0)) == [20, 40, 40, 40, 0, 0]
  expect year.unplaced() == 40
}

test "the same groups stay when more years are counted" {
  var app = phased_north()
  counts = pasted("20\t20\t20\t20\r".repeat(6))
  _ = press(edit app, "d{down}2030\rh{right.repeat(5)}{counts}]{counts}[z")
  expect rooms_row(app, "Oak") == "0 1 2 3 3 3 3 3 3 3"
  expect whereabouts(edit app, 0, 2031) == "K-2 at Elm, 3-5 at Oak"
}

test "a later reassignment takes everyone, unless it too lets them finish" {
  var app = phased_north()
  _ = pick(edit app, "\r", 0, 2031, "Ash")
  expect rooms_row(app, "Ash") == "6 6 6 6 0 0 0 0 0 0"
  _ = pick(edit app, "f", 0, 2031, "Grades 1-5")
  expect rooms_row(app, "Elm") == "6 6 5 4 4 4 4 4 5 6" and rooms_row(app, "Oak") == phased_oak
  expect whereabouts(edit app, 0, 2031) == "K at Ash, 1-2 at Elm, 3-5 at Oak"
}

test "an assignment's own school keeps who stays in its first year, and moves them in a later one" {
  var app = phased_north()
  before = app.revision
  _ = pick(edit app, "\r", 0, each(2029, 2034), "Elm")
  expect app.revision == before

  _ = pick(edit app, "\r", 0, 2031, "Elm")
  expect rooms_row(app, "Oak") == "-3 -3 -2 -1 3 3 3 3 3 3"
  _ = press(edit app, delete)
  expect rooms_row(app, "Oak") == phased_oak and rooms_row(app, "Elm") == phased_elm
  _ = press(edit app, delete)
  expect rooms_row(app, "Oak") == every_year("-3")
}

test "keeping who stays still replaces a later move" {
  var app = phased_north()
  before = app.figures.plan
  _ = pick(edit app, "\r", 0, 2031, each("Ash", "Elm"))
  _ = pick(edit app, "\r", 0, 2029, "Elm")
  expect app.figures.plan == before
}

test "Enter twice changes nothing in a split row that's all still at its old school" {
  var app = phased_north()
  _ = press(edit app, "baFir\rK-2\r")
  before = app.revision
  go_to_zone(edit app, 2, 2029)
  _ = press(edit app, "\r\r")
  expect app.revision == before
}

test "the screen and the export say who's where, in just the years that a row is divided" {
  var app = phased_north()
  expect whereabouts(edit app, 0, 2028) is none and whereabouts(edit app, 0, 2034) is none
  expect whereabouts(edit app, 0, 2029) == "K at Elm, 1-5 at Oak"
  expect whereabouts(edit app, 0, 2031) == "K-2 at Elm, 3-5 at Oak"
  expect whereabouts(edit app, 0, 2033) == "K-4 at Elm, 5 at Oak"
  expect not press(edit app, down).contains(" at Oak")
}

test "who's where is said of a row that's all at its old school, or partly at none" {
  var app = phased_north()
  _ = press(edit app, "b{down}K-3\r")
  expect whereabouts(edit app, 2, 2029) == "4-5 at Oak"
  expect whereabouts(edit app, 2, 2033) == "4 with no school, 5 at Oak"
}
