// Presses keys on Zones, and compares each group's school with the plain model's.
import ../app { App }
import ../helpers { steady_plan }
import ../keyboard { delete, down, home, up }
import ../model { Building, Future, Model, Move }
import ../sheet { Cursor }
import ../zoning { Delay }
import ./driver { go_to_zone, pick, press }
import ./starts { app_of, phased_north }

test "any three choices or Dels on a row of Zones match the model, in counted years too" {
  var app = app_of(steady_plan([20])), future = Future { name: "Baseline" }
  _ = press(edit app, "baElm\r")
  plain = Model {
    schools: ["Oak", "Elm"].map(name => Building { name, first: 0, last: 5, rooms: 0 }),
  }

  future.reassign("Area 1", 0, Move { from: 2022, school: "Oak" })

  for _ in 0..3 {
    column = each(0..2)
    app.open(:zones)
    app.move(0, column)
    if each(true, false) {
      school = each(0..2)
      _ = press(edit app, "\r{[up, down][school]}\r")
      name = plain.schools[school].name
      if plain.years()[column..].any(year => plain.school_of(future, "Area 1", year, 0) != name) {
        plain.choose(edit future, "Area 1", 0, Move { from: 2027 + column, school: name })
      }
    } else {
      app.clear_cell()
      future.cancel("Area 1", 2027 + column, 0)
    }

    plan = app.figures.plan
    for year in 2021..=2029 {
      found = plan.scenarios[0].zones[0].school_for(plan.district.schools, year, 0)
      expect found.map(at => plain.schools[at].name) == plain.school_of(future, "Area 1", year, 0)
    }
  }
}

type Soon = Int where 2027 <= it <= 2033
type OneOfThree = Int where 0 <= it < 3
type ZoneKey = enter(school: OneOfThree) | finish(top_grades: u8) | cancel | delay(Delay)
type ZoneVisit { is_upper: Bool, year: Soon, key: ZoneKey }

const three_schools: List<Text> = ["Oak", "Elm", "Ash"]

// Presses a key on one of North's rows, and does the same to the model.
fn visit_both(edit app: App, plain: Model, edit future: Future, visit: ZoneVisit) {
  (row, year) = (if visit.is_upper { app.sheet().rows.size - 2 } else { 0 }, visit.year)
  band = app.sheet().rows[row].cells[0].zone?.band else panic("that isn't Zones")
  grades = plain.grades().filter(grade => band.first <= grade <= band.last)
  match visit.key {
    :enter(at) => {
      _ = pick(edit app, "\r", row, year, three_schools[at])
      var after = copy future
      for grade in grades {
        plain.choose(edit after, "North", grade, Move { from: year, school: three_schools[at] })
      }

      if plain.every_school(after, "North") != plain.every_school(future, "North") {
        future = after
      }
    }
    :finish(top_grades) => {
      go_to_zone(edit app, row, year)
      is_refused = press(edit app, "f").contains("Nobody can stay")
      expect is_refused == (future.begun("North", year, band.first).size < 2)
      if is_refused { return }

      staying = grades.last_items(top_grades % grades.size)
      _ = press(edit app, "{home}{down.repeat(staying.size)}\r")
      for grade in grades { future.let_stay("North", year, grade, staying) }
    }
    :cancel => {
      go_to_zone(edit app, row, year)
      _ = press(edit app, delete)
      for grade in grades { future.cancel("North", year, grade) }
    }
    :delay(by) => {
      go_to_zone(edit app, row, year)
      _ = press(edit app, if by > 0 { ">" } else { "<" })
      for grade in grades {
        from = future.delay("North", year, grade, by, plain.years())
        expect app.notices.is_empty() == (from is not none)
        expect app.cursor == Cursor { row, column: (from else year) - 2027 }
      }
    }
  }
}

test "any keys on Zones match the model, before and after a school splits the row" (
  visits: [ZoneVisit; 6],
  split_at: u8,
) {
  var app = phased_north(), future = Future { name: "Baseline" }
  plain = Model {
    last_grade: 5,
    schools: three_schools.map(name => Building { name, first: 0, last: 5, rooms: 0 }),
  }

  for grade in plain.grades() {
    future.reassign("North", grade, Move { from: 2022, school: "Oak" })
    future.reassign("North", grade, Move { from: 2029, school: "Elm" })
    future.let_stay("North", 2029, grade, [1, 2, 3, 4, 5])
  }

  for at, visit in visits {
    if at == split_at % 8 { _ = press(edit app, "baFir\rK-2\rz") }
    visit_both(edit app, plain, edit future, visit)

    plan = app.figures.plan
    for (year, grade), school in plain.every_school(future, "North") {
      found = plan.scenarios[0].zones[0].school_for(plan.district.schools, year, grade)
      expect found.map(each => three_schools[each]) == school
    }
  }
}
