// How overtypes, homes and past counts reach the projection, and how it's rounded.
import ../app { App }
import ../helpers { high_school_plan, line_of, row_text, steady_plan }
import ../keyboard { delete, down, pasted, right, up }
import ./driver { cell, every_year, exported, press, rooms_row }
import ./messages { entering_warning, nobody_enters }
import ./starts { app_of, before_an_estate, sample_app, twenty_small_neighborhoods }

test "an overtype changes only that group's later years, and Del takes it back" {
  var app = sample_app()
  _ = press(edit app, "p{down.repeat(5)}{right}{right}")
  before = app.sheet()
  screen = press(edit app, "150\r")
  expect cell(app, 5, 2) == "*150" and cell(app, 6, 3) == "152"
  expect screen.contains("First short in 2029: Oakwood")

  for row in 0..15 {
    for column in 0..11 {
      is_in_group = 2 <= column < 10 and row - 5 == column - 2
      expect (cell(app, row, column) != before.rows[row].cells[column].shown()) == is_in_group
    }
  }

  _ = press(edit app, delete)
  expect app.sheet() == before
}

test "counting another year moves the projection on, and leaves plans in their years" {
  var app = sample_app()
  expect press(edit app, "d{down}2027\r").contains("78 blank counts for 2027")
  _ = press(edit app, "p]")
  expect app.sheet().columns[0] == "2028"
    and row_text(app.sheet(), "New homes").starts_with("120 180 · 200")
}

test "History has the scenario's own homes, under All pupils" {
  var app = sample_app()
  screen = press(edit app, "vh]{down.repeat(14)}{right}10\r20\r{pasted("30\t40")}{delete}")
  expect screen.contains("New homes belong to this scenario. [ and ] change the neighborhood.")
  expect app.sheet().rows[13..].map(row => row.label) == ["All pupils", "New homes"]
  expect line_of(screen, "New homes") == "· 10 20 · 40"
  expect app.figures.plan.scenarios[1].outlooks[1].new_homes.get(2023) == 10
  expect line_of(press(edit app, each("v", "]")), "New homes") == "· · · · ·"
}

test "homes that were planned for a year are in History once it's counted" {
  var app = sample_app()
  expect line_of(press(edit app, "d{down}2028\rh]"), "New homes") == "· · · · · · 120"
}

// The rates of grades 1 to 5 on Pupils, without repeats.
fn rates_shown(app: App) -> Text {
  Set.of(List.filled_by(5, at => cell(app, 3 + at, 10))).keys().join(" ")
}

test "homes in a counted year aren't learned as growth, in the scenario that has them" {
  var app = before_an_estate()
  screen = press(edit app, "d{down}2027\rh{right.repeat(5)}{"33\r".repeat(6)}")
  expect line_of(screen, "New homes") == "· · · · · 300"
  original = press(edit app, "p")
  expect rates_shown(app) == "100.0%" and row_text(app.sheet(), "All pupils") == every_year("198")

  _ = press(edit app, "saCopy\rh{down.repeat(7)}{right.repeat(5)}{delete}p")
  expect rates_shown(app) == "107.5%" and cell(app, 8, 4) == "238"
  expect press(edit app, "v") == original
}

test "an estate's first pupils aren't learned as growth" {
  var app = app_of(steady_plan([40]))
  _ = press(edit app, "h{pasted("\t\t0\r".repeat(6))}")
  expect row_text(app.sheet(), "Grade 5") == "· · 0 40 40"
  _ = press(edit app, "p")
  expect rates_shown(app) == "100.0%" and row_text(app.sheet(), "All pupils") == every_year("240")
}

test "homes take a count down to 0 at most, for the district's rate too" {
  var app = app_of(steady_plan([10, 5]))
  _ = press(edit app, "h{down.repeat(7)}{right.repeat(4)}1,000\rp")
  expect rates_shown(app) == "75.0%"
  _ = press(edit app, "]")
  expect rates_shown(app) == "~83.3%"
  _ = press(edit app, "t")
  expect row_text(app.sheet(), "All pupils").starts_with("75 ")
}

test "transfers into grade 9 don't inflate a small neighborhood" {
  plan = high_school_plan([("Transfers", 0, 60), ("North", 5, 5), ("South", 20, 20)])
  var app = app_of(plan)
  _ = press(edit app, "p]")
  expect row_text(app.sheet(), "Grade 9") == "{every_year("5")} ~100.0%"
  expect row_text(app.sheet(), "All pupils") == every_year("65")
  expect rooms_row(app, "All pupils") == "505 445 385{" 325".repeat(7)}"
  expect entering_warning(edit app) == nobody_enters("Transfers", 2027)
}

test "one eighth grader among the transfers brings them all into the district's rate" {
  var plan = high_school_plan([("Transfers", 0, 60), ("North", 5, 5), ("South", 20, 20)])
  plan.enter_fact(:count(0, 2024, 8), "1")
  var app = app_of(plan)
  _ = press(edit app, "p]")
  expect row_text(app.sheet(), "Grade 9") == "{every_year("17")} ~336.6%"
  rate = app.figures.forecasts[0].rates[1][9]
  expect (rate.after, rate.before) == (340_000, 101_000)
  expect entering_warning(edit app)
    == "Nobody enters grade 8 in Transfers in 2027. Type that grade under Pupils."
}

test "a few homes in each of many neighborhoods add up to a shortage" {
  var app = twenty_small_neighborhoods()
  expect press(edit app, "r").contains("First short in 2027: Oak by 6 rooms.")
  expect row_text(app.sheet(), "Oak") == "{every_year("-6")} 2027"
  expect row_text(app.sheet(), "All pupils") == every_year("660")

  for (key, in_grade, in_all) in [("c", "110", "660"), ("p", "5", "30"), ("t", "110", "660")] {
    _ = press(edit app, key)
    expect row_text(app.sheet(), "Grade 3").starts_with(every_year(in_grade))
    expect row_text(app.sheet(), "All pupils") == every_year(in_all)
  }
}

test "schools are rounded one by one, and the district's total doesn't follow them" {
  var app = twenty_small_neighborhoods()
  _ = press(edit app, "baElm\r{right}12\rz{right}{right}{"\r{down}\r{down}".repeat(7)}r")
  expect row_text(app.sheet(), "Oak") == "-6 -6 6 6 6 6 6 6 6 6 2027"
  expect row_text(app.sheet(), "Elm") == "12 12 0 0 0 0 0 0 0 0 -"
  expect row_text(app.sheet(), "All pupils") == every_year("660")

  html = exported(app)
  expect html.contains("<td class='total'>660</td>".repeat(10))
  for (keys, before, after) in [("r{up}c", 110, 71), ("]", 0, 38), ("pt", 110, 110)] {
    _ = press(edit app, keys)
    pupils = List.filled(2, before) + List.filled(8, after)
    expect row_text(app.sheet(), "Grade 3") == pupils.map(each => "{each}").join(" ")
    expect html.contains(pupils.map(each => "<td class='plain'>{each}</td>").join(""))
  }
}
