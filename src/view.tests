// Moving about the pages, and the help. The other tests of the screen are in screen/, by subject.
import ./keyboard { down, escape, shift_tab, up }
import ./screen/driver { press }
import ./screen/starts { sample_app }

test "the arrows move through the table, and stop at its edges" {
  var app = sample_app()
  expect press(edit app, "{up}{down}{down}").contains("Spare classrooms") and app.cursor.row == 2
  _ = press(edit app, down.repeat(20))
  expect app.cursor.row == 6
}

test "Classes opens on the school under the cursor, and the brackets go to others" {
  var app = sample_app()
  expect press(edit app, "{down}c").contains("Classes at Lincoln")
  expect press(edit app, "[[").contains("Classes at Central High")
}

test "Tab goes round the pages" {
  var app = sample_app()
  expect press(edit app, shift_tab).contains("Rooms short in each scenario")
  expect press(edit app, "\t").contains("Spare classrooms")
}

test "v, or the cursor on Scenarios, picks the scenario" {
  var app = sample_app()
  expect press(edit app, "v").lines()[1].starts_with("Oakwood wing")
  expect press(edit app, "s{up}").lines()[1].starts_with("Baseline")
}

test "Pupils and History show one neighborhood at a time, and t shows them all" {
  var app = sample_app()
  expect press(edit app, "p]").contains("Projected pupils in Mill Pond")
  expect press(edit app, "t").contains("Projected pupils in the whole district")
  expect press(edit app, "h").contains("Past enrollment in Mill Pond")
}

test "each page says what it shows" {
  var app = sample_app()
  expect Page.all.map(page => "{press(edit app, "{page.key}").lines()[3].cut_text("  ").0}") == [
    "Spare classrooms (a minus is a shortage)",
    "Classes at Oakwood",
    "Projected pupils in Eastfield",
    "Past enrollment in Eastfield",
    "Each neighborhood's schools",
    "Planned wings",
    "Schools, without their planned wings",
    "Class sizes and new housing",
    "The district's years and grades",
    "Rooms short in each scenario",
  ]
}

test "every page of the sample fits a screen of 80 by 24" {
  var app = sample_app()
  page = each(Page.all)
  screen = press(edit app, "{page.key}")
  expect app.focus.page == page and not screen.contains("more →")
  expect screen.lines()[2].is_blank() and screen.lines()[3].starts_with(app.sheet().title)

  // Zones scrolls, to leave room for the shortages.
  expect screen.contains("rows 1-") == (page is :zones)
}

test "? shows the keys, and Esc puts them away" {
  var app = sample_app()
  expect press(edit app, "?").contains("switch scenario")
    and not press(edit app, escape).contains("switch scenario")
}

test "the help says why the tables may not add up" {
  var app = sample_app()
  expect press(edit app, "?").contains("may not add up exactly to the district.")
}

test "the help explains f, » and the pupils moved, and all of it fits the screen" {
  var app = sample_app()
  screen = press(edit app, "?")
  for words in ["choose who stays to finish", "»Elm is", "Pupils moved", "escape close"] {
    expect screen.contains(words)
  }

  for line in help.lines() { expect screen.contains(line) }
}

test "Zones and the help mention < and >" {
  var app = sample_app()
  expect press(edit app, "z").lines()[22].ends_with("< brings forward and > delays.")
  expect press(edit app, "?").contains("bring forward or delay a wing or a reassignment")
}
