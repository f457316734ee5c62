// Adding, renaming and removing neighborhoods, schools and scenarios.
import ../fields { Field }
import ../keyboard { down, right, up }
import ../plan { Plan }
import ../sample
import ./driver { press }
import ./starts { app_of, sample_app }

test "a district is entered from nothing" {
  var app = app_of(Plan.new(2026))
  expect press(edit app, "").contains("Press ? to see how to begin.")
  expect press(edit app, "wa").contains("A wing needs a school")
  _ = press(edit app, "d2025\r{down}{down}1\r")
  expect press(edit app, "haNorth\r40\r40\r{up}{up}{right}50\r44\r")
    .contains("105 pupils have no school")
  expect press(edit app, "z\r").contains("No school teaches K-1")
  _ = press(edit app, "baAsh\rK-1\r4\r")
  expect press(edit app, "z\r\r").contains("First short in 2027: Ash by 1 room.")
  expect press(edit app, "wa\r1\r").contains("No school runs short through 2036.")
  expect press(edit app, "2030\r").contains("First short in 2027")
}

test "a new scenario is a copy of the current one, and can be renamed" {
  var app = sample_app()
  expect press(edit app, "vsabaseline\r").contains("The name Baseline is taken.")
  expect press(edit app, " 2\rnb\r").lines()[1].starts_with("baseline 2b")
  expect app.figures.plan.scenarios[2].wings == app.figures.plan.scenarios[1].wings
}

test "n renames the neighborhood or school that's shown, and nothing else" {
  (keys, field, name) = each(
    ("h]", Field.fact(:neighborhood_name(1)), "Mill Pond 2"),
    ("c]", :fact(:school_name(1)), "Lincoln 2"),
  )
  var app = sample_app(), expected = sample.plan()
  field.enter(edit expected, 0, name)
  expect press(edit app, "{keys}n 2\r").contains(name) and app.figures.plan == expected
}

test "nothing is removed without a y, and a removal can be undone" {
  var app = sample_app()
  (keys, name) = each(
    ("h[", "Orchard"),
    ("c[", "Central High"),
    ("w", "the wing at Carver Middle"),
    ("vs", "Oakwood wing"),
  )
  expect press(edit app, "{keys}x").contains("Remove {name}?")
  _ = press(edit app, "\rn")
  expect app.figures.plan == sample.plan()
  _ = press(edit app, "xy")
  expect app.figures.plan != sample.plan()
  _ = press(edit app, "u")
  expect app.figures.plan == sample.plan()
}

test "the last scenario stays" {
  var app = sample_app()
  expect press(edit app, "sxyx").contains("A plan keeps at least one scenario.")
}
