// Long names hide no message, and those that begin alike are told apart.
import ../app { App }
import ../helpers { entering_caution, high_school_plan, line_of, north_and_south, steady_plan }
import ../keyboard { delete, down, end, home, pasted, right }
import ../plan { Plan }
import ../sample
import ../scenario { Wing }
import ../units { Span }
import ../zoning { Assignment, School }
import ./driver { exported, pick, press, shows }
import ./messages { Troubles, app_with, expect_every_message, nobody_enters, taken_as_built }
import ./starts { app_of, sample_app }

const long_name = "Mill Pond to Lincoln in 2029, with the Oakwood wing put off to 2031"

type Words = Int where 1 <= it <= 20
type Letters = Int where 1 <= it <= 60

fn sample_with_names(name: Str) -> Plan {
  var plan = sample.plan()
  plan.rename_scenario(0, name)
  plan.enter_fact(:neighborhood_name(0), name)
  plan.enter_fact(:school_name(0), name)
  plan
}

// Oak is joined by two schools with these names.
fn app_with_schools(first: Str, second: Str) -> App {
  var plan = north_and_south()
  plan.enter_fact(:school_name(1), first)
  plan.enter_fact(:school_name(2), second)
  app_of(plan)
}

test "a scenario's long name leaves room for its verdict, and for naming a copy" {
  var app = sample_app()
  screen = press(edit app, "sa{long_name}\rp")
  expect shows(screen, long_name) and shows(screen, "First short in 2029: Oakwood by 3 rooms.")
  expect press(edit app, "saPlan C").contains("Plan C")
}

test "long names push no message off the screen" (words: Words, troubles: Troubles) {
  var app = app_with(sample_with_names("Name ".repeat(words)), troubles)
  screen = press(edit app, "p99999\r")
  expect app.notices.size == 1
  expect_every_message(app, screen)
}

test "long names don't hide what's being typed or chosen" (words: Words) {
  (keys, text) = each(("saPlan C", "Plan C"), ("b{right}4321", "4321"), ("z\r", "K-5, from 2027"))
  var app = app_of(sample_with_names("Name ".repeat(words)))
  expect press(edit app, keys).contains(text)
}

test "long names don't push the notice about intakes off the screen" {
  var plan = sample_with_names(each(long_name, "Name ".repeat(20), "N".repeat(99)))
  plan.enter_assumption(0, :new_homes(0, 2027), "10")
  plan.enter_assumption(1, :new_homes(0, 2027), "10")
  var app = app_of(plan)
  screen = press(edit app, "d{down}{pasted("2027")}")
  expect shows(screen, ", and 1 other.")
  expect_every_message(app, screen)
  expect press(edit app, pasted("2027")).lines().any(line => line.trim() == "Pasted 1 cell.")
}

test "neither long names nor other messages cut the notices about homes and intakes" (
  letters: Letters,
  troubles: Troubles,
) {
  var plan = sample_with_names("{"N".repeat(letters)} ".repeat(60 / letters))
  for scenario in 0..2 { plan.enter_assumption(scenario, :new_homes(0, 2027), "10") }
  var app = app_with(plan, troubles)
  screen = press(edit app, "d{pasted("2022\r2027")}")
  expect shows(screen, ", and 1 other, {taken_as_built}")
  expect shows(screen, ", and 1 other. They must now cover the homes built through 2027.")
  expect_every_message(app, screen)
}

test "neither long names nor other messages hide who's where" (words: Words, troubles: Troubles) {
  var app = app_with(sample_with_names("Name ".repeat(words)), troubles)
  _ = pick(edit app, "\r", 1, 2029, "Lincoln")
  _ = pick(edit app, "f", 1, 2029, "Grades 1-5")
  screen = press(edit app, "U")
  expect shows(screen, "K at Lincoln, 1-5 at {"Name ".repeat(words)}") and app.notices.size == 1
  expect_every_message(app, screen)
}

test "however long the names are, no warning hides another, the verdict or a notice" (
  letters: Letters,
  words: Words,
  is_unsaved: Bool,
) {
  name = "{"N".repeat(letters)} ".repeat(words).trim()
  var plan = high_school_plan([(name, 0, 60), ("South", 0, 60), ("West", 20, 20)])
  plan.rename_scenario(0, name)
  plan.enter_fact(:count(0, 2026, 3), "")
  plan.enter_fact(:last_year, "2025")
  plan.enter_assumption(0, :new_homes(0, 2026), "10")
  plan.enter_assumption(0, :intake(0, 2030), "0")
  var app = app_of(plan)
  if is_unsaved { app.save_problem = "NOT SAVED: {name}" }

  screen = press(edit app, "d{down}2026\r")
  expect screen.contains("NOT SAVED") == is_unsaved and screen.lines()[23].contains("quit")
  for text in [
    "First short in 2027: High by 9 rooms.",
    "180 pupils have no school in 2027.",
    "1 blank count for 2026 taken as 0, first in N",
    "Nobody enters grade 9 in N",
    "N in 2027. Type that grade under Pupils. 1 other neighborhood needs this too.",
    "If they weren't, correct them under History.",
    "They must now cover the homes built through 2026.",
    "Last counted year 2026",
  ] {
    expect shows(screen, text)
  }
}

test "on the screen, the warning that nobody enters cuts a name, and the one on blanks doesn't" {
  name = "Transfers from the county's northern and eastern townships, grades 9-12"
  var app = app_of(high_school_plan([(name, 0, 60)]))
  cut = "Transfers from the count…rn townships, grades 9-12"
  expect shows(press(edit app, ""), nobody_enters(cut, 2027))
  expect entering_caution(exported(app)) == nobody_enters(name.replace("'", "&#39;"), 2027)

  screen = press(edit app, "h{end}{delete}")
  expect shows(screen, "1 blank count for 2026 taken as 0, first in {name}.")
}

test "names that begin alike are told apart at 80 columns, with all ten years" {
  var plan = steady_plan([5, 5, 5])
  for at in 0..3 {
    plan.enter_fact(:neighborhood_name(at), "Planning area {101 + at}")
  }

  plan.enter_fact(:school_name(0), "Martin Luther King Jr. Elementary")
  var app = app_of(plan)

  zones = press(edit app, "baMartin Luther King Jr. Annex\rz").lines()
  for at in 0..3 {
    expect zones[5 + at].starts_with("K-5  Planni…rea {101 + at} ")
  }

  rooms = press(edit app, "r").lines()
  expect rooms[5].starts_with("Martin…entary ") and rooms[6].starts_with("Martin… Annex ")
  for year in 2027..=2036 {
    expect zones[4].contains("{year}") and rooms[4].contains("{year}")
  }
}

test "every table of names tells apart those that begin alike, whatever grades come before them" {
  var plan = steady_plan([5, 5])
  plan.add_school(School { name: "Elm", grades: Span { first: 0, last: 5 }, rooms: 0 })
  plan.reassign(0, 1, Assignment { from: 2030, grades: Span { first: 0, last: 2 }, school: 1 })
  plan.copy_scenario(0, "Copy")
  for at in 0..2 {
    name = "{long_name} #{at}"
    plan.enter_fact(:neighborhood_name(at), name)
    plan.enter_fact(:school_name(at), name)
    plan.rename_scenario(at, name)
    plan.add_wing(0, Wing { school: at, rooms: 1, opens: 2030 })
  }

  var app = app_of(plan)
  lines = press(edit app, each("r", "z", "w", "b", "s")).lines()
  first = (lines.find_where(line => line.starts_with(app.sheet().title)) else panic("no title")) + 2
  for at in 0..2 {
    // On Zones, the schools' names come after the label, and begin with Mill too.
    expect lines[first + at].split_text("Mill").get(1) is some(label) and label.contains("#{at}")
  }
}

test "Zones widens a year until its schools differ, and keeps all ten in view" {
  var app = app_with_schools("Eastside Elementary", "Eastgate Elementary")
  for row, school in ["Eastside", "Eastgate"] {
    _ = pick(edit app, "\r", row, 2027, school)
    _ = pick(edit app, "\r", row, 2028, "Oak")
  }

  screen = press(edit app, "", each((200, 50), (80, 24)))
  expect line_of(screen, "K-5  North").starts_with("Easts… Oak ")
  expect line_of(screen, "K-5  South").starts_with("Eastg… Oak ")
  for year in 2027..=2036 { expect screen.lines()[4].contains("{year}") }
}

test "the lists of schools tell apart two campuses with a long name" {
  name = "Dr. Martin Luther King Jr. Elementary School"
  var app = app_with_schools("{name}, North Campus", "{name}, South Campus")
  screen = press(edit app, each("z\r", "wa"), each((80, 24), (200, 50)))
  expect screen.contains("{name}, North Campus (K-5)")
  expect screen.contains("{name}, South Campus (K-5)")
}

test "a list tells schools apart, if the terminal has room for where they differ" (
  before: Letters,
  after: Letters,
  spare: u8,
  scrolls: Bool,
) {
  (prefix, suffix) = ("N".repeat(2 * before), "n".repeat(after))
  var app = app_with_schools("{prefix}¹{suffix}", "{prefix}²{suffix}")
  if scrolls {
    for at in 0..9 { _ = press(edit app, "baAnnex {at}\rz") }
  }

  columns = 80 + Int(spare) / 4
  screen = press(edit app, "{each("z\r", "wa")}{home}", (columns, 24))
  listed =
    screen.lines().filter_map(line => line.split_text("│").get(1).map(part => "{part}")).join("")
  if prefix.size + 8 <= columns or suffix.size <= 30 {
    expect listed.contains("¹") and listed.contains("²")
  }
}
