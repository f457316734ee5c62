// The plans that tests start from, and how they read sheets, screens and exports.
import time
import ./district { Neighborhood }
import ./figures { Figures }
import ./plan { Plan }
import ./report
import ./sheet { Sheet }
import ./units { Count, Grade, Span }
import ./zoning { Assignment, School }

// Adds a neighborhood that has the same counts in every year, and goes to the plan's first school.
fn add_steady_area(edit plan: Plan, name: Str, pupils_in: fn(Grade) -> Count) {
  var area = Neighborhood { name }
  for year in 2022..=2026 {
    for grade in 0..=plan.district.last_grade { area.history.set(year, grade, pupils_in(grade)) }
  }

  at = plan.district.neighborhoods.size
  grades = plan.district.schools[0].grades
  plan.add_neighborhood(area)
  plan.reassign(0, at, Assignment { from: 2022, grades, school: 0 })
}

// A K-5 district that's counted from 2022 to 2026. Each of Area 1, Area 2 and so on has one of
// these sizes in every count. They all go to Oak, which has 24 rooms.
pub fn steady_plan(sizes: [Count]) -> Plan {
  var plan = Plan.new(2026)
  plan.enter_fact(:last_grade, "5")
  plan.add_school(School { name: "Oak", grades: Span { first: 0, last: 5 }, rooms: 24 })
  for at, size in sizes { add_steady_area(edit plan, "Area {at + 1}", _ => size) }
  plan
}

// North and South go to Oak, which has 9 rooms. Elm and Ash have 6 each.
pub fn north_and_south() -> Plan {
  var plan = steady_plan([20, 20])
  for at, name in ["North", "South"] { plan.enter_fact(:neighborhood_name(at), name) }
  plan.enter_fact(:school_rooms(0), "9")
  for name in ["Elm", "Ash"] {
    plan.add_school(School { name, grades: Span { first: 0, last: 5 }, rooms: 6 })
  }

  plan
}

// A K-12 district that's counted from 2022 to 2026. Each neighborhood has a name, a size in every
// count of K-8, and one in every count of 9-12. Its 9-12 go to High, which has 10 rooms.
pub fn high_school_plan(areas: [(Str, Count, Count)]) -> Plan {
  var plan = Plan.new(2026)
  plan.add_school(School { name: "High", grades: Span { first: 9, last: 12 }, rooms: 10 })
  for (name, younger, older) in areas {
    add_steady_area(edit plan, name, grade => if grade < 9 { younger } else { older })
  }

  plan
}

// The cells of the first row that has this label, with spaces between them.
pub fn row_text(sheet: Sheet, label: Str) -> Text {
  row = sheet.rows.first_where(row => row.label == label) else panic("there's no row {label}")
  row.cells.map(cell => cell.shown()).join(" ").trim()
}

// What follows the label in the screen's last line that starts with it, with single spaces.
pub fn line_of(screen: Str, label: Str) -> Text {
  line =
    screen.lines().last_where(each => each.starts_with(label)) else panic("no {label} in {screen}")
  line.trim_prefix(label).words().list().join(" ")
}

pub fn export_of(figures: Figures, scenario: Size) -> Text {
  report.page(figures, scenario, time.Date { year: 2027, month: 1, day: 8 }).into_text()
}

// The text from each `marker` in the HTML to the next tag.
pub fn texts_after(html: Str, marker: Str) -> List<Text> {
  html.split_text(marker).list()[1..].map(part => "{part.cut('<').0}")
}

// An export's caution that nobody enters a grade, if it has one.
pub fn entering_caution(html: Str) -> Text? {
  texts_after(html, "Caution: ").first_where(caution => caution.starts_with("Nobody"))
}

pub fn without_tags(html: Str) -> Text {
  html.split('<').map(part => "{part.cut('>').1 else ""}").join(" ").words().list().join(" ")
}
