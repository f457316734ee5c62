import ./district { Neighborhood }
import ./plan { Plan }
import ./sheet { Sheet }
import ./units { Count, Span }
import ./zoning { Assignment, School }

// The cells of the first row that has this label, with spaces between them.
pub fn row_text(sheet: Sheet, label: Str) -> Text {
  row = sheet.rows.first_where(row => row.label == label) else panic("there's no row {label}")
  row.cells.map(cell => cell.shown()).join(" ").trim()
}

pub fn without_tags(html: Str) -> Text {
  html.split('<').map(part => "{part.cut('>').1 else ""}").join(" ").words().list().join(" ")
}

// A K-5 district that's counted from 2022 to 2026. Each of Area 1, Area 2 and so on has one of
// these sizes in every count. They all go to Oak, which has 24 rooms.
pub fn steady_plan(sizes: [Count]) -> Plan {
  grades = Span { first: 0, last: 5 }
  var plan = Plan.new(2026)
  plan.enter_fact(:last_grade, "5")
  plan.add_school(School { name: "Oak", grades, rooms: 24 })
  for at, size in sizes {
    var area = Neighborhood { name: "Area {at + 1}" }
    for year in 2022..=2026 {
      for grade in 0..=5 { area.history.set(year, grade, size) }
    }

    plan.add_neighborhood(area)
    plan.reassign(0, at, Assignment { from: 2022, grades, school: 0 })
  }

  plan
}

// North and South go to Oak, which has 9 rooms. Elm and Ash have 6 each.
pub fn north_and_south() -> Plan {
  var plan = steady_plan([20, 20])
  for at, name in ["North", "South"] { plan.enter_fact(:neighborhood_name(at), name) }
  plan.enter_fact(:school_rooms(0), "9")
  for name in ["Elm", "Ash"] {
    plan.add_school(School { name, grades: Span { first: 0, last: 5 }, rooms: 6 })
  }

  plan
}

// A K-12 district that's counted from 2022 to 2026. Each neighborhood has a name, a size in every
// count of K-8, and one in every count of 9-12. Its 9-12 go to High, which has 10 rooms.
pub fn high_school_plan(areas: [(Str, Count, Count)]) -> Plan {
  grades = Span { first: 9, last: 12 }
  var plan = Plan.new(2026)
  plan.add_school(School { name: "High", grades, rooms: 10 })
  for at, (name, younger, older) in areas {
    var area = Neighborhood { name }
    for year in 2022..=2026 {
      for grade in 0..=12 {
        area.history.set(year, grade, if grade < 9 { younger } else { older })
      }
    }

    plan.add_neighborhood(area)
    plan.reassign(0, at, Assignment { from: 2022, grades, school: 0 })
  }

  plan
}
