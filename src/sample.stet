// A made-up district to try the program on. Its east side is growing, and its west is shrinking.
import ./district { Neighborhood }
import ./plan { Plan }
import ./scenario { Assumption, Wing }
import ./units { Count, Span, grade_count }
import ./zoning { Assignment, School }

const elementary = Span { first: 0, last: 5 }
const middle = Span { first: 6, last: 8 }
const high = Span { first: 9, last: 12 }

const schools: List<School> = [
  School { name: "Oakwood", grades: elementary, rooms: 21 },
  School { name: "Lincoln", grades: elementary, rooms: 30 },
  School { name: "Riverbend", grades: elementary, rooms: 26 },
  School { name: "Carver Middle", grades: middle, rooms: 30 },
  School { name: "Central High", grades: high, rooms: 43 },
]

// `trend` is how many more kindergartners come each year, and `growth` is the percentage that a
// group gains on moving up.
data Area { name: Str, kindergarten: Int, trend: Int, growth: Int, school: Size }

const areas = [
  Area { name: "Eastfield", kindergarten: 48, trend: 2, growth: 2, school: 0 },
  Area { name: "Mill Pond", kindergarten: 24, trend: 1, growth: 1, school: 0 },
  Area { name: "Old Town", kindergarten: 44, trend: 0, growth: 0, school: 1 },
  Area { name: "West End", kindergarten: 30, trend: -1, growth: -1, school: 1 },
  Area { name: "Harbor", kindergarten: 46, trend: 0, growth: 0, school: 2 },
  Area { name: "Orchard", kindergarten: 40, trend: 1, growth: 1, school: 2 },
]

const assumptions: [(Assumption, Str)] = [
  (:new_homes(1, 2028), "120"),
  (:new_homes(1, 2029), "180"),
  (:new_homes(1, 2031), "200"),
  (:intake(0, 2028), "52"),
  (:intake(3, 2029), "26"),
]

fn neighborhood(area: Area) -> Neighborhood {
  var made = Neighborhood { name: area.name }
  for year in 2022..=2026 {
    for grade in 0..grade_count {
      start = year - grade
      intake =
        area.kindergarten + area.trend * (start - 2026) + (start * 7 + area.kindergarten) % 5 - 2
      made.history.set(year, grade, Count(intake * (100 + area.growth * grade) / 100))
    }
  }

  made
}

pub fn plan() -> Plan {
  var made = Plan.new(2026)
  for school in schools { made.add_school(school) }
  for index, area in areas {
    made.add_neighborhood(neighborhood(area))
    for school in [area.school, 3, 4] {
      made.reassign(0, index, Assignment { from: 2022, grades: schools[school].grades, school })
    }
  }

  for (assumption, text) in assumptions {
    made.enter_assumption(0, assumption, text) catch e {
      panic("the sample is refused: {e.message}")
    }
  }

  made.add_wing(0, Wing { school: 3, rooms: 4, opens: 2030 })
  made.copy_scenario(0, "Oakwood wing")
  made.add_wing(1, Wing { school: 0, rooms: 6, opens: 2029 })
  made
}
