const lower = Span { first: 0, last: 5 }
const middle = Span { first: 6, last: 8 }
const both = Span { first: 0, last: 8 }

const schools: List<School> = [
  School { name: "Ash", grades: lower, rooms: 10 },
  School { name: "Birch", grades: both, rooms: 10 },
  School { name: "Cedar", grades: middle, rooms: 10 },
]

fn zone_of(assignments: [(Year, Span, Size)]) -> Zone {
  var zone = Zone {}
  for (from, grades, school) in assignments { zone.assign(Assignment { from, grades, school }) }
  zone
}

// The initial of the grade's school in each year from 2027 to 2030.
fn initials(zone: Zone, grade: Grade, among: [School] = schools) -> Text {
  var text = ""
  for year in 2027..=2030 {
    text.add(
      if zone.school_for(among, year, grade) is some(at) { among[at].name[..1] } else { "-" }
    )
  }

  text
}

test "a reassignment begins in its year, and moves only its grades" {
  zone = zone_of([(2028, both, 1), (2030, lower, 0)])
  expect initials(zone, 5) == "-BBA" and initials(zone, 6) == "-BBB" and initials(zone, 9) == "----"
}

test "a reassignment replaces what was planned after it" {
  expect initials(zone_of([(2027, lower, 0), (2030, both, 1), (2029, lower, 0)]), 0) == "AAAA"
  expect zone_of([(2030, lower, 1), (2027, lower, 0)]) == zone_of([(2027, lower, 0)])
}

test "what a reassignment replaced doesn't come back, even if it was for more grades" {
  var zone = zone_of([(2027, lower, 0), (2030, both, 1), (2029, Span { first: 2, last: 3 }, 2)])
  if each(true, false) {
    zone.cancel(2029, Span { first: 2, last: 3 })
  } else {
    zone.forget_school(2)
  }

  expect [1, 2, 3, 4].map(grade => initials(zone, grade)) == ["AAAB", "AAAA", "AAAA", "AAAB"]
}

test "pupils aren't placed at a school that doesn't teach their grade" {
  expect initials(zone_of([(2027, both, 0)]), 6) == "----"
}

test "canceling brings back the earlier school, for those grades alone" {
  var zone = zone_of([(2027, lower, 0), (2029, both, 1)])
  zone.cancel(2030, Span { first: 2, last: 3 })
  expect [1, 2, 3, 4].map(grade => initials(zone, grade)) == ["AABB", "AAAA", "AAAA", "AABB"]
}

test "removing a school leaves the other schools' neighborhoods where they were" {
  var zone = zone_of([(2027, lower, 0), (2029, both, 1), (2030, middle, 2)])
  zone.forget_school(1)
  left = [schools[0], schools[2]]
  expect initials(zone, 0, left) == "AAAA" and initials(zone, 6, left) == "---C"
}

// Grades K-5 move from Ash to Birch in 2028.
fn phased(lowest_staying: Grade) -> Zone {
  var zone = zone_of([(2027, lower, 0), (2028, lower, 1)])
  zone.let_stay(2030, lower, lowest_staying)
  zone
}

fn lower_initials(zone: Zone, among: [School] = schools) -> Text {
  List.filled_by(6, grade => initials(zone, grade, among)).join(" ")
}

test "groups stay by their grades in the year that the assignment begins" {
  expect lower_initials(phased(1)) == "ABBB AABB AAAB AAAA AAAA AAAA"
  expect lower_initials(phased(4)) == "ABBB ABBB ABBB ABBB AABB AAAB"
}

test "a staying group goes to the new school when the old one can't teach it" {
  var among = copy schools
  among[0].grades = Span { first: 0, last: 3 }
  expect lower_initials(phased(1), among) == "ABBB AABB AAAB AAAA -BBB -BBB"
}

test "who stays is set for some grades alone, and the same groups stay in the others" {
  var zone = phased(1)
  zone.let_stay(2028, Span { first: 0, last: 2 }, none)
  expect lower_initials(zone) == "ABBB ABBB ABBB AAAA AAAA AAAA"
}

test "letting groups stay keeps the moves that come later" {
  var zone = zone_of([(2027, lower, 0), (2028, lower, 1), (2030, lower, 0)])
  zone.let_stay(2029, lower, 5)
  expect initials(zone, 4) == "ABBA" and initials(zone, 5) == "AABA"
}

const counted = Period { first: 2022, last: 2026 }

test "a delay changes an assignment's year, for those grades alone" {
  var zone = zone_of([(2027, lower, 0), (2029, both, 1)])
  (delay, changed) = each((-1, "ABBB"), (1, "AAAB"))
  expect zone.delay(counted, 2030, Span { first: 2, last: 3 }, delay) == 2029 + delay
  expect [1, 2, 3, 4].map(grade => initials(zone, grade)) == ["AABB", changed, changed, "AABB"]
}

test "the same grades stay, counted in the new year" {
  var zone = phased(4)
  expect zone.delay(counted, 2028, lower, 1) == 2029
  expect lower_initials(zone) == "AABB AABB AABB AABB AAAB AAAA"
}

test "an assignment can't take the year of another for its grades, but can that of other grades'" {
  var zone = zone_of([(2027, both, 1), (2028, lower, 0), (2029, lower, 1), (2030, middle, 2)])
  before = copy zone
  expect zone.delay(counted, 2028, lower, each(-1, 1)) fails Refusal { .. }
  expect zone == before
  expect zone.delay(counted, 2029, lower, 1) == 2030
}

test "bands break where a school or an assignment does" {
  expect Zone {}.bands(schools, 12).map(band => band.name()) == ["K-5", "6-8", "9-12"]
  zone = zone_of([(2027, Span { first: 0, last: 0 }, 1)])
  expect zone.bands(schools, 7).map(band => band.name()) == ["K", "1-5", "6-7"]
}
