// Which school a neighborhood's pupils attend. A school is known by its place in the district's
// list.
part assigning, bands, closing, delaying

import ./typed { Refusal }
import ./units { Count, Grade, Name, Period, Span, Year, grade_count }

// `rooms` doesn't include the wings that a scenario adds.
pub data School { name: Name, grades: Span, rooms: Count }

// From this year on, these grades go to this school. But the groups that are in `lowest_staying` or
// above in that year stay to finish. It can be outside `grades`, once the assignment has been
// split.
pub data Assignment { from: Year, grades: Span, school: Size, lowest_staying: Grade? = none }

// One neighborhood's assignments. Where they overlap, the later in the list wins.
pub data Zone { assignments: List<Assignment> = [] }

// What an assignment says of the group that's in one of its grades in one of its years.
pub spec data Ruling { school: Size, stays: Bool }

pub spec fn Assignment.applies(self, year: Year, grade: Grade) -> Bool {
  @from <= year and @grades.first <= grade <= @grades.last
}

pub spec fn Assignment.ruling(self, year: Year, grade: Grade) -> Ruling {
  grade_then = grade - (year - @from)
  Ruling { school: @school, stays: @lowest_staying is some(lowest) and grade_then >= lowest }
}

// All that the assignments say of a group, in their order.
pub spec fn rulings(assignments: [Assignment], year: Year, grade: Grade) -> [Ruling] {
  claim result.is_empty() == not assignments.any(each => each.applies(year, grade))

  last = assignments.last() else return []
  earlier = rulings(assignments[..assignments.size - 1], year, grade)
  if last.applies(year, grade) { earlier + [last.ruling(year, grade)] } else { earlier }
}

// The school that a grade is assigned to in a year, whether or not its group stays elsewhere.
pub spec fn assigned(assignments: [Assignment], year: Year, grade: Grade) -> Size? {
  rulings(assignments, year, grade).last()?.school
}

// The assignment that's in effect lets this group stay.
pub spec fn is_staying(zone: Zone, year: Year, grade: Grade) -> Bool {
  rulings(zone.assignments, year, grade).last() is some(last) and last.stays
}

pub spec fn if_it_teaches(schools: [School], school: Size?, grade: Grade) -> Size? {
  found = schools.get(try school) else return none
  if found.grades.first <= grade <= found.grades.last { school } else { none }
}

// A group follows the last ruling, unless that lets it stay and the earlier ones give it a school.
pub spec fn settled(said: [Ruling], schools: [School], grade: Grade) -> Size? {
  last = said.last() else return none
  earlier = settled(said[..said.size - 1], schools, grade)
  if last.stays and earlier is not none {
    earlier
  } else {
    if_it_teaches(schools, last.school, grade)
  }
}

// The school that a grade goes to in a year.
pub spec fn attended(zone: Zone, schools: [School], year: Year, grade: Grade) -> Size? {
  settled(rulings(zone.assignments, year, grade), schools, grade)
}

spec fn in_effect(assignments: [Assignment], year: Year, grade: Grade) -> Int? {
  assignments.find_last_where(each => each.applies(year, grade))
}

proof fn rulings_in_join(a: [Assignment], b: [Assignment], year: Year, grade: Grade) {
  about rulings(a + b, year, grade)
  claim rulings(a + b, year, grade) == rulings(a, year, grade) + rulings(b, year, grade)
}

fn position_in_effect(assignments: [Assignment], year: Year, grade: Grade) -> Size? {
  claim result == in_effect(assignments, year, grade)
  claim if result is some(at) {
    earlier = rulings(assignments[..at], year, grade)
    rulings(assignments, year, grade) == earlier + [assignments[at].ruling(year, grade)]
      and rulings(assignments.without(at), year, grade) == earlier
  } else {
    rulings(assignments, year, grade).is_empty()
  }

  found = assignments.find_last_where(each => each.from <= year and each.grades.has(grade))
  prove if found is some(at) { rulings(assignments[at + 1..], year, grade).is_empty() }
  found
}

// Whether an assignment is in effect, even if its school no longer teaches the grade.
pub fn Zone.is_assigned(self, year: Year, grade: Grade) -> Bool {
  claim result == (assigned(@assignments, year, grade) is not none)

  // Assignments don't end, so a grade that has none never had one.
  claim result
    or every earlier in units.min_year..year { assigned(@assignments, earlier, grade) is none }

  position_in_effect(@assignments, year, grade) is not none
}

fn Assignment.lets_stay(self, year: Year, grade: Grade) -> Bool {
  @lowest_staying is some(lowest) and grade >= lowest + (year - @from)
}

// Returns none if its school no longer teaches the grade.
fn Assignment.school_for(self, schools: [School], grade: Grade) -> Size? {
  if (try schools.get(@school)).grades.has(grade) { @school } else { none }
}

fn school_under(assignments: [Assignment], schools: [School], year: Year, grade: Grade) -> Size? {
  claim result == settled(rulings(assignments, year, grade), schools, grade)
  claim if result is some(school) { school < schools.size and schools[school].grades.has(grade) }

  at = try position_in_effect(assignments, year, grade)
  if assignments[at].lets_stay(year, grade)
      and school_under(assignments[..at], schools, year, grade) is some(old_school) {
    return old_school
  }

  assignments[at].school_for(schools, grade)
}

// Where a grade's group is taught in a year, if it has a school.
pub fn Zone.school_for(self, schools: [School], year: Year, grade: Grade) -> Size? {
  claim result == attended(self, schools, year, grade)
  claim if result is some(school) { school < schools.size and schools[school].grades.has(grade) }

  school_under(@assignments, schools, year, grade)
}

// Where a grade's group is taught in a year, unless it stays elsewhere to finish.
pub fn Zone.assigned_school(self, schools: [School], year: Year, grade: Grade) -> Size? {
  claim result == if_it_teaches(schools, assigned(@assignments, year, grade), grade)

  @assignments[try position_in_effect(@assignments, year, grade)].school_for(schools, grade)
}

// The assignment that's in effect, if there's one before it for groups to stay under.
pub fn Zone.move_in_effect(self, year: Year, grade: Grade) -> Assignment? {
  at = try position_in_effect(@assignments, year, grade)
  if position_in_effect(@assignments[..at], year, grade) is none { none } else { @assignments[at] }
}

// An assignment that begins this year takes the group out of the school where it was the year
// before, and would otherwise have stayed.
pub spec fn is_uprooted(zone: Zone, schools: [School], year: Year, grade: Grade) -> Bool {
  if grade == 0 or year == units.min_year { return false }
  at = in_effect(zone.assignments, year, grade) else return false
  was = attended(zone, schools, year - 1, grade - 1) else return false
  zone.assignments[at].from == year
    and attended(zone, schools, year, grade) != was
    and settled(rulings(zone.assignments.without(at), year, grade), schools, grade) == was
}

pub fn Zone.uproots(self, schools: [School], year: Year, grade: Grade) -> Bool {
  require year > units.min_year

  claim result == is_uprooted(self, schools, year, grade)

  at = position_in_effect(@assignments, year, grade) else return false
  if @assignments[at].from != year or grade == 0 { return false }
  was = @school_for(schools, year - 1, grade - 1) else return false
  @school_for(schools, year, grade) != was
    and school_under(@assignments[..at], schools, year, grade) == was
}
