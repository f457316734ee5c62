// What becomes of a zone when a school is removed from the district.
part of zoning

// Where a school is in the list, once another has been removed from it.
pub spec fn renumbered(school: Size, removed: Size) -> Size {
  if school > removed { school - 1 } else { school }
}

// The assignments to the other schools, in their order.
pub spec fn without_school(assignments: [Assignment], removed: Size) -> [Assignment] {
  assignments
    .filter(each => each.school != removed)
    .map(each => Assignment { ..each, school: renumbered(each.school, removed) })
}

// Follows the removal of a school from the district's list.
pub fn Zone.forget_school(edit self, school: Size) {
  claim @assignments == without_school(old @assignments, school)

  @assignments.retain(each => each.school != school)
  for edit each in @assignments {
    if each.school > school { each.school -= 1 }
  }
}

// A grade that's assigned to another school stays with it, and one that has none gets none.
pub proof fn other_schools_keep_their_grades(
  assignments: [Assignment],
  removed: Size,
  year: Year,
  grade: Grade,
) {
  spec left = rulings(without_school(assignments, removed), year, grade)
  claim if rulings(assignments, year, grade).last() is some(last) {
    last.school == removed
      or left.last() == Ruling { ..last, school: renumbered(last.school, removed) }
  } else {
    left.is_empty()
  }
}

// The group was once assigned to this school, which doesn't teach its grade.
pub spec fn is_turned_away(said: [Ruling], schools: [School], school: Size, grade: Grade) -> Bool {
  said.any(each => each.school == school) and if_it_teaches(schools, school, grade) is none
}

pub proof fn other_schools_keep_their_groups(
  assignments: [Assignment],
  schools: [School],
  removed: Size,
  year: Year,
  grade: Grade,
) {
  require removed < schools.size

  spec was = settled(rulings(assignments, year, grade), schools, grade)
  spec left = rulings(without_school(assignments, removed), year, grade)
  claim is_turned_away(rulings(assignments, year, grade), schools, removed, grade)
    or if was is some(school) {
      school == removed
        or settled(left, schools.without(removed), grade) == renumbered(school, removed)
    } else {
      settled(left, schools.without(removed), grade) is none
    }
}
