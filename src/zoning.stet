// Which school a neighborhood's pupils attend. A school is known by its place in the district's
// list.
import ./units { Count, Grade, Name, Span, Year }

// `rooms` doesn't include the wings that a scenario adds.
pub data School { name: Name, grades: Span, rooms: Count }

// From this year on, these grades go to this school.
pub data Assignment { from: Year, grades: Span, school: Size }

// One neighborhood's assignments. Where they overlap, the later in the list wins.
pub data Zone { assignments: List<Assignment> = [] }

fn Zone.position_in_effect(self, year: Year, grade: Grade) -> Size? {
  @assignments.find_last_where(each => each.from <= year and each.grades.has(grade))
}

// Returns none if the grade isn't assigned, or if its school no longer teaches it.
pub fn Zone.school_for(self, schools: [School], year: Year, grade: Grade) -> Size? {
  claim if result is some(school) { school < schools.size and schools[school].grades.has(grade) }

  school = @assignments[try @position_in_effect(year, grade)].school
  if (try schools.get(school)).grades.has(grade) { school } else { none }
}

// What's left of an assignment when these grades are taken out of it.
fn Assignment.apart_from(self, grades: Span) -> List<Assignment> {
  var parts = List<Assignment>()
  if @grades.first < grades.first {
    below = Span { first: @grades.first, last: min(@grades.last, grades.first - 1) }
    parts.push(Assignment { ..self, grades: below })
  }

  if grades.last < @grades.last {
    above = Span { first: max(@grades.first, grades.last + 1), last: @grades.last }
    parts.push(Assignment { ..self, grades: above })
  }

  parts
}

// This replaces whatever was planned for those grades in later years. It's removed and not just
// overruled, or it would come back when this one was canceled.
pub fn Zone.assign(edit self, assignment: Assignment) {
  var kept = List<Assignment>()
  for each in @assignments {
    if each.from < assignment.from {
      kept.push(each)
    } else {
      kept.append(each.apart_from(assignment.grades))
    }
  }

  kept.push(assignment)
  @assignments = kept
}

// Cancels the assignment that's in effect, for these grades alone, so that the one before it
// carries on.
pub fn Zone.cancel(edit self, year: Year, grades: Span) {
  at = @position_in_effect(year, grades.first) else return
  @assignments = @assignments[..at] + @assignments[at].apart_from(grades) + @assignments[at + 1..]
}

// Follows the removal of a school from the district's list.
pub fn Zone.forget_school(edit self, school: Size) {
  @assignments.retain(each => each.school != school)
  for edit each in @assignments {
    if each.school > school { each.school -= 1 }
  }
}

// Splits the grades into the longest runs that no school and no assignment divides, such as K-5,
// 6-8 and 9-12. All the grades of a run go to the same school in any year.
pub fn Zone.bands(self, schools: [School], last_grade: Grade) -> List<Span> {
  spans = schools.map(school => school.grades) + @assignments.map(each => each.grades)
  var bands = List<Span>(), first = 0
  for grade in 0..=last_grade {
    if grade == last_grade or spans.any(span => span.last == grade or span.first == grade + 1) {
      bands.push(Span { first, last: grade })
      first = grade + 1
    }
  }

  bands
}

// One neighborhood's pupils in one grade and year.
pub data Group { pupils: Count, school: Size? }

// Where the district's pupils are, in one grade and year.
pub data Placement { at_school: List<Size>, unplaced: Size }

pub fn Placement.total(self) -> Int { @at_school.sum() + @unplaced }

pub fn place(groups: [Group], school_count: Size) -> Placement {
  require every group in groups {
    if group.school is some(school) { school < school_count }
  }

  // Every pupil is counted once, and at their own school.
  claim result.at_school.sum() + result.unplaced == groups.sum(group => group.pupils)
  claim result.at_school.size == school_count
  claim every school in 0..school_count {
    result.at_school[school]
      == groups.sum(group => if group.school == some(school) { group.pupils } else { 0 })
  }

  var at_school: List<Size> = List.filled(school_count, 0), unplaced: Size = 0
  for group in groups {
    if group.school is some(school) {
      at_school[school] += group.pupils
    } else {
      unplaced += group.pupils
    }
  }

  Placement { at_school, unplaced }
}
