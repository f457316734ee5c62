// Adds up one grade's groups, school by school.
import ./units { Parts, whole_pupils }

// One neighborhood's pupils in one grade and year.
pub data Group { parts: Parts, school: Size? }

// Where the district's pupils are, in one grade and year. It holds thousandths of a pupil, and each
// of its methods rounds one sum of those.
pub data Placement { school_parts: List<Size>, unplaced_parts: Size }

pub fn Placement.at_school(self, school: Size) -> Size { whole_pupils(@school_parts[school]) }

pub fn Placement.unplaced(self) -> Size { whole_pupils(@unplaced_parts) }

pub fn Placement.total(self) -> Size { whole_pupils(@school_parts.sum() + @unplaced_parts) }

pub fn place(groups: [Group], school_count: Size) -> Placement {
  require every group in groups {
    if group.school is some(school) { school < school_count }
  }

  // Every pupil is counted once, and at their own school.
  claim result.school_parts.sum() + result.unplaced_parts == groups.sum(group => group.parts)
  claim result.unplaced_parts
    == groups.sum(group => if group.school is none { group.parts } else { 0 })
  claim result.school_parts.size == school_count
  claim every school in 0..school_count {
    result.school_parts[school]
      == groups.sum(group => if group.school == some(school) { group.parts } else { 0 })
  }

  var at_school: List<Size> = List.filled(school_count, 0), unplaced: Size = 0
  for group in groups {
    if group.school is some(school) {
      at_school[school] += group.parts
    } else {
      unplaced += group.parts
    }
  }

  Placement { school_parts: at_school, unplaced_parts: unplaced }
}
