// How many classrooms a school needs.
import ./units { ClassLimit, grade_count }

pub type ClassLimits = [ClassLimit; grade_count]

// The rooms that the pupils of one grade fill.
pub fn for_grade(pupils: Size, limit: ClassLimit) -> Size {
  // Every pupil has a seat, and with one room fewer somebody wouldn't.
  claim result * limit >= pupils
  claim (result - 1) * limit < pupils

  pupils.ceil_div(limit)
}

// Grades never share a room, so each is rounded up by itself.
pub fn for_school(pupils: [Size; grade_count], limits: ClassLimits) -> Int {
  claim result == range_list(0, grade_count).sum(grade => for_grade(pupils[grade], limits[grade]))

  var total = 0
  for grade in 0..grade_count { total += for_grade(pupils[grade], limits[grade]) }
  total
}

// A school's classrooms in one year.
pub data Balance { needed: Int, available: Int }

// This is negative if the school is short.
pub fn Balance.spare(self) -> Int {
  claim @needed + result == @available

  @available - @needed
}

// The fewest rooms that would have to be added.
pub fn Balance.shortage(self) -> Int {
  claim if @needed > @available { @available + result == @needed } else { result == 0 }

  max(@needed - @available, 0)
}

// The rooms that the district lacks. A spare room can't be carried to another school.
pub fn total_shortage(schools: [Balance]) -> Int {
  claim result == schools.sum(school => max(school.needed - school.available, 0))

  // That sum restates the code, and could share a slip with it. No school's shortage may be hidden.
  claim every school in schools { result >= school.needed - school.available }

  schools.sum(school => school.shortage())
}
