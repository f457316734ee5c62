// The quantities that a planner types, and their ranges.

// Kindergarten is grade 0.
pub const grade_count = 13
pub type Grade = Int where 0 <= it < grade_count

// The most pupils that one classroom may hold.
pub type ClassLimit = Int where 1 <= it <= 999

pub fn grade_name(grade: Grade) -> Text {
  if grade == 0 { "K" } else { "{grade}" }
}

pub fn grade_title(grade: Grade) -> Text {
  if grade == 0 { "Kindergarten" } else { "Grade {grade}" }
}

// The pupils in one grade of one neighborhood, or a number of homes or rooms. It fits a column.
pub const max_count = 99_999
pub type Count = Int where 0 <= it <= max_count
