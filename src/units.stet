// The quantities that a planner types, and their ranges.

// Kindergarten is grade 0.
pub const grade_count = 13
pub type Grade = Int where 0 <= it < grade_count

// The most pupils that one classroom may hold.
pub const max_class_limit = 999
pub type ClassLimit = Int where 1 <= it <= max_class_limit

pub fn grade_name(grade: Grade) -> Text {
  if grade == 0 { "K" } else { "{grade}" }
}

pub fn grade_title(grade: Grade) -> Text {
  if grade == 0 { "Kindergarten" } else { "Grade {grade}" }
}

// The pupils in one grade of one neighborhood, or a number of homes or rooms. It fits a column.
pub const max_count = 99_999
pub type Count = Int where 0 <= it <= max_count

// A group is carried from year to year, and added to others, in thousandths of a pupil. In whole
// pupils, a group of 10 that grows by 4% a year would stay at 10 for ever.
pub const parts_per_pupil = 1000
pub type Parts = Int where 0 <= it <= max_count * parts_per_pupil

// To the nearest pupil, with halves up.
pub spec fn rounds_to(parts: Int, pupils: Int) -> Bool { -500 < pupils * 1000 - parts <= 500 }

// Add groups up before rounding them, or what each one loses could hide a shortage.
pub fn whole_pupils(parts: Size) -> Size {
  claim rounds_to(parts, result)

  (parts + parts_per_pupil / 2) / parts_per_pupil
}

// A school year is known by the calendar year in which it begins.
pub const min_year = 1900
pub const max_year = 2999
pub type Year = Int where min_year <= it <= max_year

// How many years are projected.
pub const horizon = 10

// A year whose pupils have been counted. It leaves room for the projection that follows it.
pub type CountedYear = Int where min_year <= it <= max_year - horizon

// The years whose counts are used.
pub data Period { first: CountedYear, last: CountedYear } where first <= last

// A projected year's position: 0 is the year after the last count.
pub type Step = Int where 0 <= it < horizon

pub fn Period.year_at(self, step: Step) -> Year { @last + 1 + step }

pub fn Period.projects(self, year: Int) -> Bool { @last < year <= @last + horizon }

// A run of grades, such as K-5.
pub data Span { first: Grade, last: Grade } where first <= last

pub fn Span.has(self, grade: Grade) -> Bool { @first <= grade <= @last }

pub fn Span.covers(self, other: Span) -> Bool { @first <= other.first and other.last <= @last }

pub fn Span.name(self) -> Text {
  if @first == @last { grade_name(@first) } else { "{grade_name(@first)}-{grade_name(@last)}" }
}

// A name fits on one line.
pub type Name = Text where is_name(it), "needs some text, on one line"

fn is_name(text: Str) -> Bool {
  not text.is_blank() and not text.char_list().any(char => char < ' ' or char.is_unsafe_to_print())
}
