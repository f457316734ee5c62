// Reads what a planner types into a cell.
import unicode
import ./units { ClassLimit, Count, CountedYear, Grade, Name, Span, Year }

// Why a change wasn't made, as a sentence for the planner.
pub data Refusal { message: Text }

// A spreadsheet's 1,250 is read too, but not 12,5, which may mean twelve and a half.
fn whole_number(text: Str) -> Int? {
  trimmed = unicode.trim(text)
  number = try trimmed.replace(",", "").parse_digits(10)
  if trimmed.has(',') and trimmed != number.with_commas() { none } else { number }
}

fn number_between(text: Str, low: Int, high: Int) -> Int {
  claim if succeeds { low <= result <= high }

  if whole_number(text) is some(number) and low <= number <= high { return number }
  fail Refusal { message: "Expected a whole number from {low} to {high}." }
}

pub fn count(text: Str) -> Count { number_between(text, 0, units.max_count) }

pub fn count_or_blank(text: Str) -> Count? {
  if unicode.trim(text).is_empty() { none } else { count(text) }
}

pub fn class_limit(text: Str) -> ClassLimit { number_between(text, 1, units.max_class_limit) }

pub fn year(text: Str) -> Year { number_between(text, units.min_year, units.max_year) }

pub fn counted_year(text: Str) -> CountedYear {
  number_between(text, units.min_year, units.max_year - units.horizon)
}

pub fn grade(text: Str) -> Grade {
  if text.trim().equals_no_case_ascii("K") { return 0 }
  if whole_number(text) is some(number) and Grade.of(number) is some(found) { return found }
  fail Refusal { message: "Expected a grade from K to 12." }
}

pub fn span(text: Str) -> Span {
  (from, to) = text.cut('-')
  (first, last) = (grade(from), grade(to else from))
  if first > last {
    fail Refusal { message: "The lower grade comes first, as in K-5." }
  }

  Span { first, last }
}

// Two things of one kind can't share a name, or the board couldn't tell them apart. `own` is the
// position in `names` of the one that's being renamed.
pub fn name(text: Str, names: [Name], own: Size? = none) -> Name {
  found = Name.of(unicode.trim(text))
    else fail Refusal { message: "A name needs some text, on one line." }
  for index, other in names {
    if own != some(index) and unicode.name_key(other) == unicode.name_key(found) {
      fail Refusal { message: "The name {other} is taken." }
    }
  }

  found
}

// Splits what a spreadsheet copies into rows of cells. A terminal may end the lines in CR.
pub fn block(text: Str) -> List<List<Text>> {
  lines = text.replace("\r\n", "\n").replace("\r", "\n")
  lines.lines().map(line => line.split('\t').map(cell => "{cell}"))
}
