// What's known of the district. Every scenario shares it.
import ./counts { Counts }
import ./typed { Refusal }
import ./units { CountedYear, Grade, Name, Period, Year }
import ./zoning { School }

pub data Neighborhood { name: Name, history: Counts = Counts {} }

pub data District {
  period: Period,
  last_grade: Grade = 12,
  neighborhoods: List<Neighborhood> = [],
  schools: List<School> = [],
}

// A cell of the district. A neighborhood or a school is given by its position.
pub type Fact =
  | count(neighborhood: Size, year: Year, grade: Grade)
  | neighborhood_name(Size)
  | school_name(Size)
  | school_grades(Size)
  | school_rooms(Size)
  | first_year
  | last_year
  | last_grade

pub fn District.neighborhood_names(self) -> List<Name> { @neighborhoods.map(each => each.name) }

pub fn District.school_names(self) -> List<Name> { @schools.map(each => each.name) }

pub fn District.enter(edit self, fact: Fact, text: Str) {
  claim @neighborhoods.size == old @neighborhoods.size and @schools.size == old @schools.size

  match fact {
    :count(at, year, grade) =>
      @neighborhoods[at].history.set(year, grade, typed.count_or_blank(text))
    :neighborhood_name(at) => @neighborhoods[at].name = typed.name(text, @neighborhood_names(), at)
    :school_name(at) => @schools[at].name = typed.name(text, @school_names(), at)
    :school_grades(at) => @schools[at].grades = typed.span(text)
    :school_rooms(at) => @schools[at].rooms = typed.count(text)
    :first_year => @period = period_of(typed.counted_year(text), @period.last)
    :last_year => @period = period_of(@period.first, typed.counted_year(text))
    :last_grade => @last_grade = typed.grade(text)
  }
}

fn period_of(first: CountedYear, last: CountedYear) -> Period {
  if first > last {
    fail Refusal { message: "The first counted year can't be after the last." }
  }

  Period { first, last }
}
