// What's known of the district. Every scenario shares it.
import ./counts { Counts }
import ./typed { Refusal }
import ./units { CountedYear, Grade, Name, Period, Year }
import ./zoning { School }

pub data Neighborhood { name: Name, history: Counts = Counts {} }

pub data District {
  period: Period,
  last_grade: Grade = 12,
  neighborhoods: List<Neighborhood> = [],
  schools: List<School> = [],
}

// A cell of the district. A neighborhood or a school is given by its position.
pub type Fact =
  | count(neighborhood: Size, year: Year, grade: Grade)
  | neighborhood_name(Size)
  | school_name(Size)
  | school_grades(Size)
  | school_rooms(Size)
  | first_year
  | last_year
  | last_grade

pub fn District.neighborhood_names(self) -> List<Name> { @neighborhoods.map(each => each.name) }

pub fn District.school_names(self) -> List<Name> { @schools.map(each => each.name) }

spec fn District.is_with_neighborhood(
  self,
  before: District,
  at: Size,
  neighborhood: Neighborhood,
) -> Bool {
  at < before.neighborhoods.size and identical(self, District {
    ..before,
    neighborhoods: before.neighborhoods.with_item_at(at, neighborhood),
  })
}

spec fn District.is_with_school(self, before: District, at: Size, school: School) -> Bool {
  at < before.schools.size
    and identical(self, District { ..before, schools: before.schools.with_item_at(at, school) })
}

// This is `before`, except that one cell holds what was typed. It doesn't say what a name becomes.
pub spec fn District.has_entered(self, before: District, fact: Fact, text: Str) -> Bool {
  match fact {
    :count(at, year, grade) => typed.count_or_blank(text) returns count
      and before.neighborhoods.get(at) is some(was)
      and @neighborhoods.get(at) is some(now)
      and @is_with_neighborhood(before, at, Neighborhood { ..was, history: now.history })
      and now.history.is_with(was.history, year, grade, count)
    :neighborhood_name(at) => before.neighborhoods.get(at) is some(was)
      and @neighborhoods.get(at) is some(now)
      and @is_with_neighborhood(before, at, Neighborhood { ..was, name: now.name })
    :school_name(at) => before.schools.get(at) is some(was)
      and @schools.get(at) is some(now)
      and @is_with_school(before, at, School { ..was, name: now.name })
    :school_grades(at) => typed.span(text) returns grades
      and before.schools.get(at) is some(was)
      and @is_with_school(before, at, School { ..was, grades })
    :school_rooms(at) => typed.count(text) returns rooms
      and before.schools.get(at) is some(was)
      and @is_with_school(before, at, School { ..was, rooms })
    :first_year => typed.counted_year(text) returns first
      and identical(self, District { ..before, period: @period })
      and @period.first == first
      and @period.last == before.period.last
    :last_year => typed.counted_year(text) returns last
      and identical(self, District { ..before, period: @period })
      and @period.first == before.period.first
      and @period.last == last
    :last_grade =>
      typed.grade(text) returns last_grade and identical(self, District { ..before, last_grade })
  }
}

pub fn District.enter(edit self, fact: Fact, text: Str) {
  claim if succeeds { @has_entered(old self, fact, text) } else { identical(self, old self) }
  claim @neighborhoods.size == old @neighborhoods.size and @schools.size == old @schools.size

  match fact {
    :count(at, year, grade) =>
      @neighborhoods[at].history.set(year, grade, typed.count_or_blank(text))
    :neighborhood_name(at) => @neighborhoods[at].name = typed.name(text, @neighborhood_names(), at)
    :school_name(at) => @schools[at].name = typed.name(text, @school_names(), at)
    :school_grades(at) => @schools[at].grades = typed.span(text)
    :school_rooms(at) => @schools[at].rooms = typed.count(text)
    :first_year => @period = period_of(typed.counted_year(text), @period.last)
    :last_year => @period = period_of(@period.first, typed.counted_year(text))
    :last_grade => @last_grade = typed.grade(text)
  }
}

fn period_of(first: CountedYear, last: CountedYear) -> Period {
  if first > last {
    fail Refusal { message: "The first counted year can't be after the last." }
  }

  Period { first, last }
}
