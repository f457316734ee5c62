// Ten years of pupils and classrooms, for one scenario.
import ./cohorts { Pupils }
import ./district { District }
import ./growth { Rates }
import ./outlook { Outlook, Yields }
import ./rooms { Balance }
import ./scenario { Scenario }
import ./units { Grade, Step, Year, grade_count, horizon }
import ./zoning { Group, Placement }

// One projected year. It has a placement for each grade, and a balance for each school.
pub data YearForecast { grades: List<Placement>, schools: List<Balance> }

// It has rates and a projection for each neighborhood, and a year for each step.
pub data Forecast { rates: List<Rates>, projections: List<Pupils>, years: List<YearForecast> }

// A neighborhood's projection for this year and grade is over `max_count`.
pub data TooManyPupils { neighborhood: Text, year: Year, grade: Grade }

pub fn TooManyPupils.explanation(self) -> Text {
  "grade {units.grade_name(@grade)} in {@neighborhood} would pass {units.max_count} pupils in {@year}"
}

pub fn Forecast.of(district: District, scenario: Scenario) -> Forecast {
  require scenario.fits(district)

  // The schools' pupils, with those who have no school, are exactly the neighborhoods' pupils.
  claim if succeeds {
    result.years.size == horizon and every step in 0..horizon {
      counts_everyone_once(result.years[step], result.projections, step)
    }
  }

  claim if succeeds {
    result.projections
      == project(district, learn_rates(district), scenario.outlooks, scenario.yields)
  }

  rates = learn_rates(district)
  projections = project(district, rates, scenario.outlooks, scenario.yields)
  var years = List<YearForecast>()
  for step in 0..horizon {
    invariant years.size == step
    invariant every done in 0..step { counts_everyone_once(years[done], projections, done) }

    years.push(house(district, scenario, projections, step))
  }

  Forecast { rates, projections, years }
}

fn learn_rates(district: District) -> List<Rates> {
  growth.learn(district.neighborhoods.map(each => each.history), district.period)
}

fn project(
  district: District,
  rates: [Rates],
  outlooks: [Outlook],
  yields: Yields,
) -> List<Pupils> {
  var projections = List<Pupils>()
  for index, neighborhood in district.neighborhoods {
    expected = outlooks[index]
    drivers = expected.drivers(
      neighborhood.history,
      rates[index],
      yields,
      district.period,
      district.last_grade,
    )
    pupils = cohorts.project(drivers, expected.overtypes_after(district.period)) catch runaway {
      year = district.period.year_at(runaway.step)
      fail TooManyPupils { neighborhood: neighborhood.name, year, grade: runaway.grade }
    }

    projections.push(pupils)
  }

  projections
}

spec fn counts_everyone_once(year: YearForecast, projections: [Pupils], step: Step) -> Bool {
  year.grades.size == grade_count and every grade in 0..grade_count {
    year.grades[grade].at_school.sum() + year.grades[grade].unplaced
      == projections.sum(pupils => pupils[step][grade])
  }
}

fn place_grade(
  district: District,
  scenario: Scenario,
  projections: [Pupils],
  step: Step,
  grade: Grade,
) -> Placement {
  claim result.at_school.sum() + result.unplaced == projections.sum(pupils => pupils[step][grade])

  year = district.period.year_at(step)
  var groups = List<Group>()
  for index, pupils in projections {
    school = scenario.zones[index].school_for(district.schools, year, grade)
    groups.push(Group { pupils: pupils[step][grade], school })
  }

  zoning.place(groups, district.schools.size)
}

fn house(
  district: District,
  scenario: Scenario,
  projections: [Pupils],
  step: Step,
) -> YearForecast {
  claim counts_everyone_once(result, projections, step)

  grades =
    List.filled_by(grade_count, grade => place_grade(district, scenario, projections, step, grade))
  schools = List.filled_by(district.schools.size, school => {
    var pupils: [Size; grade_count] = [0; grade_count]
    for grade in 0..grade_count { pupils[grade] = grades[grade].at_school[school] }
    Balance {
      needed: rooms.for_school(pupils, scenario.class_limits),
      available: scenario.rooms_at(district, school, district.period.year_at(step)),
    }
  })

  YearForecast { grades, schools }
}

// Two scenarios that differ only in their zones have the same pupils in each grade in each year.
pub proof fn zones_never_change_the_total(
  district: District,
  a: Scenario,
  b: Scenario,
  step: Step,
  grade: Grade,
) {
  require a.fits(district) and b.fits(district)
  require identical(b, Scenario { ..a, zones: b.zones })

  claim if Forecast.of(district, a) returns before and Forecast.of(district, b) returns after {
    before.years[step].grades[grade].total() == after.years[step].grades[grade].total()
  }
}

pub fn YearForecast.pupils(self) -> Int { @grades.sum(grade => grade.total()) }

pub fn YearForecast.unplaced(self) -> Int { @grades.sum(grade => grade.unplaced) }

pub fn YearForecast.shortage(self) -> Int { rooms.total_shortage(@schools) }

// The first year in which a school is short.
pub fn Forecast.first_short(self, school: Size) -> Size? {
  @years.find_where(year => year.schools[school].shortage() > 0)
}

// The first year in which any school is short.
pub fn Forecast.first_shortage(self) -> Size? { @years.find_where(year => year.shortage() > 0) }
