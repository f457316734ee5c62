// Ten years of pupils and classrooms, for one scenario.
part guarantees

import ./cohorts { Drivers, Projection }
import ./district { District }
import ./growth { Past, Rates, Terms }
import ./outlook { Outlook, Yields }
import ./placing { Group, Placement }
import ./rooms { Balance }
import ./scenario { Scenario, Wing, wing_rooms }
import ./units { Count, Grade, Step, Year, grade_count, horizon, rounds_to, whole_pupils }
import ./zoning { Assignment, Zone }

// One projected year. It has a placement for each grade, and a balance for each school.
pub data YearForecast {
  grades: List<Placement>,
  schools: List<Balance>,
  // The thousandths of a pupil in each grade that this year's assignments uproot.
  uprooted_parts: List<Size>,
}

// It has rates and a projection for each neighborhood, and a year for each step.
pub data Forecast { rates: List<Rates>, projections: List<Projection>, years: List<YearForecast> }

// A neighborhood's projection for this year and grade is over `max_count`.
pub data TooManyPupils { neighborhood: Text, year: Year, grade: Grade }

pub fn TooManyPupils.explanation(self) -> Text {
  "grade {units.grade_name(@grade)} in {@neighborhood} would pass {units.max_count} pupils in {@year}"
}

pub fn Forecast.of(district: District, scenario: Scenario) -> Forecast {
  require scenario.fits(district)

  // Before rounding, the schools' pupils and those with no school are exactly the neighborhoods'.
  claim if succeeds {
    result.years.size == horizon and every step in 0..horizon {
      counts_everyone_once(result.years[step], result.projections, step)
    }
  }

  // Each school has its own pupils, the rooms that they need and the rooms that it has that year.
  claim if succeeds {
    every step in 0..horizon {
      is_housed(result.years[step], district, scenario, result.projections, step)
    }
  }

  claim if succeeds {
    every step in 0..horizon {
      counts_the_uprooted(result.years[step], district, scenario.zones, result.projections, step)
    }
  }

  // Each neighborhood is projected from its own counts, rates and outlook.
  claim if succeeds {
    result.rates == learn_rates(district, scenario.outlooks, scenario.yields)
  }

  claim if succeeds {
    result.projections.size == district.neighborhoods.size
      and every at in 0..district.neighborhoods.size {
        is_projected(
          result.projections[at],
          district,
          at,
          result.rates,
          scenario.outlooks,
          scenario.yields,
        )
      }
  }

  // The claim above says what each projection is. This one says what they depend on, which
  // guarantees.stet needs to compare scenarios that differ only in their zones or their wings.
  claim if succeeds {
    result.projections == project(
      district,
      learn_rates(district, scenario.outlooks, scenario.yields),
      scenario.outlooks,
      scenario.yields,
    )
  }

  // It's only refused if a grade would pass the largest count.
  claim if fails {
    any at in 0..district.neighborhoods.size {
      runs_away(
        district,
        at,
        learn_rates(district, scenario.outlooks, scenario.yields),
        scenario.outlooks,
        scenario.yields,
      )
    }
  }

  rates = learn_rates(district, scenario.outlooks, scenario.yields)
  projections = project(district, rates, scenario.outlooks, scenario.yields)
  var years = List<YearForecast>()
  for step in 0..horizon {
    invariant years.size == step
    invariant every done in 0..step { counts_everyone_once(years[done], projections, done) }
    invariant every done in 0..step {
      is_housed(years[done], district, scenario, projections, done)
    }

    invariant every done in 0..step {
      counts_the_uprooted(years[done], district, scenario.zones, projections, done)
    }

    years.push(house(district, scenario, projections, step))
  }

  Forecast { rates, projections, years }
}

fn pasts_of(district: District, outlooks: [Outlook]) -> List<Past> {
  require outlooks.size == district.neighborhoods.size

  claim result.size == district.neighborhoods.size
  claim every at, own in district.neighborhoods {
    identical(result[at], Past { history: own.history, new_homes: outlooks[at].new_homes })
  }

  List.filled_by(outlooks.size, at => Past {
    history: district.neighborhoods[at].history,
    new_homes: outlooks[at].new_homes,
  })
}

fn learn_rates(district: District, outlooks: [Outlook], yields: Yields) -> List<Rates> {
  require outlooks.size == district.neighborhoods.size

  claim result.size == district.neighborhoods.size
  claim every at, own in pasts_of(district, outlooks) {
    every grade in 1..grade_count {
      growth.is_learned(
        result[at][grade],
        own,
        pasts_of(district, outlooks),
        Terms { period: district.period, last_grade: district.last_grade, yields },
        grade,
      )
    }
  }

  terms = Terms { period: district.period, last_grade: district.last_grade, yields }
  growth.learn(pasts_of(district, outlooks), terms)
}

spec fn drivers_of(
  district: District,
  at: Size,
  rates: [Rates],
  outlooks: [Outlook],
  yields: Yields,
) -> Drivers? {
  history = (try district.neighborhoods.get(at)).history
  (try outlooks.get(at)).drivers(
    history,
    try rates.get(at),
    yields,
    district.period,
    district.last_grade,
  )
}

spec fn is_projected(
  pupils: Projection,
  district: District,
  at: Size,
  rates: [Rates],
  outlooks: [Outlook],
  yields: Yields,
) -> Bool {
  drivers = drivers_of(district, at, rates, outlooks, yields) else return false
  overtypes = outlooks[at].overtypes_after(district.period)
  every step in 0..horizon {
    every grade in 0..grade_count {
      pupils[step][grade] == cohorts.exact(drivers, overtypes, step, grade)
    }
  }
}

spec fn runs_away(
  district: District,
  at: Size,
  rates: [Rates],
  outlooks: [Outlook],
  yields: Yields,
) -> Bool {
  drivers = drivers_of(district, at, rates, outlooks, yields) else return false
  cohorts.runs_away(drivers, outlooks[at].overtypes_after(district.period))
}

fn project(
  district: District,
  rates: [Rates],
  outlooks: [Outlook],
  yields: Yields,
) -> List<Projection> {
  claim if succeeds {
    result.size == district.neighborhoods.size and every at in 0..district.neighborhoods.size {
      is_projected(result[at], district, at, rates, outlooks, yields)
    }
  }

  claim if fails {
    any at in 0..district.neighborhoods.size { runs_away(district, at, rates, outlooks, yields) }
  }

  var projections = List<Projection>()
  for index, neighborhood in district.neighborhoods {
    expected = outlooks[index]
    drivers = expected.drivers(
      neighborhood.history,
      rates[index],
      yields,
      district.period,
      district.last_grade,
    )
    pupils = cohorts.project(drivers, expected.overtypes_after(district.period)) catch runaway {
      year = district.period.year_at(runaway.step)
      fail TooManyPupils { neighborhood: neighborhood.name, year, grade: runaway.grade }
    }

    projections.push(pupils)
  }

  projections
}

spec fn counts_everyone_once(year: YearForecast, projections: [Projection], step: Step) -> Bool {
  year.grades.size == grade_count and every grade in 0..grade_count {
    year.grades[grade].school_parts.sum() + year.grades[grade].unplaced_parts
      == projections.sum(pupils => pupils[step][grade])
  }
}

// The groups of one grade that go to this school in this year, or to none, added up.
spec fn parts_at(
  district: District,
  zones: [Zone],
  projections: [Projection],
  step: Step,
  grade: Grade,
  school: Size?,
) -> Int {
  year = district.period.last + 1 + step
  range_list(0, min(zones.size, projections.size)).sum(at => {
    if zoning.attended(zones[at], district.schools, year, grade) == school {
      projections[at][step][grade]
    } else {
      0
    }
  })
}

spec fn is_placed(
  placement: Placement,
  district: District,
  zones: [Zone],
  projections: [Projection],
  step: Step,
  grade: Grade,
) -> Bool {
  placement.unplaced_parts == parts_at(district, zones, projections, step, grade, none)
    and placement.school_parts.size == district.schools.size
    and every school in 0..district.schools.size {
      placement.school_parts[school] == parts_at(district, zones, projections, step, grade, school)
    }
}

spec fn is_housed(
  year: YearForecast,
  district: District,
  scenario: Scenario,
  projections: [Projection],
  step: Step,
) -> Bool {
  year.grades.size == grade_count
    and year.schools.size == district.schools.size
    and (every grade in 0..grade_count {
      is_placed(year.grades[grade], district, scenario.zones, projections, step, grade)
    })
    and every school in 0..district.schools.size {
      year.schools[school].needed == range_list(0, grade_count).sum(
        grade => rooms.for_grade(
          whole_pupils(year.grades[grade].school_parts.get(school) else 0),
          scenario.class_limits[grade],
        )
      )
        and year.schools[school].available
          == district.schools[school].rooms
            + wing_rooms(scenario.wings, school, district.period.last + 1 + step)
    }
}

fn place_grade(
  district: District,
  scenario: Scenario,
  projections: [Projection],
  step: Step,
  grade: Grade,
) -> Placement {
  require projections.size == scenario.zones.size

  claim is_placed(result, district, scenario.zones, projections, step, grade)
  claim result.school_parts.sum() + result.unplaced_parts
    == projections.sum(pupils => pupils[step][grade])

  year = district.period.year_at(step)
  var groups = List<Group>()
  for index, pupils in projections {
    school = scenario.zones[index].school_for(district.schools, year, grade)
    groups.push(Group { parts: pupils[step][grade], school })
  }

  placing.place(groups, district.schools.size)
}

// The groups of one grade that are uprooted in this year, added up.
spec fn uprooted_parts_in(
  district: District,
  zones: [Zone],
  projections: [Projection],
  step: Step,
  grade: Grade,
) -> Int {
  year = district.period.last + 1 + step
  range_list(0, min(zones.size, projections.size)).sum(at => {
    if zoning.is_uprooted(zones[at], district.schools, year, grade) {
      projections[at][step][grade]
    } else {
      0
    }
  })
}

spec fn counts_the_uprooted(
  year: YearForecast,
  district: District,
  zones: [Zone],
  projections: [Projection],
  step: Step,
) -> Bool {
  year.uprooted_parts.size == grade_count and every grade in 0..grade_count {
    year.uprooted_parts[grade] == uprooted_parts_in(district, zones, projections, step, grade)
  }
}

fn count_uprooted(
  district: District,
  zones: [Zone],
  projections: [Projection],
  step: Step,
  grade: Grade,
) -> Size {
  require projections.size == zones.size

  claim result == uprooted_parts_in(district, zones, projections, step, grade)

  year = district.period.year_at(step)
  var parts: Size = 0
  for at, zone in zones {
    if zone.uproots(district.schools, year, grade) { parts += projections[at][step][grade] }
  }

  parts
}

fn house(
  district: District,
  scenario: Scenario,
  projections: [Projection],
  step: Step,
) -> YearForecast {
  require projections.size == scenario.zones.size

  claim is_housed(result, district, scenario, projections, step)
  claim counts_everyone_once(result, projections, step)
  claim counts_the_uprooted(result, district, scenario.zones, projections, step)

  grades =
    List.filled_by(grade_count, grade => place_grade(district, scenario, projections, step, grade))
  schools = List.filled_by(district.schools.size, school => {
    var pupils: [Size; grade_count] = [0; grade_count]
    for grade in 0..grade_count { pupils[grade] = grades[grade].at_school(school) }
    Balance {
      needed: rooms.for_school(pupils, scenario.class_limits),
      available: scenario.rooms_at(district, school, district.period.year_at(step)),
    }
  })

  uprooted_parts = List.filled_by(
    grade_count,
    grade => count_uprooted(district, scenario.zones, projections, step, grade),
  )
  YearForecast { grades, schools, uprooted_parts }
}

pub fn YearForecast.pupils(self) -> Int {
  claim result
    == @grades.sum(grade => (grade.school_parts.sum() + grade.unplaced_parts + 500) / 1000)

  @grades.sum(grade => grade.total())
}

pub fn YearForecast.unplaced(self) -> Int { @grades.sum(grade => grade.unplaced()) }

// The screen calls these "Pupils moved".
pub fn YearForecast.uprooted(self) -> Int {
  claim result == @uprooted_parts.sum(parts => (parts + 500) / 1000)

  @uprooted_parts.sum(parts => whole_pupils(parts))
}

pub fn YearForecast.shortage(self) -> Int {
  claim result == @schools.sum(school => max(school.needed - school.available, 0))
  claim (result > 0) == @schools.any(balance => is_short(balance))

  rooms.total_shortage(@schools)
}

pub spec fn is_short(balance: Balance) -> Bool { balance.needed > balance.available }

// The first year in which a school is short.
pub fn Forecast.first_short(self, school: Size) -> Size? {
  require @years.all(year => school < year.schools.size)

  claim if result is some(first) {
    first < @years.size and is_short(@years[first].schools[school])
  }

  claim every year in @years[..result else @years.size] { not is_short(year.schools[school]) }

  @years.find_where(year => year.schools[school].shortage() > 0)
}

// The first year in which any school is short.
pub fn Forecast.first_shortage(self) -> Size? {
  claim if result is some(first) {
    first < @years.size and @years[first].schools.any(balance => is_short(balance))
  }

  claim every year in @years[..result else @years.size] {
    every balance in year.schools { not is_short(balance) }
  }

  @years.find_where(year => year.shortage() > 0)
}
