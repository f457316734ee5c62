// What a planner can rely on, proved of whole forecasts. Nothing here runs.
part of forecast

// Two scenarios that differ only in their zones have the same pupils in each grade in each year.
pub proof fn zones_never_change_the_total(
  district: District,
  a: Scenario,
  b: Scenario,
  step: Step,
  grade: Grade,
) {
  require a.fits(district) and b.fits(district)
  require identical(b, Scenario { ..a, zones: b.zones })

  claim if Forecast.of(district, a) returns before
      and Forecast.of(district, b) returns after
      and before.years[step].grades[grade].total() returns was
      and after.years[step].grades[grade].total() returns now {
    now == was
  }
}

// However many neighborhoods are added up, rounding moves a grade by half a pupil at most: at a
// school, among the pupils with no school, and in the district.
pub proof fn a_grade_is_rounded_once(
  district: District,
  scenario: Scenario,
  step: Step,
  grade: Grade,
) {
  require scenario.fits(district)

  claim if Forecast.of(district, scenario) returns made {
    placement = made.years[step].grades[grade]
    rounds_to(
      parts_at(district, scenario.zones, made.projections, step, grade, none),
      placement.unplaced(),
    )
      and every school in 0..district.schools.size {
        rounds_to(
          parts_at(district, scenario.zones, made.projections, step, grade, school),
          placement.at_school(school),
        )
      }
  }

  claim if Forecast.of(district, scenario) returns made
      and made.years[step].grades[grade].total() returns total {
    rounds_to(made.projections.sum(each => each[step][grade]), total)
  }
}

// Reassigning a neighborhood takes its pupils from their old school and gives them to the new one.
// No other school's pupils change, and nor do earlier years or other grades. assigning.stet has
// the rule for a group that it lets stay.
pub proof fn a_reassignment_moves_just_its_pupils(
  district: District,
  a: Scenario,
  b: Scenario,
  at: Size,
  assignment: Assignment,
  step: Step,
  grade: Grade,
  school: Size,
) {
  require a.fits(district) and b.fits(district)
  require at < a.zones.size
    and school < district.schools.size
    and assignment.school < district.schools.size
  require identical(b, Scenario { ..a, zones: a.zones.with_item_at(at, b.zones[at]) })
  require b.zones[at].is_reassigned(a.zones[at], assignment)
  require district.schools[assignment.school].grades.covers(assignment.grades)

  spec year = district.period.last + 1 + step

  require not (assignment.applies(year, grade) and assignment.ruling(year, grade).stays)

  claim if Forecast.of(district, a) returns before and Forecast.of(district, b) returns after {
    reassigned = if year >= assignment.from and assignment.grades.has(grade) {
      before.projections[at][step][grade]
    } else {
      0
    }

    left = if zoning.attended(a.zones[at], district.schools, year, grade) == school {
      reassigned
    } else {
      0
    }

    came = if assignment.school == school { reassigned } else { 0 }
    after.years[step].grades[grade].school_parts[school]
      == before.years[step].grades[grade].school_parts[school] - left + came
  }

  if Forecast.of(district, a) returns before and Forecast.of(district, b) returns after {
    prove is_housed(before.years[step], district, a, before.projections, step)
    prove is_housed(after.years[step], district, b, before.projections, step)
    only_one_zone_differs(district, a.zones, b.zones, before.projections, at, step, grade, school)
  }
}

proof fn only_one_zone_differs(
  district: District,
  a: [Zone],
  b: [Zone],
  projections: [Projection],
  at: Size,
  step: Step,
  grade: Grade,
  school: Size,
) {
  require at < a.size and a.size == b.size and a.size == projections.size
  require every other in 0..a.size { other == at or a[other] == b[other] }

  spec year = district.period.last + 1 + step
  claim parts_at(district, b, projections, step, grade, school)
      - parts_at(district, a, projections, step, grade, school)
    == (if zoning.attended(b[at], district.schools, year, grade) == school {
      projections[at][step][grade]
    } else {
      0
    })
      - (if zoning.attended(a[at], district.schools, year, grade) == school {
        projections[at][step][grade]
      } else {
        0
      })

  sum_differs_at(
    range_list(0, a.size),
    at,
    each => if zoning.attended(a[each], district.schools, year, grade) == school {
      projections[each][step][grade]
    } else {
      0
    },
    each => if zoning.attended(b[each], district.schools, year, grade) == school {
      projections[each][step][grade]
    } else {
      0
    },
  )
}

// Typing, changing or clearing an overtype changes no earlier year, no other group and no other
// neighborhood.
pub proof fn an_overtype_stays_in_its_group(
  district: District,
  a: Scenario,
  b: Scenario,
  at: Size,
  step: Step,
  grade: Grade,
  count: Count?,
  other: Size,
  s: Step,
  g: Grade,
) {
  require a.fits(district) and b.fits(district) and other < district.neighborhoods.size
  require b.is_overtyped(a, at, district.period.year_at(step), grade, count)
  require other != at or s < step or s - step != g - grade

  claim if Forecast.of(district, a) returns before and Forecast.of(district, b) returns after {
    after.projections[other][s][g] == before.projections[other][s][g]
  }

  if Forecast.of(district, a) returns before and Forecast.of(district, b) returns after {
    prove is_projected(
      after.projections[other],
      district,
      other,
      before.rates,
      b.outlooks,
      a.yields,
    )
    if other == at
        and drivers_of(district, at, before.rates, a.outlooks, a.yields) is some(drivers) {
      cohorts.overtype_stays_in_its_group(
        drivers,
        a.outlooks[at].overtypes_after(district.period),
        b.outlooks[at].overtypes_after(district.period),
        step,
        grade,
        s,
        g,
      )
    }
  }
}

// An overtype is projected as typed, and the group's next year is worked out from it.
pub proof fn an_overtype_is_used(
  district: District,
  scenario: Scenario,
  at: Size,
  step: Step,
  grade: Grade,
  count: Count,
) {
  require scenario.fits(district)
    and at < district.neighborhoods.size
    and grade <= district.last_grade

  spec expected = scenario.outlooks[at]
  spec year = district.period.last + 1 + step

  require expected.overtypes.get(year, grade) == count

  claim if Forecast.of(district, scenario) returns made {
    made.projections[at][step][grade] == count * 1000
  }

  claim if Forecast.of(district, scenario) returns made
      and step + 1 < horizon
      and grade < district.last_grade
      and expected.overtypes.get(year + 1, grade + 1) is none {
    rate = made.rates[at][grade + 1]
    newcomers = (expected.new_homes.get(year + 1) else 0) * scenario.yields[grade + 1]
    made.projections[at][step + 1][grade + 1] == count * 1000 * rate.after / rate.before + newcomers
  }

  // The next year follows from this one and its arrivals. Saying so saves a long search.
  if Forecast.of(district, scenario) returns made
      and step + 1 < horizon
      and grade < district.last_grade
      and drivers_of(district, at, made.rates, scenario.outlooks, scenario.yields)
        is some(drivers) {
    overtypes = expected.overtypes_after(district.period)
    prove cohorts.exact(drivers, overtypes, step, grade) == count * 1000
    prove drivers.arrivals[step + 1][grade + 1]
      == (expected.new_homes.get(year + 1) else 0) * scenario.yields[grade + 1]
    prove made.projections[at][step + 1][grade + 1]
      == cohorts.exact(drivers, overtypes, step + 1, grade + 1)
  }
}

// However a school shares out its rooms, with one grade to a room, it can't seat everyone in fewer
// than it's said to need. So a shortage is never a false alarm.
pub proof fn no_room_is_asked_for_needlessly(
  district: District,
  scenario: Scenario,
  step: Step,
  school: Size,
  given: [Size; grade_count],
) {
  require scenario.fits(district) and school < district.schools.size

  claim if Forecast.of(district, scenario) returns made
      and seats_everyone(given, made.years[step], school, scenario.class_limits) {
    made.years[step].schools[school].needed <= range_list(0, grade_count).sum(grade => given[grade])
  }
}

// In every year before the one that's named as the first shortage, each school can seat all its
// pupils in its own rooms and the wings that have opened.
pub proof fn no_shortage_is_hidden(
  district: District,
  scenario: Scenario,
  step: Step,
  school: Size,
) {
  require scenario.fits(district) and school < district.schools.size

  claim if Forecast.of(district, scenario) returns made
      and step < (made.first_shortage() else horizon) {
    given = rooms_by_grade(made.years[step], school, scenario.class_limits)
    seats_everyone(given, made.years[step], school, scenario.class_limits)
      and given.sum()
        <= district.schools[school].rooms
          + wing_rooms(scenario.wings, school, district.period.last + 1 + step)
  }
}

spec fn rooms_by_grade(year: YearForecast, school: Size, limits: rooms.ClassLimits) -> [Size] {
  range_list(0, grade_count).map(
    grade => rooms.for_grade(
      whole_pupils(year.grades.get(grade)?.school_parts.get(school) else 0),
      limits[grade],
    )
  )
}

// `given` has the rooms of each grade.
spec fn seats_everyone(
  given: [Size],
  year: YearForecast,
  school: Size,
  limits: rooms.ClassLimits,
) -> Bool {
  given.size == grade_count and year.grades.size == grade_count and every grade in 0..grade_count {
    year.grades[grade].school_parts.get(school) is some(parts)
      and whole_pupils(parts) <= given[grade] * limits[grade]
  }
}

// Delaying a wing takes its rooms from its own school until it opens, and changes nothing else.
pub proof fn a_delay_takes_just_the_wings_rooms(
  district: District,
  a: Scenario,
  b: Scenario,
  at: Size,
  opens: Year,
  step: Step,
  school: Size,
) {
  require a.fits(district) and b.fits(district) and school < district.schools.size
  require at < a.wings.size and opens >= a.wings[at].opens
  require identical(b, Scenario {
    ..a,
    wings: a.wings.with_item_at(at, Wing { ..a.wings[at], opens }),
  })

  spec wing = a.wings[at]
  spec is_missed = wing.school == school and wing.opens <= district.period.last + 1 + step < opens
  claim if Forecast.of(district, a) returns before and Forecast.of(district, b) returns after {
    (was, now) = (before.years[step].schools[school], after.years[step].schools[school])
    now.needed == was.needed
      and now.available == was.available - if is_missed { wing.rooms } else { 0 }
  }

  if Forecast.of(district, a) returns before and Forecast.of(district, b) returns after {
    prove is_housed(before.years[step], district, a, before.projections, step)
    prove is_housed(after.years[step], district, b, before.projections, step)
    prove every grade in 0..grade_count {
      after.years[step].grades[grade].school_parts.get(school)
        == before.years[step].grades[grade].school_parts.get(school)
    }
  }
}
