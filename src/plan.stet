// A district and its scenarios: all that a planner enters, and every way to change it.
import json { Json }
import ./district { District, Fact, Neighborhood }
import ./outlook { Outlook }
import ./scenario { Assumption, Scenario, Wing }
import ./typed
import ./units { CountedYear, Grade, Name, Period, Span, Year }
import ./zoning { Assignment, Delay, School, Zone }

pub type Plan { pub readonly district: District, pub readonly scenarios: List<Scenario> }
  // No scenario lacks a neighborhood, or names a school that isn't there.
  claim @scenarios.size > 0
  claim every scenario in @scenarios { scenario.fits(@district) }

pub Plan is Json { is_saved = true }

// An empty plan, with room for five years of counts.
pub fn Plan.new(last_counted: CountedYear) -> Plan {
  period = Period { first: CountedYear.of(last_counted - 4) else last_counted, last: last_counted }
  Plan { district: District { period }, scenarios: [Scenario { name: "Baseline" }] }
}

pub fn Plan.enter_fact(edit self, fact: Fact, text: Str) {
  claim if succeeds {
    @district.has_entered(old @district, fact, text)
  } else {
    identical(self, old self)
  }

  claim identical(@scenarios, old @scenarios)

  @district.enter(fact, text)
}

pub fn Plan.add_neighborhood(edit self, take neighborhood: Neighborhood) {
  // It comes last, and every scenario has nothing for it yet.
  claim identical(@district, District { ..old @district, neighborhoods: @district.neighborhoods })
  claim identical(@district.neighborhoods, old @district.neighborhoods + [old neighborhood])
  claim @scenarios.size == old @scenarios.size
  claim every at, was in old @scenarios {
    identical(@scenarios[at], Scenario {
      ..was,
      outlooks: @scenarios[at].outlooks,
      zones: @scenarios[at].zones,
    })
      and identical(@scenarios[at].outlooks, was.outlooks + [Outlook {}])
      and @scenarios[at].zones == was.zones + [Zone {}]
  }

  @district.neighborhoods.push(neighborhood)
  for edit scenario in @scenarios {
    scenario.outlooks.push(Outlook {})
    scenario.zones.push(Zone {})
  }
}

pub fn Plan.remove_neighborhood(edit self, index: Size) {
  require index < @district.neighborhoods.size

  // The others keep their own counts, outlooks and zones, in every scenario.
  claim identical(@district, District {
    ..old @district,
    neighborhoods: (old @district.neighborhoods).without(index),
  })

  claim @scenarios.size == old @scenarios.size
  claim every at, was in old @scenarios {
    identical(@scenarios[at], Scenario {
      ..was,
      outlooks: was.outlooks.without(index),
      zones: was.zones.without(index),
    })
  }

  @district.neighborhoods.remove(index)
  for edit scenario in @scenarios {
    scenario.outlooks.remove(index)
    scenario.zones.remove(index)
  }
}

pub fn Plan.add_school(edit self, take school: School) {
  claim identical(@scenarios, old @scenarios)
  claim identical(@district, District { ..old @district, schools: @district.schools })
  claim @district.schools == old @district.schools + [old school]

  @district.schools.push(school)
}

// Its wings, and the assignments to it, go from every scenario.
pub fn Plan.remove_school(edit self, index: Size) {
  require index < @district.schools.size

  claim identical(@district, District {
    ..old @district,
    schools: (old @district.schools).without(index),
  })

  claim @scenarios.size == old @scenarios.size
  claim every at, was in old @scenarios { @scenarios[at].is_without_school(was, index) }

  for edit scenario in @scenarios { scenario.forget_school(index, @district.schools.size) }
  @district.schools.remove(index)
}

pub fn Plan.scenario_names(self) -> List<Name> { @scenarios.map(each => each.name) }

pub fn Plan.copy_scenario(edit self, index: Size, take name: Name) {
  require index < @scenarios.size

  claim identical(@district, old @district)
  claim identical(
    @scenarios,
    old @scenarios + [Scenario { ..(old @scenarios)[index], name: old name }],
  )

  @scenarios.push(Scenario { ..@scenarios[index], name })
}

pub fn Plan.remove_scenario(edit self, index: Size) {
  require index < @scenarios.size and @scenarios.size > 1

  claim identical(@district, old @district)
    and identical(@scenarios, (old @scenarios).without(index))

  @scenarios.remove(index)
}

// The district, and every scenario but this one, are as they were.
spec fn Plan.differs_only_in(self, before: Plan, scenario: Size) -> Bool {
  identical(@district, before.district)
    and @scenarios.size == before.scenarios.size
    and every other in 0..@scenarios.size {
      other == scenario or identical(@scenarios[other], before.scenarios[other])
    }
}

// Every scenario but this one is as it was, unless a neighborhood, a school or a scenario has come
// or gone.
pub spec fn Plan.keeps_other_scenarios(self, before: Plan, scenario: Size) -> Bool {
  not @has_sizes_of(before) or every other in 0..@scenarios.size {
    other == scenario or identical(@scenarios[other], before.scenarios[other])
  }
}

pub spec fn Plan.has_sizes_of(self, other: Plan) -> Bool {
  @district.neighborhoods.size == other.district.neighborhoods.size
    and @district.schools.size == other.district.schools.size
    and @scenarios.size == other.scenarios.size
}

pub fn Plan.rename_scenario(edit self, scenario: Size, text: Str) {
  require scenario < @scenarios.size

  claim @differs_only_in(old self, scenario)
  claim if succeeds {
    typed.name(text, (old self).scenario_names(), scenario) returns name
      and identical(@scenarios[scenario], Scenario { ..(old @scenarios)[scenario], name })
  } else {
    identical(self, old self)
  }

  @scenarios[scenario].name = typed.name(text, @scenario_names(), scenario)
}

pub fn Plan.enter_assumption(edit self, scenario: Size, assumption: Assumption, text: Str) {
  require scenario < @scenarios.size

  claim @differs_only_in(old self, scenario)
  claim if succeeds {
    @scenarios[scenario].has_entered((old @scenarios)[scenario], assumption, text)
  } else {
    identical(self, old self)
  }

  // An overtype is only refused if it's neither a count nor a blank.
  claim if assumption is :overtype(_, _, _) and typed.count_or_blank(text) returns _ { succeeds }

  @scenarios[scenario].enter(assumption, text)
}

// Nothing has changed but this neighborhood's zone in this scenario.
spec fn Plan.differs_only_in_zone(self, before: Plan, scenario: Size, neighborhood: Size) -> Bool {
  was = before.scenarios.get(scenario) else return false
  now = @scenarios.get(scenario) else return false
  zone = now.zones.get(neighborhood) else return false
  @differs_only_in(before, scenario)
    and neighborhood < was.zones.size
    and identical(now, Scenario { ..was, zones: was.zones.with_item_at(neighborhood, zone) })
}

pub fn Plan.reassign(edit self, scenario: Size, neighborhood: Size, assignment: Assignment) {
  require scenario < @scenarios.size and neighborhood < @district.neighborhoods.size
  require assignment.school < @district.schools.size

  claim @differs_only_in_zone(old self, scenario, neighborhood)
  claim @scenarios[scenario].zones[neighborhood].is_reassigned(
    (old @scenarios)[scenario].zones[neighborhood],
    assignment,
  )

  claim @scenarios[scenario].zones[neighborhood].has_nothing_under(assignment)

  @scenarios[scenario].zones[neighborhood].assign(assignment)
}

pub fn Plan.cancel_assignment(
  edit self,
  scenario: Size,
  neighborhood: Size,
  year: Year,
  band: Span,
) {
  require scenario < @scenarios.size and neighborhood < @district.neighborhoods.size

  claim @differs_only_in_zone(old self, scenario, neighborhood)
  claim @scenarios[scenario].zones[neighborhood].is_canceled(
    (old @scenarios)[scenario].zones[neighborhood],
    year,
    band,
  )

  @scenarios[scenario].zones[neighborhood].cancel(year, band)
}

pub fn Plan.let_stay(
  edit self,
  scenario: Size,
  neighborhood: Size,
  year: Year,
  band: Span,
  lowest_staying: Grade?,
) {
  require scenario < @scenarios.size and neighborhood < @district.neighborhoods.size

  claim @differs_only_in_zone(old self, scenario, neighborhood)
  claim @scenarios[scenario].zones[neighborhood].is_phased(
    (old @scenarios)[scenario].zones[neighborhood],
    year,
    band,
    lowest_staying,
  )

  @scenarios[scenario].zones[neighborhood].let_stay(year, band, lowest_staying)
}

// Returns the assignment's new year.
pub fn Plan.delay_assignment(
  edit self,
  scenario: Size,
  neighborhood: Size,
  year: Year,
  band: Span,
  delay: Delay,
) -> Year {
  require scenario < @scenarios.size and neighborhood < @district.neighborhoods.size

  spec was = (old @scenarios)[scenario].zones[neighborhood]
  claim succeeds == was.can_delay(@district.period, year, band.first, delay)
  claim @differs_only_in_zone(old self, scenario, neighborhood)
  claim if succeeds {
    @scenarios[scenario].zones[neighborhood].is_delayed(was, year, band, delay, result)
  } else {
    identical(self, old self)
  }

  @scenarios[scenario].zones[neighborhood].delay(@district.period, year, band, delay)
}

// A file can hold assignments that are overruled, which would come back when another was canceled.
pub fn Plan.drop_overruled_assignments(edit self) {
  for edit scenario in @scenarios {
    for edit zone in scenario.zones { zone.drop_overruled() }
  }
}

pub fn Plan.add_wing(edit self, scenario: Size, wing: Wing) {
  require scenario < @scenarios.size and wing.school < @district.schools.size

  claim @differs_only_in(old self, scenario)
  claim identical(@scenarios[scenario], Scenario {
    ..(old @scenarios)[scenario],
    wings: @scenarios[scenario].wings,
  })

  claim @scenarios[scenario].wings == (old @scenarios)[scenario].wings + [wing]

  @scenarios[scenario].wings.push(wing)
}

pub fn Plan.remove_wing(edit self, scenario: Size, index: Size) {
  require scenario < @scenarios.size and index < @scenarios[scenario].wings.size

  claim @differs_only_in(old self, scenario)
  claim identical(@scenarios[scenario], Scenario {
    ..(old @scenarios)[scenario],
    wings: (old @scenarios)[scenario].wings.without(index),
  })

  @scenarios[scenario].wings.remove(index)
}
