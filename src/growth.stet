// Learns how each grade grows or shrinks on moving up.
import ./counts { Counts }
import ./units { Count, Grade, Period, Year, grade_count, parts_per_pupil }

// A neighborhood's own rate is used once it rests on this many pupils. With fewer, one family that
// moved in would be multiplied through ten years.
pub const min_own_evidence = 30

pub type Source = neighborhood | district | assumed

// Groups of `before` in all became `after` on moving up into a grade, in thousandths of a pupil.
pub data Rate { before: Size, after: Size, source: Source } where before > 0

// There's a rate into each grade. Nobody moves up into kindergarten, so its rate isn't used.
pub type Rates = [Rate; grade_count]

pub const steady = Rate { before: 1, after: 1, source: :assumed }

// One neighborhood's counts, and the homes that a scenario has for it.
pub data Past { history: Counts, new_homes: Map<Year, Count> = Map() }

// What's the same for every neighborhood. `yields` has the pupils from 1,000 new homes.
pub data Terms { period: Period, last_grade: Grade, yields: [Count; grade_count] }

data Evidence { before: Size = 0, after: Size = 0 }

// Whether a group was counted both in this year, in the grade below, and in the next, in `grade`.
// There's nobody to follow from a year in which the neighborhood had no pupils.
spec fn was_followed(history: Counts, last_grade: Grade, year: Int, grade: Int) -> Bool {
  count_in(history, year, grade - 1) is not none
    and count_in(history, year + 1, grade) is not none
    and any taught in 0..=last_grade {
      count_in(history, year, taught) is some(count) and count > 0
    }
}

spec fn count_in(history: Counts, year: Int, grade: Int) -> Int? {
  if not (units.min_year <= year <= units.max_year and 0 <= grade < grade_count) { return none }
  count = history.get(year, grade) else return none
  count
}

spec fn promoted_from(past: Past, terms: Terms, grade: Grade) -> Int {
  range_list(terms.period.first, terms.period.last).sum(year => {
    if was_followed(past.history, terms.last_grade, year, grade) {
      (count_in(past.history, year, grade - 1) else 0) * 1000
    } else {
      0
    }
  })
}

// What a group became on moving up from this year: its next count, without the pupils whom that
// year's homes brought, and stopping at 0.
spec fn became(past: Past, terms: Terms, year: Int, grade: Grade) -> Int {
  if not was_followed(past.history, terms.last_grade, year, grade) { return 0 }
  brought = (past.new_homes.get(year + 1) else 0) * terms.yields[grade]
  max((count_in(past.history, year + 1, grade) else 0) * 1000 - brought, 0)
}

spec fn promoted_into(past: Past, terms: Terms, grade: Grade) -> Int {
  range_list(terms.period.first, terms.period.last).sum(year => became(past, terms, year, grade))
}

// A neighborhood whose own rate rests on no pupils adds nothing to the district's.
spec fn added_to_district(past: Past, terms: Terms, grade: Grade) -> Int {
  if promoted_from(past, terms, grade) == 0 { 0 } else { promoted_into(past, terms, grade) }
}

// The rate is the neighborhood's own once that rests on 30 pupils, and until then the district's.
// With nothing to learn from, it's 100%. The 30 is written out, so that a slip in
// `min_own_evidence` fails a proof.
pub spec fn is_learned(rate: Rate, own: Past, pasts: [Past], terms: Terms, grade: Grade) -> Bool {
  district = pasts.sum(past => promoted_from(past, terms, grade))
  if promoted_from(own, terms, grade) >= 30 * 1000 {
    rate.source is :neighborhood
      and rate.before == promoted_from(own, terms, grade)
      and rate.after == promoted_into(own, terms, grade)
  } else if district > 0 {
    rate.source is :district
      and rate.before == district
      and rate.after == pasts.sum(past => added_to_district(past, terms, grade))
  } else {
    rate.source is :assumed and rate.before == rate.after
  }
}

fn has_pupils(grades: [Count?]) -> Bool { grades.any(cell => cell is some(count) and count > 0) }

// Adds up the groups that were counted both in `grade` and, a year earlier, in the grade below.
// Pupils who came with new homes, or to an empty neighborhood, aren't growth.
fn evidence(past: Past, terms: Terms, grade: Grade) -> Evidence {
  claim result.before == promoted_from(past, terms, grade)
  claim result.after == promoted_into(past, terms, grade)

  var total = Evidence {}
  if grade == 0 { return total }
  for year in terms.period.first..terms.period.last {
    invariant total.after
      == range_list(terms.period.first, year).sum(done => became(past, terms, done, grade))

    counted = past.history.by_year.get(year) else continue
    if not has_pupils(counted[..terms.last_grade + 1]) { continue }
    before = counted[grade - 1] else continue
    after = past.history.get(year + 1, grade) else continue
    newcomers = (past.new_homes.get(year + 1) else 0) * terms.yields[grade]
    total.before += before * parts_per_pupil
    total.after += max(after * parts_per_pupil - newcomers, 0)
  }

  total
}

fn choose(own: Evidence, district: Evidence) -> Rate {
  if own.before >= min_own_evidence * parts_per_pupil {
    Rate { before: own.before, after: own.after, source: :neighborhood }
  } else if district.before > 0 {
    Rate { before: district.before, after: district.after, source: :district }
  } else {
    steady
  }
}

// Returns the rates of each neighborhood.
pub fn learn(pasts: [Past], terms: Terms) -> List<Rates> {
  claim result.size == pasts.size
  claim every at, own in pasts {
    every grade in 1..grade_count { is_learned(result[at][grade], own, pasts, terms, grade) }
  }

  var rates: List<Rates> = List.filled(pasts.size, [steady; grade_count])
  for grade in 1..grade_count {
    // Every neighborhood has its rates for the grades below this one.
    invariant every at, own in pasts {
      every done in 1..grade { is_learned(rates[at][done], own, pasts, terms, done) }
    }

    found = pasts.map(past => evidence(past, terms, grade))
    district = Evidence {
      before: found.sum(own => own.before),
      after: found.sum(own => if own.before > 0 { own.after } else { 0 }),
    }

    prove district.before == pasts.sum(past => promoted_from(past, terms, grade))
    prove district.after == pasts.sum(past => added_to_district(past, terms, grade))
    for index, own in found { rates[index][grade] = choose(own, district) }
  }

  rates
}

// Nobody is given growth that no neighborhood's own groups had.
pub proof fn no_growth_is_made_up(pasts: [Past], terms: Terms, at: Size, grade: Grade) {
  require at < pasts.size and grade > 0
  require every past in pasts {
    promoted_from(past, terms, grade) == 0
      or promoted_into(past, terms, grade) <= promoted_from(past, terms, grade)
  }

  claim if learn(pasts, terms) returns rates { rates[at][grade].after <= rates[at][grade].before }
}

// As in 103.8%.
pub fn Rate.percent(self) -> Text {
  tenths =
    @after.mul_div(1000, @before, :half_up) else panic("sums of counts are far from overflow")
  "{tenths / 10}.{tenths % 10}%"
}
