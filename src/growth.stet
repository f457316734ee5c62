// Learns how each grade grows or shrinks on moving up.
import ./counts { Counts }
import ./units { Grade, Period, grade_count }

// A neighborhood's own rate is used once it rests on this many pupils. With fewer, one family that
// moved in would be multiplied through ten years.
pub const min_own_evidence = 30

pub type Source = neighborhood | district | assumed

// Groups of `before` pupils in all became `after` pupils on moving up into a grade.
pub data Rate { before: Size, after: Size, source: Source } where before > 0

// There's a rate into each grade. Nobody moves up into kindergarten, so its rate isn't used.
pub type Rates = [Rate; grade_count]

pub const steady = Rate { before: 1, after: 1, source: :assumed }

data Evidence { before: Size = 0, after: Size = 0 }

// Whether a group was counted both in this year, in the grade below, and in the next, in `grade`.
spec fn was_followed(history: Counts, year: Int, grade: Int) -> Bool {
  count_in(history, year, grade - 1) is not none and count_in(history, year + 1, grade) is not none
}

spec fn count_in(history: Counts, year: Int, grade: Int) -> Int? {
  if not (units.min_year <= year <= units.max_year and 0 <= grade < grade_count) { return none }
  count = history.get(year, grade) else return none
  count
}

spec fn moved_from(history: Counts, period: Period, grade: Grade) -> Int {
  range_list(period.first, period.last).sum(year => if was_followed(history, year, grade) {
    count_in(history, year, grade - 1) else 0
  } else {
    0
  })
}

spec fn moved_into(history: Counts, period: Period, grade: Grade) -> Int {
  range_list(period.first, period.last).sum(year => if was_followed(history, year, grade) {
    count_in(history, year + 1, grade) else 0
  } else {
    0
  })
}

// The rate is the neighborhood's own once that rests on 30 pupils, and until then the district's.
// With nothing to learn from, it's 100%.
pub spec fn is_learned(
  rate: Rate,
  own: Counts,
  histories: [Counts],
  period: Period,
  grade: Grade,
) -> Bool {
  district = histories.sum(history => moved_from(history, period, grade))
  if moved_from(own, period, grade) >= 30 {
    rate.source is :neighborhood
      and rate.before == moved_from(own, period, grade)
      and rate.after == moved_into(own, period, grade)
  } else if district > 0 {
    rate.source is :district
      and rate.before == district
      and rate.after == histories.sum(history => moved_into(history, period, grade))
  } else {
    rate.source is :assumed and rate.before == rate.after
  }
}

// Adds up the groups that were counted both in `grade` and, a year earlier, in the grade below.
fn evidence(history: Counts, period: Period, grade: Grade) -> Evidence {
  claim result.before == moved_from(history, period, grade)
  claim result.after == moved_into(history, period, grade)

  var total = Evidence {}
  if grade == 0 { return total }
  for year in period.first..period.last {
    before = history.get(year, grade - 1) else continue
    after = history.get(year + 1, grade) else continue
    total.before += before
    total.after += after
  }

  total
}

fn choose(own: Evidence, district: Evidence) -> Rate {
  if own.before >= min_own_evidence {
    Rate { before: own.before, after: own.after, source: :neighborhood }
  } else if district.before > 0 {
    Rate { before: district.before, after: district.after, source: :district }
  } else {
    steady
  }
}

// Returns the rates of each neighborhood.
pub fn learn(histories: [Counts], period: Period) -> List<Rates> {
  claim result.size == histories.size
  claim every at, own in histories {
    every grade in 1..grade_count { is_learned(result[at][grade], own, histories, period, grade) }
  }

  var rates: List<Rates> = List.filled(histories.size, [steady; grade_count])
  for grade in 1..grade_count {
    // Every neighborhood has its rates for the grades below this one.
    invariant every at, own in histories {
      every done in 1..grade { is_learned(rates[at][done], own, histories, period, done) }
    }

    found = histories.map(history => evidence(history, period, grade))
    district = Evidence { before: found.sum(own => own.before), after: found.sum(own => own.after) }
    prove district.before == histories.sum(history => moved_from(history, period, grade))
    prove district.after == histories.sum(history => moved_into(history, period, grade))
    for index, own in found { rates[index][grade] = choose(own, district) }
  }

  rates
}

// As in 103.8%.
pub fn Rate.percent(self) -> Text {
  tenths =
    @after.mul_div(1000, @before, :half_up) else panic("sums of counts are far from overflow")
  "{tenths / 10}.{tenths % 10}%"
}
