// Learns how each grade grows or shrinks on moving up.
import ./counts { Counts }
import ./units { Grade, Period, grade_count }

// A neighborhood's own rate is used once it rests on this many pupils. With fewer, one family that
// moved in would be multiplied through ten years.
pub const min_own_evidence = 30

pub type Source = neighborhood | district | assumed

// Groups of `before` pupils in all became `after` pupils on moving up into a grade.
pub data Rate { before: Size, after: Size, source: Source } where before > 0

// There's a rate into each grade. Nobody moves up into kindergarten, so its rate isn't used.
pub type Rates = [Rate; grade_count]

pub const steady = Rate { before: 1, after: 1, source: :assumed }

data Evidence { before: Size = 0, after: Size = 0 }

// Adds up the groups that were counted both in `grade` and, a year earlier, in the grade below.
fn evidence(history: Counts, period: Period, grade: Grade) -> Evidence {
  var total = Evidence {}
  if grade == 0 { return total }
  for year in period.first..period.last {
    before = history.get(year, grade - 1) else continue
    after = history.get(year + 1, grade) else continue
    total.before += before
    total.after += after
  }

  total
}

fn choose(own: Evidence, district: Evidence) -> Rate {
  if own.before >= min_own_evidence {
    Rate { before: own.before, after: own.after, source: :neighborhood }
  } else if district.before > 0 {
    Rate { before: district.before, after: district.after, source: :district }
  } else {
    steady
  }
}

// Returns the rates of each neighborhood.
pub fn learn(histories: [Counts], period: Period) -> List<Rates> {
  claim result.size == histories.size

  var rates: List<Rates> = List.filled(histories.size, [steady; grade_count])
  for grade in 1..grade_count {
    found = histories.map(history => evidence(history, period, grade))
    district = Evidence { before: found.sum(own => own.before), after: found.sum(own => own.after) }
    for index, own in found { rates[index][grade] = choose(own, district) }
  }

  rates
}

// As in 103.8%.
pub fn Rate.percent(self) -> Text {
  tenths =
    @after.mul_div(1000, @before, :half_up) else panic("sums of counts are far from overflow")
  "{tenths / 10}.{tenths % 10}%"
}
