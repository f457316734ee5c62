const terms = Terms {
  period: Period { first: 2023, last: 2026 },
  last_grade: 5,
  yields: [30; grade_count],
}

fn history(entries: [(Year, Grade, Count)]) -> Past {
  var counts = Counts {}
  for (year, grade, count) in entries { counts.set(year, grade, count) }
  Past { history: counts }
}

test "a rate follows each group up a grade, and pools the years" {
  rates = learn([history([(2024, 0, 100), (2025, 1, 110), (2025, 0, 50), (2026, 1, 46)])], terms)
  expect rates[0][1] == Rate { before: 150_000, after: 156_000, source: :neighborhood }
  expect rates[0][1].percent() == "104.0%"
}

test "a blank teaches nothing, and a zero does" {
  expect learn([history([(2025, 4, 40)])], terms)[0][5] == steady
  expect learn([history([(2026, 5, 40)])], terms)[0][5] == steady
  expect learn([history([(2025, 4, 40), (2026, 5, 0)])], terms)[0][5].percent() == "0.0%"
}

test "a grade that had nobody can't give a rate" {
  expect learn([history([(2025, 4, 0), (2026, 5, 7)])], terms)[0][5] == steady
  expect learn([history([(2025, 0, 9), (2025, 4, 0), (2026, 5, 7)])], terms)[0][5] == steady
}

test "years outside the period are left out" {
  outside = history([(2022, 0, 40), (2023, 1, 80), (2026, 0, 40), (2027, 1, 80)])
  expect learn([outside], terms)[0][1] == steady
}

test "a neighborhood with under 30 pupils to go by takes the district's rate" {
  small = history([(2025, 0, 29), (2026, 1, 40)])
  large = history([(2025, 0, 30), (2026, 1, 27)])
  rates = learn([small, large, history([])], terms)
  expect rates[0][1] == Rate { before: 59_000, after: 67_000, source: :district }
  expect rates[1][1] == Rate { before: 30_000, after: 27_000, source: :neighborhood }
  expect rates[2][1] == rates[0][1]
}

test "homes come unrounded out of the count moved into, and not out of the one moved from" {
  var past = history([(2024, 0, 40), (2025, 1, 41), (2026, 2, 41)])
  past.new_homes[2025] = 16
  rates = learn([past], terms)[0]
  expect rates[1] == Rate { before: 40_000, after: 40_520, source: :neighborhood }
  expect rates[2] == Rate { before: 41_000, after: 41_000, source: :neighborhood }
}

test "a step teaches the district only if the neighborhood had a pupil in a grade that's taught" {
  (grade, percent) = each((5, "200.0%"), (6, "100.0%"))
  estate = history([(2023, 0, 1), (2024, 1, 1), (2025, 0, 0), (2025, grade, 1), (2026, 1, 40)])
  settled = history([(2025, 0, 39), (2026, 1, 39)])
  expect learn([estate, settled], terms)[0][1].percent() == percent
}

test "a neighborhood whose rate rests on nobody adds nothing to the district's" {
  transfers = history([(2025, 0, 0), (2025, 5, 1), (2026, 1, 40)])
  settled = history([(2025, 0, 40), (2026, 1, 40)])
  expect learn([transfers, settled], terms)[0][1]
    == Rate { before: 40_000, after: 40_000, source: :district }
}
