import ./units { Count, Year }

const period = Period { first: 2023, last: 2026 }

fn history(entries: [(Year, Grade, Count)]) -> Counts {
  var counts = Counts {}
  for (year, grade, count) in entries { counts.set(year, grade, count) }
  counts
}

test "a rate follows each group up a grade, and pools the years" {
  rates = learn([history([(2024, 0, 100), (2025, 1, 110), (2025, 0, 50), (2026, 1, 46)])], period)
  expect rates[0][1] == Rate { before: 150, after: 156, source: :neighborhood }
  expect rates[0][1].percent() == "104.0%"
}

test "a blank teaches nothing, and a zero does" {
  expect learn([history([(2025, 4, 40)])], period)[0][5] == steady
  expect learn([history([(2026, 5, 40)])], period)[0][5] == steady
  expect learn([history([(2025, 4, 40), (2026, 5, 0)])], period)[0][5].percent() == "0.0%"
}

test "a grade that had nobody can't give a rate" {
  expect learn([history([(2025, 4, 0), (2026, 5, 7)])], period)[0][5] == steady
}

test "years outside the period are left out" {
  outside = history([(2022, 0, 40), (2023, 1, 80), (2026, 0, 40), (2027, 1, 80)])
  expect learn([outside], period)[0][1] == steady
}

test "a neighborhood with under 30 pupils to go by takes the district's rate" {
  small = history([(2025, 0, 29), (2026, 1, 40)])
  large = history([(2025, 0, 30), (2026, 1, 27)])
  rates = learn([small, large, Counts {}], period)
  expect rates[0][1] == Rate { before: 59, after: 67, source: :district }
  expect rates[1][1] == Rate { before: 30, after: 27, source: :neighborhood }
  expect rates[2][1] == rates[0][1]
}
