test "one pupil over the limit takes another room" {
  expect [0, 1, 25, 26, 50, 51].map(pupils => for_grade(pupils, 25)) == [0, 1, 1, 2, 2, 3]
}

test "two small grades don't share a room, and each has its own limit" {
  var pupils: [Size; grade_count] = [0; grade_count], limits: ClassLimits = [25; grade_count]
  (pupils[0], pupils[1]) = (10, 10)
  expect for_school(pupils, limits) == 2

  limits[0] = 9
  expect for_school(pupils, limits) == 3
}

test "spare rooms at one school don't make up for another's shortage" {
  expect total_shortage([
    Balance { needed: 12, available: 10 },
    Balance { needed: 1, available: 9 },
  ]) == 2
  expect total_shortage([]) == 0
}
