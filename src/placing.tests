test "pupils with no school are still counted" {
  groups = [
    Group { parts: 5, school: 1 },
    Group { parts: 7, school: none },
    Group { parts: 9, school: 1 },
  ]
  expect place(groups, 2) == Placement { school_parts: [0, 14], unplaced_parts: 7 }
}
