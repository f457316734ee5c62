test "a count is a whole number that fits a column" {
  expect count(" 0 ") == 0 and count("1,250") == 1250 and count("99999") == 99_999
  expect count(each("", "-1", "100000", "12,5", "4.5", "x", "9".repeat(30))) fails Refusal { .. }
}

test "a blank is none, and not 0" {
  expect count_or_blank(" ") is none and count_or_blank("0") == 0
}

test "a class holds at least one pupil" {
  expect class_limit("1") == 1
  expect class_limit("0") fails Refusal { message: "Expected a whole number from 1 to 999." }
}

test "a span reads back from its name" (grades: Span) { expect span(grades.name()) == grades }

test "a span runs upward, within K to 12" {
  expect span("k - 5") == Span { first: 0, last: 5 }
  expect span(each("5-K", "9-13", "6-", "")) fails Refusal { .. }
}

test "a name is trimmed, and can't be blank or another's" {
  names: List<Name> = ["Ash", "Birch"]
  expect name(" Cedar ", names) == "Cedar" and name("ASH", names, 0) == "ASH"
  expect name(each("ash ", " ", "a\nb", "\x1b[2J"), names, 1) fails Refusal { .. }
}

test "a block keeps its blank cells and rows, whatever its lines end in" {
  end = each("\n", "\r", "\r\n")
  expect block("1\t\t3{end}{end}4{end}").map(row => row.join("|")) == ["1||3", "", "4"]
}
