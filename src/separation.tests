const positions: Map<Text, Size> = Map.of_pairs([("a", 0), ("b", 1), ("c, d", 2)])

test "each row is a rule, and padding is ignored" {
  expect parse("", positions) == []
  expect parse("a, b,\n\n,,\n\"c, d\",b,a", positions) == [[0, 1], [2, 1, 0]]
}

test "a blank cell doesn't hide the names after it" {
  expect parse("a,b,,\"c, d\"\n,a,b", positions) == [[0, 1, 2], [0, 1]]
}

test "a rule that looks mistyped is refused" {
  expect parse("a,b\na,B", positions) fails BadInput {
    line: some(2),
    message: "B isn't in the history",
  }

  expect parse("a,a", positions) fails BadInput { message: "a is named twice", .. }
  expect parse("a,", positions) fails BadInput { message: "a rule needs at least two services", .. }
}
