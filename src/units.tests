test "an amount reads back from its text" (amount: Amount, rounding: Rounding) {
  expect parse_amount(amount_text(amount), rounding) == amount
}

test "places beyond the third are rounded as asked" {
  expect parse_amount("2", :up) == 2000
  expect parse_amount("2.5", :up) == 2500
  expect parse_amount("2.500000000000000000000000", :up) == 2500
  expect parse_amount("0.000000000000000000000001", :up) == 1
  expect parse_amount("1.9999", :up) == 2000
  expect parse_amount("1.9999", :down) == 1999
}

test "the largest amount is a million" {
  expect parse_amount("1000000", :up) == max_amount
  expect parse_amount(each("1000000.0001", "4294968", "99999999999999999999999"), :up) is none
}

test "only plain decimals are amounts" {
  text = each("", ".", "1.", ".5", "-1", "+1", "1e3", "NaN", "1.2.3", "1,5", "1.0000x")
  expect parse_amount(text, :up) is none
}
