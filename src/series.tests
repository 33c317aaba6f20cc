test "a series holds any amounts, and can be split anywhere" (amounts: List<Amount>, at: u8) {
  var series = Series.of(amounts)
  expect series.list() == amounts
  hour = at % (amounts.size + 1)
  expect series.split_off(hour).list() == amounts[hour..] and series.list() == amounts[..hour]
}

test "a series is only widened for an amount that needs it" {
  expect Series.of([1, 65_535]) == :narrow([1, 65_535])
  expect Series.of([1, 65_536]) == :wide([1, 65_536])
}
