// Two weeks at 10, with 900 at noon on the first day and 50 at 03:00 on the second.
fn fortnight() -> List<Amount?> {
  var readings: List<Amount?> = List.filled(2 * 168, 10)
  readings[12] = 900
  readings[24 + 3] = 50
  readings
}

test "a gap counts as the highest reading at its time of day" {
  var readings = fortnight()
  readings[3] = none
  expect fill(readings)[2..5] == [10, 50, 10]
}

test "a gap in an hour of the week that was never seen busy counts as the highest of all" {
  var readings = fortnight()
  readings[3] = none
  readings[168 + 3] = if each(true, false) { none } else { 0 }
  expect fill(readings)[3] == 900
}

test "a gap isn't idle even if every reading is" { expect fill([0, none, 0]) == [0, 1000, 0] }
