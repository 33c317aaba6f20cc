import sim

fn filled(readings: [Amount?], first: Size = 0) -> List<Amount> {
  var amounts = Series.of(readings.map(reading => reading else 0)), missing = BitSet.new()
  for hour, reading in readings {
    if reading is none { missing.add(hour) }
  }

  fill(edit amounts, missing, first)
  amounts.list()
}

fn plain_highest_in_cycle(readings: [Amount?], period: Size) -> List<Amount> {
  var highest: List<Amount> = List.filled(period, 0)
  for hour, reading in readings {
    if reading is some(amount) { highest[hour % period] = max(highest[hour % period], amount) }
  }

  highest
}

fn plain_filled(readings: [Amount?]) -> List<Amount> {
  daily = plain_highest_in_cycle(readings, hours_per_day)
  weekly = plain_highest_in_cycle(readings, hours_per_week)
  highest = daily.max() else panic("a day has hours")
  worst_case: Amount = if highest > 0 { highest } else { last_resort }
  List.filled_by(readings.size, hour => {
    if readings[hour] is some(amount) { return amount }
    usual = daily[hour % hours_per_day]
    least = if min(usual, weekly[hour % hours_per_week]) > 0 { usual } else { worst_case }
    some(some(before)) = readings[..hour].last_where(other => other is not none) else return least
    some(some(after)) = readings[hour..].first_where(other => other is not none) else return least
    max(least, min(before, after))
  })
}

test "gaps are filled as the plain version fills them" (hours: u8, first: u8) {
  choices: List<Amount?> = [none, none, 0, 0, sim.one_of([0, 7]), sim.one_of([0, 900, 70_000])]
  readings = List.filled_by(2 * Int(hours), _ => sim.one_of(choices))
  start = min(Int(first), readings.size)
  expect filled(readings) == plain_filled(readings)
  expect filled(readings, start)[start..] == plain_filled(readings)[start..]
}

// Two weeks at 10, with 900 at noon on the first day and 50 at 03:00 on the second.
fn fortnight() -> List<Amount?> {
  var readings: List<Amount?> = List.filled(2 * 168, 10)
  readings[12] = 900
  readings[24 + 3] = 50
  readings
}

test "a gap counts as the highest reading at its time of day" {
  var readings = fortnight()
  readings[3] = none
  expect filled(readings)[2..5] == [10, 50, 10]
}

test "a gap in an hour of the week that was never seen busy counts as the highest of all" {
  var readings = fortnight()
  readings[3] = none
  readings[168 + 3] = if each(true, false) { none } else { 0 }
  expect filled(readings)[3] == 900
}

test "a gap isn't idle even if every reading is" { expect filled([0, none, 0]) == [0, 1000, 0] }

// Both readings are at noon, so that's the only time of day that counts as more.
test "a gap in a peak counts as the lower of the readings around it, however long it is" {
  var readings = fortnight()
  (readings[36], readings[132]) = each((Amount(700), Amount(70_000)), (Amount(70_000), Amount(700)))
  for hour in 37..132 { readings[hour] = none }
  amounts = filled(readings)
  for hour in 37..132 {
    expect amounts[hour] == if hour % 24 == 12 { 70_000 } else { 700 }
  }

  expect filled(readings, first: 100)[100..] == amounts[100..]
}

test "a zero beside a gap is a real reading" {
  var readings = fortnight()
  for at, reading in [some(Amount(700)), some(Amount(0)), none, some(Amount(700))] {
    readings[40 + at] = reading
  }

  expect filled(readings)[40..44] == [700, 0, 10, 700]
}

test "a gap with no reading on one side isn't raised by the other" {
  var readings = fortnight()
  (readings[0], readings[1], readings[334], readings[335]) = (none, 700, 700, none)
  expect filled(readings)[0] == 10 and filled(readings)[335] == 10
}
