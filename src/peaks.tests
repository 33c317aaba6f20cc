fn plain_combined_peak(a: [Amount], b: [Amount]) -> Int {
  List.filled_by(a.size, hour => Int(a[hour]) + Int(b[hour])).max() else 0
}

test "combined peaks match the plain version" (hours: List<(Amount, Amount)>) {
  a: List<Amount> = hours.map(hour => hour.0)
  b: List<Amount> = hours.map(hour => hour.1)
  expect combined_peak(a, b) == plain_combined_peak(a, b)
}

test "the largest peak is found in every lane, and in the hours left over" {
  for size in 1..=100 {
    for hour in 0..size {
      var demand: List<Amount> = List.filled(size, 1)
      demand[hour] = units.max_amount
      expect combined_peak(demand, demand) == 2_000_000_000
    }
  }
}
