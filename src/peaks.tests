fn plain_combined_peak(a: [Amount], b: [Amount]) -> Int {
  List.filled_by(a.size, hour => Int(a[hour]) + Int(b[hour])).max() else 0
}

// Each side is tried with small amounts too, so that both widths meet each other.
fn both_sides(hours: [(Amount, Amount)]) -> (List<Amount>, List<Amount>) {
  (first_limit, second_limit) = (each(u32(65_536), 1 << 30), each(u32(65_536), 1 << 30))
  (hours.map(hour => hour.0 % first_limit), hours.map(hour => hour.1 % second_limit))
}

test "combined peaks match the plain version" (hours: List<(Amount, Amount)>) {
  (a, b) = both_sides(hours)
  expect combined_peak(Series.of(a), Series.of(b)) == plain_combined_peak(a, b)
}

test "the largest peak is found in every lane, and in the hours left over" {
  most: Amount = each(65_535, units.max_amount)
  for size in 1..=100 {
    for hour in 0..size {
      var demand: List<Amount> = List.filled(size, 1)
      demand[hour] = most
      expect combined_peak(Series.of(demand), Series.of(demand)) == 2 * most
    }
  }
}

test "a sum has each hour's total" (hours: List<(Amount, Amount)>) {
  (a, b) = both_sides(hours)
  peak = Amount.of(plain_combined_peak(a, b)) else return
  expect sum(Series.of(a), Series.of(b), peak).list()
    == List.filled_by(a.size, hour => Amount(a[hour] + b[hour]))
}
