fn plain_combined_peak(a: [Amount], b: [Amount]) -> Int {
  List.filled_by(a.size, hour => Int(a[hour]) + Int(b[hour])).max() else 0
}

test "combined peaks match the plain version" (hours: List<(Amount, Amount)>) {
  a: List<Amount> = hours.map(hour => hour.0)
  b: List<Amount> = hours.map(hour => hour.1)
  expect combined_peak(a, b) == plain_combined_peak(a, b)
}

test "the largest peak is found in every lane, and in the hours left over" {
  for size in 1..=100 {
    for hour in 0..size {
      var demand: List<Amount> = List.filled(size, 1)
      demand[hour] = units.max_amount
      expect combined_peak(demand, demand) == 2_000_000_000
    }
  }
}

type Spike = (u8, Amount)

fn with_spikes(size: Int, spikes: [Spike]) -> List<Amount> {
  var hours: List<Amount> = List.filled(size, 0)
  for (hour, amount) in spikes {
    if hour < size { hours[hour] = amount }
  }

  hours
}

test "skipping blocks doesn't change a peak" (size: u8, first: List<Spike>, second: List<Spike>) {
  (a, b) = (with_spikes(size, first), with_spikes(size, second))
  expect Curve(a).peak_with(Curve(b)) == plain_combined_peak(a, b)
}

test "the peak needn't be in the likeliest block" {
  hour: u8 = each(0, 63, 128, 199)
  a = with_spikes(200, [(70, 9), (hour, 5)])
  b = with_spikes(200, [(71, 9), (hour, 5)])
  expect Curve(a).peak_with(Curve(b)) == 10
}
