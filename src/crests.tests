import ./units { Amount }

// A demand that's at its peak in just these hours.
fn crest_at(peak: Amount, is_peak: fn(Int) -> Bool) -> Crest {
  demand =
    Series.of(List.filled_by(2100, hour => Amount(if is_peak(hour) { peak } else { peak - 1 })))
  Crest(demand, Outline(demand))
}

test "two crests meet in any hour that they both have, and not otherwise" {
  peak: Amount = each(100, units.max_amount)
  even = crest_at(peak, hour => hour % 2 == 0)
  expect not even.meets(crest_at(peak, hour => hour % 2 == 1))

  shared = each(0, 62, 64, 1000, 2046)
  expect even.meets(crest_at(peak, hour => hour % 2 == 1 or hour == shared))
}

test "a demand that's seldom at its peak, or always, has no crest" {
  expect crest_at(100, _ => true).is_empty()
  expect crest_at(100, hour => hour % 900 == 0).is_empty()
  expect not crest_at(100, hour => hour % 9 == 0).is_empty()
}
