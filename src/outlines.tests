import sim

test "an outline has the lowest and highest amounts, and real hours, highest first" (hours: u8) {
  most = sim.one_of([2, 65_536, units.max_amount])
  amounts = List.filled_by(1 + Int(hours), _ => Amount(Sim.below(most)))
  outline = Outline(Series.of(amounts))
  expect outline.floor == amounts.min() and outline.peak() == amounts.max()
  expect outline.busy.is_sorted_by(busy => -Int(busy.amount))
  expect outline.busy.all(busy => busy.amount == amounts[busy.hour] or busy.amount == 0)
}

test "a demand is flat-topped if it's often at its peak, and not if that's rare or constant" {
  (period, is_flat_topped) = each((9, true), (900, false), (1, false))
  amounts = List.filled_by(1000, hour => Amount(if hour % period == 0 { 100 } else { 20 }))
  expect Outline(Series.of(amounts)).is_flat_topped() == is_flat_topped
}
