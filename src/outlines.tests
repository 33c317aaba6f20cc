import sim

test "an outline has the lowest and highest amounts, and real hours, highest first" (hours: u8) {
  most = sim.one_of([2, 65_536, units.max_amount])
  amounts = List.filled_by(1 + Int(hours), _ => Amount(Sim.below(most)))
  outline = Outline(Series.of(amounts))
  expect outline.floor == amounts.min() and outline.peak() == amounts.max()
  expect outline.busy.is_sorted_by(busy => -Int(busy.amount))
  expect outline.busy.all(busy => busy.amount == amounts[busy.hour] or busy.amount == 0)
}
