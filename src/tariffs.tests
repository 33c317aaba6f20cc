import sim
import ./prices { Money, ServerSize }

fn any_amount() -> u32 { u32(1 + Sim.below(12)) }

// The claims only say that a cost is never too high. One that's too low would slow the search.
test "a peak costs what its cheapest size does, or twice the dearest if none holds it" (count: u8) {
  sizes = List.filled_by(sim.one_of([1, 3, 31, 32, 33, 70]), at => ServerSize {
    name: "size {at}",
    capacity: PerResource { cpu: any_amount(), memory: any_amount() },
    price: Money.units(Sim.below(20)),
  })

  tariff = Tariff(Estate { hours: 1, apart: [], sizes, headroom: 20 })
  peaks = List.filled_by(count % 70, _ => PerResource { cpu: any_amount(), memory: any_amount() })
  dearest = sizes.map(size => size.price.units).max() else panic("there are sizes")
  expected = peaks.map(peak => {
    Cost(prices.find_cheapest(sizes, peak, 20).map(at => sizes[at].price.units) else (2 * dearest))
  })

  expect peaks.map(peak => tariff.cost(peak)) == expected
  (cpu, memory) = (peaks.map(peak => peak.cpu), peaks.map(peak => peak.memory))
  expect tariff.costs_of(cpu, memory, least: PerResource { cpu: 1, memory: 1 }) == expected
}
