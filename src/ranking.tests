import sim
import ./deals { Offer }

// Each figure is often nothing, or at the edge of what a merit has room for.
fn any_offer() -> Offer {
  edges = [0, 0, 0, 1, 2, 1 << 20, (1 << 20) + 1, 6 << 20, units.max_amount]
  figures = List.filled_by(3, _ => u32(max(edges[Sim.below(edges.size)] - Sim.below(2), 0)))
  Offer {
    saving: sim.one_of([1, 2, 1_000_000_000_000]),
    spared: PerResource { cpu: figures[0], memory: figures[1] },
    older: figures[2],
    newer: figures[2] + 1,
    certainty: :exact,
  }
}

fn rank(offer: Offer) -> Rank { rank_of(offer.saving, offer.spared, offer.older) }

test "a higher rank is a better offer, and reaches its own threshold" (_run: u8) {
  (a, b) = (any_offer(), any_offer())
  expect rank(a) <= rank(b) or deals.is_better(a, b)
  expect lowest_saving_rank <= threshold_for(rank(a)) <= rank(a)
}

test "pairs that spare no processor are ranked by memory, and then by age" {
  ranks = [(1, 0, 9), (0, 2, 9), (0, 1, 9), (0, 0, 0), (0, 0, 9)].map(
    ((cpu, memory, older)) => rank_of(
      1,
      PerResource { cpu: u32(cpu), memory: u32(memory) },
      u32(older),
    )
  )
  for at in 1..ranks.size { expect ranks[at - 1] > ranks[at] }
}

test "a rank gives back its saving, and never understates what's spared" (_run: u8) {
  (offer, resource) = (any_offer(), sim.one_of(Resource.all))
  (spared, peak) = (offer.spared.get(resource), u32(units.max_amount))
  expect saving_in(rank(offer)) == offer.saving
  expect spared == 0 or may_spare(rank(offer), resource)
  expect peak <= least_peak(rank(offer), resource, peak, peak) <= 2 * peak - spared
}
