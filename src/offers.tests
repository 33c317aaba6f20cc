import sim
import ./units { PerResource }

test "the best live offer comes first, as groups are merged" (steps: u8) {
  var offers = Offers(6), all = List<Offer>(), is_live = [true; 6]
  for step in 0..Int(steps) {
    older = u32(Sim.below(5))
    offer = Offer {
      saving: Sim.below(3),
      spared: PerResource { cpu: 0, memory: u32(step) },
      older,
      newer: older + 1 + u32(Sim.below(5 - older)),
      certainty: :estimated,
    }

    if Sim.below(40) == 0 {
      is_live[older] = false
      offers.forget(older)
    } else if is_live[older] {
      offers.push(offer)
      all.push(offer)
    }

    all.retain(left => is_live[left.older] and is_live[left.newer])
    all.sort_with((a, b) => is_better(b, a))
    expect offers.best(is_live) == all.last()
    if Sim.below(3) == 0 and all.pop() is some(best) { offers.remove_best(best, is_live) }
  }
}
