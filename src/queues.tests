import sim

test "each batch has the best leads that are left, and stale ones are dropped" (ranks: List<u8>) {
  is_live = [true, true, false]
  var queue = Queue(), left = List<Rank>()
  for rank in ranks {
    added = List.filled_by(Sim.below(40), _ => {
      Lead { rank: 1 + Sim.below(1 + rank), owner: 0, partner: u32(1 + Sim.below(2)) }
    })

    queue.add(added, is_live)
    left.extend(added.filter(lead => lead.partner == 1).map(lead => lead.rank))
    left.sort()
    expect queue.best() >= (left.last() else 0)
    taken = queue.take_best(1 + Sim.below(8), is_live).map(lead => lead.rank).sorted()
    expect left.split_off(left.size - taken.size) == taken
  }

  while queue.best() > 0 { left.truncate(left.size - queue.take_best(1, is_live).size) }
  expect left.is_empty()
}
