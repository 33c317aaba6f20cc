// Once the search has ended, no two of the plan's servers could save by sharing.
part of planner

import ../peaks

spec fn is_server_of(server: Server, groups: Groups, id: GroupId) -> Bool {
  id < groups.is_live.size
    and groups.is_live[id]
    and server.services == groups.ledger.members[id]
    and server.size.price.units == groups.needs[id].cost
}

// If two servers could save by sharing, then their groups have an open deal.
proof fn has_deal(
  groups: Groups,
  older: GroupId,
  newer: GroupId,
  a: Server,
  b: Server,
  size: ServerSize,
) {
  require older < newer and is_server_of(a, groups, older) and is_server_of(b, groups, newer)
  require groups.can_move_together(older, newer)
  require groups.estate.sizes.has(size)
    and could_save(groups.estate, groups.ledger.demands, a, b, size)
  claim any deal: Deal { groups.is_open(deal) }

  (first, second) = (groups.ledger.totals[older], groups.ledger.totals[newer])
  (cpu, memory) =
    (peaks.joint_peak(first.cpu, second.cpu), peaks.joint_peak(first.memory, second.memory))
  prove size.takes(cpu, memory, groups.estate.headroom)
  spared = PerResource<u32> {
    cpu: u32(peaks.own_peak(first.cpu) + peaks.own_peak(second.cpu) - cpu),
    memory: u32(peaks.own_peak(first.memory) + peaks.own_peak(second.memory) - memory),
  }

  saving = a.size.price.units + b.size.price.units - groups.estate.cost(cpu, memory)
  offer = Offer { saving, spared, older, newer, certainty: :exact }
  prove groups.is_open(Deal { offer, peak: PerResource { cpu: u32(cpu), memory: u32(memory) } })
}

proof fn nothing_is_left(groups: Groups, first: GroupId, second: GroupId, a: Server, b: Server) {
  require first != second and is_server_of(a, groups, first) and is_server_of(b, groups, second)
  require groups.can_move_together(first, second)
  require every deal: Deal { not groups.is_open(deal) }
  claim no_size_saves(groups.estate, groups.ledger.demands, a, b)

  (estate, demands) = (groups.estate, groups.ledger.demands)
  if estate.sizes.first_where(size => could_save(estate, demands, a, b, size)) is some(size) {
    if first < second {
      has_deal(groups, first, second, a, b, size)
    } else {
      has_deal(groups, second, first, b, a, size)
    }
  }
}
