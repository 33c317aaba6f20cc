// Starts with what can stay of today's hosting, and a server for each other service. Then merges
// the best-saving pair until no pair saves.
part proofs/planner

import ./deals { Deal, GroupId, Offer }
import ./estates { Estate, Server }
import ./evictions { Eviction, PinsClash, keep_todays }
import ./groups { Groups, TooLarge, peak_of }
import ./homes { Home }
import ./ledgers { Demand }
import ./outlines { BusyHour }
import ./prices { Money, ServerSize }
import ./search
import ./soundness
import ./units { PerResource, Resource }

// `peaks` and `homes` have an item for each server, and `evictions` for each service. `bill_alone`
// is what the services would cost on a server each.
pub data Plan {
  servers: List<Server>,
  peaks: List<PerResource<BusyHour>>,
  homes: List<Home>,
  evictions: List<Eviction?>,
  moves: Size,
  bill_alone: Money,
}

pub fn Plan.bill(self) -> Money {
  claim result.units == @servers.sum(server => server.size.price.units)

  @servers.sum(server => server.size.price)
}

// The evictions alone are more moves than the limit allows.
pub data TooManyEvictions { count: Size }

// The claims are what every plan promises, in terms that are defined below and in soundness.stet.
// `batch` changes only how the work is divided.
pub fn plan(estate: Estate, take demands: List<Demand>, batch: Size = 256) -> Plan {
  claim if succeeds { soundness.keeps_rules(estate, old demands, result.servers) }

  // Each server's peaks are exact, and its size is the cheapest that holds them.
  claim if succeeds {
    result.peaks.size == result.servers.size and every at, server in result.servers {
      is_sized_exactly(estate, old demands, server, result.peaks[at])
    }
  }

  claim if succeeds {
    (estate.today is not none or result.bill() <= result.bill_alone)
      and result.bill_alone.units == (old demands).sum(demand => estate.cost_alone(demand))
  }

  claim if succeeds {
    result.homes.size == result.servers.size
      and every at, server in result.servers { result.homes[at].counts(server.services, estate) }
  }

  // No plan moves a pinned service.
  claim if succeeds {
    every at, server in result.servers { result.homes[at].keeps_pins(server.services, estate) }
  }

  // No merge that's allowed would still save.
  claim if succeeds {
    every later, b in result.servers {
      every at in 0..later {
        if could_give_up(estate, result.moves, result.homes[at], result.homes[later]) {
          no_size_saves(estate, old demands, result.servers[at], b)
        }
      }
    }
  }

  claim (fails TooLarge)
    == any demand in old demands { estate.cost_alone(demand) == prices.prohibitive }
  claim if fails TooManyEvictions(_) { estate.max_moves is not none }
  claim if fails PinsClash(_) { estate.has_pins() }

  var groups = Groups(estate, demands)
  bill_alone = Money.units(groups.needs.sum(need => need.cost))
  evictions = keep_todays(edit groups)
  if not estate.allows(groups.moves) { fail TooManyEvictions { count: groups.moves } }
  search.merge_best_pairs(edit groups, batch)
  ids = groups.live_ids().sorted_by(id => groups.ledger.members[id][0])
  servers = ids.map(id => server_for(groups, id))

  prove every later in 0..ids.size {
    every at in 0..later {
      if groups.can_move_together(ids[at], ids[later]) {
        no_size_saves(estate, old demands, servers[at], servers[later])
      }
    }
  } by {
    nothing_is_left(groups, ids[at], ids[later], servers[at], servers[later])
  }

  if not soundness.is_sound(estate, groups.ledger, servers) { panic("the planner broke a rule") }
  homes = ids.map(id => groups.homes[id])
  found = Plan {
    servers,
    peaks: ids.map(id => peaks_of(groups, id)),
    homes,
    evictions,
    moves: groups.moves,
    bill_alone,
  }

  if estate.today is none and found.bill() > bill_alone { panic("the planner raised the bill") }
  found
}

// `peak` is the most that the services use together in any hour, with the first hour that has it.
spec fn is_first_peak(
  peak: BusyHour,
  demands: [Demand],
  services: [Size],
  resource: Resource,
  hours: Int,
) -> Bool {
  (every service in services { service < demands.size })
    and peak.hour < hours
    and ledgers.load(demands, services, resource, peak.hour) == peak.amount
    and (every hour in 0..hours {
      ledgers.load(demands, services, resource, hour) <= peak.amount
    })
    and every hour in 0..peak.hour {
      ledgers.load(demands, services, resource, hour) < peak.amount
    }
}

spec fn is_sized_exactly(
  estate: Estate,
  demands: [Demand],
  server: Server,
  peak: PerResource<BusyHour>,
) -> Bool {
  amounts = PerResource<u32> { cpu: peak.cpu.amount, memory: peak.memory.amount }
  is_first_peak(peak.cpu, demands, server.services, :cpu, estate.hours)
    and is_first_peak(peak.memory, demands, server.services, :memory, estate.hours)
    and prices.is_cheapest(server.size, estate.sizes, amounts, estate.headroom)
}

// The two servers' services may share, and a size that costs less than both would hold them.
spec fn could_save(
  estate: Estate,
  demands: [Demand],
  a: Server,
  b: Server,
  size: ServerSize,
) -> Bool {
  groups.may_share(a.services, b.services, estate)
    and size.price.units < a.size.price.units + b.size.price.units
    and (every service in a.services { service < demands.size })
    and (every service in b.services { service < demands.size })
    and every hour in 0..estate.hours {
      cpu = ledgers.load(demands, a.services, :cpu, hour)
        + ledgers.load(demands, b.services, :cpu, hour)
      memory = ledgers.load(demands, a.services, :memory, hour)
        + ledgers.load(demands, b.services, :memory, hour)
      prices.leaves_free(cpu, size.capacity.cpu, estate.headroom)
        and prices.leaves_free(memory, size.capacity.memory, estate.headroom)
    }
}

spec fn no_size_saves(estate: Estate, demands: [Demand], a: Server, b: Server) -> Bool {
  opaque

  every size in estate.sizes { not could_save(estate, demands, a, b, size) }
}

// One of two servers could be given up, without moving a pinned service or going over the limit.
spec fn could_give_up(estate: Estate, moves: Size, a: Home, b: Home) -> Bool {
  (not a.is_pinned and estate.allows(moves + a.staying))
    or (not b.is_pinned and estate.allows(moves + b.staying))
}

// The cheapest size, with the server's present one winning a tie.
fn size_for(groups: Groups, id: GroupId) -> ServerSize {
  claim result.price.units == groups.needs[id].cost
  claim prices.is_cheapest(
    result,
    groups.estate.sizes,
    peak_of(groups.get(id).outline),
    groups.estate.headroom,
  )

  (estate, group) = (groups.estate, groups.get(id))
  cheapest = estate.sizes[group.size]
  today = estate.today else return cheapest
  present = today.servers[groups.homes[id].server else return cheapest].size
  is_tied =
    present.price == cheapest.price and present.holds(peak_of(group.outline), estate.headroom)
  if is_tied { present } else { cheapest }
}

fn server_for(groups: Groups, id: GroupId) -> Server {
  Server { size: size_for(groups, id), services: groups.ledger.members[id] }
}

fn peaks_of(groups: Groups, id: GroupId) -> PerResource<BusyHour> {
  claim every size: ServerSize {
    if prices.is_cheapest(
      size,
      groups.estate.sizes,
      peak_of(groups.get(id).outline),
      groups.estate.headroom,
    ) {
      is_sized_exactly(
        groups.estate,
        groups.ledger.demands,
        Server { size, services: groups.ledger.members[id] },
        result,
      )
    }
  }

  outline = groups.get(id).outline
  PerResource { cpu: outline.cpu.first_peak(), memory: outline.memory.first_peak() }
}
