// Starts with a server for each service, and merges the best-saving pair until no pair saves.
import bitset { BitSet }
import parallel
import ./history { hours_per_week }
import ./hosting { Estate, Server }
import ./peaks { Curve }
import ./prices { Money }
import ./units { Amount, PerResource }

// `bill_alone` is what the services would cost on a server each.
pub data Plan { servers: List<Server>, bill_alone: Money }

pub fn Plan.bill(self) -> Money { @servers.sum(server => server.size.price) }

// No size holds these services, even alone.
pub data TooLarge { services: List<Size> }

// Services that share a server. `barred` has every service that's in a separation rule with one.
type Group {
  services: BitSet,
  barred: BitSet,
  demand: PerResource<Curve>,
  peak: PerResource<u32>,
  size: Size,
}

// A merge that would save money. `spared` is how far the combined peak is below the two peaks' sum.
data Offer { older: Size, newer: Size, saving: Money, spared: PerResource<u32> }

// Prices come in steps, so savings often tie. The pair whose peaks overlap least then goes first.
fn is_better(a: Offer, b: Offer) -> Bool {
  (a.saving, a.spared.cpu, a.spared.memory, b.older, b.newer)
    > (b.saving, b.spared.cpu, b.spared.memory, a.older, a.newer)
}

// Returns none if no size holds the demand.
fn Group.new(
  estate: Estate,
  take services: BitSet,
  take barred: BitSet,
  take demand: PerResource<Curve>,
) -> Group? {
  peak = PerResource<u32> {
    cpu: demand.cpu.hours.max() else 0,
    memory: demand.memory.hours.max() else 0,
  }

  size = try prices.find_cheapest(estate.sizes, peak, estate.headroom)
  Group { services, barred, demand, peak, size }
}

// A peak doesn't depend on the order of the hours. Putting the same hour of every week side by side
// gathers the quiet ones into blocks that can be skipped.
fn weekly_curve(amounts: [Amount]) -> Curve {
  var reordered = List<Amount>()
  for first in 0..hours_per_week {
    for hour in first..amounts.size by hours_per_week { reordered.push(amounts[hour]) }
  }

  Curve(reordered)
}

fn lone_group(estate: Estate, service: Size) -> Group? {
  barred = estate.apart.filter(rule => rule.has(service)).flat_map(rule => rule)
  demand = PerResource {
    cpu: weekly_curve(estate.demands[service].cpu.list()),
    memory: weekly_curve(estate.demands[service].memory.list()),
  }

  Group(estate, BitSet.of([service]), BitSet.of(barred), demand)
}

fn merge(estate: Estate, take a: Group, b: Group) -> Group {
  a.services.add_all(b.services)
  a.barred.add_all(b.barred)
  demand = PerResource {
    cpu: a.demand.cpu.plus(b.demand.cpu),
    memory: a.demand.memory.plus(b.demand.memory),
  }

  Group(estate, a.services, a.barred, demand)
    else panic("a pair is only offered if a size holds it")
}

fn offer(estate: Estate, groups: [Group?], older: Size, newer: Size) -> Offer? {
  a = try groups[older]
  b = try groups[newer]
  if a.barred.has_any(b.services) { return none }
  peak = PerResource {
    cpu: a.demand.cpu.peak_with(b.demand.cpu),
    memory: a.demand.memory.peak_with(b.demand.memory),
  }

  size = try prices.find_cheapest(estate.sizes, peak, estate.headroom)
  saving = estate.sizes[a.size].price + estate.sizes[b.size].price - estate.sizes[size].price
  if saving <= 0 { return none }
  spared = PerResource {
    cpu: a.peak.cpu + b.peak.cpu - peak.cpu,
    memory: a.peak.memory + b.peak.memory - peak.memory,
  }

  Offer { older, newer, saving, spared }
}

// Compares one group with each that's older. So no pair is ever compared twice.
fn offers_for(estate: Estate, groups: [Group?], newer: Size) -> Heap<Offer> {
  var offers = Heap<Offer>()
  for found in parallel.filled_by(newer, older => offer(estate, groups, older, newer)) {
    if found is some(worthwhile) { offers.push(worthwhile, is_better) }
  }

  offers
}

// Drops the leading offers whose older group has been merged since, and returns the best left.
fn best_offer(groups: [Group?], edit offers_by_group: [Heap<Offer>]) -> Offer? {
  var best: Offer? = none
  for edit offers in offers_by_group {
    while offers.peek() is some(top) and groups[top.older] is none { _ = offers.pop(is_better) }
    candidate = offers.peek() else continue
    if best is some(leader) and is_better(leader, candidate) { continue }
    best = candidate
  }

  best
}

// A merged group goes at the end, and leaves none in its two parts' places.
fn merge_best_pairs(estate: Estate, edit groups: List<Group?>) {
  var offers = parallel.filled_by(groups.size, newer => offers_for(estate, groups, newer))
  while best_offer(groups, edit offers) is some(best) {
    older = groups[best.older].take() else panic("stale offers were dropped")
    newer = groups[best.newer].take() else panic("a group's offers go when it does")
    offers[best.older] = Heap()
    offers[best.newer] = Heap()
    groups.push(merge(estate, older, newer))
    offers.push(offers_for(estate, groups, groups.size - 1))
  }
}

fn servers_for(estate: Estate, groups: [Group?]) -> List<Server> {
  servers = groups.filter_map(slot => slot.map(group => Server {
    size: estate.sizes[group.size],
    services: group.services.list(),
  }))

  servers.sorted_by(server => server.services[0])
}

pub fn plan(estate: Estate) -> Plan {
  claim if succeeds { hosting.keeps_rules(estate, result.servers) }

  var groups = parallel.filled_by(estate.demands.size, service => lone_group(estate, service))
  var too_large = List<Size>()
  for service, group in groups {
    if group is none { too_large.push(service) }
  }

  if not too_large.is_empty() { fail TooLarge { services: too_large } }
  bill_alone = servers_for(estate, groups).sum(server => server.size.price)
  merge_best_pairs(estate, edit groups)
  servers = servers_for(estate, groups)
  if not hosting.is_sound(estate, servers) { panic("the planner broke a rule") }
  Plan { servers, bill_alone }
}
