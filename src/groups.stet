// The groups of services that share a server so far, and what merging two of them would save.
import parallel
import ./hosting { Demand, Estate }
import ./outlines { Outline }
import ./peaks
import ./prices
import ./series { Series }
import ./tariffs { Cost }
import ./units { Amount, PerResource, Resource }

// Groups are numbered as they're made, and a lone service's group has that service's number.
pub type GroupId = u32

// `cost` is that of the cheapest size that holds the peak.
pub data Need { peak: PerResource<Amount>, cost: Cost }

// `rules` has the positions of the separation rules that name any of the services.
pub data Group {
  size: Size,
  services: List<Size>,
  rules: List<Size>,
  outline: PerResource<Outline>,
}

// A merge that may save money, in hundredths. `spared` is how far the combined peak is below the
// two peaks' sum. Until an offer is exact, its figures may be too good, but are never too poor.
pub data Offer {
  saving: Int,
  spared: PerResource<u32>,
  older: GroupId,
  newer: GroupId,
  certainty: Certainty,
}

pub type Certainty = estimated | exact_cpu | exact

// Prices come in steps, so savings often tie. The pair whose peaks overlap least then goes first.
pub fn is_better(a: Offer, b: Offer) -> Bool {
  (a.saving, a.spared.cpu, a.spared.memory, b.older, b.newer)
    > (b.saving, b.spared.cpu, b.spared.memory, a.older, a.newer)
}

// No size holds these services, even alone.
pub data TooLarge { services: List<Size> }

// What the search reads most is in lists of its own, to stay in the cache. `sums` has the demand of
// each group that isn't a lone service. A group that's been merged leaves none in `slots`.
pub type Groups {
  pub readonly estate: read Estate,
  pub readonly is_live: List<Bool> = [],
  pub readonly needs: List<Need> = [],
  slots: List<Box<Group>?> = [],
  sums: List<Demand> = [],
}

// Returns none if no size holds the demand.
fn new_group(
  estate: Estate,
  demand: Demand,
  take services: List<Size>,
  take rules: List<Size>,
) -> Box<Group>? {
  outline = PerResource { cpu: Outline(demand.cpu), memory: Outline(demand.memory) }
  peak = PerResource<u32> { cpu: outline.cpu.peak(), memory: outline.memory.peak() }
  size = try prices.find_cheapest(estate.sizes, peak, estate.headroom)
  Box.of(Group { size, services, rules, outline })
}

fn Groups.add(edit self, take group: Box<Group>) -> ignorable GroupId {
  peak = PerResource { cpu: group.outline.cpu.peak(), memory: group.outline.memory.peak() }
  @needs.push(Need { peak, cost: @estate.sizes[group.size].price.units })
  @is_live.push(true)
  @slots.push(group)
  u32(@slots.size - 1)
}

// Gives each service a group of its own.
pub fn Groups.new(estate: Estate) -> Groups {
  var rules = List.filled(estate.demands.size, List<Size>())
  for at, rule in estate.apart {
    for service in rule { rules[service].push(at) }
  }

  var groups = Groups { estate }, too_large = List<Size>()
  lone = parallel.filled_by(estate.demands.size, service => {
    new_group(estate, estate.demands[service], [service], rules[service])
  })

  for service, slot in take lone {
    if take slot is some(group) { groups.add(group) } else { too_large.push(service) }
  }

  if not too_large.is_empty() { fail TooLarge { services: too_large } }
  groups
}

pub inline fn Groups.get(self, id: GroupId) -> read Group {
  (@slots[id] else panic("a merged group isn't used again")).value
}

pub inline fn Groups.demand(self, id: GroupId) -> read Demand {
  lone_count = @estate.demands.size
  if id < lone_count { @estate.demands[id] } else { @sums[Int(id) - lone_count] }
}

// Starts to fetch what the search will want to know of a group.
pub inline fn Groups.prefetch(self, id: GroupId, resource: Resource, first_busy: Int) {
  @needs.prefetch(id)
  @estate.demands.prefetch(id)
  @sums.prefetch(Int(id) - @estate.demands.size)
  @get(id).outline.get(resource).busy.prefetch(first_busy)
}

pub fn Groups.list(self) -> List<read Group> {
  var live = List<read Group>()
  for slot in @slots {
    if slot is some(group) { live.push(group.value) }
  }

  live
}

fn Groups.must_stay_apart(self, a: GroupId, b: GroupId) -> Bool {
  rules = @get(b).rules
  @get(a).rules.any(rule => rules.get(rules.partition_point(other => other < rule)) == rule)
}

pub fn Groups.are_live(self, offer: Offer) -> Bool {
  @is_live[offer.older] and @is_live[offer.newer]
}

// Reads every hour of the next resource that the offer has only estimated. Returns none if it
// turns out to save nothing, or if the two can't share.
pub fn Groups.firm_up(self, offer: Offer) -> Offer? {
  is_first = offer.certainty is :estimated
  if is_first and @must_stay_apart(offer.older, offer.newer) { return none }
  (a, b) = (@needs[offer.older], @needs[offer.newer])
  apart = PerResource { cpu: a.peak.cpu + b.peak.cpu, memory: a.peak.memory + b.peak.memory }
  resource: Resource = if is_first { :cpu } else { :memory }

  // If nothing is spared at best, then nothing is spared.
  var spared = offer.spared
  if spared.get(resource) > 0 {
    (first, second) = (@demand(offer.older).get(resource), @demand(offer.newer).get(resource))
    spared.get(resource) = apart.get(resource) - peaks.combined_peak(first, second)
  }

  peak = PerResource { cpu: apart.cpu - spared.cpu, memory: apart.memory - spared.memory }
  size = try prices.find_cheapest(@estate.sizes, peak, @estate.headroom)
  saving = min(offer.saving, a.cost + b.cost - @estate.sizes[size].price.units)
  if saving <= 0 { return none }
  Offer { ..offer, saving, spared, certainty: if is_first { :exact_cpu } else { :exact } }
}

// Returns the group's own demand, unless it's a lone service's.
fn Groups.take_sum(edit self, id: GroupId, resource: Resource) -> Series? {
  edit sum = @sums.get(Int(id) - @estate.demands.size) else return none
  replace(edit sum.get(resource), Series.zeros(0))
}

// Adds to the newer group's own sum if it has one. If it hasn't, then nor has the older.
fn Groups.add_up(edit self, offer: Offer, resource: Resource) -> Series {
  apart = @needs[offer.older].peak.get(resource) + @needs[offer.newer].peak.get(resource)
  start = @take_sum(offer.newer, resource) else copy @demand(offer.newer).get(resource)
  total = peaks.sum(start, @demand(offer.older).get(resource), apart - offer.spared.get(resource))
  _ = @take_sum(offer.older, resource)
  total
}

// Returns the new group.
pub fn Groups.merge(edit self, offer: Offer) -> GroupId {
  require offer.certainty is :exact

  sum = PerResource { cpu: @add_up(offer, :cpu), memory: @add_up(offer, :memory) }
  var services = List<Size>(), rules = List<Size>()
  for id in [offer.older, offer.newer] {
    part = @slots[id].take() else panic("stale offers are dropped")
    services.extend(part.services)
    rules.extend(part.rules)
    @is_live[id] = false
  }

  merged = new_group(@estate, sum, services, rules.sorted())
    else panic("a pair is only offered if a size holds it")
  @sums.push(sum)
  @add(merged)
}
