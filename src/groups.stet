// The groups of services that share a server so far, and what merging two of them would save.
import bitset { BitSet }
import parallel
import ./hosting { Demand, Estate }
import ./outlines { Outline }
import ./peaks
import ./prices
import ./units { PerResource }

// Groups are numbered as they're made, and a lone service's group has that service's number.
pub type GroupId = u32

// `barred` has every service that's in a separation rule with one of `services`. A lone service
// has no `sum`, since its demand is in the estate.
pub data Group {
  size: Size,
  price: Int,
  sum: Demand?,
  outline: PerResource<Outline>,
  services: BitSet,
  barred: BitSet,
}

pub fn Group.peak(self) -> PerResource<u32> {
  PerResource { cpu: @outline.cpu.peak, memory: @outline.memory.peak }
}

// A merge that may save money, in hundredths. `spared` is how far the combined peak is below the
// two peaks' sum. Until an offer is exact, its figures may be too good, but are never too poor.
pub data Offer {
  saving: Int,
  spared: PerResource<u32>,
  older: GroupId,
  newer: GroupId,
  certainty: Certainty,
}

pub type Certainty = estimated | exact_cpu | exact

// Prices come in steps, so savings often tie. The pair whose peaks overlap least then goes first.
pub fn is_better(a: Offer, b: Offer) -> Bool {
  (a.saving, a.spared.cpu, a.spared.memory, b.older, b.newer)
    > (b.saving, b.spared.cpu, b.spared.memory, a.older, a.newer)
}

// No size holds these services, even alone.
pub data TooLarge { services: List<Size> }

// A group that has been merged leaves none in its place.
pub type Groups { pub readonly estate: read Estate, slots: List<Box<Group>?> }

// Returns none if no size holds the demand.
fn new_group(
  estate: Estate,
  demand: Demand,
  take services: BitSet,
  take barred: BitSet,
) -> Box<Group>? {
  outline = PerResource { cpu: Outline(demand.cpu), memory: Outline(demand.memory) }
  peak = PerResource { cpu: outline.cpu.peak, memory: outline.memory.peak }
  size = try prices.find_cheapest(estate.sizes, peak, estate.headroom)
  Box.of(Group {
    size,
    price: estate.sizes[size].price.units,
    sum: none,
    outline,
    services,
    barred,
  })
}

// Gives each service a group of its own.
pub fn Groups.new(estate: Estate) -> Groups {
  var barred = List.filled(estate.demands.size, BitSet.new()), too_large = List<Size>()
  for rule in estate.apart {
    members = BitSet.of(rule)
    for service in rule { barred[service].add_all(members) }
  }

  slots = parallel.filled_by(estate.demands.size, service => {
    new_group(estate, estate.demands[service], BitSet.of([service]), barred[service])
  })

  for service, slot in slots {
    if slot is none { too_large.push(service) }
  }

  if not too_large.is_empty() { fail TooLarge { services: too_large } }
  Groups { estate, slots }
}

pub inline fn Groups.has(self, id: GroupId) -> Bool { @slots[id] is not none }

pub inline fn Groups.get(self, id: GroupId) -> read Group {
  (@slots[id] else panic("a merged group isn't used again")).value
}

pub inline fn Groups.demand(self, id: GroupId) -> read Demand {
  @get(id).sum else @estate.demands[id]
}

pub fn Groups.ids(self) -> List<GroupId> {
  List.filled_by(@slots.size, id => u32(id)).filter(id => @has(id))
}

pub fn Groups.list(self) -> List<read Group> {
  var live = List<read Group>()
  for id in @ids() { live.push(@get(id)) }
  live
}

pub fn Groups.may_share(self, a: GroupId, b: GroupId) -> Bool {
  not @get(a).barred.has_any(@get(b).services)
}

// Reads every hour of the next resource that the offer has only estimated. Returns none if it
// turns out to save nothing.
pub fn Groups.firm_up(self, offer: Offer) -> Offer? {
  (a, b) = (@get(offer.older), @get(offer.newer))
  (first, second) = (@demand(offer.older), @demand(offer.newer))
  (cpu_apart, memory_apart) = (a.peak().cpu + b.peak().cpu, a.peak().memory + b.peak().memory)

  // If nothing is spared at best, then nothing is spared.
  var spared = offer.spared
  if offer.certainty is :estimated {
    if spared.cpu > 0 {
      spared.cpu = cpu_apart - peaks.combined_peak(first.cpu, second.cpu)
    }
  } else if spared.memory > 0 {
    spared.memory = memory_apart - peaks.combined_peak(first.memory, second.memory)
  }

  peak = PerResource { cpu: cpu_apart - spared.cpu, memory: memory_apart - spared.memory }
  size = try prices.find_cheapest(@estate.sizes, peak, @estate.headroom)
  saving = min(offer.saving, a.price + b.price - @estate.sizes[size].price.units)
  if saving <= 0 { return none }
  certainty: Certainty = if offer.certainty is :estimated { :exact_cpu } else { :exact }
  Offer { ..offer, saving, spared, certainty }
}

// Returns the new group.
pub fn Groups.merge(edit self, offer: Offer) -> GroupId {
  require offer.certainty is :exact

  var newer = @slots[offer.newer].take() else panic("stale offers are dropped")
  older = @slots[offer.older].take() else panic("stale offers are dropped")
  cpu_peak = older.peak().cpu + newer.peak().cpu - offer.spared.cpu
  memory_peak = older.peak().memory + newer.peak().memory - offer.spared.memory
  more = older.sum else @estate.demands[offer.older]
  PerResource { cpu, memory } = (newer.sum.take() else copy @estate.demands[offer.newer])
  sum = PerResource {
    cpu: peaks.sum(cpu, more.cpu, cpu_peak),
    memory: peaks.sum(memory, more.memory, memory_peak),
  }

  newer.services.add_all(older.services)
  newer.barred.add_all(older.barred)
  var merged = new_group(@estate, sum, newer.services, newer.barred)
    else panic("a pair is only offered if a size holds it")
  merged.sum = sum
  @slots.push(merged)
  u32(@slots.size - 1)
}
