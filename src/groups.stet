// The groups of services that share a server so far, and what merging two of them would save.
import parallel
import ./deals { Deal, GroupId, Need, Offer, is_better }
import ./estates { Estate }
import ./homes { Home, moves_to_merge, shared_server }
import ./ledgers { Demand, Ledger }
import ./outlines { Outline }
import ./peaks
import ./prices
import ./units { Amount, PerResource, Resource }

// `rules` has the positions of the separation rules that name any of the services.
pub data Group { size: Size, rules: List<Size>, outline: PerResource<Outline> }

pub fn peak_of(outline: PerResource<Outline>) -> PerResource<u32> {
  PerResource { cpu: outline.cpu.peak(), memory: outline.memory.peak() }
}

fn Group.need(self, estate: Estate) -> Need {
  peak = PerResource { cpu: @outline.cpu.peak(), memory: @outline.memory.peak() }
  Need { peak, cost: estate.sizes[@size].price.units }
}

spec fn Group.describes(self, demand: Demand, estate: Estate) -> Bool {
  @outline.cpu.describes(demand.cpu)
    and @outline.memory.describes(demand.memory)
    and @outline.cpu.peak() == peaks.own_peak(demand.cpu)
    and @outline.memory.peak() == peaks.own_peak(demand.memory)
    and @size < estate.sizes.size
    and estate.sizes[@size].price.units == estate.cost_alone(demand)
    and prices.is_cheapest(estate.sizes[@size], estate.sizes, peak_of(@outline), estate.headroom)
}

// No size holds these services, even alone.
pub data TooLarge { services: List<Size> }

// What the search reads most is in lists of its own, to stay in the cache. A group that's been
// merged leaves none in `slots`. `moves` counts the services that have left today's server.
pub type Groups {
  pub readonly estate: read Estate,
  pub readonly ledger: Ledger,
  pub readonly is_live: List<Bool>,
  pub readonly needs: List<Need>,
  pub readonly homes: List<Home>,
  pub readonly moves: Size = 0,
  slots: List<Box<Group>?>,
}
  claim @ledger.hours == @estate.hours
  claim @slots.size == @ledger.totals.size
    and @needs.size == @slots.size
    and @is_live.size == @slots.size
    and @homes.size == @slots.size
  claim every id, slot in @slots { @is_live[id] == (slot is not none) }
  claim every id, slot in @slots {
    if slot is some(group) {
      group.value.describes(@ledger.totals[id], @estate)
        and @needs[id] == group.value.need(@estate)
        and not @ledger.members[id].is_empty()
    }
  }

  claim every id, slot in @slots {
    if slot is some(group) { all_name(group.value.rules, @ledger.members[id], @estate) }
  }

  claim every id, home in @homes {
    if @is_live[id] { home.counts(@ledger.members[id], @estate) }
  }

  claim every id, home in @homes {
    if @is_live[id] { home.keeps_pins(@ledger.members[id], @estate) }
  }

spec fn names_any(rule: [Size], services: [Size]) -> Bool {
  any service in services { rule.has(service) }
}

spec fn all_name(rules: [Size], services: [Size], estate: Estate) -> Bool {
  every rule in rules {
    rule < estate.apart.size and names_any(estate.apart[rule], services)
  }
}

// No rule names a service from each side.
pub spec fn may_share(a: [Size], b: [Size], estate: Estate) -> Bool {
  every rule in estate.apart { not (names_any(rule, a) and names_any(rule, b)) }
}

// Returns none if no size holds the demand.
fn new_group(estate: Estate, demand: Demand, take rules: List<Size>) -> Box<Group>? {
  claim (result is none) == (estate.cost_alone(demand) == prices.prohibitive)
  claim if result is some(group) {
    group.value.describes(demand, estate) and group.value.rules == old rules
  }

  outline = PerResource { cpu: Outline(demand.cpu), memory: Outline(demand.memory) }
  size = try prices.find_cheapest(estate.sizes, peak_of(outline), estate.headroom)
  Box.of(Group { size, rules, outline })
}

// Gives each service a group of its own.
pub fn Groups.new(estate: Estate, take demands: List<Demand>) -> Groups {
  claim if succeeds {
    result.ledger.demands == old demands and result.estate == estate
  }

  claim if succeeds {
    result.ledger.totals == old demands and every is_live in result.is_live { is_live }
  }

  claim fails == any demand in old demands { estate.cost_alone(demand) == prices.prohibitive }

  var rules = List.filled(demands.size, List<Size>())
  for at, rule in estate.apart {
    invariant every service, own in rules { all_name(own, [service], estate) }

    for service in rule { rules[service].push(at) }
  }

  lone =
    parallel.filled_by(demands.size, service => new_group(estate, demands[service], rules[service]))
  var needs = List<Need>(), too_large = List<Size>()
  for service, slot in lone {
    invariant too_large.is_empty() == every done in lone[..service] { done is not none }
    invariant if too_large.is_empty() {
      needs.size == service and every done, need in needs {
        lone[done] is some(group) and need == group.value.need(estate)
      }
    }

    if slot is some(group) { needs.push(group.value.need(estate)) } else { too_large.push(service) }
  }

  if not too_large.is_empty() { fail TooLarge { services: too_large } }
  is_live = List.filled(lone.size, true)
  homes =
    List.filled_by(lone.size, service => Home(estate.server_today(service), [service], estate))
  Groups { estate, ledger: Ledger(demands, estate.hours), is_live, needs, homes, slots: lone }
}

pub inline fn Groups.get(self, id: GroupId) -> read Group {
  (@slots[id] else panic("a merged group isn't used again")).value
}

pub inline fn Groups.demand(self, id: GroupId) -> read Demand { @ledger.totals[id] }

// Starts to fetch what the search will want to know of a group.
pub inline fn Groups.prefetch(self, id: GroupId, resource: Resource, first_busy: Int) {
  @needs.prefetch(id)
  @ledger.totals.prefetch(id)
  @get(id).outline.get(resource).busy.prefetch(first_busy)
}

pub fn Groups.live_ids(self) -> List<GroupId> {
  claim every id in result { id < @is_live.size and @is_live[id] }
  claim every later, id in result {
    every at in 0..later { result[at] < id }
  }

  List.filled_by(@slots.size, id => u32(id)).filter(id => @is_live[id])
}

pub fn Groups.must_stay_apart(self, a: GroupId, b: GroupId) -> Bool {
  claim if result {
    not may_share(@ledger.members[a], @ledger.members[b], @estate)
  }

  claim every deal: Deal {
    if @is_open(deal) and deal.joins(a, b) { not result }
  }

  rules = @get(b).rules
  @get(a).rules.any(rule => rules.get(rules.partition_point(other => other < rule)) == rule)
}

// The merge would move no pinned service, and be within the limit. Moves are never won back, so a
// pair that's ruled out stays so.
pub inline fn Groups.can_move_together(self, a: GroupId, b: GroupId) -> Bool {
  not (@homes[a].is_pinned and @homes[b].is_pinned)
    and @estate.allows(@moves + moves_to_merge(@homes[a], @homes[b]))
}

// The deal is between two live groups, and saves money. Its figures are those that reading all of
// their hours would give.
pub spec fn Groups.is_real(self, deal: Deal) -> Bool {
  opaque

  claim if result {
    deal.is_live(@is_live)
      and deal.is_between(@needs[deal.offer.older], @needs[deal.offer.newer], @estate)
  }

  Deal { offer, peak } = deal
  if not deal.is_live(@is_live) { return false }
  (a, b) = (@ledger.totals[offer.older], @ledger.totals[offer.newer])
  peak.cpu == peaks.joint_peak(a.cpu, b.cpu)
    and peak.memory == peaks.joint_peak(a.memory, b.memory)
    and offer.spared.cpu == peaks.own_peak(a.cpu) + peaks.own_peak(b.cpu) - peak.cpu
    and offer.spared.memory == peaks.own_peak(a.memory) + peaks.own_peak(b.memory) - peak.memory
    and offer.saving
      == @estate.cost_alone(a) + @estate.cost_alone(b) - @estate.cost(peak.cpu, peak.memory)
    and offer.saving > 0
}

// A merge that the search mustn't lose sight of.
pub spec fn Groups.is_open(self, deal: Deal) -> Bool {
  opaque

  claim if result {
    @is_real(deal) and @can_move_together(deal.offer.older, deal.offer.newer)
  }

  @is_real(deal)
    and may_share(@ledger.members[deal.offer.older], @ledger.members[deal.offer.newer], @estate)
    and @can_move_together(deal.offer.older, deal.offer.newer)
}

// A group that's live was live before, and hasn't changed.
pub spec fn Groups.has_kept(self, before: Groups, id: Int) -> Bool {
  0 <= id < min(@needs.size, before.needs.size)
    and @needs[id] == before.needs[id]
    and @homes[id] == before.homes[id]
    and (not @is_live[id]
      or (before.is_live[id]
        and @ledger.totals[id] == before.ledger.totals[id]
        and @ledger.members[id] == before.ledger.members[id]))
}

// Reads every hour of the next resource that the offer has only estimated. Returns none if it
// turns out to save nothing.
pub fn Groups.firm_up(self, offer: Offer) -> Offer? {
  claim every deal: Deal {
    if @is_real(deal) and offer.covers(deal) { result is some(firmer) and firmer.covers(deal) }
  }

  is_first = offer.certainty is :estimated
  (a, b) = (@needs[offer.older], @needs[offer.newer])
  apart = PerResource { cpu: a.peak.cpu + b.peak.cpu, memory: a.peak.memory + b.peak.memory }
  resource: Resource = if is_first { :cpu } else { :memory }

  // If nothing is spared at best, then nothing is spared.
  var spared = offer.spared
  if spared.get(resource) > 0 {
    (first, second) = (@demand(offer.older).get(resource), @demand(offer.newer).get(resource))
    spared.get(resource) = apart.get(resource) - peaks.combined_peak(first, second)
  }

  peak = PerResource { cpu: apart.cpu - spared.cpu, memory: apart.memory - spared.memory }
  size = try prices.find_cheapest(@estate.sizes, peak, @estate.headroom)
  saving = min(offer.saving, a.cost + b.cost - @estate.sizes[size].price.units)
  if saving <= 0 { return none }
  Offer { ..offer, saving, spared, certainty: if is_first { :exact_cpu } else { :exact } }
}

pub spec fn Groups.are_pinned_apart(self, a: GroupId, b: GroupId) -> Bool {
  (some(first), some(second)) = (@homes.get(a), @homes.get(b)) else return false
  first.is_pinned and second.is_pinned and first.server != second.server
}

// Replaces two groups with a new one, and returns it. `peak` is their combined peak.
fn Groups.combine(edit self, a: GroupId, b: GroupId, peak: PerResource<Amount>) -> GroupId {
  proved require not @are_pinned_apart(a, b)
  claim @ledger.demands == old @ledger.demands and @estate == old @estate
  claim result == old @needs.size and @needs.size == result + 1
  claim @is_live[result] and not @is_live[a] and not @is_live[b]
  claim every id in 0..result { @has_kept(old self, id) }

  @ledger.merge(a, b, peak)
  var rules = List<Size>()
  for id in [a, b] {
    rules.extend((@slots[id].take() else panic("stale offers are dropped")).rules)
    @is_live[id] = false
  }

  rules.sort()
  prove all_name(rules, @ledger.members[@slots.size], @estate)
  merged = new_group(@estate, @ledger.totals[@slots.size], rules)
    else panic("a pair is only combined if a size holds it")
  @needs.push(merged.value.need(@estate))
  @homes.push(Home(shared_server(@homes[a], @homes[b]), @ledger.members[@slots.size], @estate))
  @is_live.push(true)
  @slots.push(merged)
  u32(@slots.size - 1)
}

// Returns the new group.
pub fn Groups.merge(edit self, offer: Offer) -> GroupId {
  require offer.certainty is :exact and offer.older < offer.newer
  proved require not @are_pinned_apart(offer.older, offer.newer)
  proved require every deal: Deal {
    if @is_open(deal) { not is_better(deal.offer, offer) }
  }

  claim @ledger.demands == old @ledger.demands and @estate == old @estate
  claim result == old @needs.size and @needs.size == result + 1
  claim not @is_live[offer.older] and not @is_live[offer.newer]
  claim @moves >= old @moves
  claim every id in 0..result { @has_kept(old self, id) }
  claim (old self).is_real(Deal {
    offer,
    peak: PerResource { cpu: @needs[result].peak.cpu, memory: @needs[result].peak.memory },
  })

  (a, b) = (@needs[offer.older].peak, @needs[offer.newer].peak)
  peak = PerResource<Amount> {
    cpu: a.cpu + b.cpu - offer.spared.cpu,
    memory: a.memory + b.memory - offer.spared.memory,
  }

  merged = @combine(offer.older, offer.newer, peak)
  saving = @needs[offer.older].cost + @needs[offer.newer].cost - @needs[merged].cost
  if @needs[merged].peak != peak or saving != offer.saving or saving <= 0 {
    panic("a merge isn't what was offered")
  }

  @moves += moves_to_merge(@homes[offer.older], @homes[offer.newer])
  merged
}

// Gives the newest group the number of one that's been merged.
fn Groups.renumber_newest(edit self, id: GroupId) {
  claim @ledger.demands == old @ledger.demands and @estate == old @estate

  @ledger.swap_remove(id)
  @is_live.swap_remove(id)
  @needs.swap_remove(id)
  @homes.swap_remove(id)
  @slots.swap_remove(id)
}

// Joins two groups that are on one server today, under the lower of their numbers. A group's number
// is its age, which breaks ties between merges. So one that's kept from today stays as old as its
// first service, where a new number would make it the youngest.
pub fn Groups.keep_together(edit self, a: GroupId, b: GroupId, peak: PerResource<Amount>) {
  proved require not @are_pinned_apart(a, b)
  claim @ledger.demands == old @ledger.demands and @estate == old @estate

  _ = @combine(a, b, peak)
  @renumber_newest(min(a, b))
}

// Leaves a lone service on no server, which is one move.
pub fn Groups.evict(edit self, service: GroupId) {
  require not @homes[service].is_pinned
  claim @ledger.demands == old @ledger.demands and @estate == old @estate

  @homes[service] = Home {}
  @moves += 1
}
