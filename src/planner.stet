// Starts with a server for each service, and merges the best-saving pair until no pair saves.
import ./groups { GroupId, Groups, Offer }
import ./hosting { Estate, Server }
import ./leads { Lead, Rank }
import ./ledgers { Demand }
import ./offers { Offers }
import ./outlines { BusyHour }
import ./prices { Money }
import ./prospects { Prospects, Roster }
import ./queues { Queue }
import ./tariffs { Tariff }
import ./units { PerResource, Resource }

// `peaks` has an item for each server. `bill_alone` is what the services would cost on a server
// each.
pub data Plan { servers: List<Server>, peaks: List<PerResource<BusyHour>>, bill_alone: Money }

pub fn Plan.bill(self) -> Money { @servers.sum(server => server.size.price) }

// A pair that may save moves through these places, and only moves on when it could be the best.
// 1. It isn't looked at while either service is `waiting`, as too small to be in the best pair.
// 2. It's among one group's `prospects`, with a rank below `threshold`.
// 3. It's in the queue of those that have been through the early stages, and then in the next.
// 4. It's in `offers`, where it's firmed up until it's exact.
type Search {
  tariff: Tariff,
  waiting: List<(Rank, GroupId)>,
  roster: Roster = Roster.new(),
  places: List<Size>,
  prospects: List<Prospects> = [],
  best_prospects: List<Rank> = [],
  threshold: Rank = Int.max_value(),
  queues: List<Queue>,
  offers: Offers,
}

fn Search.new(groups: Groups) -> Search {
  var waiting = List.filled_by(groups.needs.size, id => {
    (leads.rank_of(groups.needs[id].cost, groups.needs[id].peak.cpu), u32(id))
  })

  waiting.sort_by_int(service => service.0)
  places: List<Size> = List.filled(2 * waiting.size, 0)
  queues = List.filled(leads.stage_count - prospects.early_stages, Queue())
  Search { tariff: Tariff(groups.estate), queues, waiting, places, offers: Offers(places.size) }
}

fn Search.enter(edit self, id: GroupId, groups: Groups) {
  @places[id] = @roster.ids.size
  @roster.push(id, groups)
  @prospects.push(Prospects.none())
  @best_prospects.push(0)
}

fn Search.leave(edit self, id: GroupId) {
  at = @places[id]
  @places[@roster.ids[@roster.ids.size - 1]] = at
  @offers.forget(id)
  @roster.swap_remove(at)
  @prospects.swap_remove(at)
  @best_prospects.swap_remove(at)
}

// One group's part in lowering the threshold. A new group hasn't been compared with the others yet.
data Job {
  at: Size,
  is_new: Bool,
  prospects: Prospects,
  found: List<Lead> = [],
  best_left: Rank = 0,
}

// Takes a group's prospects that reach the threshold through the early stages.
fn Search.explore(self, groups: Groups, edit job: Job) {
  proved require @tariff.estate == groups.estate

  if job.is_new { job.prospects = Prospects(groups, @tariff, @roster, job.at) }
  (job.found, job.best_left) = job.prospects.explore(groups, @tariff, @threshold)
}

fn Search.record(edit self, groups: Groups, take job: Job) {
  @queues[0].add(job.found, groups.is_live)
  @best_prospects[job.at] = job.best_left
  @prospects[job.at] = take job.prospects
}

// Lowers the threshold until about `batch` groups have prospects that reach it.
fn Search.look_further(edit self, groups: Groups, batch: Size) {
  proved require @tariff.estate == groups.estate

  var ranks = @best_prospects + @waiting.last_items(batch).map(service => service.0)
  ranks.sort()
  @threshold = max(ranks.get(ranks.size - batch) else 0, leads.lowest_saving_rank)
  first_new = @roster.ids.size
  while @waiting.last() is some((rank, id)) and rank >= @threshold {
    @enter(id, groups)
    @waiting.pop()
  }

  var jobs = List<Job>()
  for at, rank in @best_prospects {
    is_new = at >= first_new
    if rank < @threshold and not is_new { continue }
    jobs.push(Job { at, is_new, prospects: replace(edit @prospects[at], Prospects.none()) })
  }

  jobs.parallel_each((_, edit job) => @explore(groups, edit job))
  for job in take jobs { @record(groups, job) }
}

// Takes the best leads in one queue through their next stage.
fn Search.advance(edit self, groups: Groups, queue: Int, batch: Size) {
  proved require @tariff.estate == groups.estate

  stage = queue + prospects.early_stages
  var taken = @queues[queue].take_best(max(batch >> (2 * queue + 3), 1), groups.is_live)

  // Only ties make a batch large enough to be worth sharing.
  if taken.size > 8 * batch {
    taken.parallel_chunks(batch, (_, edit part) => leads.follow(groups, @tariff, stage, edit part))
  } else {
    leads.follow(groups, @tariff, stage, edit taken)
  }

  taken.retain(lead => lead.rank >= leads.lowest_saving_rank)
  if queue + 1 < @queues.size { return @queues[queue + 1].add(taken, groups.is_live) }
  for lead in taken { @offers.push(leads.offer_for(groups, lead)) }
}

fn Search.best_offer(edit self, groups: Groups, batch: Size) -> Offer? {
  proved require @tariff.estate == groups.estate

  loop {
    leader = @offers.best(groups.is_live)
    best_offer = leader.map(top => leads.rank_of(top.saving, top.spared.cpu)) else 0
    queue = @queues.find_max_by(queue => queue.best()) else panic("there are stages")
    best_lead = @queues[queue].best()
    if max(best_lead, best_offer) < @threshold {
      if @threshold == leads.lowest_saving_rank { return none }
      @look_further(groups, batch)
    } else if best_lead >= best_offer {
      @advance(groups, queue, batch)
    } else {
      top = try leader
      @offers.remove_best(top, groups.is_live)
      if top.certainty is :exact { return top }
      if groups.firm_up(top) is some(firmer) { @offers.push(firmer) }
    }
  }
}

fn merge_best_pairs(edit groups: Groups, batch: Size) {
  claim groups.ledger.demands == old groups.ledger.demands and groups.estate == old groups.estate

  var search = Search(groups)
  while search.best_offer(groups, batch) is some(best) {
    search.leave(best.older)
    search.leave(best.newer)
    last = search.roster.ids.size
    search.enter(groups.merge(best), groups)
    var job = Job { at: last, is_new: true, prospects: Prospects.none() }
    search.explore(groups, edit job)
    search.record(groups, job)
  }
}

// `peak` is the most that the services use together in any hour, with the first hour that has it.
spec fn is_first_peak(
  peak: BusyHour,
  demands: [Demand],
  services: [Size],
  resource: Resource,
  hours: Int,
) -> Bool {
  (every service in services { service < demands.size })
    and peak.hour < hours
    and ledgers.load(demands, services, resource, peak.hour) == peak.amount
    and (every hour in 0..hours {
      ledgers.load(demands, services, resource, hour) <= peak.amount
    })
    and every hour in 0..peak.hour {
      ledgers.load(demands, services, resource, hour) < peak.amount
    }
}

spec fn is_sized_exactly(
  estate: Estate,
  demands: [Demand],
  server: Server,
  peak: PerResource<BusyHour>,
) -> Bool {
  amounts = PerResource<u32> { cpu: peak.cpu.amount, memory: peak.memory.amount }
  is_first_peak(peak.cpu, demands, server.services, :cpu, estate.hours)
    and is_first_peak(peak.memory, demands, server.services, :memory, estate.hours)
    and prices.is_cheapest(server.size, estate.sizes, amounts, estate.headroom)
}

fn server_for(groups: Groups, id: GroupId) -> Server {
  Server { size: groups.estate.sizes[groups.get(id).size], services: groups.ledger.members[id] }
}

fn peaks_of(groups: Groups, id: GroupId) -> PerResource<BusyHour> {
  claim is_sized_exactly(groups.estate, groups.ledger.demands, server_for(groups, id), result)

  outline = groups.get(id).outline
  PerResource { cpu: outline.cpu.first_peak(), memory: outline.memory.first_peak() }
}

// `batch` changes only how the work is divided.
pub fn plan(estate: Estate, take demands: List<Demand>, batch: Size = 256) -> Plan {
  claim if succeeds { hosting.keeps_rules(estate, old demands, result.servers) }
  claim if succeeds {
    result.peaks.size == result.servers.size and every at, server in result.servers {
      is_sized_exactly(estate, old demands, server, result.peaks[at])
    }
  }

  claim if succeeds {
    result.bill() <= result.bill_alone
      and result.bill_alone.units == (old demands).sum(demand => estate.cost_alone(demand))
  }

  claim fails == any demand in old demands { estate.cost_alone(demand) == prices.prohibitive }

  var groups = Groups(estate, demands)
  bill_alone = Money.units(groups.needs.sum(need => need.cost))
  prove groups.needs.map(need => Int(need.cost))
    == (old demands).map(demand => estate.cost_alone(demand))
  prove bill_alone.units == (old demands).sum(demand => estate.cost_alone(demand))
  merge_best_pairs(edit groups, batch)
  ids = groups.live_ids().sorted_by(id => groups.ledger.members[id][0])
  servers = ids.map(id => server_for(groups, id))
  if not hosting.is_sound(estate, groups.ledger, servers) { panic("the planner broke a rule") }
  found = Plan { servers, peaks: ids.map(id => peaks_of(groups, id)), bill_alone }
  if found.bill() > bill_alone { panic("the planner raised the bill") }
  found
}
