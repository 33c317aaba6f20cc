// Starts with a server for each service, and merges the best-saving pair until no pair saves.
import ./groups { GroupId, Groups, Offer, is_better }
import ./hosting { Estate, Server }
import ./leads { Leads, Rank, Roster, Tariff }
import ./outlines { BusyHour }
import ./prices { Money }
import ./units { PerResource }

// `peaks` has an item for each server. `bill_alone` is what the services would cost on a server
// each.
pub data Plan { servers: List<Server>, peaks: List<PerResource<BusyHour>>, bill_alone: Money }

pub fn Plan.bill(self) -> Money { @servers.sum(server => server.size.price) }

// Every pair that may save is in one of three places. It's in `offers` if it could reach the
// threshold. Otherwise it's among one of its groups' `leads`, or else has a service that's still
// `waiting`, because it's too small for any pair of its to reach the threshold.
type Search {
  tariff: Tariff,
  threshold: Rank,
  offers: Heap<Offer> = Heap(),
  waiting: List<(Rank, GroupId)>,
  roster: Roster = Roster.new(),
  leads: List<Leads> = [],
  best_leads: List<Rank> = [],
  places: List<Size>,
}

fn Search.new(groups: Groups) -> Search {
  var waiting = groups.ids().map(id => {
    group = groups.get(id)
    (leads.rank_of(group.price, group.peak().cpu), id)
  })

  waiting.sort_by_int(service => service.0)
  places: List<Size> = List.filled(2 * waiting.size, 0)
  Search { tariff: Tariff(groups.estate), threshold: Int.max_value(), waiting, places }
}

fn Search.enter(edit self, id: GroupId, groups: Groups) {
  @places[id] = @roster.size
  @roster.push(id, groups)
  @leads.push(Leads.none())
  @best_leads.push(0)
}

fn Search.leave(edit self, id: GroupId, groups: Groups) {
  at = @places[id]
  @places[@roster.id(@roster.size - 1)] = at
  @roster.swap_remove(at, groups)
  @leads.swap_remove(at)
  @best_leads.swap_remove(at)
}

data Job { at: Size, leads: Leads, offers: List<Offer> = [], best: Rank = 0 }

// Follows the leads of the groups at these places. Those from `first_new` on have none yet.
fn Search.follow(edit self, groups: Groups, places: [Size], first_new: Size) {
  var jobs = places.map(at => Job { at, leads: replace(edit @leads[at], Leads.none()) })
  jobs.parallel_each((_, edit job) => {
    if job.at >= first_new { job.leads = Leads(groups, @tariff, @roster, job.at) }
    job.offers = job.leads.follow(groups, @tariff, @threshold)
    job.best = job.leads.best()
  })

  for job in take jobs {
    for offer in job.offers { @offers.push(offer, is_better) }
    @best_leads[job.at] = job.best
    @leads[job.at] = take job.leads
  }
}

// Lowers the threshold until about `batch` groups have leads that reach it, and follows those.
fn Search.look_further(edit self, groups: Groups, batch: Size) {
  var best = Heap.of(List.filled(batch, leads.lowest_saving_rank), (a, b) => a < b)
  var lowest = leads.lowest_saving_rank
  for rank in @best_leads + @waiting.last_items(batch).map(service => service.0) {
    if rank > lowest {
      best.replace_first(rank, (a, b) => a < b)
      lowest = best.peek() else panic("a batch isn't empty")
    }
  }

  @threshold = lowest
  first_new = @roster.size
  while @waiting.last() is some((rank, id)) and rank >= @threshold {
    @enter(id, groups)
    @waiting.pop()
  }

  var places = List<Size>()
  for at, rank in @best_leads {
    if rank >= @threshold or at >= first_new { places.push(at) }
  }

  @follow(groups, places, first_new)
}

fn Search.best_offer(edit self, groups: Groups, batch: Size) -> Offer? {
  loop {
    top = @offers.peek() else {
      if @threshold == leads.lowest_saving_rank { return none }
      @look_further(groups, batch)
      continue
    }

    if not groups.has(top.older) or not groups.has(top.newer) {
      @offers.pop(is_better)
    } else if leads.rank_of(top.saving, top.spared.cpu) < @threshold {
      @look_further(groups, batch)
    } else if top.certainty is :exact {
      return top
    } else if groups.firm_up(top) is some(firmer) {
      @offers.replace_first(firmer, is_better)
    } else {
      @offers.pop(is_better)
    }
  }
}

fn merge_best_pairs(edit groups: Groups, batch: Size) {
  var search = Search(groups)
  while search.best_offer(groups, batch) is some(best) {
    search.leave(best.older, groups)
    search.leave(best.newer, groups)
    search.enter(groups.merge(best), groups)
    last = search.roster.size - 1
    search.follow(groups, [last], first_new: last)
  }
}

// `batch` changes only how the work is divided.
pub fn plan(estate: Estate, batch: Size = 64) -> Plan {
  tested claim if succeeds { hosting.keeps_rules(estate, result.servers) }

  var groups = Groups(estate)
  bill_alone = groups.list().sum(group => estate.sizes[group.size].price)
  merge_best_pairs(edit groups, batch)
  merged = groups.list().sorted_by(group => group.services.list())
  servers =
    merged.map(group => Server { size: estate.sizes[group.size], services: group.services.list() })
  peaks = merged.map(group => PerResource {
    cpu: group.outline.cpu.first_peak(),
    memory: group.outline.memory.first_peak(),
  })

  if not hosting.is_sound(estate, servers) { panic("the planner broke a rule") }
  Plan { servers, peaks, bill_alone }
}
