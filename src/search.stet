// Finds the pair of groups that saves most, again and again, while reading few of their hours.
part proofs/search

import sorted
import ./deals { Deal, GroupId, Need, Offer, is_better }
import ./groups { Groups }
import ./leads { Lead }
import ./offers { Offers }
import ./prospects { Prospects, Roster }
import ./queues { Queue }
import ./ranking { Rank }
import ./tariffs { Tariff }
import ./units { PerResource }

// Merges the best-saving pair until no pair saves. `batch` changes only how the work is divided.
pub fn merge_best_pairs(edit groups: Groups, batch: Size) {
  claim groups.ledger.demands == old groups.ledger.demands and groups.estate == old groups.estate
  claim every deal: Deal { not groups.is_open(deal) }

  var search = Search(groups, batch)
  while search.best_offer(groups) is some(best) {
    // Every pair that would save is somewhere in the search, rated at least as well as it deserves.
    // So an exact offer that beats all of those ratings is the best of all pairs.
    invariant search.misses_nothing(groups)

    search.merge(edit groups, best)
  }
}

// A pair that may save moves through these places, and only moves on when it could be the best.
// 1. It isn't looked at while either service is `waiting`, as too small to be in the best pair.
// 2. It's among one group's `prospects`, with a rank below `threshold`.
// 3. It's in the queue of those that have been through the early stages, and then in the next.
// 4. It's in `offers`, where it's firmed up until it's exact.
type Search {
  tariff: Tariff,
  batch: Size,
  waiting: List<(Rank, GroupId)>,
  roster: Roster = Roster.new(),
  places: List<Size>,
  prospects: List<Prospects> = [],
  best_prospects: List<Rank> = [],
  threshold: Rank = Int.max_value(),
  queues: List<Queue>,
  offers: Offers,
}
  claim @threshold >= ranking.lowest_saving_rank
  claim every later, service in @waiting {
    every at in 0..later { @waiting[at].0 <= service.0 }
  }
  claim @prospects.size == @roster.ids.size and @best_prospects.size == @prospects.size
  claim every at, own in @prospects {
    own.owner == @roster.ids[at] and own.are_within(@best_prospects[at])
  }

fn Search.new(groups: Groups, batch: Size) -> Search {
  claim result.misses_nothing(groups)

  var waiting = List.filled_by(groups.needs.size, id => {
    Need { cost, peak } = groups.needs[id]
    (ranking.rank_of(cost, PerResource { cpu: peak.cpu, memory: peak.memory }, older: 0), u32(id))
  })

  waiting.retain(service => groups.is_live[service.1])
  waiting.sort_by_int(service => service.0)
  places: List<Size> = List.filled(2 * groups.needs.size, 0)
  queues = List.filled(leads.stage_count - prospects.early_stages, Queue())
  Search {
    tariff: Tariff(groups.estate),
    batch,
    queues,
    waiting,
    places,
    offers: Offers(places.size),
  }
}

fn Search.enter(edit self, id: GroupId, groups: Groups) {
  claim @roster.ids == old @roster.ids + [id] and @best_prospects == old @best_prospects + [0]
  claim @prospects == old @prospects + [Prospects.none(id)]
  claim if (old @roster).matches(groups) { @roster.matches(groups) }

  @places[id] = @roster.ids.size
  @roster.push(id, groups)
  @prospects.push(Prospects.none(id))
  @best_prospects.push(0)
}

fn Search.leave(edit self, id: GroupId, groups: Groups) {
  require @roster.ids[@places[id]] == id
  claim every other in old @roster.ids { other == id or @roster.ids.has(other) }
  claim if (old @roster).matches(groups) { @roster.matches(groups) }
  claim if (old self).is_explored() { @is_explored() }
  claim every deal: Deal {
    if (old self).holds(deal) and not deal.has(id) { @holds(deal) }
  }

  at = @places[id]
  @places[@roster.ids[@roster.ids.size - 1]] = at
  @offers.forget(id)
  @roster.swap_remove(at, proof_only(groups))
  @prospects.swap_remove(at)
  @best_prospects.swap_remove(at)
}

// One group's part in lowering the threshold. A new group hasn't been compared with the others yet.
data Job {
  at: Size,
  is_new: Bool,
  prospects: Prospects,
  found: List<Lead> = [],
  best_left: Rank = 0,
}

// Takes a group's prospects that reach the threshold through the early stages.
fn Search.explore(self, groups: Groups, edit job: Job) {
  proved require @tariff.estate == groups.estate and @roster.matches(groups)
  claim job.at == old job.at and job.is_done(@threshold)
  claim if (old job).is_in(@roster.ids) { job.is_in(@roster.ids) }
  claim every deal: Deal {
    if groups.is_open(deal) and (old job).is_for(deal, @roster.ids) { job.holds(deal) }
  }

  if job.is_new { job.prospects = Prospects(groups, @tariff, @roster, job.at) }
  (job.found, job.best_left) = job.prospects.explore(groups, @tariff, @threshold, @batch)
}

fn Search.record(edit self, groups: Groups, take job: Job) {
  proved require job.is_in(@roster.ids) and job.is_done(@threshold) and @best_prospects[job.at] == 0
  claim @best_prospects == (old @best_prospects).with_item_at(old job.at, old job.best_left)
  claim every deal: Deal {
    if groups.is_open(deal) and ((old self).holds(deal) or (old job).holds(deal)) { @holds(deal) }
  }

  @queues[0].add(job.found, groups.is_live)
  @best_prospects[job.at] = job.best_left
  @prospects[job.at] = take job.prospects
}

// Moves the waiting services that reach the threshold to the roster.
fn Search.admit(edit self, groups: Groups) {
  proved require @matches(groups)
  claim @matches(groups) and every service in @waiting { service.0 < @threshold }
  claim (old @prospects).is_prefix_of(@prospects)
  claim every service in old @waiting {
    @waiting.has(service)
      or any at in old @prospects.size..@prospects.size { @roster.ids[at] == service.1 }
  }

  while @waiting.last() is some((rank, id)) and rank >= @threshold {
    @enter(id, groups)
    @waiting.pop()
  }
}

// Takes out the prospects of each group that's new, or has some that reach the threshold.
fn Search.take_jobs(edit self, first_new: Size) -> List<Job> {
  claim every rank in @best_prospects { rank < @threshold }
  claim every job in result { job.is_in(@roster.ids) and @best_prospects[job.at] == 0 }
  claim every later, job in result {
    every earlier in 0..later { result[earlier].at < job.at }
  }

  claim every at, own in old @prospects {
    (at < first_new and @prospects[at] == own) or any job in result {
      job.at == at and job.is_new == (at >= first_new) and job.prospects == own
    }
  }

  var jobs = List<Job>()
  for at, id in @roster.ids {
    is_new = at >= first_new
    if @best_prospects[at] < @threshold and not is_new { continue }
    @best_prospects[at] = 0
    jobs.push(Job { at, is_new, prospects: replace(edit @prospects[at], Prospects.none(id)) })
  }

  jobs
}

// Moves on all the prospects that reach the threshold. The groups from `first_new` on are new.
fn Search.explore_all(edit self, groups: Groups, first_new: Size) {
  proved require @tariff.estate == groups.estate and @roster.matches(groups)
  claim every rank in @best_prospects { rank < @threshold }
  claim every deal: Deal {
    if groups.is_open(deal) and (old self).will_hold(deal, first_new) { @holds(deal) }
  }

  var jobs = @take_jobs(first_new)
  spec given = jobs
  prove every deal: Deal {
    if (old self).will_hold(deal, first_new) {
      @holds(deal) or any job in given { job.is_for(deal, @roster.ids) }
    }
  }

  jobs.parallel_each((at, edit job) => {
    invariant every done in 0..at {
      jobs[done].at == given[done].at
        and jobs[done].is_in(@roster.ids)
        and jobs[done].is_done(@threshold)
    }

    invariant every done in 0..at {
      every deal: Deal {
        if groups.is_open(deal) and given[done].is_for(deal, @roster.ids) { jobs[done].holds(deal) }
      }
    }

    @explore(groups, edit job)
  })

  spec explored = jobs
  for at, job in take jobs {
    invariant every rank in @best_prospects { rank < @threshold }
    invariant every deal: Deal {
      if groups.is_open(deal) and (old self).will_hold(deal, first_new) {
        @holds(deal) or any left in at..explored.size { explored[left].holds(deal) }
      }
    }

    @record(groups, job)
  }
}

// Lowers the threshold until about `batch` groups have prospects that reach it.
fn Search.look_further(edit self, groups: Groups) {
  proved require @misses_nothing(groups)
  claim @misses_nothing(groups)

  var ranks = @best_prospects + @waiting.last_items(@batch).map(service => service.0)
  cut = ranks.size - @batch
  if cut >= 0 { sorted.select_nth(edit ranks, cut, (a, b) => a < b) }
  @threshold = ranking.threshold_for(ranks.get(cut) else 0)
  first_new = @roster.ids.size
  @admit(groups)
  prove every deal: Deal {
    if groups.is_open(deal) { @will_hold(deal, first_new) }
  }

  @explore_all(groups, first_new)
}

// Takes leads through a stage, and keeps those that may still save.
fn Search.follow(self, groups: Groups, stage: Int, edit taken: List<Lead>) {
  proved require @tariff.estate == groups.estate
  claim every deal: Deal {
    if groups.is_real(deal) and leads.any_covers(old taken, deal) { leads.any_covers(taken, deal) }
  }

  leads.follow(groups, @tariff, stage, edit taken, @batch)
  taken.retain(lead => lead.rank >= ranking.lowest_saving_rank)
}

// How many of a queue's leads to follow at a time, which by default is 32 and then 8. Several at
// once overlap their reads from memory, but work on any but the best is wasted if a merge then
// makes them stale. Each stage has about three times the hours of the last, so it takes a quarter
// of the leads. These figures were found by timing, and don't change the plan.
fn Search.leads_at_once(self, queue: Int) -> Size {
  for_first_queue = @batch / 8
  max(for_first_queue >> (2 * queue), 1)
}

// Takes the best leads in one queue through their next stage.
fn Search.advance(edit self, groups: Groups, queue: Int) {
  proved require @tariff.estate == groups.estate
  claim every deal: Deal {
    if groups.is_open(deal) and (old self).holds(deal) { @holds(deal) }
  }

  stage = queue + prospects.early_stages
  var taken = @queues[queue].take_best(@leads_at_once(queue), groups.is_live)
  @follow(groups, stage, edit taken)
  if queue + 1 < @queues.size { return @queues[queue + 1].add(taken, groups.is_live) }
  for at, lead in taken {
    invariant every deal: Deal {
      if groups.is_open(deal)
          and (is_offered(old @offers, deal) or leads.any_covers(taken[..at], deal)) {
        is_offered(@offers, deal)
      }
    }

    @offers.push(leads.offer_for(groups, lead))
  }
}

fn Search.firm_up(edit self, groups: Groups, best: Offer) {
  proved require @offers.is_led_by(best)
  claim every deal: Deal {
    if groups.is_open(deal) and (old self).holds(deal) { @holds(deal) }
  }

  @offers.remove_best(best, groups.is_live)
  if groups.can_move_together(best.older, best.newer) and groups.firm_up(best) is some(firmer) {
    @offers.push(firmer)
  }
}

fn Search.best_offer(edit self, groups: Groups) -> Offer? {
  proved require @misses_nothing(groups)
  claim @misses_nothing(groups)
  claim if result is some(best) { not groups.are_pinned_apart(best.older, best.newer) }
  claim every deal: Deal {
    if groups.is_open(deal) { result is some(best) and not is_better(deal.offer, best) }
  }

  loop {
    invariant @misses_nothing(groups)

    leader = @offers.best(groups.is_live)
    best_offer = leader.map(top => ranking.rank_of(top.saving, top.spared, top.older)) else 0
    queue = @queues.find_max_by(queue => queue.best()) else panic("there are stages")
    best_lead = @queues[queue].best()
    if max(best_lead, best_offer) < @threshold {
      if @threshold == ranking.lowest_saving_rank { return none }
      @look_further(groups)
    } else if best_lead >= best_offer {
      @advance(groups, queue)
    } else {
      top = try leader
      prove every deal: Deal {
        if groups.is_open(deal) {
          is_offered(@offers, deal) or ranking.true_rank(deal) < best_offer
        }
      }

      // An exact leader beats every other offer.
      prove every deal: Deal {
        if top.certainty is :exact and is_offered(@offers, deal) { not is_better(deal.offer, top) }
      }

      // Every deal that isn't offered yet has a lower rank, so it beats those too.
      prove every deal: Deal {
        if top.certainty is :exact and groups.is_open(deal) { not is_better(deal.offer, top) }
      }

      if top.certainty is :exact and groups.can_move_together(top.older, top.newer) { return top }
      @firm_up(groups, top)
    }
  }
}

// Compares a group that's just been made with all the others.
fn Search.introduce(edit self, id: GroupId, groups: Groups) {
  proved require @tariff.estate == groups.estate and @roster.matches(groups) and @is_explored()
  claim @roster.ids == old @roster.ids + [id] and @roster.matches(groups) and @is_explored()
  claim every deal: Deal {
    if groups.is_open(deal)
        and ((old self).holds(deal) or any other in old @roster.ids { deal.joins(id, other) }) {
      @holds(deal)
    }
  }

  var job = Job { at: @roster.ids.size, is_new: true, prospects: Prospects.none(id) }
  @enter(id, groups)
  @explore(groups, edit job)
  @record(groups, job)
}

fn Search.merge(edit self, edit groups: Groups, best: Offer) {
  proved require @misses_nothing(groups) and not groups.are_pinned_apart(best.older, best.newer)
  proved require every deal: Deal {
    if groups.is_open(deal) { not is_better(deal.offer, best) }
  }

  claim @misses_nothing(groups)
  claim groups.ledger.demands == old groups.ledger.demands and groups.estate == old groups.estate

  @leave(best.older, groups)
  @leave(best.newer, groups)
  merged = groups.merge(best)
  prove every deal: Deal {
    if groups.is_open(deal) and deal.offer.newer != merged {
      (old groups).is_open(deal) and not deal.has(best.older) and not deal.has(best.newer)
    }
  } by {
    was_open(old groups, groups, deal)
  }

  @introduce(merged, groups)
}
