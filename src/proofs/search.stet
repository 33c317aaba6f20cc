// What the search keeps true, so that it never passes over the best pair.
part of search

spec fn is_waiting(waiting: [(Rank, GroupId)], id: Int) -> Bool {
  any service in waiting { service.1 == id }
}

spec fn is_queued(queues: [Queue], deal: Deal) -> Bool {
  any queue in queues {
    any lead: Lead { queue.has(lead) and lead.covers(deal) }
  }
}

spec fn is_offered(offers: Offers, deal: Deal) -> Bool {
  any offer: Offer { offers.has(offer) and offer.covers(deal) }
}

// The deal is in one of the four places, and isn't underrated there.
spec fn Search.holds(self, deal: Deal) -> Bool {
  is_waiting(@waiting, deal.offer.older)
    or is_waiting(@waiting, deal.offer.newer)
    or (any own in @prospects { own.covers(deal) })
    or is_queued(@queues, deal)
    or is_offered(@offers, deal)
}

// The search holds the deal, or will once it has looked at the groups from `first_new` on.
spec fn Search.will_hold(self, deal: Deal, first_new: Int) -> Bool {
  is_waiting(@waiting, deal.offer.older)
    or is_waiting(@waiting, deal.offer.newer)
    or (any at, own in @prospects { at < first_new and own.covers(deal) })
    or (any at in first_new..@roster.ids.size { looks_back(deal, @roster.ids, at) })
    or is_queued(@queues, deal)
    or is_offered(@offers, deal)
}

// Each live group is waiting or in the roster, and what the search has noted of it is true.
spec fn Search.matches(self, groups: Groups) -> Bool {
  @tariff.estate == groups.estate
    and @roster.matches(groups)
    and (every id, is_live in groups.is_live {
      not is_live or is_waiting(@waiting, id) or any listed in @roster.ids { listed == id }
    })
    and every service in @waiting {
      service.1 < groups.needs.size and service.0 >= ranking.top_rank(groups.needs[service.1])
    }
}

// Whatever reaches the threshold has gone on to the queues.
spec fn Search.is_explored(self) -> Bool {
  (every service in @waiting { service.0 < @threshold })
    and every rank in @best_prospects { rank < @threshold }
}

spec fn Search.misses_nothing(self, groups: Groups) -> Bool {
  @matches(groups) and @is_explored() and every deal: Deal {
    if groups.is_open(deal) { @holds(deal) }
  }
}

// The deal is between the group at one place in the roster and an earlier one.
spec fn looks_back(deal: Deal, ids: [GroupId], at: Int) -> Bool {
  0 <= at < ids.size and any other in 0..at { deal.joins(ids[at], ids[other]) }
}

// It's up to this job to find the deal.
spec fn Job.is_for(self, deal: Deal, ids: [GroupId]) -> Bool {
  if @is_new { looks_back(deal, ids, @at) } else { @prospects.covers(deal) }
}

spec fn Job.holds(self, deal: Deal) -> Bool {
  leads.any_covers(@found, deal) or @prospects.covers(deal)
}

spec fn Job.is_in(self, ids: [GroupId]) -> Bool { @at < ids.size and @prospects.owner == ids[@at] }

spec fn Job.is_done(self, threshold: Rank) -> Bool {
  @prospects.are_within(@best_left) and @best_left < threshold
}

proof fn was_open(before: Groups, after: Groups, deal: Deal) {
  require after.is_open(deal) and after.estate == before.estate and after.moves >= before.moves
  require after.has_kept(before, deal.offer.older) and after.has_kept(before, deal.offer.newer)
  claim before.is_open(deal)
}
