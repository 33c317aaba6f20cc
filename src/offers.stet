// The offers that are waiting for their turn. If many pairs tie there are millions, so each group's
// are kept apart, and all go at once when it's merged.
import ./deals { GroupId, Offer, is_better }

// `leaders` has the best of each older group's offers, among some that no longer are.
pub type Offers { by_older: List<Heap<Offer>>, leaders: Heap<Offer> = Heap() }
  claim is_heap(@leaders.items(), is_better)
  claim every own in @by_older { is_heap(own.items(), is_better) }
  claim every older, own in @by_older {
    every offer in own.items() { offer.older == older }
  }
  claim every own in @by_older { own.size == 0 or @leaders.items().has(own.items()[0]) }

pub spec fn Offers.has(self, offer: Offer) -> Bool {
  offer.older < @by_older.size and @by_older[offer.older].items().has(offer)
}

pub spec fn Offers.is_led_by(self, offer: Offer) -> Bool {
  offer.older < @by_older.size
    and @leaders.items().first() == offer
    and @by_older[offer.older].items().first() == offer
}

pub fn Offers.new(group_count: Size) -> Offers {
  Offers { by_older: List.filled(group_count, Heap()) }
}

pub fn Offers.push(edit self, offer: Offer) {
  claim @has(offer) and every other: Offer {
    if (old self).has(other) { @has(other) }
  }

  edit own = @by_older[offer.older]
  own.push(offer, is_better)
  if own.peek() == offer { @leaders.push(offer, is_better) }
}

pub fn Offers.forget(edit self, id: GroupId) {
  claim every offer: Offer {
    if (old self).has(offer) and offer.older != id { @has(offer) }
  }

  @by_older[id] = Heap()
}

// Returns the best offer whose groups are both live. A merged group has to have been forgotten.
pub fn Offers.best(edit self, is_live: [Bool]) -> Offer? {
  claim every offer: Offer {
    if (old self).has(offer) and is_live.get(offer.newer) == true { @has(offer) }
  }

  claim every offer: Offer {
    if @has(offer) { result is some(best) and not is_better(offer, best) }
  }

  claim if result is some(best) { @is_led_by(best) }

  loop {
    invariant every offer: Offer {
      if (old self).has(offer) and is_live.get(offer.newer) == true { @has(offer) }
    }

    leader = try @leaders.peek()
    if @by_older[leader.older].peek() != leader {
      @leaders.pop(is_better)
    } else if is_live[leader.newer] {
      return leader
    } else {
      @remove_best(leader, is_live)
    }
  }
}

// Drops one group's best offer, and any stale ones that come next.
fn drop_best(edit own: Heap<Offer>, is_live: [Bool]) {
  proved require own.size > 0 and is_heap(own.items(), is_better)
  claim is_heap(own.items(), is_better)
    and every offer in own.items() { (old own).items().has(offer) }
  claim every offer in (old own).items() {
    if offer != (old own).items()[0] and is_live.get(offer.newer) == true { own.items().has(offer) }
  }

  own.pop(is_better)
  while own.peek() is some(next) and not is_live[next.newer] { own.pop(is_better) }
}

// Removes the offer that `best` has just returned.
pub fn Offers.remove_best(edit self, best: Offer, is_live: [Bool]) {
  proved require @is_led_by(best)
  claim every offer: Offer {
    if (old self).has(offer) and offer != best and is_live.get(offer.newer) == true { @has(offer) }
  }

  @leaders.pop(is_better)
  prove every leader in (old @leaders).items() { leader == best or @leaders.items().has(leader) }
  prove every older, other in @by_older {
    older == best.older or other.size == 0 or @leaders.items().has(other.items()[0])
  }

  drop_best(edit @by_older[best.older], is_live)
  spec others = @leaders.items()
  if @by_older[best.older].peek() is some(next) { @leaders.push(next, is_better) }
  prove every leader in others { @leaders.items().has(leader) }
}
