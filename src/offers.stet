// The offers that are waiting for their turn. If many pairs tie there are millions, so each group's
// are kept apart, and all go at once when it's merged.
import ./groups { GroupId, Offer, is_better }

// `leaders` has the best of each older group's offers, among some that no longer are.
pub type Offers { by_older: List<Heap<Offer>>, leaders: Heap<Offer> = Heap() }

pub fn Offers.new(group_count: Size) -> Offers {
  Offers { by_older: List.filled(group_count, Heap()) }
}

pub fn Offers.push(edit self, offer: Offer) {
  edit own = @by_older[offer.older]
  own.push(offer, is_better)
  if own.peek() == offer { @leaders.push(offer, is_better) }
}

pub fn Offers.forget(edit self, id: GroupId) { @by_older[id] = Heap() }

// Returns the best offer whose groups are both live. A merged group has to have been forgotten.
pub fn Offers.best(edit self, is_live: [Bool]) -> Offer? {
  loop {
    leader = try @leaders.peek()
    if @by_older[leader.older].peek() != leader {
      @leaders.pop(is_better)
    } else if is_live[leader.newer] {
      return leader
    } else {
      @remove_best(is_live)
    }
  }
}

// Removes the offer that `best` has just returned.
pub fn Offers.remove_best(edit self, is_live: [Bool]) {
  leader = @leaders.pop(is_better) else panic("there's a best offer")
  edit own = @by_older[leader.older]
  own.pop(is_better)
  while own.peek() is some(next) and not is_live[next.newer] { own.pop(is_better) }
  if own.peek() is some(next) { @leaders.push(next, is_better) }
}
