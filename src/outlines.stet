// A demand's busiest hours. Looking at just those shows that most pairs aren't worth merging yet.
part proofs/outlines

import masks
import ./peaks
import ./series { Series, Stored }
import ./units { Amount }

pub const busy_count = 64

pub data BusyHour { hour: u32, amount: Amount }

// `busy` has the highest of every 64th hour, for each place to start, with the highest first.
pub data Outline { floor: Amount, busy: [BusyHour; busy_count] }

pub fn Outline.peak(self) -> Amount { @busy[0].amount }

pub spec fn is_reached(busy: BusyHour, demand: Series) -> Bool {
  busy.hour < demand.hours() and busy.amount <= demand.at(busy.hour)
}

// The demand stays between the floor and the peak, and reaches each busy hour's amount. The first
// hour of its peak is one of those.
pub spec fn Outline.describes(self, demand: Series) -> Bool {
  opaque

  (every hour in 0..demand.hours() { @floor <= demand.at(hour) <= @peak() })
    and (every busy in @busy { is_reached(busy, demand) })
    and every hour in 0..demand.hours() {
      any busy in @busy { stands_for(busy, hour, demand.at(hour)) }
    }
}

// Of equally high hours, the earliest is kept.
spec fn stands_for(busy: BusyHour, hour: Int, amount: Int) -> Bool {
  busy.amount > amount or (busy.amount == amount and busy.hour <= hour)
}

// Returns an outline whose busy hours aren't sorted yet.
simd fn scan<T: Stored>(amounts: [T]) -> Outline {
  require not amounts.is_empty()
  claim every stored in amounts { result.floor <= stored.value() }
  claim every hour, stored in amounts {
    stands_for(result.busy[hour % busy_count], hour, stored.value())
  }

  claim every busy in result.busy {
    busy.hour < amounts.size and busy.amount <= amounts[busy.hour].value()
  }

  var highest = [u32(0); busy_count], rows = [u32(0); busy_count]
  var lowest = [u32.max_value(); 16]
  whole_rows = amounts.size / busy_count
  for row in 0..whole_rows {
    invariant every hour in 0..row * busy_count { lowest[hour % 16] <= amounts[hour].value() }
    invariant every hour in 0..row * busy_count {
      highest[hour % busy_count] > amounts[hour].value()
        or (highest[hour % busy_count] == amounts[hour].value()
          and rows[hour % busy_count] <= hour / busy_count)
    }

    invariant every lane in 0..busy_count {
      if highest[lane] > 0 {
        rows[lane] < row and highest[lane] == amounts[rows[lane] * busy_count + lane].value()
      } else {
        rows[lane] == 0
      }
    }

    hours = amounts.chunk(row, busy_count)
    row_number = u32(row)
    for lane in 0..busy_count {
      amount = hours[lane].value()
      rows[lane] = if amount > highest[lane] { row_number } else { rows[lane] }
      highest[lane] = max(highest[lane], amount)
    }

    for quarter in 0..4 {
      for lane in 0..16 {
        lowest[lane] = min(lowest[lane], hours[16 * quarter + lane].value())
      }
    }
  }

  var floor = u32.max_value(), unsorted = [BusyHour { hour: 0, amount: 0 }; busy_count]
  for lane in 0..16 {
    invariant every done in 0..lane { floor <= lowest[done] }

    floor = min(floor, lowest[lane])
  }

  for lane in 0..busy_count {
    hour = if highest[lane] > 0 { rows[lane] * busy_count + u32(lane) } else { 0 }
    unsorted[lane] = BusyHour { hour, amount: highest[lane] }
  }

  for lane, stored in amounts[whole_rows * busy_count..] {
    amount = stored.value()
    floor = min(floor, amount)
    if amount > unsorted[lane].amount {
      unsorted[lane] = BusyHour { hour: u32(whole_rows * busy_count + lane), amount }
    }
  }

  Outline { floor, busy: unsorted }
}

// Returns a bit for each lane that goes before this one.
inline fn lanes_before(amounts: [u32; busy_count], lane: masks.Lane64) -> u64 {
  claim every other in 0..busy_count { has_bit(result, other) == goes_before(amounts, other, lane) }

  amount = amounts[lane]
  higher = masks.bitmask_x64(other => amounts[other] > amount)
  equal = masks.bitmask_x64(other => amounts[other] == amount)
  higher | (equal & ((u64(1) << lane) - 1))
}

spec fn goes_before(amounts: [u32; busy_count], a: masks.Lane64, b: masks.Lane64) -> Bool {
  amounts[a] > amounts[b] or (amounts[a] == amounts[b] and a < b)
}

inline fn place_of(amounts: [u32; busy_count], lane: masks.Lane64) -> Int {
  lanes_before(amounts, lane).count_ones()
}

// Finds each hour's place by counting those that go before it, which takes no branches.
simd fn highest_first(hours: [BusyHour; busy_count]) -> [BusyHour; busy_count] {
  claim every busy in hours { result.has(busy) and busy.amount <= result[0].amount }
  claim every busy in result { hours.has(busy) }

  var amounts = [u32(0); busy_count], sorted = hours
  for lane in 0..busy_count { amounts[lane] = hours[lane].amount }
  prove every lane in 0..busy_count { amounts[lane] == hours[lane].amount }
  prove every a in 0..busy_count {
    every b in 0..busy_count {
      if goes_before(amounts, a, b) { place_of(amounts, a) < place_of(amounts, b) }
    }
  } by {
    places_are_in_order(amounts, a, b)
  }

  for lane, busy in hours {
    invariant every done in 0..lane { sorted.get(place_of(amounts, done)) == hours[done] }

    sorted[place_of(amounts, lane)] = busy
  }

  proof one_goes_first(amounts, 0)
  sorted
}

pub fn Outline.new(demand: Series) -> Outline {
  claim result.describes(demand) and result.peak() == peaks.own_peak(demand)

  Outline { floor, busy } = match demand {
    :narrow(amounts) => scan(amounts)
    :wide(amounts) => scan(amounts)
  }

  Outline { floor, busy: highest_first(busy) }
}

// Returns the first hour in which the demand is at its peak.
pub fn Outline.first_peak(self) -> BusyHour {
  claim @busy.has(result) and result.amount == @peak()
  claim every busy in @busy {
    if busy.amount == @peak() { result.hour <= busy.hour }
  }

  var first = @busy[0]
  for busy in @busy {
    if busy.amount == first.amount and busy.hour < first.hour { first = busy }
  }

  first
}

pub inline fn prefetch(busy: [BusyHour], other: Series) {
  match other {
    :narrow(amounts) => for one in busy { amounts.prefetch(one.hour) }
    :wide(amounts) => for one in busy { amounts.prefetch(one.hour) }
  }
}

// Returns the highest combined demand in some of one side's busy hours.
pub inline fn highest_with(busy: [BusyHour], other: Series) -> u32 {
  claim result == 0 or any one in busy {
    one.hour < other.hours() and result == one.amount + other.at(one.hour)
  }

  var highest: u32 = 0
  match other {
    :narrow(amounts) => for one in busy { highest = max(highest, one.amount + amounts[one.hour]) }
    :wide(amounts) => for one in busy { highest = max(highest, one.amount + amounts[one.hour]) }
  }

  highest
}
