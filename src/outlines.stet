// A demand's busiest hours. Looking at just those shows that most pairs aren't worth merging yet.
import masks
import ./series { Series, Stored }
import ./units { Amount }

pub const busy_count = 64

pub data BusyHour { hour: u32, amount: Amount }

// `busy` has the highest of every 64th hour, for each place to start, with the highest first.
pub data Outline { floor: Amount, busy: [BusyHour; busy_count] }

pub fn Outline.peak(self) -> Amount { @busy[0].amount }

simd fn outline_of<T: Stored>(amounts: [T]) -> Outline {
  var highest = [u32(0); busy_count], rows = [u32(0); busy_count]
  var lowest = [u32.max_value(); 16]
  whole_rows = amounts.size / busy_count
  for row in 0..whole_rows {
    hours = amounts.chunk(row, busy_count)
    row_number = u32(row)
    for lane in 0..busy_count {
      amount = hours[lane].value()
      rows[lane] = if amount > highest[lane] { row_number } else { rows[lane] }
      highest[lane] = max(highest[lane], amount)
    }

    for quarter in 0..4 {
      for lane in 0..16 {
        lowest[lane] = min(lowest[lane], hours[16 * quarter + lane].value())
      }
    }
  }

  var floor = u32.max_value(), unsorted = [BusyHour { hour: 0, amount: 0 }; busy_count]
  for lane in 0..16 { floor = min(floor, lowest[lane]) }
  for lane in 0..busy_count {
    hour = if highest[lane] > 0 { rows[lane] * busy_count + u32(lane) } else { 0 }
    unsorted[lane] = BusyHour { hour, amount: highest[lane] }
  }

  for lane, stored in amounts[whole_rows * busy_count..] {
    amount = stored.value()
    floor = min(floor, amount)
    if amount > unsorted[lane].amount {
      unsorted[lane] = BusyHour { hour: u32(whole_rows * busy_count + lane), amount }
    }
  }

  Outline { floor, busy: highest_first(unsorted) }
}

// Finds each hour's place by counting those that go before it, which takes no branches.
inline fn highest_first(hours: [BusyHour; busy_count]) -> [BusyHour; busy_count] {
  var amounts = [u32(0); busy_count], sorted = hours
  for lane in 0..busy_count { amounts[lane] = hours[lane].amount }
  for lane, busy in hours {
    higher = masks.bitmask_x64(other => amounts[other] > busy.amount)
    equal = masks.bitmask_x64(other => amounts[other] == busy.amount)
    sorted[(higher | (equal & ((u64(1) << lane) - 1))).count_ones()] = busy
  }

  sorted
}

pub fn Outline.new(demand: Series) -> Outline {
  match demand {
    :narrow(amounts) => outline_of(amounts)
    :wide(amounts) => outline_of(amounts)
  }
}

// Returns the first hour in which the demand is at its peak.
pub fn Outline.first_peak(self) -> BusyHour {
  var first = @busy[0]
  for busy in @busy {
    if busy.amount == first.amount and busy.hour < first.hour { first = busy }
  }

  first
}

pub inline fn prefetch(busy: [BusyHour], other: Series) {
  match other {
    :narrow(amounts) => for one in busy { amounts.prefetch(one.hour) }
    :wide(amounts) => for one in busy { amounts.prefetch(one.hour) }
  }
}

// Returns the highest combined demand in some of one side's busy hours.
pub inline fn highest_with(busy: [BusyHour], other: Series) -> u32 {
  var highest: u32 = 0
  match other {
    :narrow(amounts) => for one in busy { highest = max(highest, one.amount + amounts[one.hour]) }
    :wide(amounts) => for one in busy { highest = max(highest, one.amount + amounts[one.hour]) }
  }

  highest
}
