// The vector code that finds how high two hourly demands rise together.
import ./series { Series, Stored }
import ./units { Amount }

pub spec fn is_combined_peak(a: Series, b: Series, peak: Int) -> Bool {
  (every hour in 0..a.hours() { a.at(hour) + b.at(hour) <= peak })
    and (peak == 0 or any hour in 0..a.hours() { a.at(hour) + b.at(hour) == peak })
}

spec fn highest(amounts: [Int]) -> Int {
  claim result >= 0 and every amount in amounts { amount <= result }
  claim result == 0 or any amount in amounts { amount == result }

  last = amounts.last() else return 0
  max(highest(amounts[..amounts.size - 1]), last)
}

// The plain versions, which look at every hour.
pub spec fn own_peak(demand: Series) -> Int {
  opaque

  claim 0 <= result <= units.max_amount
  claim every hour in 0..demand.hours() { demand.at(hour) <= result }
  claim result == 0 or any hour in 0..demand.hours() { demand.at(hour) == result }

  highest(range_list(0, demand.hours()).map(hour => Int(demand.at(hour))))
}

pub spec fn joint_peak(a: Series, b: Series) -> Int {
  opaque

  require a.hours() == b.hours()
  claim result >= 0 and is_combined_peak(a, b, result)

  highest(range_list(0, a.hours()).map(hour => Int(a.at(hour)) + b.at(hour)))
}

simd fn highest_sum<A: Stored, B: Stored>(a: [A], b: [B]) -> u32 {
  require a.size == b.size

  var peak: u32 = 0
  for hour in 0..a.size { peak = max(peak, a[hour].value() + b[hour].value()) }
  peak
}

pub fn combined_peak(a: Series, b: Series) -> u32 {
  require a.hours() == b.hours()
  claim is_combined_peak(a, b, result) and result == joint_peak(a, b)

  match (a, b) {
    (:narrow(first), :narrow(second)) => highest_sum(first, second)
    (:narrow(narrow), :wide(wide)) | (:wide(wide), :narrow(narrow)) => highest_sum(narrow, wide)
    (:wide(first), :wide(second)) => highest_sum(first, second)
  }
}

simd fn add_narrow(edit total: [u16], more: [u16]) {
  require total.size == more.size
  claim every hour, amount in more { total[hour] == (old total)[hour] + amount }

  for hour in 0..total.size { total[hour] += more[hour] }
}

simd fn add_wide<T: Stored>(edit total: [Amount], more: [T]) {
  require total.size == more.size
  claim every hour, amount in more { total[hour] == (old total)[hour] + amount.value() }

  for hour in 0..total.size { total[hour] += more[hour].value() }
}

// Adds up two demands whose combined peak is known, in the memory of one that's wide enough.
pub fn sum(take total: Series, take more: Series, peak: Amount) -> Series {
  require total.hours() == more.hours()
  claim result.hours() == (old total).hours()
  claim every hour in 0..result.hours() {
    result.at(hour) == (old total).at(hour) + (old more).at(hour)
  }

  if more is :wide(_) { swap(edit total, edit more) }
  if peak > series.narrow_limit { total.widen() }
  match edit total {
    :narrow(amounts) => {
      :narrow(others) = more else panic("a wide one goes first")
      add_narrow(edit amounts, others)
    }
    :wide(amounts) => match more {
      :narrow(others) => add_wide(edit amounts, others)
      :wide(others) => add_wide(edit amounts, others)
    }
  }

  total
}
