// Stands in for missing readings, so that they never count as idle.
import bitset { BitSet }
import ./history { hours_per_day, hours_per_week }
import ./series { Series, Stored }
import ./units { Amount }

// One core or one GiB, for a service that has never read above zero.
const last_resort = 1000

// Returns the highest amount at each position in a cycle, such as each hour of the week.
simd fn highest_in_cycle<T: Stored>(amounts: [T], period: Size) -> List<Amount> {
  require period > 0
  tested claim result.size == period
  tested claim every hour, amount in amounts { amount.value() <= result[hour % period] }

  var highest: List<Amount> = List.filled(period, 0)
  for cycle in amounts.chunks(period) {
    for at, amount in cycle { highest[at] = max(highest[at], amount.value()) }
  }

  highest
}

// Fills the gaps from the hour `first` on, going by all the hours. Each gap has to hold 0 so far.
//
// A gap counts as the highest reading at its time of day. But if its hour of the week was never
// seen busy, it may hide a weekly job, so it counts as the highest reading of all.
pub fn fill(edit amounts: Series, missing: BitSet, first: Size) {
  tested claim amounts.hours() == (old amounts).hours()
  tested claim every hour in 0..amounts.hours() {
    if hour >= first and missing.has(hour) {
      amounts.at(hour) > 0
    } else {
      amounts.at(hour) == (old amounts).at(hour)
    }
  }

  tested claim every gap in first..amounts.hours() {
    every hour in 0..amounts.hours() {
      if missing.has(gap) and hour % 24 == gap % 24 { amounts.at(gap) >= (old amounts).at(hour) }
    }
  }

  if missing.first_from(first) is none { return }
  weekly = match amounts {
    :narrow(narrow) => highest_in_cycle(narrow, hours_per_week)
    :wide(wide) => highest_in_cycle(wide, hours_per_week)
  }

  daily = highest_in_cycle(weekly, hours_per_day)
  highest = daily.max() else panic("a day has hours")
  worst_case: Amount = if highest > 0 { highest } else { last_resort }
  for gap in missing.iter_from(first) {
    if gap >= amounts.hours() { break }
    was_seen_busy = weekly[gap % hours_per_week] > 0
    amounts.set(gap, if was_seen_busy { daily[gap % hours_per_day] } else { worst_case })
  }
}
