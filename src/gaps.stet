// Stands in for missing readings, so that they never count as idle.
import bitset { BitSet }
import ./history { hours_per_day, hours_per_week }
import ./series { Series, Stored }
import ./units { Amount }

// One core or one GiB, for a service that has never read above zero.
const last_resort = 1000

// The highest amount in the first `known` hours that's a whole number of periods from `gap`.
spec fn highest_like(gap: Int, period: Int, amounts: Series, known: Int) -> Int {
  opaque

  require period > 0 and known <= amounts.hours()
  claim result >= 0 and every hour in 0..known {
    if hour % period == gap % period { amounts.at(hour) <= result }
  }

  claim result == 0
    or any hour in 0..known { hour % period == gap % period and amounts.at(hour) == result }

  if known <= 0 { return 0 }
  earlier = highest_like(gap, period, amounts, known - 1)
  if (known - 1) % period == gap % period {
    max(earlier, Int(amounts.at(known - 1)))
  } else {
    earlier
  }
}

// Both hours have a real reading, and no hour between them has.
pub spec fn are_neighbors(missing: BitSet, before: Int, after: Int) -> Bool {
  not missing.has(before)
    and not missing.has(after)
    and every between in before + 1..after { missing.has(between) }
}

// The nearest hour before this one that has a real reading, or -1.
spec fn read_before(missing: BitSet, hour: Int) -> Int {
  opaque

  require hour >= 0
  claim -1 <= result < hour and (result == -1 or not missing.has(result))
  claim every between in result + 1..hour { missing.has(between) }

  if hour > 0 and missing.has(hour - 1) { read_before(missing, hour - 1) } else { hour - 1 }
}

// The nearest hour after this one that has a real reading, or `known` if none before that has.
spec fn read_after(missing: BitSet, known: Int, hour: Int) -> Int {
  opaque

  require hour < known
  claim hour < result <= known and (result == known or not missing.has(result))
  claim every between in hour + 1..result { missing.has(between) }
  decreases known - hour

  next = hour + 1
  if next < known and missing.has(next) { read_after(missing, known, next) } else { next }
}

// The lower of the two real readings around a gap, or 0 if it has none on one side.
spec fn lower_neighbor(amounts: Series, missing: BitSet, known: Int, gap: Int) -> Int {
  require 0 <= gap < known <= amounts.hours()

  (before, after) = (read_before(missing, gap), read_after(missing, known, gap))
  if before < 0 or after == known { 0 } else { min(amounts.at(before), amounts.at(after)) }
}

// What an hour counts as, going by just the first `known` hours. This is the rule in NOTES.md.
pub spec fn counted(amounts: Series, missing: BitSet, known: Int, hour: Int) -> Int {
  opaque

  require 0 <= hour < known <= amounts.hours()
  claim if missing.has(hour) { result > 0 } else { result == amounts.at(hour) }
  claim if missing.has(hour) { result >= stand_in(amounts, known, hour % 168) }
  claim every before in 0..hour {
    every after in hour + 1..known {
      if are_neighbors(missing, before, after) {
        result >= min(amounts.at(before), amounts.at(after))
      }
    }
  }

  if not missing.has(hour) { return amounts.at(hour) }
  max(stand_in(amounts, known, hour % 168), lower_neighbor(amounts, missing, known, hour))
}

spec fn stand_in(amounts: Series, known: Int, gap: Int) -> Int {
  require known <= amounts.hours()
  claim result > 0

  if highest_like(gap, 168, amounts, known) > 0 { return highest_like(gap, 24, amounts, known) }
  if highest_like(0, 1, amounts, known) > 0 { highest_like(0, 1, amounts, known) } else { 1000 }
}

pub proof fn later_hours_have_no_say(
  a: Series,
  a_missing: BitSet,
  b: Series,
  b_missing: BitSet,
  known: Int,
  hour: Int,
) {
  require 0 <= hour < known <= min(a.hours(), b.hours())
  require every each in 0..known {
    a.at(each) == b.at(each) and a_missing.has(each) == b_missing.has(each)
  }

  claim counted(a, a_missing, known, hour) == counted(b, b_missing, known, hour)

  prove highest_like(hour % 168, 168, a, known) == highest_like(hour % 168, 168, b, known)
  prove highest_like(hour % 168, 24, a, known) == highest_like(hour % 168, 24, b, known)
  prove highest_like(0, 1, a, known) == highest_like(0, 1, b, known)
  prove read_before(a_missing, hour) == read_before(b_missing, hour)
  prove read_after(a_missing, known, hour) == read_after(b_missing, known, hour)
}

inline fn raise_to<T: Stored>(edit highest: [Amount], amounts: [T]) {
  require amounts.size <= highest.size
  claim every at in 0..highest.size { highest[at] >= (old highest)[at] }
  claim every at, amount in amounts { highest[at] >= amount.value() }
  claim every at, high in highest {
    high == (old highest)[at] or (at < amounts.size and high == amounts[at].value())
  }

  for at, amount in amounts { highest[at] = max(highest[at], amount.value()) }
}

// Returns the highest amount at each position in a cycle, such as each hour of the week.
simd fn highest_in_cycle<T: Stored, period>(amounts: [T]) -> [Amount; period] {
  claim every hour, amount in amounts { amount.value() <= result[hour % period] }
  claim every at, high in result {
    high == 0 or any hour, amount in amounts { hour % period == at and amount.value() == high }
  }

  var highest: [Amount; period] = [0; period], start = 0
  while start < amounts.size {
    invariant start >= 0 and start % period == 0

    raise_to(edit highest, amounts[start..min(start + period, amounts.size)])
    start += period
  }

  highest
}

fn highest_in_week(amounts: Series) -> [Amount; hours_per_week] {
  claim every hour in 0..amounts.hours() { amounts.at(hour) <= result[hour % hours_per_week] }
  claim every at, high in result {
    high == 0
      or any hour in 0..amounts.hours() { hour % hours_per_week == at and amounts.at(hour) == high }
  }

  match amounts {
    :narrow(narrow) => highest_in_cycle(narrow)
    :wide(wide) => highest_in_cycle(wide)
  }
}

// Returns the least that a gap counts as, for each hour of the week.
//
// It's the highest reading at its time of day. But if its hour of the week was never seen busy, it
// may hide a weekly job, so it counts as the highest reading of all.
fn stand_ins(amounts: Series) -> List<Amount> {
  claim result.size == hours_per_week and every amount in result { amount > 0 }
  claim every gap, amount in result { amount == stand_in(amounts, amounts.hours(), gap) }
  claim every gap in 0..hours_per_week {
    every hour in 0..amounts.hours() {
      if hour % 24 == gap % 24 { result[gap] >= amounts.at(hour) }
    }
  }

  weekly = highest_in_week(amounts)
  daily: [Amount; hours_per_day] = highest_in_cycle(weekly)

  // A week is a whole number of days, so an hour keeps its time of day.
  prove every hour in 0..amounts.hours() {
    weekly[hour % hours_per_week] <= daily[hour % hours_per_day]
  }

  highest = daily.max() else panic("a day has hours")
  prove every gap, high in weekly { high == highest_like(gap, 168, amounts, amounts.hours()) }

  worst_case: Amount = if highest > 0 { highest } else { last_resort }
  List.filled_by(hours_per_week, hour => if weekly[hour] > 0 {
    daily[hour % hours_per_day]
  } else {
    worst_case
  })
}

// Fills the missing hours from `gap` up to the next real reading, and returns where they end. The
// readings around them may show that the service was busier than its stand-ins.
fn fill_run(edit amounts: Series, missing: BitSet, gap: Size, by_hour: [Amount]) -> Size {
  require gap < amounts.hours() and by_hour.size == hours_per_week
  claim amounts.hours() == (old amounts).hours()
  claim result == read_after(missing, amounts.hours(), gap)
  claim every hour in 0..amounts.hours() {
    amounts.at(hour)
      == if gap <= hour < result {
        max(by_hour[hour % 168], lower_neighbor(old amounts, missing, amounts.hours(), gap))
      } else {
        (old amounts).at(hour)
      }
  }

  var before = gap - 1, after = gap + 1
  while before >= 0 and missing.has(before) { before -= 1 }
  while after < amounts.hours() and missing.has(after) { after += 1 }
  has_both = before >= 0 and after < amounts.hours()
  lower: Amount = if has_both { min(amounts.at(before), amounts.at(after)) } else { 0 }
  for hour in gap..after {
    amounts.set(hour, max(by_hour[hour % hours_per_week], lower))
  }

  after
}

// Fills the gaps from the hour `first` on, going by all the hours. Each gap has to hold 0 so far.
pub fn fill(edit amounts: Series, missing: BitSet, first: Size) {
  claim amounts.hours() == (old amounts).hours()
  claim every hour in 0..amounts.hours() {
    if hour >= first and missing.has(hour) {
      amounts.at(hour) > 0
    } else {
      amounts.at(hour) == (old amounts).at(hour)
    }
  }

  claim every gap in first..amounts.hours() {
    every hour in 0..amounts.hours() {
      if missing.has(gap) and hour % 24 == gap % 24 { amounts.at(gap) >= (old amounts).at(hour) }
    }
  }

  claim every hour in first..amounts.hours() {
    amounts.at(hour) == counted(old amounts, missing, amounts.hours(), hour)
  }

  var gap = missing.first_from(first) else return
  by_hour = stand_ins(amounts)
  while gap < amounts.hours() {
    invariant (gap >= first and missing.has(gap)) or gap == amounts.hours()
    invariant every hour in 0..amounts.hours() {
      amounts.at(hour)
        == if first <= hour < gap and missing.has(hour) {
          counted(old amounts, missing, amounts.hours(), hour)
        } else {
          (old amounts).at(hour)
        }
    }

    end = fill_run(edit amounts, missing, gap, by_hour)
    gap = missing.first_from(end) else amounts.hours()
  }
}
