// Stands in for missing readings, so that they never count as idle.
import ./history { hours_per_day, hours_per_week }
import ./units { Amount }

// One core or one GiB, for a service that has never read above zero.
const last_resort = 1000

// Returns the highest reading at each position in a cycle, such as each hour of the day.
fn highest_in_cycle(readings: [Amount?], period: Size) -> List<Amount> {
  require period > 0
  claim result.size == period
  claim every hour, reading in readings {
    if reading is some(amount) { amount <= result[hour % period] }
  }

  var highest: List<Amount> = List.filled(period, 0)
  for hour, reading in readings {
    if reading is some(amount) { highest[hour % period] = max(highest[hour % period], amount) }
  }

  highest
}

// A gap counts as the highest reading at its time of day. But if its hour of the week was never
// seen busy, it may hide a weekly job, so it counts as the highest reading of all.
pub fn fill(readings: [Amount?]) -> List<Amount> {
  claim result.size == readings.size
  claim every hour, reading in readings {
    if reading is some(amount) { result[hour] == amount } else { result[hour] > 0 }
  }

  claim every gap in 0..readings.size {
    every hour, reading in readings {
      if readings[gap] is none and hour % 24 == gap % 24 and reading is some(amount) {
        result[gap] >= amount
      }
    }
  }

  daily = highest_in_cycle(readings, hours_per_day)
  weekly = highest_in_cycle(readings, hours_per_week)
  highest = daily.max() else panic("a day has hours")
  worst_case: Amount = if highest > 0 { highest } else { last_resort }
  List.filled_by(readings.size, hour => {
    if readings[hour] is some(amount) { return amount }
    usual = daily[hour % hours_per_day]
    if min(usual, weekly[hour % hours_per_week]) > 0 { usual } else { worst_case }
  })
}
