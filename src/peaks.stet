// The vector code that finds how high two hourly demands rise together.
import ./units { Amount }

pub spec fn is_combined_peak(a: [Amount], b: [Amount], peak: Int) -> Bool {
  a.size == b.size
    and (every hour in 0..a.size { a[hour] + b[hour] <= peak })
    and (peak == 0 or any hour in 0..a.size { a[hour] + b[hour] == peak })
}

simd fn combined_peak(a: [Amount], b: [Amount]) -> u32 {
  require a.size == b.size
  claim is_combined_peak(a, b, result)

  var peak: u32 = 0
  for hour in 0..a.size { peak = max(peak, a[hour] + b[hour]) }
  peak
}

const block_hours = 64

// A demand, with a ceiling for each block of hours that lets most blocks go unread.
pub type Curve { pub readonly hours: List<Amount>, ceilings: List<Amount> }
  claim @ceilings.size == @hours.size.ceil_div(block_hours)
  claim every hour, amount in @hours { amount <= @ceilings[hour / block_hours] }

inline fn block_of(hours: [Amount], block: Int) -> [Amount] {
  hours[block * block_hours..min((block + 1) * block_hours, hours.size)]
}

pub fn Curve.new(take hours: List<Amount>) -> Curve {
  claim result.hours == old hours

  ceilings = List.filled_by(hours.size.ceil_div(block_hours), block => {
    block_of(hours, block).max() else panic("no block is empty")
  })

  Curve { hours, ceilings }
}

pub fn Curve.plus(self, other: Curve) -> Curve {
  require @hours.size == other.hours.size

  Curve(List.filled_by(@hours.size, hour => @hours[hour] + other.hours[hour]))
}

// Reads the likeliest block first, and then only those whose ceilings could beat the peak so far.
pub simd fn Curve.peak_with(self, other: Curve) -> u32 {
  require @hours.size == other.hours.size
  claim is_combined_peak(@hours, other.hours, result)

  highest_ceiling = combined_peak(@ceilings, other.ceilings)
  var peak: u32 = 0
  for block in 0..@ceilings.size {
    if @ceilings[block] + other.ceilings[block] == highest_ceiling {
      peak = @block_peak_with(other, block)
      break
    }
  }

  for block in 0..@ceilings.size {
    if @ceilings[block] + other.ceilings[block] > peak {
      peak = max(peak, @block_peak_with(other, block))
    }
  }

  peak
}

inline fn Curve.block_peak_with(self, other: Curve, block: Int) -> u32 {
  combined_peak(block_of(@hours, block), block_of(other.hours, block))
}
