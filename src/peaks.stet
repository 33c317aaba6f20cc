// The vector code that finds how high two hourly demands rise together.
import ./units { Amount }

pub spec fn is_combined_peak(a: [Amount], b: [Amount], peak: Int) -> Bool {
  a.size == b.size
    and (every hour in 0..a.size { a[hour] + b[hour] <= peak })
    and (peak == 0 or any hour in 0..a.size { a[hour] + b[hour] == peak })
}

pub simd fn combined_peak(a: [Amount], b: [Amount]) -> u32 {
  require a.size == b.size
  claim is_combined_peak(a, b, result)

  var peak: u32 = 0
  for hour in 0..a.size { peak = max(peak, a[hour] + b[hour]) }
  peak
}
