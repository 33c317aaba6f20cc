// An amount for each hour, in as little memory as its largest allows.
import ./units { Amount }

pub const narrow_limit = 65_535

// Most services stay under 65 cores and 65 GiB, and so need only two bytes an hour.
pub type Series = narrow(List<u16>) | wide(List<Amount>)

// Either width of amount, so that one loop serves both.
pub trait Stored { value(self) -> u32 }

pub u16 is Stored {
  fn value(self) -> u32 { self }
}

pub u32 is Stored {
  fn value(self) -> u32 { self }
}

pub fn Series.zeros(hours: Size) -> Series { :narrow(List.filled(hours, 0)) }

pub fn Series.of(amounts: [Amount]) -> Series {
  var series = Series.zeros(amounts.size)
  for hour, amount in amounts { series.set(hour, amount) }
  series
}

pub fn Series.hours(self) -> Size {
  match self {
    :narrow(amounts) => amounts.size
    :wide(amounts) => amounts.size
  }
}

pub fn Series.at(self, hour: Int) -> Amount {
  match self {
    :narrow(amounts) => amounts[hour]
    :wide(amounts) => amounts[hour]
  }
}

pub fn Series.list(self) -> List<Amount> { List.filled_by(@hours(), hour => @at(hour)) }

pub fn Series.widen(edit self) {
  if self is :narrow(amounts) { self = :wide(amounts.map(amount => Amount(amount))) }
}

pub fn Series.set(edit self, hour: Int, amount: Amount) {
  claim @hours() == (old self).hours()
  claim every other in 0..@hours() {
    @at(other) == if other == hour { amount } else { (old self).at(other) }
  }

  if amount > narrow_limit { @widen() }
  match edit self {
    :narrow(amounts) => amounts[hour] = u16(amount)
    :wide(amounts) => amounts[hour] = amount
  }
}

// Removes and returns the hours from `hour` on.
pub fn Series.split_off(edit self, hour: Int) -> Series {
  claim @hours() == hour and result.hours() == (old self).hours() - hour
  claim every kept in 0..hour { @at(kept) == (old self).at(kept) }
  claim every later in 0..result.hours() { result.at(later) == (old self).at(hour + later) }

  match edit self {
    :narrow(amounts) => :narrow(amounts.split_off(hour))
    :wide(amounts) => :wide(amounts.split_off(hour))
  }
}
