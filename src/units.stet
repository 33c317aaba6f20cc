// Amounts of processor and memory. They're whole numbers, so that sums are exact in any order.

pub const max_amount = 1_000_000_000

// Thousandths of a core or of a GiB. The sum of two fits in a 32-bit vector lane.
pub type Amount = u32 where it <= max_amount

pub table Resource | unit: Str {
  cpu              | "cores"
  memory           | "GiB"
}

pub data PerResource<T> { cpu: T, memory: T }

pub fn PerResource.get(self, resource: Resource) -> edit T {
  match resource {
    :cpu => @cpu
    :memory => @memory
  }
}

// Demand is rounded up and capacity down, so that rounding never makes room.
pub type Rounding = up | down

// Reads a plain decimal number of cores or GiB, with any number of places.
pub fn parse_amount(text: [u8], rounding: Rounding) -> Amount? {
  (whole, after_point) = text.cut('.')
  var thousandths = Int(try u32.of(try whole.parse_digits(10))) * 1000
  if after_point is some(fraction) {
    if fraction.is_empty() { return none }
    var has_remainder = false
    for place, byte in fraction {
      digit = Int(try byte.to_digit(10))
      if place < 3 {
        thousandths += digit * [100, 10, 1][place]
      } else if digit > 0 {
        has_remainder = true
      }
    }

    if has_remainder and rounding is :up { thousandths += 1 }
  }

  Amount.of(thousandths)
}

pub fn amount_text(thousandths: Int) -> Text {
  "{thousandths / 1000}.{(thousandths % 1000).zero_pad(3)}"
}
