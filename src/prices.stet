// The price list, and the choice of a server size for a peak.
import csv
import ./input { BadInput }
import ./naming { SeenNames }
import ./units { Amount, PerResource }

pub type Money = Decimal(2)

// The limit keeps a whole bill far from overflowing.
pub type Price = Money where 0 <= it <= 10_000_000_000

// The percentage of a server's capacity that has to stay free.
pub type Headroom = Int where 0 <= it <= 99

pub type Capacity = Amount where it > 0
pub data ServerSize { name: Text, capacity: PerResource<Capacity>, price: Price }

pub spec fn leaves_free(demand: Int, capacity: Int, percent: Int) -> Bool {
  (capacity - demand) * 100 >= capacity * percent
}

// Returns the highest demand that keeps the headroom.
pub fn usable(capacity: Amount, headroom: Headroom) -> Int {
  claim every demand: Int {
    (demand <= result) == leaves_free(demand, capacity, headroom)
  }

  Int(capacity) * (100 - headroom) / 100
}

pub fn ServerSize.holds(self, peak: PerResource<u32>, headroom: Headroom) -> Bool {
  claim result
    == (leaves_free(peak.cpu, @capacity.cpu, headroom)
      and leaves_free(peak.memory, @capacity.memory, headroom))

  peak.cpu <= usable(@capacity.cpu, headroom) and peak.memory <= usable(@capacity.memory, headroom)
}

pub spec fn is_cheapest(
  chosen: ServerSize,
  sizes: [ServerSize],
  peak: PerResource<u32>,
  headroom: Headroom,
) -> Bool {
  chosen.holds(peak, headroom) and every size in sizes {
    if size.holds(peak, headroom) { chosen.price <= size.price }
  }
}

// In hundredths, twice the highest price. It stands for a peak that no size holds, so that a pair
// with such a peak saves nothing.
pub const prohibitive = 2_000_000_000_000

pub spec fn ServerSize.takes(self, cpu: Int, memory: Int, headroom: Headroom) -> Bool {
  cpu <= usable(@capacity.cpu, headroom) and memory <= usable(@capacity.memory, headroom)
}

// The lowest price of a size that holds a peak, in hundredths.
pub spec fn lowest_cost(sizes: [ServerSize], headroom: Headroom, cpu: Int, memory: Int) -> Int {
  opaque

  claim 0 <= result <= prohibitive
  claim every size in sizes {
    if size.takes(cpu, memory, headroom) { result <= size.price.units }
  }

  claim result == prohibitive or any size in sizes {
    size.takes(cpu, memory, headroom) and result == size.price.units
  }

  last = sizes.last() else return prohibitive
  others = lowest_cost(sizes[..sizes.size - 1], headroom, cpu, memory)
  if last.takes(cpu, memory, headroom) { min(others, last.price.units) } else { others }
}

// Returns the position of the cheapest size that holds the peak. The first listed wins a tie.
pub fn find_cheapest(sizes: [ServerSize], peak: PerResource<u32>, headroom: Headroom) -> Size? {
  claim (result is none) == every size in sizes { not size.holds(peak, headroom) }
  claim if result is some(chosen) {
    chosen < sizes.size and is_cheapest(sizes[chosen], sizes, peak, headroom)
  }

  claim lowest_cost(sizes, headroom, peak.cpu, peak.memory)
    == if result is some(chosen) { sizes[chosen].price.units } else { prohibitive }

  var cheapest: Size? = none
  for at, size in sizes {
    if not size.holds(peak, headroom) { continue }
    if cheapest is some(best) and sizes[best].price <= size.price { continue }
    cheapest = at
  }

  cheapest
}

fn read_capacity(cell: Str, resource: units.Resource, line: Int) -> Capacity {
  Capacity.of(input.read_amount(cell, resource, :down, line))
    else fail BadInput { line, message: "a server's {resource.name} must be above 0" }
}

// `Money.read` would take 1.040 for 1.04, but its point may be for thousands.
fn parse_price(cell: Str) -> Price? {
  written = cell.trim().lower_ascii()
  price = try Money.read(written)
  (digits, exponent) = written.cut('e')
  places = (digits.cut('.').1 else "").size - try (exponent else "0").to_int()
  if places > Money.places { none } else { Price.of(price) }
}

pub fn parse(text: Str) -> List<ServerSize> {
  var reader = csv.reader(text, ','), sizes = List<ServerSize>(), seen = SeenNames()
  header = input.read_header(edit reader, ["size", "cpu", "memory", "price"])
  [name_at, cpu_at, memory_at, price_at] = header.columns
  while header.next_row(edit reader) {
    line = reader.line
    name = naming.read(reader.row[name_at], "size", line)
    if seen.add(name) is not none { fail BadInput { line, message: "{name} is listed twice" } }
    capacity = PerResource {
      cpu: read_capacity(reader.row[cpu_at], :cpu, line),
      memory: read_capacity(reader.row[memory_at], :memory, line),
    }

    price = parse_price(reader.row[price_at]) else fail BadInput {
      line,
      message: "price must be from 0 to 10000000000, with at most two decimal places",
    }

    sizes.push(ServerSize { name, capacity, price })
  }

  if sizes.is_empty() { fail BadInput { message: "there are no server sizes" } }
  sizes
}
