// The price list, laid out so that vector code can price a peak. The search only uses it to rule
// pairs out, and a server's size is always chosen by prices.find_cheapest.
import masks
import ./hosting { Estate }
import ./prices
import ./units { PerResource }

// A price in hundredths, or twice the highest for a peak that no size holds, so that it saves
// nothing.
pub type Cost = Int where 0 <= it <= 2_000_000_000_000

const lanes = 32

// What each size can take, cheapest first. The lists are padded with a size that takes anything.
pub type Tariff { cpu: List<u32> = [], memory: List<u32> = [], costs: List<Cost> = [], count: Size }

pub fn Tariff.new(estate: Estate) -> Tariff {
  var tariff = Tariff { count: estate.sizes.size }
  for size in estate.sizes.sorted_by(size => size.price) {
    tariff.cpu.push(u32(prices.usable(size.capacity.cpu, estate.headroom)))
    tariff.memory.push(u32(prices.usable(size.capacity.memory, estate.headroom)))
    tariff.costs.push(size.price.units)
  }

  padded = (tariff.count + 1).round_up(lanes)
  tariff.costs.grow_to(padded, 2 * (tariff.costs.last() else 0))
  tariff.cpu.grow_to(padded, u32.max_value())
  tariff.memory.grow_to(padded, u32.max_value())
  tariff
}

pub inline fn Tariff.cost(self, peak: PerResource<u32>) -> Cost {
  for block in 0..@cpu.size / lanes {
    (cpu, memory) = (@cpu.chunk(block, lanes), @memory.chunk(block, lanes))
    holds = masks.bitmask_x32(at => (peak.cpu <= cpu[at]) & (peak.memory <= memory[at]))
    if holds != 0 { return @costs[lanes * block + holds.trailing_zeros()] }
  }

  panic("the padding takes anything")
}

// Returns the cost of each of many peaks, which are all at least `least`.
pub inline fn Tariff.costs_of(
  self,
  take cpu: List<u32>,
  take memory: List<u32>,
  least: PerResource<u32>,
) -> List<Cost> {
  var sizes = List<(u32, u32, Cost)>()
  for at in reverse 0..@count {
    if least.cpu <= @cpu[at] and least.memory <= @memory[at] {
      sizes.push((@cpu[at], @memory[at], @costs[at]))
    }
  }

  count = cpu.size
  cpu.grow_to(count.round_up(lanes), 0)
  memory.grow_to(cpu.size, 0)
  var costs = List<Cost>()
  costs.reserve(cpu.size)
  for block in 0..cpu.size / lanes {
    (cpus, memories) = (cpu.chunk(block, lanes), memory.chunk(block, lanes))
    var cheapest = [@costs[@count]; lanes]
    for (most_cpu, most_memory, cost) in sizes {
      for lane in 0..lanes {
        holds = (cpus[lane] <= most_cpu) & (memories[lane] <= most_memory)
        cheapest[lane] = if holds { cost } else { cheapest[lane] }
      }
    }

    costs.extend(cheapest)
  }

  costs.truncate(count)
  costs
}
