// The price list, laid out so that vector code can price a peak. The search only uses it to rule
// pairs out, and a server's size is always chosen by prices.find_cheapest.
import masks
import ./estates { Estate }
import ./prices
import ./units { PerResource }

// A price in hundredths. A peak that no size holds costs so much that it saves nothing.
pub type Cost = Int where 0 <= it <= prices.prohibitive

const lanes = 32

// What each size can take, cheapest first. The lists are padded with a size that takes anything.
pub type Tariff {
  pub readonly estate: ProofOnly<Estate>,
  cpu: List<u32>,
  memory: List<u32>,
  costs: List<Cost>,
  count: Size,
}
  claim @cpu.size == @costs.size and @memory.size == @costs.size and @count < @costs.size
  claim every later in 0..@count {
    every at in 0..later { @costs[at] <= @costs[later] }
  }
  claim every size in @estate.sizes {
    any at in 0..@count {
      @cpu[at] == prices.usable(size.capacity.cpu, @estate.headroom)
        and @memory[at] == prices.usable(size.capacity.memory, @estate.headroom)
        and @costs[at] == size.price.units
    }
  }

pub fn Tariff.new(estate: Estate) -> Tariff {
  claim result.estate == estate

  sizes = estate.sizes.sorted_by(size => size.price)
  var cpu = sizes.map(size => u32(prices.usable(size.capacity.cpu, estate.headroom)))
  var memory = sizes.map(size => u32(prices.usable(size.capacity.memory, estate.headroom)))
  var costs = sizes.map(size => Cost(size.price.units))
  padded = (sizes.size + 1).round_up(lanes)
  costs.grow_to(padded, 2 * (costs.last() else 0))
  cpu.grow_to(padded, u32.max_value())
  memory.grow_to(padded, u32.max_value())
  Tariff { estate: proof_only(estate), cpu, memory, costs, count: sizes.size }
}

pub inline fn Tariff.cost(self, peak: PerResource<u32>) -> Cost {
  claim result <= @estate.cost(peak.cpu, peak.memory)

  for block in 0..@cpu.size / lanes {
    invariant every at in 0..lanes * block { peak.cpu > @cpu[at] or peak.memory > @memory[at] }

    (cpu, memory) = (@cpu.chunk(block, lanes), @memory.chunk(block, lanes))
    holds = masks.bitmask_x32(at => (peak.cpu <= cpu[at]) & (peak.memory <= memory[at]))
    if holds != 0 { return @costs[lanes * block + holds.trailing_zeros()] }
  }

  panic("the padding takes anything")
}

spec fn is_lowest(cost: Int, sizes: [(u32, u32, Cost)], cpu: Int, memory: Int) -> Bool {
  every size in sizes {
    if cpu <= size.0 and memory <= size.1 { cost <= size.2 }
  }
}

// Returns the cost of each of many peaks, which are all at least `least`.
pub inline fn Tariff.costs_of(
  self,
  take cpu: List<u32>,
  take memory: List<u32>,
  least: PerResource<u32>,
) -> List<Cost> {
  require cpu.size == memory.size
  claim result.size == old cpu.size
  claim every at, cost in result {
    if (old cpu)[at] >= least.cpu and (old memory)[at] >= least.memory {
      cost <= @estate.cost((old cpu)[at], (old memory)[at])
    }
  }

  var sizes = List<(u32, u32, Cost)>()
  for at in reverse 0..@count {
    invariant every done in at..@count {
      if least.cpu <= @cpu[done] and least.memory <= @memory[done] {
        sizes.has((@cpu[done], @memory[done], @costs[done]))
      }
    }

    invariant every later, size in sizes {
      every earlier in 0..later { size.2 <= sizes[earlier].2 }
    }

    if least.cpu <= @cpu[at] and least.memory <= @memory[at] {
      sizes.push((@cpu[at], @memory[at], @costs[at]))
    }
  }

  count = cpu.size
  cpu.grow_to(count.round_up(lanes), 0)
  memory.grow_to(cpu.size, 0)
  var costs = List<Cost>()
  costs.reserve(cpu.size)
  for block in 0..cpu.size / lanes {
    invariant costs.size == lanes * block
    invariant every at, cost in costs { is_lowest(cost, sizes, cpu[at], memory[at]) }

    (cpus, memories) = (cpu.chunk(block, lanes), memory.chunk(block, lanes))
    var cheapest = [@costs[@count]; lanes]
    for done, (most_cpu, most_memory, cost) in sizes {
      invariant every lane in 0..lanes {
        is_lowest(cheapest[lane], sizes[..done], cpus[lane], memories[lane])
      }

      for lane in 0..lanes {
        holds = (cpus[lane] <= most_cpu) & (memories[lane] <= most_memory)
        cheapest[lane] = if holds { cost } else { cheapest[lane] }
      }
    }

    costs.extend(cheapest)
  }

  costs.truncate(count)
  costs
}
