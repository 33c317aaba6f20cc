// Compares a group with the others, looking at no more hours than it takes to rule a pair out.
//
// A combined peak is at least the sum in any one hour, and a higher peak never costs less. So a few
// hours give a limit on what a pair could save, and more hours can only lower it.
import masks
import cpu/simd
import cpu/simd512
import ./groups { Group, GroupId, Groups, Offer }
import ./hosting { Estate }
import ./outlines
import ./prices
import ./series { Series, Stored }
import ./units { PerResource, Resource }

// An offer's saving and spared processor as one number. A higher rank is always a better offer,
// but offers of equal rank may differ. The lowest bits are left free for a lead's stage.
pub type Rank = Int

const stage_bits = 3
const saving_shift = 23
const most_spared = (1 << (saving_shift - stage_bits)) - 1
pub const lowest_saving_rank = 1 << saving_shift

pub inline fn rank_of(saving: Int, spared_cpu: u32) -> Rank {
  (saving <<% saving_shift) | (Int(min(spared_cpu, most_spared)) << stage_bits)
}

pub fn without_stage(rank: Rank) -> Rank { rank >> stage_bits << stage_bits }

const lanes = 16

// What each size can take, cheapest first. The last place stands for a peak that no size holds.
pub type Tariff { cpu: List<u32>, memory: List<u32>, prices: List<Int>, count: Size }

pub fn Tariff.new(estate: Estate) -> Tariff {
  var tariff = Tariff { cpu: [], memory: [], prices: [], count: estate.sizes.size }
  for size in estate.sizes.sorted_by(size => size.price) {
    tariff.cpu.push(u32(prices.usable(size.capacity.cpu, estate.headroom)))
    tariff.memory.push(u32(prices.usable(size.capacity.memory, estate.headroom)))
    tariff.prices.push(size.price.units)
  }

  padded = (tariff.count + 1).round_up(32)
  tariff.prices.grow_to(padded, 2 * (tariff.prices.last() else 0))
  tariff.cpu.grow_to(padded, u32.max_value())
  tariff.memory.grow_to(padded, u32.max_value())
  tariff
}

inline fn Tariff.cheapest(self, peak: PerResource<u32>) -> Int {
  var block = 0
  loop {
    (cpu, memory) = (@cpu.chunk(block, 32), @memory.chunk(block, 32))
    holds = masks.bitmask_x32(at => (peak.cpu <= cpu[at]) & (peak.memory <= memory[at]))
    if holds != 0 { return 32 * block + holds.trailing_zeros() }
    block += 1
  }
}

// One resource of sixteen groups, side by side.
data Columns { peak: [u32; lanes], floor: [u32; lanes], peak_hour: [u32; lanes] }
data Block { ids: [GroupId; lanes], prices: [Int; lanes], columns: PerResource<Columns> }

// The groups that are being compared, laid out for vector code.
pub type Roster { blocks: List<Block> = [], pub readonly size: Size = 0 }

pub fn Roster.new() -> Roster { Roster {} }

pub fn Roster.id(self, at: Int) -> GroupId { @blocks[at / lanes].ids[at % lanes] }

fn Roster.put(edit self, at: Int, id: GroupId, group: Group) {
  edit block = @blocks[at / lanes]
  lane = at % lanes
  block.ids[lane] = id
  block.prices[lane] = group.price
  for resource in Resource.all {
    outline = group.outline.get(resource)
    edit columns = block.columns.get(resource)
    columns.peak[lane] = outline.peak
    columns.floor[lane] = outline.floor
    columns.peak_hour[lane] = outline.busy[0].hour
  }
}

pub fn Roster.push(edit self, id: GroupId, groups: Groups) {
  if @size == @blocks.size * lanes {
    empty = Columns { peak: [0; lanes], floor: [0; lanes], peak_hour: [0; lanes] }
    columns = PerResource { cpu: empty, memory: empty }
    @blocks.push(Block { ids: [0; lanes], prices: [0; lanes], columns })
  }

  @put(@size, id, groups.get(id))
  @size += 1
}

// Moves the last group into the gap.
pub fn Roster.swap_remove(edit self, at: Int, groups: Groups) {
  @size -= 1
  if at < @size {
    last = @id(@size)
    @put(at, last, groups.get(last))
  }
}

// The pairs that one group might save by, each with the best rank that it could have. A rank's
// lowest bits say how many stages it has been through, and it's 0 once the pair is dealt with.
pub type Leads { owner: GroupId, partners: List<GroupId>, ranks: List<Rank> }

pub fn Leads.none() -> Leads { Leads { owner: 0, partners: [], ranks: [] } }

pub simd fn Leads.best(self) -> Rank {
  var best = 0
  for rank in @ranks { best = max(best, rank) }
  without_stage(best)
}

inline fn least_peaks(own: outlines.Outline, demand: Series, others: Columns) -> [u32; lanes] {
  var least = [u32(0); lanes]
  match demand {
    :narrow(amounts) => for lane in 0..lanes { least[lane] = amounts[others.peak_hour[lane]] }
    :wide(amounts) => for lane in 0..lanes { least[lane] = amounts[others.peak_hour[lane]] }
  }

  for lane in 0..lanes {
    least[lane] = max(least[lane] +% others.peak[lane], own.peak +% others.floor[lane])
  }

  least
}

// Compares a group with each that's before it in the roster, at that one's peak hours.
pub simd fn Leads.new(groups: Groups, tariff: Tariff, roster: Roster, at: Size) -> Leads {
  simd512.enable()
  simd.enable_gathers()
  owner = roster.id(at)
  (group, demand) = (groups.get(owner), groups.demand(owner))
  own_peak = group.peak()
  var sizes = List<(u32, u32, u32)>()
  for size in reverse 0..tariff.count {
    if own_peak.cpu <= tariff.cpu[size] and own_peak.memory <= tariff.memory[size] {
      sizes.push((u32(size), tariff.cpu[size], tariff.memory[size]))
    }
  }

  var partners = List.filled(at, u32(0)), ranks = List.filled(at, 0), count = 0
  (none_holds, own_price, size_prices) = (u32(tariff.count), group.price, tariff.prices[..])
  for number, block in roster.blocks[..at.ceil_div(lanes)] {
    cpu = least_peaks(group.outline.cpu, demand.cpu, block.columns.cpu)
    memory = least_peaks(group.outline.memory, demand.memory, block.columns.memory)
    var cheapest = [none_holds; lanes], found = [0; lanes]
    for (size, most_cpu, most_memory) in sizes {
      for lane in 0..lanes {
        holds = (cpu[lane] <= most_cpu) & (memory[lane] <= most_memory)
        cheapest[lane] = if holds { size } else { cheapest[lane] }
      }
    }

    for lane in 0..lanes {
      saving = max(own_price +% block.prices[lane] -% size_prices[cheapest[lane]], 0)
      found[lane] = rank_of(saving, own_peak.cpu +% block.columns.cpu.peak[lane] -% cpu[lane])
    }

    var saves = u64(masks.bitmask_x16(lane => found[lane] >= lowest_saving_rank))
    saves &= (u64(1) << min(at - number * lanes, lanes)) - 1
    while saves != 0 {
      lane = masks.first_set_bit(saves)
      (partners[count], ranks[count]) = (block.ids[lane], found[lane])
      count += 1
      saves = masks.clear_first_set_bit(saves)
    }
  }

  Leads { owner, partners: copy partners[..count], ranks: copy ranks[..count] }
}

// Each stage looks at this many of both sides' busy hours in all.
const stage_ends = [0, 2, 8, 24, outlines.busy_count]

// A lead that's being followed. `least` is the highest combined demand that has been seen.
data Trial {
  at: Size,
  stage: Int,
  saving: Int,
  price_apart: Int,
  apart: PerResource<u32>,
  least: PerResource<u32>,
  group: read Group,
  demand: read hosting.Demand,
}

// Follows each lead of at least this rank, until it falls below that or has been through every
// stage. Those that last become offers.
pub simd fn Leads.follow(
  edit self,
  groups: Groups,
  tariff: Tariff,
  threshold: Rank,
) -> List<Offer> {
  simd512.enable()
  (own, own_demand) = (groups.get(@owner), groups.demand(@owner))
  var trials = List<Trial>()
  for at in 0..@ranks.size {
    rank = @ranks[at]
    if rank < threshold { continue }
    @ranks[at] = 0
    partner = @partners[at]
    if not groups.has(partner) { continue }
    group = groups.get(partner)
    apart = PerResource {
      cpu: own.peak().cpu + group.peak().cpu,
      memory: own.peak().memory + group.peak().memory,
    }

    spared = u32((rank >> stage_bits) & most_spared)
    trials.push(Trial {
      at,
      stage: rank & 7,
      saving: rank >> saving_shift,
      price_apart: own.price + group.price,
      apart,
      least: PerResource {
        cpu: if spared < most_spared {
          apart.cpu - spared
        } else {
          max(own.peak().cpu, group.peak().cpu)
        },
        memory: max(
          own.peak().memory + group.outline.memory.floor,
          group.peak().memory + own.outline.memory.floor,
        ),
      },
      group,
      demand: groups.demand(partner),
    })
  }

  for stage in 0..4 {
    (from, to) = (stage_ends[stage], stage_ends[stage + 1])
    for edit trial in trials {
      if trial.stage > stage { continue }
      trial.least.cpu = max(
        trial.least.cpu,
        max(
          outlines.highest_with(own.outline.cpu.busy[from..to], trial.demand.cpu),
          outlines.highest_with(trial.group.outline.cpu.busy[from..to], own_demand.cpu),
        ),
      )
    }

    var kept = 0
    for number in 0..trials.size {
      edit trial = trials[number]
      if trial.stage <= stage {
        var size = tariff.cheapest(trial.least)
        if tariff.prices[size] < trial.price_apart and tariff.memory[size] < trial.apart.memory {
          trial.least.memory = max(
            trial.least.memory,
            max(
              outlines.highest_with(own.outline.memory.busy[from..to], trial.demand.memory),
              outlines.highest_with(trial.group.outline.memory.busy[from..to], own_demand.memory),
            ),
          )
          size = tariff.cheapest(trial.least)
        }

        trial.saving = min(trial.saving, trial.price_apart - tariff.prices[size])
        if trial.saving <= 0 { continue }
        rank = rank_of(trial.saving, trial.apart.cpu - trial.least.cpu)
        if rank < threshold {
          @ranks[trial.at] = rank + stage + 1
          continue
        }
      }

      trials[kept] = trials[number]
      kept += 1
    }

    trials.truncate(kept)
  }

  var offers = List<Offer>()
  for trial in trials {
    partner = @partners[trial.at]
    if not groups.may_share(@owner, partner) { continue }
    offers.push(Offer {
      saving: trial.saving,
      spared: PerResource {
        cpu: trial.apart.cpu - trial.least.cpu,
        memory: trial.apart.memory - trial.least.memory,
      },
      older: min(@owner, partner),
      newer: max(@owner, partner),
      certainty: :estimated,
    })
  }

  offers
}
