// The first comparison of a group with all the others, which looks at one hour for each resource.
import masks
import cpu/simd512
import ./groups { GroupId, Groups }
import ./leads { Lead, Rank, lowest_saving_rank }
import ./series { Series, Stored }
import ./tariffs { Cost, Tariff }
import ./units { Amount, PerResource, Resource }

// One resource of each group in the roster.
data Column { peak: List<Amount> = [], floor: List<Amount> = [], peak_hour: List<u32> = [] }

// The groups that are being compared, laid out for vector code.
pub type Roster {
  pub readonly ids: List<GroupId> = [],
  costs: List<Cost> = [],
  columns: PerResource<Column> = PerResource { cpu: Column {}, memory: Column {} },
}

pub fn Roster.new() -> Roster { Roster {} }

pub fn Roster.push(edit self, id: GroupId, groups: Groups) {
  @ids.push(id)
  @costs.push(groups.needs[id].cost)
  for resource in Resource.all {
    outline = groups.get(id).outline.get(resource)
    edit column = @columns.get(resource)
    column.peak.push(outline.peak())
    column.floor.push(outline.floor)
    column.peak_hour.push(outline.busy[0].hour)
  }
}

pub fn Roster.swap_remove(edit self, at: Int) {
  @ids.swap_remove(at)
  @costs.swap_remove(at)
  for resource in Resource.all {
    edit column = @columns.get(resource)
    column.peak.swap_remove(at)
    column.floor.swap_remove(at)
    column.peak_hour.swap_remove(at)
  }
}

// The groups that one might save money with, in no order. Each has the best rank that the pair
// could have, and the number of early stages that it's been through.
pub type Prospects {
  owner: GroupId = 0,
  partners: List<GroupId> = [],
  ranks: List<Rank> = [],
  stages: List<u8> = [],
}

pub fn Prospects.none() -> Prospects { Prospects {} }

inline fn amounts_at<T: Stored>(amounts: [T], hours: [u32]) -> List<u32> {
  hours.map(hour => amounts[hour].value())
}

// Returns the least that a demand's combined peak could be with each of the first `count` groups.
inline fn least_peaks(peak: Amount, demand: Series, others: Column, count: Size) -> List<u32> {
  var least = match demand {
    :narrow(amounts) => amounts_at(amounts, others.peak_hour[..count])
    :wide(amounts) => amounts_at(amounts, others.peak_hour[..count])
  }

  (peaks, floors) = (others.peak[..least.size], others.floor[..least.size])
  for at, edit amount in least { amount = max(amount + peaks[at], peak + floors[at]) }
  least
}

// Compares a group with each that's before it in the roster, at that one's peak hours.
pub simd fn Prospects.new(groups: Groups, tariff: Tariff, roster: Roster, at: Size) -> Prospects {
  simd512.enable()
  owner = roster.ids[at]
  (need, demand) = (groups.needs[owner], groups.demand(owner))
  cpu = least_peaks(need.peak.cpu, demand.cpu, roster.columns.cpu, at)[..at]
  memory = least_peaks(need.peak.memory, demand.memory, roster.columns.memory, at)
  together =
    tariff.costs_of(cpu, memory, PerResource { cpu: need.peak.cpu, memory: need.peak.memory })[..at]
  (costs, peaks) = (roster.costs[..at], roster.columns.cpu.peak[..at])
  var ranks = List.filled_by(at, other => {
    leads.rank_of(
      max(need.cost + costs[other] - together[other], 0),
      need.peak.cpu + peaks[other] - cpu[other],
    )
  })

  var partners = copy roster.ids[..at], count = 0
  for other in 0..at {
    rank = ranks[other]
    (ranks[count], partners[count]) = (rank, partners[other])
    count += Int(rank >= lowest_saving_rank)
  }

  Prospects {
    owner,
    partners: copy partners[..count],
    ranks: copy ranks[..count],
    stages: List.filled(count, 0),
  }
}

const lanes = 16
pub const early_stages = 2

// Removes the prospects of at least this rank. Returns those that aren't stale, by how many stages
// they've been through.
inline fn Prospects.take_best(
  edit self,
  threshold: Rank,
  is_live: [Bool],
) -> [List<Lead>; early_stages + 1] {
  var taken = [List<Lead>(), List<Lead>(), List<Lead>()], end = @ranks.size
  while end > 0 {
    first = (end - 1).round_down(lanes)
    ranks = @ranks[first..end]
    var reached: u64 = 0
    if ranks.size == lanes {
      reached = masks.bitmask_x16(lane => ranks[lane] >= threshold)
    } else {
      for lane, rank in ranks { reached |= u64(Int(rank >= threshold)) << lane }
    }

    // Going backward, whatever moves into a gap has already been looked at.
    while reached != 0 {
      lane = reached.bit_width() - 1
      (rank, partner) = (@ranks.swap_remove(first + lane), @partners.swap_remove(first + lane))
      stages = @stages.swap_remove(first + lane)
      if is_live[partner] { taken[stages].push(Lead { rank, owner: @owner, partner }) }
      reached ^= u64(1) << lane
    }

    end = first
  }

  taken
}

// Takes the prospects that reach the threshold through the early stages. Returns those that still
// reach it and are allowed to share, and the best rank among the rest.
pub simd fn Prospects.explore(
  edit self,
  groups: Groups,
  tariff: Tariff,
  threshold: Rank,
) -> (List<Lead>, Rank) {
  proved require tariff.estate == groups.estate

  simd512.enable()
  var taken = @take_best(threshold, groups.is_live), found = List<Lead>(), best = 0
  for stage in 0..early_stages {
    found.extend(taken[stage])
    leads.follow(groups, tariff, stage, edit found)
    for lead in found {
      if not (lowest_saving_rank <= lead.rank < threshold) { continue }
      @ranks.push(lead.rank)
      @partners.push(lead.partner)
      @stages.push(u8(stage + 1))
    }

    found.retain(lead => lead.rank >= threshold)
  }

  found.extend(taken[early_stages])
  found.retain(lead => not groups.must_stay_apart(lead.owner, lead.partner))
  for rank in @ranks { best = max(best, rank) }
  (found, best)
}
