// Finds the groups that one might save money with, and drops most of them cheaply.
//
// The first comparison of a group with all the others goes by each one's peak hour, floor and
// crest. Pairs that may still save are kept as its prospects. Those that reach the search's
// threshold are then taken through the early stages of leads.stet, and checked against the
// separation rules.
import masks
import cpu/simd512
import ./crests { Crest }
import ./deals { Deal, GroupId, Need }
import ./groups { Groups }
import ./leads { Lead }
import ./ledgers { Demand }
import ./outlines { Outline }
import ./ranking { Rank, lowest_saving_rank }
import ./series { Series, Stored }
import ./tariffs { Cost, Tariff }
import ./units { Amount, PerResource, Resource }

// One resource of each group in the roster.
data Column {
  peak: List<Amount> = [],
  floor: List<Amount> = [],
  peak_hour: List<u32> = [],
  crest: List<Crest> = [],
}

spec fn Column.has_size(self, size: Int) -> Bool {
  @peak.size == size and @floor.size == size and @peak_hour.size == size and @crest.size == size
}

// The demand reaches the peak in its hour, and is never below the floor.
spec fn is_sketch_of(demand: Series, peak: Int, peak_hour: u32, floor: Int) -> Bool {
  peak_hour < demand.hours()
    and peak <= demand.at(peak_hour)
    and every hour in 0..demand.hours() { floor <= demand.at(hour) }
}

// The groups that are being compared, laid out for vector code.
pub type Roster {
  pub readonly ids: List<GroupId> = [],
  costs: List<Cost> = [],
  columns: PerResource<Column> = PerResource { cpu: Column {}, memory: Column {} },
}
  claim @costs.size == @ids.size
    and @columns.cpu.has_size(@ids.size)
    and @columns.memory.has_size(@ids.size)

spec fn Roster.is_right_at(self, at: Int, need: Need, demand: Demand) -> Bool {
  require 0 <= at < @ids.size

  PerResource { cpu, memory } = @columns
  @costs[at] == need.cost
    and cpu.peak[at] == need.peak.cpu
    and memory.peak[at] == need.peak.memory
    and is_sketch_of(demand.cpu, cpu.peak[at], cpu.peak_hour[at], cpu.floor[at])
    and is_sketch_of(demand.memory, memory.peak[at], memory.peak_hour[at], memory.floor[at])
    and cpu.crest[at].is_of(demand.cpu, cpu.peak[at])
    and memory.crest[at].is_of(demand.memory, memory.peak[at])
}

// What the roster says of each live group is true.
pub spec fn Roster.matches(self, groups: Groups) -> Bool {
  opaque

  every at, id in @ids {
    id < groups.needs.size
      and (not groups.is_live[id] or @is_right_at(at, groups.needs[id], groups.ledger.totals[id]))
  }
}

pub fn Roster.new() -> Roster { Roster {} }

fn Column.push(edit self, outline: Outline, demand: Series) {
  @peak.push(outline.peak())
  @floor.push(outline.floor)
  @peak_hour.push(outline.busy[0].hour)
  @crest.push(Crest(demand, outline))
}

fn Column.swap_remove(edit self, at: Int) {
  @peak.swap_remove(at)
  @floor.swap_remove(at)
  @peak_hour.swap_remove(at)
  @crest.swap_remove(at)
}

pub fn Roster.push(edit self, id: GroupId, groups: Groups) {
  claim @ids == old @ids + [id]
  claim if (old self).matches(groups) { @matches(groups) }

  @ids.push(id)
  @costs.push(groups.needs[id].cost)
  @columns.cpu.push(groups.get(id).outline.cpu, groups.demand(id).cpu)
  @columns.memory.push(groups.get(id).outline.memory, groups.demand(id).memory)
}

pub fn Roster.swap_remove(edit self, at: Int, groups: ProofOnly<Groups>) {
  claim @ids == (old @ids).swap_removed(at)
  claim if (old self).matches(groups) { @matches(groups) }

  @ids.swap_remove(at)
  @costs.swap_remove(at)
  @columns.cpu.swap_remove(at)
  @columns.memory.swap_remove(at)
}

// The groups that one might save money with, in no order. Each has the best rank that the pair
// could have, and the number of early stages that it's been through.
pub type Prospects {
  pub readonly owner: GroupId = 0,
  partners: List<GroupId> = [],
  ranks: List<Rank> = [],
  stages: List<u8> = [],
}
  claim @partners.size == @ranks.size

pub spec fn Prospects.covers(self, deal: Deal) -> Bool {
  any at in 0..@ranks.size {
    deal.joins(@owner, @partners[at]) and ranking.rank_covers(@ranks[at], deal)
  }
}

pub spec fn Prospects.are_within(self, best: Rank) -> Bool {
  every rank in @ranks { rank <= best }
}

pub fn Prospects.none(owner: GroupId) -> Prospects { Prospects { owner } }

inline fn amounts_at<T: Stored>(amounts: [T], hours: [u32]) -> List<u32> {
  hours.map(hour => amounts[hour].value())
}

// Returns the least that a demand's combined peak could be with each of the first `count` groups.
inline fn least_peaks(peak: Amount, demand: Series, others: Column, count: Size) -> List<u32> {
  claim result.size == count
    and count <= min(others.peak.size, min(others.floor.size, others.peak_hour.size))
  claim every at, least in result {
    others.peak_hour[at] < demand.hours()
      and least == max(demand.at(others.peak_hour[at]) + others.peak[at], peak + others.floor[at])
  }

  var least = match demand {
    :narrow(amounts) => amounts_at(amounts, others.peak_hour[..count])
    :wide(amounts) => amounts_at(amounts, others.peak_hour[..count])
  }

  (peaks, floors) = (others.peak[..least.size], others.floor[..least.size])
  for at, edit amount in least { amount = max(amount + peaks[at], peak + floors[at]) }
  least
}

// No pair of the owner's has a lower combined peak than the one that's listed for its partner.
spec fn are_least(
  groups: Groups,
  resource: Resource,
  owner: GroupId,
  partners: [GroupId],
  least: [u32],
) -> Bool {
  least.size == partners.size and every at, partner in partners {
    every deal: Deal {
      if groups.is_real(deal) and deal.joins(owner, partner) {
        least[at] <= deal.peak.get(resource)
      }
    }
  }
}

// Raises the least combined peak of a group and each that's before it, where their crests meet.
inline fn Column.raise_at_crests(self, at: Size, edit least: [u32]) {
  require least.size == at
  claim every other, amount in least {
    amount == (old least)[other]
      or (amount == @peak[at] + @peak[other] and crests.share_an_hour(@crest[at], @crest[other]))
  }

  crest = @crest[at]
  if crest.is_empty() { return }
  for other, edit amount in least {
    if crest.meets(@crest[other]) { amount = @peak[at] + @peak[other] }
  }
}

// Returns the least combined peak of a group and each that's before it, going by their peak hours.
inline fn Roster.first_look(self, groups: Groups, resource: Resource, at: Size) -> List<u32> {
  claim at < @ids.size and result.size == at
  claim if @matches(groups) { are_least(groups, resource, @ids[at], @ids[..at], result) }

  (owner, column) = (@ids[at], @columns.get(resource))
  demand = groups.demand(owner).get(resource)
  var least = least_peaks(groups.needs[owner].peak.get(resource), demand, column, at)
  prove if @matches(groups) { are_least(groups, resource, owner, @ids[..at], least) }
  prove every other in 0..at {
    every deal: Deal {
      if @matches(groups)
          and groups.is_real(deal)
          and deal.joins(owner, @ids[other])
          and crests.share_an_hour(column.crest[at], column.crest[other]) {
        column.peak[at] + column.peak[other] <= deal.peak.get(resource)
      }
    }
  } by {
    crests.peaks_add_up(
      column.crest[at],
      demand,
      column.peak[at],
      column.crest[other],
      groups.ledger.totals[@ids[other]].get(resource),
      column.peak[other],
    )
  }

  column.raise_at_crests(at, edit least)
  least
}

// Returns the best rank that a group could have with each that's before it.
inline fn Roster.ranks_at(
  self,
  groups: Groups,
  tariff: Tariff,
  at: Size,
  cpu: [u32],
  memory: [u32],
) -> List<Rank> {
  require at < @ids.size and cpu.size == at and memory.size == at
  proved require tariff.estate == groups.estate
  claim result.size == at
  claim every other, rank in result {
    every deal: Deal {
      if @matches(groups)
          and groups.is_real(deal)
          and deal.joins(@ids[at], @ids[other])
          and cpu[other] <= deal.peak.cpu
          and memory[other] <= deal.peak.memory {
        ranking.rank_covers(rank, deal)
      }
    }
  }

  owner = @ids[at]
  Need { peak, cost } = groups.needs[owner]
  together = tariff.costs_of(cpu, memory, PerResource { cpu: peak.cpu, memory: peak.memory })[..at]
  (ids, costs) = (@ids[..at], @costs[..at])
  (cpu_peaks, memory_peaks) = (@columns.cpu.peak[..at], @columns.memory.peak[..at])
  List.filled_by(at, other => {
    spared = PerResource {
      cpu: peak.cpu + cpu_peaks[other] - cpu[other],
      memory: peak.memory + memory_peaks[other] - memory[other],
    }

    ranking.rank_of(max(cost + costs[other] - together[other], 0), spared, min(owner, ids[other]))
  })
}

// Compares a group with each that's before it in the roster.
pub simd fn Prospects.new(groups: Groups, tariff: Tariff, roster: Roster, at: Size) -> Prospects {
  proved require tariff.estate == groups.estate
  claim at < roster.ids.size and result.owner == roster.ids[at]
  claim if roster.matches(groups) {
    every deal: Deal {
      every other in 0..at {
        if groups.is_real(deal) and deal.joins(roster.ids[at], roster.ids[other]) {
          result.covers(deal)
        }
      }
    }
  }

  simd512.enable()
  owner = roster.ids[at]
  (cpu, memory) = (roster.first_look(groups, :cpu, at), roster.first_look(groups, :memory, at))
  var ranks = roster.ranks_at(groups, tariff, at, cpu, memory)

  // The first look underrates no pair.
  prove every other in 0..at {
    every deal: Deal {
      if roster.matches(groups) and groups.is_real(deal) and deal.joins(owner, roster.ids[other]) {
        ranking.rank_covers(ranks[other], deal)
      }
    }
  }

  spec all_ranks = ranks
  var partners = copy roster.ids[..at], count = 0
  for other in 0..at {
    // The kept prospects never overtake those that are left to look at.
    invariant 0 <= count <= other
    invariant every left in other..at {
      ranks[left] == all_ranks[left] and partners[left] == roster.ids[left]
    }

    // Only those that save nothing are dropped.
    invariant every done in 0..other {
      all_ranks[done] < lowest_saving_rank or any kept in 0..count {
        ranks[kept] == all_ranks[done] and partners[kept] == roster.ids[done]
      }
    }

    rank = ranks[other]
    (ranks[count], partners[count]) = (rank, partners[other])
    count += Int(rank >= lowest_saving_rank)
  }

  Prospects {
    owner,
    partners: copy partners[..count],
    ranks: copy ranks[..count],
    stages: List.filled(count, 0),
  }
}

const lanes = 16
pub const early_stages = 2

// Removes the prospects of at least this rank. Returns those that aren't stale, by how many stages
// they've been through.
inline fn Prospects.take_best(
  edit self,
  threshold: Rank,
  is_live: [Bool],
) -> [List<Lead>; early_stages + 1] {
  claim @owner == old @owner and every rank in @ranks { rank < threshold }
  claim every list in result {
    every lead in list { lead.owner == @owner }
  }

  claim every deal: Deal {
    if (old self).covers(deal) and deal.is_live(is_live) {
      @covers(deal) or any list in result { leads.any_covers(list, deal) }
    }
  }

  var taken = [List<Lead>(), List<Lead>(), List<Lead>()], end = @ranks.size
  while end > 0 {
    invariant 0 <= end <= @ranks.size and every at in end..@ranks.size { @ranks[at] < threshold }

    // A live pair is either still here or among those taken.
    invariant every deal: Deal {
      if (old self).covers(deal) and deal.is_live(is_live) {
        @covers(deal) or any list in taken { leads.any_covers(list, deal) }
      }
    }

    first = (end - 1).round_down(lanes)
    ranks = @ranks[first..end]
    var reached: u64 = 0
    if ranks.size == lanes {
      reached = masks.bitmask_x16(lane => ranks[lane] >= threshold)
    } else {
      for lane, rank in ranks {
        invariant every bit in 0..64 {
          has_bit(reached, bit) == (bit < lane and ranks[bit] >= threshold)
        }

        reached |= u64(Int(rank >= threshold)) << lane
      }
    }

    // Going backward, whatever moves into a gap has already been looked at.
    while reached != 0 {
      invariant first <= @ranks.size and every at in first..@ranks.size {
        @ranks[at] < threshold or has_bit(reached, at - first)
      }

      lane = reached.bit_width() - 1
      (rank, partner) = (@ranks.swap_remove(first + lane), @partners.swap_remove(first + lane))
      stages = @stages.swap_remove(first + lane)
      if is_live[partner] { taken[stages].push(Lead { rank, owner: @owner, partner }) }
      reached ^= u64(1) << lane
    }

    end = first
  }

  taken
}

// Takes back the leads that have fallen below the threshold, unless they save nothing.
inline fn Prospects.put_back(edit self, edit found: List<Lead>, threshold: Rank, stages: u8) {
  proved require every lead in found { lead.owner == @owner }
  claim @owner == old @owner and every lead in found { lead.owner == @owner }
  claim if every rank in old @ranks { rank < threshold } {
    every rank in @ranks { rank < threshold }
  }

  claim every deal: Deal {
    if deal.offer.saving > 0 and ((old self).covers(deal) or leads.any_covers(old found, deal)) {
      @covers(deal) or leads.any_covers(found, deal)
    }
  }

  for lead in found {
    if not (lowest_saving_rank <= lead.rank < threshold) { continue }
    @ranks.push(lead.rank)
    @partners.push(lead.partner)
    @stages.push(stages)
  }

  found.retain(lead => lead.rank >= threshold)
}

// When the moves run out, or many groups are pinned, millions of pairs may be left. This rules them
// out at once, where the threshold would only come to a few at a time.
inline fn Prospects.rule_out_by_moves(edit self, groups: Groups) {
  claim @owner == old @owner and every deal: Deal {
    if groups.is_open(deal) and (old self).covers(deal) { @covers(deal) }
  }

  // Unless a group is pinned, none of its merges moves more services than it has on its server.
  home = groups.homes[@owner]
  if not home.is_pinned and groups.estate.allows(groups.moves + home.staying) { return }
  for at, partner in @partners {
    if not groups.can_move_together(@owner, partner) { @ranks[at] = 0 }
  }
}

// Takes the prospects that reach the threshold through the early stages. Returns those that still
// reach it and are allowed to share, and the best rank among the rest.
pub simd fn Prospects.explore(
  edit self,
  groups: Groups,
  tariff: Tariff,
  threshold: Rank,
  batch: Size,
) -> (List<Lead>, Rank) {
  claim @owner == old @owner and @are_within(result.1) and result.1 < max(threshold, 1)
  claim every deal: Deal {
    if groups.is_open(deal) and (old self).covers(deal) {
      leads.any_covers(result.0, deal) or @covers(deal)
    }
  }

  proved require tariff.estate == groups.estate

  simd512.enable()
  @rule_out_by_moves(groups)
  var taken = @take_best(threshold, groups.is_live), found = List<Lead>(), best = 0
  for stage in 0..early_stages {
    invariant @partners.size == @ranks.size and every rank in @ranks { rank < threshold }
    invariant every deal: Deal {
      if groups.is_open(deal) and (old self).covers(deal) {
        @covers(deal)
          or leads.any_covers(found, deal)
          or any later in stage..early_stages + 1 { leads.any_covers(taken[later], deal) }
      }
    }

    found.extend(taken[stage])
    leads.follow(groups, tariff, stage, edit found, batch)
    @put_back(edit found, threshold, stages: u8(stage + 1))
  }

  found.extend(taken[early_stages])
  found.retain(lead => not groups.must_stay_apart(lead.owner, lead.partner))
  for rank in @ranks { best = max(best, rank) }

  (found, best)
}
