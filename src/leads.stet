// Looks at more and more of a pair's busy hours, to rule it out without reading them all.
//
// A combined peak is at least the sum in any one hour, and a higher peak never costs less. So a few
// hours give a limit on what a pair could save, and more hours can only lower it.
import ./deals { Deal, GroupId, Need, Offer }
import ./groups { Groups }
import ./outlines { BusyHour }
import ./peaks
import ./ranking { Rank, lowest_saving_rank }
import ./tariffs { Tariff }
import ./units { PerResource, Resource }

// A pair of groups, with the best rank that it could have. Its combined memory is at least
// `least_memory`, going by the first `memory_seen` of each side's busy hours.
pub data Lead {
  rank: Rank,
  owner: GroupId,
  partner: GroupId,
  least_memory: u32 = 0,
  memory_seen: u8 = 0,
}

// Neither group has been merged.
pub spec fn Lead.is_live(self, is_live: [Bool]) -> Bool {
  is_live.get(@owner) == true and is_live.get(@partner) == true
}

pub spec fn Lead.covers(self, deal: Deal) -> Bool {
  deal.joins(@owner, @partner)
    and ranking.rank_covers(@rank, deal)
    and @least_memory <= deal.peak.memory
}

pub spec fn any_covers(leads: [Lead], deal: Deal) -> Bool {
  any lead in leads { lead.covers(deal) }
}

// A lead hasn't been lowered too far.
pub spec fn Lead.still_covers(self, before: Lead, groups: Groups) -> Bool {
  @owner == before.owner and every deal: Deal {
    if groups.is_real(deal) and before.covers(deal) { @covers(deal) }
  }
}

// By the end of each stage, this many of both sides' busy hours have been looked at.
const stage_ends = [2, 8, 24, outlines.busy_count]
pub const stage_count = stage_ends.size

// Enough leads to keep many reads from memory under way at once.
const follow_size = 32

// Some of each side's busy hours, for one resource.
data Probe { resource: Resource, from: Int, to: Int }

inline fn Probe.busy(self, groups: Groups, id: GroupId) -> [BusyHour] {
  groups.get(id).outline.get(@resource).busy[@from..@to]
}

inline fn Probe.prefetch_groups(self, groups: Groups, lead: Lead) {
  groups.prefetch(lead.owner, @resource, @from)
  groups.prefetch(lead.partner, @resource, @from)
}

inline fn Probe.prefetch_hours(self, groups: Groups, lead: Lead) {
  outlines.prefetch(@busy(groups, lead.owner), groups.demand(lead.partner).get(@resource))
  outlines.prefetch(@busy(groups, lead.partner), groups.demand(lead.owner).get(@resource))
}

// Returns the highest combined demand in the first group's busy hours.
inline fn Probe.highest_for(self, groups: Groups, id: GroupId, other: GroupId) -> u32 {
  claim every deal: Deal {
    if groups.is_real(deal) and deal.joins(id, other) { result <= deal.peak.get(@resource) }
  }

  (busy, demand) = (@busy(groups, id), groups.demand(other).get(@resource))
  spec own = groups.ledger.totals[id].get(@resource)
  prove every one in busy { outlines.is_reached(one, own) }
  highest = outlines.highest_with(busy, demand)
  prove if own.hours() == demand.hours() {
    highest <= peaks.joint_peak(own, demand) and highest <= peaks.joint_peak(demand, own)
  }

  highest
}

inline fn Probe.highest(self, groups: Groups, lead: Lead) -> u32 {
  max(
    @highest_for(groups, lead.owner, lead.partner),
    @highest_for(groups, lead.partner, lead.owner),
  )
}

// The least that a lead's combined processor peak can be, going by its rank.
inline fn least_cpu(lead: Lead, a: Need, b: Need) -> u32 {
  claim every deal: Deal {
    if lead.covers(deal) and deal.offer.spared.cpu <= min(a.peak.cpu, b.peak.cpu) {
      result <= a.peak.cpu + b.peak.cpu - deal.offer.spared.cpu
    }
  }

  ranking.least_peak(lead.rank, :cpu, a.peak.cpu, b.peak.cpu)
}

// The same for memory, of which the lead itself may know more.
inline fn least_memory(lead: Lead, a: Need, b: Need) -> u32 {
  max(lead.least_memory, ranking.least_peak(lead.rank, :memory, a.peak.memory, b.peak.memory))
}

// Ranks a lead again, now that its combined peak is known to be at least `least`.
inline fn lower(edit lead: Lead, tariff: Tariff, a: Need, b: Need, least: PerResource<u32>) {
  claim every deal: Deal {
    if deal.is_between(a, b, tariff.estate)
        and (old lead).covers(deal)
        and least.cpu <= deal.peak.cpu
        and least.memory <= deal.peak.memory {
      lead.covers(deal)
    }
  }

  saving = min(ranking.saving_in(lead.rank), a.cost + b.cost - tariff.cost(least))
  spared = PerResource {
    cpu: a.peak.cpu + b.peak.cpu - least.cpu,
    memory: a.peak.memory + b.peak.memory - least.memory,
  }

  lead.rank = ranking.rank_of(max(saving, 0), spared, min(lead.owner, lead.partner))
  lead.least_memory = least.memory
}

// Looks at the processor's busy hours, for the leads that may still spare some.
inline fn follow_cpu(groups: Groups, tariff: Tariff, edit leads: [Lead], from: Int, to: Int) {
  proved require tariff.estate == groups.estate
  claim every at, lead in leads { lead.still_covers((old leads)[at], groups) }

  probe = Probe { resource: :cpu, from, to }
  for lead in leads {
    if ranking.may_spare(lead.rank, :cpu) { probe.prefetch_groups(groups, lead) }
  }

  for lead in leads {
    if ranking.may_spare(lead.rank, :cpu) { probe.prefetch_hours(groups, lead) }
  }

  for edit lead in leads {
    if not ranking.may_spare(lead.rank, :cpu) { continue }
    (a, b) = (groups.needs[lead.owner], groups.needs[lead.partner])
    cpu = max(least_cpu(lead, a, b), probe.highest(groups, lead))
    lower(edit lead, tariff, a, b, PerResource { cpu, memory: least_memory(lead, a, b) })
  }
}

// Memory can lower a rank if it's what the merit goes by, or if it could force a dearer size.
inline fn memory_matters(lead: Lead, groups: Groups, tariff: Tariff) -> Bool {
  if not ranking.may_spare(lead.rank, :cpu) { return true }
  (a, b) = (groups.needs[lead.owner], groups.needs[lead.partner])
  worst = PerResource { cpu: least_cpu(lead, a, b), memory: a.peak.memory + b.peak.memory }
  a.cost + b.cost - tariff.cost(worst) < ranking.saving_in(lead.rank)
}

// An offer's spared memory breaks ties that its rank can't. So by the last stage, this many of
// memory's busy hours have been looked at, even where they can't lower the rank.
const tie_break_hours = stage_ends[1]

// Looks at memory's busy hours up to `to`, for the leads where it matters. A lead may have skipped
// earlier stages' hours, so each has its own probe.
inline fn follow_memory(groups: Groups, tariff: Tariff, edit leads: [Lead], to: Int) {
  proved require tariff.estate == groups.estate
  claim every at, lead in leads { lead.still_covers((old leads)[at], groups) }

  fewest_hours = if to == outlines.busy_count { tie_break_hours } else { 0 }
  var probes = [(0, Probe { resource: :memory, from: 0, to: 0 }); follow_size], count = 0
  for at, lead in leads {
    invariant 0 <= count <= follow_size
      and every one in 0..count { probes[one].1.resource is :memory }

    if not ranking.may_spare(lead.rank, :memory) { continue }
    hours = if memory_matters(lead, groups, tariff) { to } else { fewest_hours }

    // Each probe is written, but only counted if it's needed, since a branch would be
    // unpredictable.
    probes[count] = (at, Probe { resource: :memory, from: lead.memory_seen, to: hours })
    count += Int((lead.rank >= lowest_saving_rank) & (hours > lead.memory_seen))
  }

  for (at, probe) in probes[..count] { probe.prefetch_groups(groups, leads[at]) }
  for (at, probe) in probes[..count] { probe.prefetch_hours(groups, leads[at]) }
  for (at, probe) in probes[..count] {
    edit lead = leads[at]
    (a, b) = (groups.needs[lead.owner], groups.needs[lead.partner])
    memory = max(least_memory(lead, a, b), probe.highest(groups, lead))
    lower(edit lead, tariff, a, b, PerResource { cpu: least_cpu(lead, a, b), memory })
    lead.memory_seen = u8(probe.to)
  }
}

// The processor goes first, since what it shows decides whether memory matters.
inline fn follow_some(groups: Groups, tariff: Tariff, edit leads: [Lead], from: Int, to: Int) {
  proved require tariff.estate == groups.estate
  claim every at, lead in leads { lead.still_covers((old leads)[at], groups) }

  follow_cpu(groups, tariff, edit leads, from, to)
  follow_memory(groups, tariff, edit leads, to)
}

simd fn follow_on_one_core(groups: Groups, tariff: Tariff, stage: Int, edit leads: [Lead]) {
  proved require tariff.estate == groups.estate
  claim every at, lead in leads { lead.still_covers((old leads)[at], groups) }

  for part in 0..leads.size.ceil_div(follow_size) {
    edit some_leads = leads.chunk_up_to(part, follow_size)

    // Most leads never get past the first two stages, which have only a few hours. A branch for
    // each makes its bounds constants, so that its loops are unrolled. Stage 1's saves about 2% of
    // a run's instructions, and the last branch would give the same ranks.
    match stage {
      0 => follow_some(groups, tariff, edit some_leads, 0, stage_ends[0])
      1 => follow_some(groups, tariff, edit some_leads, stage_ends[0], stage_ends[1])
      else => follow_some(groups, tariff, edit some_leads, stage_ends[stage - 1], stage_ends[stage])
    }
  }
}

// Lowers each lead's rank by what this stage's hours show. Only ties make enough leads to be worth
// sharing among the cores, `batch` at a time.
pub fn follow(groups: Groups, tariff: Tariff, stage: Int, edit leads: [Lead], batch: Size) {
  proved require tariff.estate == groups.estate
  claim every at, lead in leads { lead.still_covers((old leads)[at], groups) }

  if leads.size <= 4 * batch { return follow_on_one_core(groups, tariff, stage, edit leads) }
  leads.parallel_chunks(batch, (_, edit part) => {
    follow_on_one_core(groups, tariff, stage, edit part)
  })
}

// The offer that a lead stands for, at best.
pub fn offer_for(groups: Groups, lead: Lead) -> Offer {
  claim every deal: Deal {
    if groups.is_real(deal) and lead.covers(deal) { result.covers(deal) }
  }

  (a, b) = (groups.needs[lead.owner], groups.needs[lead.partner])
  Offer {
    saving: ranking.saving_in(lead.rank),
    spared: PerResource {
      cpu: a.peak.cpu + b.peak.cpu - least_cpu(lead, a, b),
      memory: a.peak.memory + b.peak.memory - least_memory(lead, a, b),
    },
    older: min(lead.owner, lead.partner),
    newer: max(lead.owner, lead.partner),
    certainty: :estimated,
  }
}
