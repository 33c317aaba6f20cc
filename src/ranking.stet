// Packs what makes one offer better than another into a number, which vector code can compare.
// Only this module knows how a rank is laid out.
import ./deals { Deal, GroupId, Need }
import ./units { PerResource, Resource }

// An offer's saving and its merit as one number. A higher rank is always a better offer, but offers
// of equal rank may differ.
pub type Rank = Int

// A saving is at most one price, which takes 40 bits, and the merit has those below it.
const saving_shift = 23
pub const lowest_saving_rank = 1 << saving_shift

// A merit has room for just one of the things that break a tie. From the best down, it has:
// - the spared processor, in `cpu_scale`;
// - if there's none, the spared memory, in `memory_scale`;
// - if there's none of that either, the age, counting down from `oldest_merit`.
const oldest_merit = 1 << 20
const top_merit = lowest_saving_rank - 1
const memory_scale = Scale { base: oldest_merit, top: 2 * oldest_merit }
const cpu_scale = Scale { base: memory_scale.top, top: top_merit }

// The merits of sparing one resource. `base` would stand for sparing nothing, so it belongs to
// whatever is ranked below. Any amount that's too large for the scale has the merit `top`.
data Scale { base: Int, top: Int }

inline fn scale_of(resource: Resource) -> Scale {
  match resource {
    :cpu => cpu_scale
    :memory => memory_scale
  }
}

inline fn Scale.merit_for(self, spared: u32) -> Int { min(@base + spared, @top) }
inline fn Scale.spared_at(self, merit: Int) -> Int { max(merit - @base, 0) }

inline fn merit_of(spared: PerResource<u32>, older: GroupId) -> Int {
  if spared.cpu > 0 {
    cpu_scale.merit_for(spared.cpu)
  } else if spared.memory > 0 {
    memory_scale.merit_for(spared.memory)
  } else {
    max(oldest_merit - older, 0)
  }
}

pub spec fn true_rank(deal: Deal) -> Int {
  deal.offer.saving * lowest_saving_rank + merit_of(deal.offer.spared, deal.offer.older)
}

// No pair that has this group ranks higher.
pub spec fn top_rank(need: Need) -> Int {
  need.cost * lowest_saving_rank
    + merit_of(PerResource { cpu: need.peak.cpu, memory: need.peak.memory }, 0)
}

// Each part of the rank is at least the deal's.
pub spec fn rank_covers(rank: Rank, deal: Deal) -> Bool {
  claim if result { rank >= true_rank(deal) }

  rank >= 0
    and rank / lowest_saving_rank >= deal.offer.saving
    and rank % lowest_saving_rank >= merit_of(deal.offer.spared, deal.offer.older)
}

pub inline fn rank_of(saving: Int, spared: PerResource<u32>, older: GroupId) -> Rank {
  claim if saving >= 0 {
    result == saving * lowest_saving_rank + merit_of(spared, older)
  } else {
    result < 0
  }

  (saving << saving_shift) | merit_of(spared, older)
}

pub inline fn saving_in(rank: Rank) -> Int { rank >> saving_shift }
inline fn merit_in(rank: Rank) -> Int { rank & top_merit }

// A pair that may spare processor may spare memory too, since its rank then says nothing of that.
pub inline fn may_spare(rank: Rank, resource: Resource) -> Bool {
  merit_in(rank) > scale_of(resource).base
}

// Returns the least that two peaks can combine to, going by their pair's rank. A merit at the top
// of the resource's scale, or beyond it, sets no limit on what's spared.
pub inline fn least_peak(rank: Rank, resource: Resource, a: u32, b: u32) -> u32 {
  (scale, merit) = (scale_of(resource), merit_in(rank))
  if merit >= scale.top { max(a, b) } else { a + b - u32(scale.spared_at(merit)) }
}

const ages_at_once = 128

// Returns a threshold that's a little below a rank, since each new one costs a look at every pair.
// It takes in a run of ages, or the pairs that spare up to a 16th less.
pub fn threshold_for(rank: Rank) -> Rank {
  merit = merit_in(rank)
  slack = if may_spare(rank, :cpu) {
    cpu_scale.spared_at(merit) / 16
  } else if may_spare(rank, :memory) {
    memory_scale.spared_at(merit) / 16
  } else {
    merit % ages_at_once
  }

  max(rank - slack, lowest_saving_rank)
}
