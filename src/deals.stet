// What merging two groups may save, as an offer, and what it really would, as a deal.
import ./estates { Estate }
import ./prices
import ./tariffs { Cost }
import ./units { Amount, PerResource }

// A group that the search starts with has its first service's number. Later ones are numbered as
// they're made.
pub type GroupId = u32

// `cost` is that of the cheapest size that holds the peak.
pub data Need { peak: PerResource<Amount>, cost: Cost where it <= prices.prohibitive / 2 }

// A merge that may save money, in hundredths. `spared` is how far the combined peak is below the
// two peaks' sum. Until an offer is exact, its figures may be too good, but are never too poor.
pub data Offer {
  saving: Int,
  spared: PerResource<u32>,
  older: GroupId,
  newer: GroupId,
  certainty: Certainty,
}

pub type Certainty = estimated | exact_cpu | exact

// Prices come in steps, so savings often tie. The pair whose peaks overlap least then goes first.
// No two different offers tie, so a heap has only one best.
pub fn is_better(a: Offer, b: Offer) -> Bool {
  claim if a.saving != b.saving { result == (a.saving > b.saving) }

  (a.saving, a.spared.cpu, a.spared.memory, b.older, b.newer, Int(a.certainty))
    > (b.saving, b.spared.cpu, b.spared.memory, a.older, a.newer, Int(b.certainty))
}

// What a merge would really save, and its combined peak. Only claims use this, to say that the
// estimates don't sell it short.
pub data Deal { offer: Offer, peak: PerResource<u32> }

pub spec fn Deal.joins(self, a: GroupId, b: GroupId) -> Bool {
  (@offer.older == a and @offer.newer == b) or (@offer.older == b and @offer.newer == a)
}

pub spec fn Deal.has(self, id: GroupId) -> Bool { @offer.older == id or @offer.newer == id }

pub spec fn Deal.is_live(self, is_live: [Bool]) -> Bool {
  @offer.older < @offer.newer < is_live.size and is_live[@offer.older] and is_live[@offer.newer]
}

// The offer is for the deal's pair, is at least as good, and is right wherever it says that it is.
pub spec fn Offer.covers(self, deal: Deal) -> Bool {
  real = deal.offer
  (@older, @newer) == (real.older, real.newer)
    and @saving >= real.saving
    and @spared.cpu >= real.spared.cpu
    and @spared.memory >= real.spared.memory
    and (@certainty is :estimated or @spared.cpu == real.spared.cpu)
    and (@certainty is not :exact
      or (@spared.memory == real.spared.memory and @saving == real.saving))
}

// The deal's figures follow from its peak and its two groups' needs.
pub spec fn Deal.is_between(self, a: Need, b: Need, estate: Estate) -> Bool {
  @peak.cpu >= max(a.peak.cpu, b.peak.cpu)
    and @peak.memory >= max(a.peak.memory, b.peak.memory)
    and @offer.spared.cpu == a.peak.cpu + b.peak.cpu - @peak.cpu
    and @offer.spared.memory == a.peak.memory + b.peak.memory - @peak.memory
    and @offer.saving == a.cost + b.cost - estate.cost(@peak.cpu, @peak.memory)
    and 0 < @offer.saving <= min(a.cost, b.cost)
}
