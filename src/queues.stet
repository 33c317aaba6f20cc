// A queue of pairs that gives out its best a batch at a time. Most pairs go stale before their
// turn, so they're only sorted into coarse bands, and a band is divided when it comes to the front.
import ./leads { Lead }
import ./ranking { Rank }

// `purge_at` is the size at which its stale leads are next dropped.
data Band { leads: List<Lead> = [], best: Rank = 0, purge_at: Size = least_purge }

const least_purge = 4096
const sample_size = 128

// Each band has the ranks from its floor up to the next one's. The last band is the front.
pub type Queue { floors: List<Rank> = [0], bands: List<Band> = [Band {}] }
  claim every band in @bands {
    every lead in band.leads { lead.rank <= band.best }
  }

pub spec fn Queue.has(self, lead: Lead) -> Bool {
  any band in @bands { band.leads.has(lead) }
}

pub fn Queue.new() -> Queue { Queue {} }

// No lead in the queue has a higher rank. It's 0 if there are none.
pub fn Queue.best(self) -> Rank {
  claim every lead: Lead {
    if @has(lead) { lead.rank <= result }
  }

  @bands.max_by(band => band.best)?.best else 0
}

inline fn drop_stale(edit leads: List<Lead>, is_live: [Bool]) {
  claim leads == (old leads).filter(lead => lead.is_live(is_live))

  var kept = 0
  for at in 0..leads.size {
    invariant 0 <= kept <= at and leads[at..] == (old leads)[at..]
    invariant leads[..kept] == (old leads)[..at].filter(one => one.is_live(is_live))

    lead = leads[at]
    leads[kept] = lead
    kept += Int(is_live[lead.owner] & is_live[lead.partner])
  }

  leads.truncate(kept)
}

// `is_live` says which groups haven't been merged.
pub simd fn Queue.add(edit self, leads: [Lead], is_live: [Bool]) {
  claim every lead: Lead {
    if ((old self).has(lead) or leads.has(lead)) and lead.is_live(is_live) { @has(lead) }
  }

  for done, lead in leads {
    invariant every one: Lead {
      if (old self).has(one) or leads[..done].has(one) { @has(one) }
    }

    var at = 0, count = @floors.size
    while count > 1 {
      half = count >> 1
      at += half * Int(@floors[at + half] <= lead.rank)
      count -= half
    }

    edit band = @bands[at]
    band.leads.push(lead)
    band.best = max(band.best, lead.rank)
  }

  for edit band in @bands {
    if band.leads.size < band.purge_at { continue }
    drop_stale(edit band.leads, is_live)
    band.purge_at = max(2 * band.leads.size, least_purge)
  }
}

// Adds floors that would divide the leads into bands that shrink toward the front, down to about
// `size`. Returns false if the leads seem to have only one rank.
fn Queue.add_floors(edit self, leads: [Lead], size: Size) -> Bool {
  claim every lead: Lead {
    if (old self).has(lead) { @has(lead) }
  }

  var sample = List.filled_by(min(leads.size, sample_size), at => {
    leads[at * leads.size / min(leads.size, sample_size)].rank
  })

  sample.sort()
  var above = sample.size, floor = sample[0], band_count = @bands.size
  while above > 1 and above * leads.size > size * sample.size {
    above = above.ceil_div(3)
    if sample[sample.size - above] == floor { continue }
    floor = sample[sample.size - above]
    @floors.push(floor)
    @bands.push(Band {})
  }

  @bands.size > band_count
}

// Removes and returns the best leads, about `size` of them at most, unless more tie.
pub fn Queue.take_best(edit self, size: Size, is_live: [Bool]) -> List<Lead> {
  claim every lead: Lead {
    if (old self).has(lead) and lead.rank > 0 and lead.is_live(is_live) {
      @has(lead) or result.has(lead)
    }
  }

  loop {
    invariant every lead: Lead {
      if (old self).has(lead) and lead.rank > 0 and lead.is_live(is_live) { @has(lead) }
    }

    while @bands.size > 1 and @bands[@bands.size - 1].best == 0 {
      @bands.pop()
      @floors.pop()
    }

    // The band stays, so that later leads which are as good don't join a worse one.
    var leads = replace(edit @bands[@bands.size - 1], Band {}).leads
    drop_stale(edit leads, is_live)
    if leads.size <= size or not @add_floors(leads, size) { return leads }
    @add(leads, is_live)
  }
}
