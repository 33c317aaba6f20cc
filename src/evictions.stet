// Decides which services can stay on today's servers, before any pair is merged to save.
import ./deals { GroupId }
import ./groups { Groups, may_share }
import ./peaks
import ./prices
import ./units { PerResource }

// Why a service can't stay on today's server.
pub type Eviction = apart | no_room

// A pinned service can't stay with `others`, which are pinned to the same one of today's servers.
pub data PinsClash { service: Size, others: List<Size>, reason: Eviction }

// Makes one group of the services that each of today's servers can keep. It takes its pinned ones
// first, and then the others in order of name.
pub fn keep_todays(edit groups: Groups) -> List<Eviction?> {
  claim groups.ledger.demands == old groups.ledger.demands and groups.estate == old groups.estate
  claim if fails { groups.estate.has_pins() }

  var reasons: List<Eviction?> = List.filled(groups.ledger.service_count, none)
  var by_server = Map<Size, GroupId>()
  by_name = List.filled_by(reasons.size, service => u32(service))
  for service in by_name.sorted_by(service => not groups.estate.is_pinned(service)) {
    server = groups.estate.server_today(service) else continue
    kept = by_server.get_or_insert(server, service)
    if kept == service { continue }
    reasons[service] = keep_or_evict(edit groups, kept, service)
    if reasons[service] is none { by_server[server] = min(kept, service) }
  }

  reasons
}

// No service is evicted that could have stayed.
spec fn has_cause(groups: Groups, reason: Eviction, kept: GroupId, service: GroupId) -> Bool {
  if groups.is_live.get(kept) != true or groups.is_live.get(service) != true { return false }
  (estate, members) = (groups.estate, groups.ledger.members)
  (a, b) = (groups.ledger.totals[kept], groups.ledger.totals[service])
  match reason {
    :apart => not may_share(members[service], members[kept], estate)
    :no_room => estate.cost(peaks.joint_peak(a.cpu, b.cpu), peaks.joint_peak(a.memory, b.memory))
      == prices.prohibitive
  }
}

fn pins_clash(groups: Groups, reason: Eviction, kept: GroupId, service: GroupId) -> PinsClash {
  var others = copy groups.ledger.members[kept]
  if reason is :apart {
    rules = groups.get(service).rules
    others.retain(other => rules.any(rule => groups.estate.apart[rule].has(other)))
  }

  PinsClash { service, others, reason }
}

// Adds a lone service to those that its server has kept so far, and their group takes the lower
// number. If it can't join them, it's left on no server, and this returns the reason. A pinned
// service can't leave, so for one of those it fails instead.
fn keep_or_evict(edit groups: Groups, kept: GroupId, service: GroupId) -> Eviction? {
  require groups.homes[kept].server == groups.homes[service].server
  claim groups.ledger.demands == old groups.ledger.demands and groups.estate == old groups.estate
  claim if succeeds and result is some(reason) { has_cause(old groups, reason, kept, service) }
  claim if fails PinsClash(clash) {
    groups.estate.has_pins() and has_cause(old groups, clash.reason, kept, service)
  }

  (a, b) = (groups.demand(kept), groups.demand(service))
  (cpu, memory) = (peaks.combined_peak(a.cpu, b.cpu), peaks.combined_peak(a.memory, b.memory))
  size =
    prices.find_cheapest(groups.estate.sizes, PerResource { cpu, memory }, groups.estate.headroom)
  is_apart = groups.must_stay_apart(service, kept)
  if is_apart or size is none {
    reason: Eviction = if is_apart { :apart } else { :no_room }
    if groups.homes[service].is_pinned { fail pins_clash(groups, reason, kept, service) }
    groups.evict(service)
    return reason
  }

  groups.keep_together(kept, service, PerResource { cpu, memory })
  none
}
