// Keeps the demand of each group of services. A merge adds one part's hours into the other's, so it
// needs no new memory. That loses the services' own demands, and so the totals are proved instead.
import ./peaks
import ./series { Series }
import ./units { Amount, PerResource, Resource }

// An amount for each hour, with no gaps.
pub type Demand = PerResource<Series>

spec fn all_have_hours(demands: [Demand], hours: Int) -> Bool {
  every demand in demands {
    demand.cpu.hours() == hours and demand.memory.hours() == hours
  }
}

// What some services use together in one hour.
pub spec fn load(demands: [Demand], services: [Size], resource: Resource, hour: Int) -> Int {
  require every service in services { service < demands.size }

  match resource {
    :cpu => services.sum(service => demands[service].cpu.at(hour))
    :memory => services.sum(service => demands[service].memory.at(hour))
  }
}

pub spec fn adds_up(total: Demand, demands: [Demand], services: [Size], hours: Int) -> Bool {
  (every service in services { service < demands.size })
    and total.cpu.hours() == hours
    and total.memory.hours() == hours
    and every hour in 0..hours {
      total.cpu.at(hour) == services.sum(service => demands[service].cpu.at(hour))
        and total.memory.at(hour) == services.sum(service => demands[service].memory.at(hour))
    }
}

// Each group has a position in `members` and `totals`. One that's been merged has no members.
pub type Ledger {
  pub readonly demands: ProofOnly<List<Demand>>,
  pub readonly service_count: Size,
  pub readonly hours: Size,
  pub readonly members: List<List<Size>>,
  pub readonly totals: List<Demand>,
}
  claim @service_count == @demands.size and @members.size == @totals.size
  claim all_have_hours(@demands, @hours)
  claim every group, services in @members {
    services.is_empty() or adds_up(@totals[group], @demands, services, @hours)
  }

// Gives each service a group of its own, at the same position.
pub fn Ledger.new(take demands: List<Demand>, hours: Size) -> Ledger {
  require demands.all(demand => demand.cpu.hours() == hours and demand.memory.hours() == hours)
  claim result.demands == old demands and result.hours == hours
  claim result.totals == old demands
    and every service, members in result.members { members == [service] }

  members = List.filled_by(demands.size, service => List.filled(1, Size(service)))
  Ledger {
    demands: proof_only(demands),
    service_count: demands.size,
    hours,
    members,
    totals: demands,
  }
}

fn no_demand() -> Demand {
  PerResource { cpu: Series.zeros(0), memory: Series.zeros(0) }
}

// Puts a new group at the end, with its members in order. `peak` is the two's combined peak.
pub fn Ledger.merge(edit self, a: Size, b: Size, peak: PerResource<Amount>) {
  require a != b and not @members[a].is_empty() and not @members[b].is_empty()
  claim @demands == old @demands and @hours == old @hours
  claim @totals.size == old @totals.size + 1
  claim peaks.own_peak(@totals[old @totals.size].cpu)
    == peaks.joint_peak((old @totals)[a].cpu, (old @totals)[b].cpu)
  claim peaks.own_peak(@totals[old @totals.size].memory)
    == peaks.joint_peak((old @totals)[a].memory, (old @totals)[b].memory)
  claim is_permutation(@members[old @totals.size], (old @members)[a] + (old @members)[b])
  claim every group in 0..old @totals.size {
    group == a
      or group == b
      or (@totals[group] == (old @totals)[group] and @members[group] == (old @members)[group])
  }

  services = (@members[a].take() + @members[b].take()).sorted()
  PerResource { cpu, memory } = replace(edit @totals[a], no_demand())
  other = replace(edit @totals[b], no_demand())
  total = PerResource {
    cpu: peaks.sum(cpu, take other.cpu, peak.cpu),
    memory: peaks.sum(memory, take other.memory, peak.memory),
  }

  @members.push(services)
  @totals.push(total)
}

// Moves the last group to the position of one that's been merged.
pub fn Ledger.swap_remove(edit self, group: Size) {
  claim @demands == old @demands and @hours == old @hours
  claim @members == (old @members).swap_removed(group)
  claim @totals == (old @totals).swap_removed(group)

  @members.swap_remove(group)
  @totals.swap_remove(group)
}

// Returns the position of the group that has just these services.
pub fn Ledger.find(self, services: [Size]) -> Size? {
  claim (result is not none) == @has(services)
  claim if result is some(group) {
    group < @totals.size and adds_up(@totals[group], @demands, services, @hours)
  }

  if services.is_empty() { return none }
  Size(try @members.find_where(members => members == services))
}

pub spec fn Ledger.has(self, services: [Size]) -> Bool {
  services.size > 0 and any members in @members { members == services }
}
