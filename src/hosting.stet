// What a hosting plan has to get right, and the check that every plan passes before it's used.
// The check adds up demand plainly, and shares none of the planner's sums.
import parallel
import ./prices { Headroom, ServerSize }
import ./series { Series, Stored }
import ./units { PerResource, Resource }

// An amount for each hour, with no gaps.
pub type Demand = PerResource<Series>

// All that a plan may depend on. A service is a position in `demands`, which has only the planning
// hours. No two services in one list of `apart` may share.
pub data Estate {
  hours: Size,
  demands: List<Demand>,
  apart: List<List<Size>>,
  sizes: List<ServerSize>,
  headroom: Headroom,
}
  where every demand in demands {
    demand.cpu.hours() == hours and demand.memory.hours() == hours
  }

pub data Server { size: ServerSize, services: List<Size> }

spec fn times_placed(servers: [Server], service: Int) -> Int {
  servers.sum(server => server.services.count(placed => placed == service))
}

pub spec fn places_each_once(estate: Estate, servers: [Server]) -> Bool {
  every service in 0..estate.demands.size { times_placed(servers, service) == 1 }
}

pub spec fn keeps_apart(estate: Estate, server: Server) -> Bool {
  every rule in estate.apart {
    every a in server.services {
      every b in server.services {
        if rule.has(a) and rule.has(b) { a == b }
      }
    }
  }
}

pub spec fn keeps_headroom(estate: Estate, server: Server) -> Bool {
  if any service in server.services { service >= estate.demands.size } { return false }
  every hour in 0..estate.hours {
    cpu = server.services.sum(service => estate.demands[service].cpu.at(hour))
    memory = server.services.sum(service => estate.demands[service].memory.at(hour))
    prices.leaves_free(cpu, server.size.capacity.cpu, estate.headroom)
      and prices.leaves_free(memory, server.size.capacity.memory, estate.headroom)
  }
}

pub spec fn keeps_rules(estate: Estate, servers: [Server]) -> Bool {
  places_each_once(estate, servers) and every server in servers {
    estate.sizes.has(server.size) and keeps_apart(estate, server) and keeps_headroom(estate, server)
  }
}

simd fn add_to<T: Stored>(edit loads: [Int], amounts: [T]) {
  require loads.size == amounts.size
  claim every hour, amount in amounts { loads[hour] == (old loads)[hour] + amount.value() }

  for hour in 0..loads.size { loads[hour] += Int(amounts[hour].value()) }
}

// Returns what the server's services use together, in each of the demands' hours.
pub fn Server.loads(self, demands: [Demand], resource: Resource, hours: Size) -> List<Int> {
  require every service in @services {
    service < demands.size and demands[service].get(resource).hours() == hours
  }

  claim result.size == hours
  claim every hour in 0..hours {
    result[hour] == @services.sum(service => demands[service].get(resource).at(hour))
  }

  var loads = List.filled(hours, 0)
  for done, service in @services {
    invariant loads.size == hours
    invariant every hour in 0..hours {
      loads[hour] == @services[..done].sum(other => demands[other].get(resource).at(hour))
    }

    match demands[service].get(resource) {
      :narrow(amounts) => add_to(edit loads, amounts)
      :wide(amounts) => add_to(edit loads, amounts)
    }
  }

  loads
}

fn is_separated(estate: Estate, server: Server) -> Bool {
  claim result == keeps_apart(estate, server)

  estate.apart.all(
    rule => server.services.all(
      a => not rule.has(a) or server.services.all(b => a == b or not rule.has(b))
    )
  )
}

fn has_headroom(estate: Estate, server: Server) -> Bool {
  claim result == keeps_headroom(estate, server)

  if server.services.any(service => service >= estate.demands.size) { return false }
  cpu_limit = prices.usable(server.size.capacity.cpu, estate.headroom)
  memory_limit = prices.usable(server.size.capacity.memory, estate.headroom)
  server.loads(estate.demands, :cpu, estate.hours).all(load => load <= cpu_limit)
    and server.loads(estate.demands, :memory, estate.hours).all(load => load <= memory_limit)
}

fn is_placed_once(estate: Estate, servers: [Server]) -> Bool {
  claim result == places_each_once(estate, servers)

  var counts = List.filled(estate.demands.size, 0)
  for done, server in servers {
    invariant counts.size == estate.demands.size
    invariant every one, count in counts { count == times_placed(servers[..done], one) }

    for at, service in server.services {
      invariant counts.size == estate.demands.size
      invariant every one, count in counts {
        count
          == times_placed(servers[..done], one)
            + server.services[..at].count(placed => placed == one)
      }

      if service < counts.size { counts[service] += 1 }
    }
  }

  counts.all(count => count == 1)
}

pub fn is_sound(estate: Estate, servers: [Server]) -> Bool {
  claim result == keeps_rules(estate, servers)

  verdicts = parallel.map(servers, server => {
    estate.sizes.has(server.size) and is_separated(estate, server) and has_headroom(estate, server)
  })

  is_placed_once(estate, servers) and verdicts.all(is_kept => is_kept)
}
