// What a hosting plan has to get right, and the check that every plan passes before it's used.
// The check adds up demand plainly, and shares none of the planner's sums.
import ./prices { Headroom, ServerSize }
import ./series { Series }
import ./units { PerResource, Resource }

// An amount for each hour, with no gaps.
pub type Demand = PerResource<Series>

// All that a plan may depend on. A service is a position in `demands`, which has only the planning
// hours. No two services in one list of `apart` may share.
pub data Estate {
  hours: Size,
  demands: List<Demand>,
  apart: List<List<Size>>,
  sizes: List<ServerSize>,
  headroom: Headroom,
}
  where every demand in demands {
    demand.cpu.hours() == hours and demand.memory.hours() == hours
  }

pub data Server { size: ServerSize, services: List<Size> }

pub spec fn places_each_once(estate: Estate, servers: [Server]) -> Bool {
  every service in 0..estate.demands.size {
    servers.sum(server => server.services.count(placed => placed == service)) == 1
  }
}

pub spec fn keeps_apart(estate: Estate, server: Server) -> Bool {
  every rule in estate.apart {
    every a in server.services {
      every b in server.services {
        if rule.has(a) and rule.has(b) { a == b }
      }
    }
  }
}

pub spec fn keeps_headroom(estate: Estate, server: Server) -> Bool {
  if any service in server.services { service >= estate.demands.size } { return false }
  every hour in 0..estate.hours {
    cpu = server.services.sum(service => estate.demands[service].cpu.at(hour))
    memory = server.services.sum(service => estate.demands[service].memory.at(hour))
    prices.leaves_free(cpu, server.size.capacity.cpu, estate.headroom)
      and prices.leaves_free(memory, server.size.capacity.memory, estate.headroom)
  }
}

pub spec fn keeps_rules(estate: Estate, servers: [Server]) -> Bool {
  places_each_once(estate, servers) and every server in servers {
    estate.sizes.has(server.size) and keeps_apart(estate, server) and keeps_headroom(estate, server)
  }
}

pub fn Server.load(self, demands: [Demand], resource: Resource, hour: Int) -> Int {
  @services.sum(service => Int(demands[service].get(resource).at(hour)))
}

fn is_separated(estate: Estate, server: Server) -> Bool {
  claim result == keeps_apart(estate, server)

  estate.apart.all(
    rule => server.services.all(
      a => not rule.has(a) or server.services.all(b => a == b or not rule.has(b))
    )
  )
}

fn has_headroom(estate: Estate, server: Server) -> Bool {
  claim result == keeps_headroom(estate, server)

  if server.services.any(service => service >= estate.demands.size) { return false }
  cpu_limit = prices.usable(server.size.capacity.cpu, estate.headroom)
  memory_limit = prices.usable(server.size.capacity.memory, estate.headroom)
  for hour in 0..estate.hours {
    if server.load(estate.demands, :cpu, hour) > cpu_limit { return false }
    if server.load(estate.demands, :memory, hour) > memory_limit { return false }
  }

  true
}

pub fn is_sound(estate: Estate, servers: [Server]) -> Bool {
  claim result == keeps_rules(estate, servers)

  for service in 0..estate.demands.size {
    if servers.sum(server => server.services.count(placed => placed == service)) != 1 {
      return false
    }
  }

  servers.all(
    server => estate.sizes.has(server.size)
      and is_separated(estate, server)
      and has_headroom(estate, server)
  )
}
