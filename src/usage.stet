// How full a plan's servers get.
import ./hosting { Demand, Estate, Server }
import ./units { Resource }

// The use of one resource on one server, in one hour.
pub data Usage { hour: Int, resource: Resource, load: Int, capacity: Int }

pub fn Usage.new(server: Server, demands: [Demand], resource: Resource, hour: Int) -> Usage {
  load = server.load(demands, resource, hour)
  Usage { hour, resource, load, capacity: server.size.capacity.get(resource) }
}

pub fn Usage.is_tighter(self, other: Usage) -> Bool {
  i128(@load) * other.capacity > i128(other.load) * @capacity
}

// Returns the use of whichever resource is fuller.
pub fn in_hour(server: Server, demands: [Demand], hour: Int) -> Usage {
  (cpu, memory) = (Usage(server, demands, :cpu, hour), Usage(server, demands, :memory, hour))
  if memory.is_tighter(cpu) { memory } else { cpu }
}

// Returns the first of the hours in `from..to` in which the server is fullest.
pub fn tightest(server: Server, demands: [Demand], from: Int, to: Int) -> Usage {
  require from < to

  var worst = in_hour(server, demands, from)
  for hour in from + 1..to {
    usage = in_hour(server, demands, hour)
    if usage.is_tighter(worst) { worst = usage }
  }

  worst
}

// Returns each server's position and its tightest planning hour, with the tightest first. Listing
// only one hour for each stops a server with a steady load from crowding out the others.
pub fn tightest_hours(estate: Estate, servers: [Server]) -> List<(Int, Usage)> {
  var hours =
    List.filled_by(servers.size, at => (at, tightest(servers[at], estate.demands, 0, estate.hours)))
  hours.sort_with((a, b) => a.1.is_tighter(b.1))
  hours
}
