// How full a plan's servers get.
import ./estates { Server }
import ./planner { Plan }
import ./prices { Capacity }
import ./units { Resource }

// The use of one resource on one server, in one hour.
pub data Usage { hour: Int, resource: Resource, load: Int, capacity: Capacity }

pub fn Usage.new(server: Server, resource: Resource, hour: Int, load: Int) -> Usage {
  Usage { hour, resource, load, capacity: server.size.capacity.get(resource) }
}

pub spec fn Usage.is_as_full(self, load: Int, capacity: Int) -> Bool {
  @load * capacity >= load * @capacity
}

pub fn Usage.is_tighter(self, other: Usage) -> Bool {
  claim result == not other.is_as_full(@load, @capacity)

  i128(@load) * other.capacity > i128(other.load) * @capacity
}

// Returns the use of whichever resource is fuller, or of equally full ones, the earlier.
pub fn tighter(cpu: Usage, memory: Usage) -> Usage {
  if memory.is_tighter(cpu) or (memory.hour < cpu.hour and not cpu.is_tighter(memory)) {
    memory
  } else {
    cpu
  }
}

// Returns each server's position and its tightest planning hour, with the tightest first. Listing
// only one hour for each stops a server with a steady load from crowding out the others.
pub fn tightest_hours(plan: Plan) -> List<(Int, Usage)> {
  var hours = List.filled_by(plan.servers.size, at => {
    (server, peak) = (plan.servers[at], plan.peaks[at])
    cpu = Usage(server, :cpu, peak.cpu.hour, peak.cpu.amount)
    (at, tighter(cpu, Usage(server, :memory, peak.memory.hour, peak.memory.amount)))
  })

  hours.sort_with((a, b) => a.1.is_tighter(b.1))
  hours
}
