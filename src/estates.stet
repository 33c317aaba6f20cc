// The rules, sizes and hosting that a plan is made from, and the servers that it's made of.
import ./hosting { Hosting }
import ./ledgers { Demand }
import ./peaks
import ./prices { Headroom, ServerSize }

// All that a plan may depend on, apart from each service's demand in the planning `hours`. A
// service is a position among those demands. No two services in one list of `apart` may share.
// Today's servers are in order of name.
pub data Estate {
  hours: Size,
  apart: List<List<Size>>,
  sizes: List<ServerSize>,
  headroom: Headroom,
  today: Hosting? = none,
  max_moves: Int? = none,
}

pub fn Estate.allows(self, moves: Int) -> Bool {
  claim result == not (@max_moves is some(most) and moves > most)

  if @max_moves is some(most) { moves <= most } else { true }
}

// Returns a position among today's servers, or none for a new service.
pub fn Estate.server_today(self, service: Int) -> Size? { (try @today).placed[service] }

pub fn Estate.is_pinned(self, service: Int) -> Bool {
  @today is some(today) and today.is_pinned(service)
}

pub spec fn Estate.has_pins(self) -> Bool {
  any service: Size { @is_pinned(service) }
}

pub spec fn Estate.cost(self, cpu: Int, memory: Int) -> Int {
  prices.lowest_cost(@sizes, @headroom, cpu, memory)
}

// What a demand would cost on a server of its own, in hundredths.
pub spec fn Estate.cost_alone(self, demand: Demand) -> Int {
  @cost(peaks.own_peak(demand.cpu), peaks.own_peak(demand.memory))
}

pub data Server { size: ServerSize, services: List<Size> }
