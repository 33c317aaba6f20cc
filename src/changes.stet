// Names a plan's servers, and finds how it differs from today's hosting.
import ./estates { Estate }
import ./hosting { Hosting, NamedServer }
import ./planner { Plan }
import ./spelling

fn server_names(estate: Estate, plan: Plan) -> List<Text> {
  claim if estate.today is some(today) {
    every at, home in plan.homes {
      if home.server is some(server) { result.get(at) == today.servers.get(server)?.name }
    }
  }

  today = estate.today else return List.filled_by(plan.servers.size, at => "{at + 1}")
  taken = Set.of(today.servers.map(server => spelling.appearance(server.name)))
  var number = 0
  plan.homes.map(home => {
    if home.server is some(server) { return today.servers[server].name }
    number += 1
    while taken.has(spelling.appearance("new-{number}")) { number += 1 }
    "new-{number}"
  })
}

// The servers keep the plan's order, and the services keep today's pins.
pub fn hosting_of(estate: Estate, plan: Plan, service_count: Size) -> Hosting {
  proved require plan.homes.size == plan.servers.size
    and every at, server in plan.servers { plan.homes[at].keeps_pins(server.services, estate) }
  claim result.placed.size == service_count and result.servers.size == plan.servers.size
  claim every at, server in plan.servers {
    result.servers[at].size == server.size
      and every service in server.services { result.placed.get(service) is some(some(_)) }
  }

  claim every service, placed in result.placed {
    if placed is some(at) {
      at < plan.servers.size and plan.servers[at].services.has(service)
    }
  }

  claim if estate.today is some(today) and estate.max_moves is some(most) {
    move_count(today, result) <= most
  }

  // The pins are today's, and each pinned service is on the server that it was.
  claim result.pinned == estate.today?.pinned
  claim if estate.today is some(today) and today.pinned is some(pinned) {
    every service, placed in result.placed {
      if pinned.get(service) == true
          and placed is not none
          and server_name(today, service) is some(name) {
        server_name(result, service) == name
      }
    }
  }

  names = server_names(estate, plan)
  var hosting = Hosting {
    servers: [],
    placed: List.filled(service_count, none),
    pinned: estate.today?.pinned,
  }

  for at, server in plan.servers {
    hosting.servers.push(NamedServer { name: names[at], size: server.size })
    for service in server.services { hosting.placed[service] = at }
  }

  if estate.today is some(today)
      and (move_count(today, hosting) != plan.moves or not estate.allows(plan.moves)) {
    panic("the planner miscounted its moves, or made too many")
  }

  hosting
}

spec fn server_name(hosting: Hosting, service: Int) -> Text? {
  hosting.servers.get(try try hosting.placed.get(service))?.name
}

// Returns the services that are moved or new, in order.
pub fn relocated(today: Hosting, planned: Hosting) -> List<Size> {
  claim every service: Size {
    result.has(service)
      == (service < planned.placed.size
        and server_name(today, service) != server_name(planned, service))
  }

  claim every later, service in result {
    every at in 0..later { result[at] < service }
  }

  List
    .filled_by(planned.placed.size, service => Size(service))
    .filter(service => today.server_of(service)?.name != planned.server_of(service)?.name)
}

// Placing a new service isn't a move.
pub fn move_count(today: Hosting, planned: Hosting) -> Int {
  relocated(today, planned).count(service => today.placed[service] is not none)
}

// The names of a server's sizes. One that's added has no `from`, and one that's given up no `to`.
pub data ServerChange { name: Text, from: Text? = none, to: Text? = none }

// Returns the servers that are resized, added or given up, in order of name.
pub fn server_changes(today: Hosting, planned: Hosting) -> List<ServerChange> {
  var by_name = Map<Text, ServerChange>()
  for NamedServer { name, size } in today.servers {
    by_name[name] = ServerChange { name, from: size.name }
  }

  for NamedServer { name, size } in planned.servers {
    by_name.get_or_insert(name, ServerChange { name }).to = size.name
  }

  by_name.values().filter(change => change.from != change.to).sorted_by(change => change.name[..])
}
