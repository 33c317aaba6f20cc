// A plain version of the planner, which works everything out again for every pair, in every round.
// It uses only the program's types, so that one slip can't change both.
import ./cases { Case }
import ./estates { Server }
import ./evictions { Eviction }
import ./hosting { Hosting }
import ./prices { Money, ServerSize }

fn plain_peak(case: Case, services: [Size]) -> (Int, Int) {
  var cpu = 0, memory = 0
  for hour in 0..case.estate.hours {
    cpu = max(cpu, services.sum(service => Int(case.demands[service].cpu.at(hour))))
    memory = max(memory, services.sum(service => Int(case.demands[service].memory.at(hour))))
  }

  (cpu, memory)
}

pub fn plain_size(case: Case, services: [Size]) -> ServerSize? {
  (cpu, memory) = plain_peak(case, services)
  percent = 100 - case.estate.headroom
  fitting = case.estate.sizes.filter(
    size => cpu * 100 <= percent * size.capacity.cpu
      and memory * 100 <= percent * size.capacity.memory
  )
  fitting.min_by(size => size.price)
}

pub fn breaks_rule(case: Case, services: [Size]) -> Bool {
  case.estate.apart.any(rule => services.count(service => rule.has(service)) > 1)
}

fn plain_merit(case: Case, a: List<Size>, b: List<Size>) -> (Money, Int, Int)? {
  both = a + b
  if breaks_rule(case, both) { return none }
  saving = (try plain_size(case, a)).price
    + (try plain_size(case, b)).price
    - (try plain_size(case, both)).price
  if saving <= 0 { return none }
  (first, second, together) = (plain_peak(case, a), plain_peak(case, b), plain_peak(case, both))
  (saving, first.0 + second.0 - together.0, first.1 + second.1 - together.1)
}

pub data PlainGroup { services: List<Size>, server: Size? = none }

pub fn plain_today(case: Case) -> Hosting {
  case.estate.today else Hosting { servers: [], placed: List.filled(case.demands.size, none) }
}

pub fn plain_pins(today: Hosting) -> List<Size> {
  pinned = today.pinned else return []
  List.filled_by(pinned.size, service => Size(service)).filter(service => pinned[service])
}

// Each of today's servers, with just its pinned services.
pub fn plain_pinned_groups(today: Hosting) -> List<PlainGroup> {
  List.filled_by(today.servers.size, server => PlainGroup {
    services: plain_pins(today).filter(service => today.placed[service] == server),
    server,
  })
}

pub fn plain_start(case: Case) -> (List<PlainGroup>, List<Eviction?>) {
  today = plain_today(case)
  var groups = plain_pinned_groups(today)
  var evictions: List<Eviction?> = List.filled(case.demands.size, none)
  for service, placed in today.placed {
    if plain_pins(today).has(service) { continue }
    if placed is some(server) {
      together = (groups[server].services + [service]).sorted()
      if breaks_rule(case, together) {
        evictions[service] = :apart
      } else if plain_size(case, together) is none {
        evictions[service] = :no_room
      } else {
        groups[server].services = together
        continue
      }
    }

    groups.push(PlainGroup { services: [service] })
  }

  (groups.sorted_by(group => group.services[0]), evictions)
}

fn plain_staying(today: Hosting, group: PlainGroup) -> Int {
  group.services.count(
    service => group.server is not none and today.placed[service] == group.server
  )
}

fn plain_moves(today: Hosting, groups: [PlainGroup]) -> Int {
  today.placed.count(server => server is not none)
    - groups.sum(group => plain_staying(today, group))
}

fn has_pin(today: Hosting, group: PlainGroup) -> Bool {
  plain_pins(today).any(service => group.services.has(service))
}

fn plain_merge(today: Hosting, take groups: List<PlainGroup>, a: Int, b: Int) -> List<PlainGroup> {
  sides = [groups.remove(b), groups.remove(a)]
  leader = sides
    .filter(side => side.server is not none)
    .min_by(
      side => (
        not has_pin(today, side),
        -plain_staying(today, side),
        today.servers[side.server else 0].name[..],
      )
    )
  services = (sides[0].services + sides[1].services).sorted()
  groups + [PlainGroup { services, server: leader?.server }]
}

pub fn plain_groups(case: Case) -> List<PlainGroup> {
  today = plain_today(case)
  var groups = plain_start(case).0
  loop {
    var best: ((Money, Int, Int), Int, Int)? = none
    for a in 0..groups.size {
      for b in a + 1..groups.size {
        merit = plain_merit(case, groups[a].services, groups[b].services) else continue
        if best is some(leader) and leader.0 >= merit { continue }
        if has_pin(today, groups[a]) and has_pin(today, groups[b]) { continue }
        moves = plain_moves(today, plain_merge(today, groups, a, b))
        if case.estate.max_moves is some(most) and moves > most { continue }
        best = (merit, a, b)
      }
    }

    (_, a, b) = best else break
    groups = plain_merge(today, groups, a, b)
  }

  groups.sorted_by(group => group.services[0])
}

// Of equally cheap sizes the first wins, so a server's present size is listed first.
pub fn plain_servers(case: Case) -> List<Server> {
  plain_groups(case).map(group => {
    var listed = copy case
    if group.server is some(server) {
      listed.estate.sizes.insert(0, plain_today(case).servers[server].size)
    }

    Server {
      size: plain_size(listed, group.services) else panic("it fits"),
      services: group.services,
    }
  })
}
