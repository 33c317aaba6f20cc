import random
import sim
import ./hosting { Hosting, NamedServer }
import ./prices { ServerSize }
import ./series { Series }
import ./units { Amount }

fn size(name: Str, cpu: u32, memory: u32, price: prices.Price) -> ServerSize {
  ServerSize { name, capacity: PerResource { cpu, memory }, price }
}

// An estate, with its services' demands.
data Case { estate: Estate, demands: List<Demand> }

fn Case.plan(self, batch: Size = 256) -> Plan { plan(@estate, @demands, batch) }

fn Case.with_sizes(self, take sizes: List<ServerSize>) -> Case {
  Case { ..self, estate: Estate { ..@estate, sizes } }
}

fn Case.with_today(self, take today: Hosting) -> Case {
  Case { ..self, estate: Estate { ..@estate, today } }
}

fn Case.with_max_moves(self, max_moves: Int?) -> Case {
  Case { ..self, estate: Estate { ..@estate, max_moves } }
}

// Each service uses the given processor, and a little memory.
fn estate_of(cpus: [List<Amount>], take apart: List<List<Size>> = []) -> Case {
  demands =
    cpus.map(cpu => Demand { cpu: Series.of(cpu), memory: Series.of(List.filled(cpu.size, 1)) })
  sizes: List<ServerSize> = [size("small", 100, 100, 10), size("large", 200, 200, 20)]
  Case { estate: Estate { hours: cpus[0].size, apart, sizes, headroom: 20 }, demands }
}

fn grouping(case: Case) -> List<List<Size>> { case.plan().servers.map(server => server.services) }

test "services share if their peaks fall at different times, and not if nothing is saved" {
  expect grouping(estate_of([[70, 10], [10, 70]])) == [[0, 1]]
  expect grouping(estate_of([[70, 10], [70, 10]])) == [[0], [1]]
  expect grouping(estate_of([[70, 10], [11, 70]])) == [[0], [1]]
}

test "the pair that saves most goes first" {
  expect grouping(estate_of([[150, 0], [0, 70], [0, 150]])) == [[0, 2], [1]]
}

test "services that must stay apart aren't brought together by a third" {
  expect grouping(estate_of([[1], [1], [1]], apart: [[1, 2]])) == [[0, 1], [2]]
}

test "every service that's too large is reported" {
  expect estate_of([[161], [160], [999]]).plan() fails TooLarge { services: [0, 2] }
}

test "the largest amounts and prices don't overflow" {
  most: Amount = units.max_amount
  var case = estate_of([[most, 0], [most, most], [0, most]])
  case.estate.sizes = [size("vast", most, most, 10_000_000_000)]
  case.estate.headroom = 0
  expect grouping(case) == [[0, 2], [1]]
}

// The plain version works everything out again for every pair, in every round.
fn plain_peak(case: Case, services: [Size]) -> (Int, Int) {
  var cpu = 0, memory = 0
  for hour in 0..case.estate.hours {
    cpu = max(cpu, services.sum(service => Int(case.demands[service].cpu.at(hour))))
    memory = max(memory, services.sum(service => Int(case.demands[service].memory.at(hour))))
  }

  (cpu, memory)
}

fn plain_size(case: Case, services: [Size]) -> ServerSize? {
  (cpu, memory) = plain_peak(case, services)
  percent = 100 - case.estate.headroom
  fitting = case.estate.sizes.filter(
    size => cpu * 100 <= percent * size.capacity.cpu
      and memory * 100 <= percent * size.capacity.memory
  )
  fitting.min_by(size => size.price)
}

fn breaks_rule(case: Case, services: [Size]) -> Bool {
  case.estate.apart.any(rule => services.count(service => rule.has(service)) > 1)
}

fn plain_merit(case: Case, a: List<Size>, b: List<Size>) -> (Money, Int, Int)? {
  both = a + b
  if breaks_rule(case, both) { return none }
  saving = (try plain_size(case, a)).price
    + (try plain_size(case, b)).price
    - (try plain_size(case, both)).price
  if saving <= 0 { return none }
  (first, second, together) = (plain_peak(case, a), plain_peak(case, b), plain_peak(case, both))
  (saving, first.0 + second.0 - together.0, first.1 + second.1 - together.1)
}

data PlainGroup { services: List<Size>, server: Size? = none }

fn plain_today(case: Case) -> Hosting {
  case.estate.today else Hosting { servers: [], placed: List.filled(case.demands.size, none) }
}

fn plain_pins(today: Hosting) -> List<Size> {
  pinned = today.pinned else return []
  List.filled_by(pinned.size, service => Size(service)).filter(service => pinned[service])
}

// Each of today's servers, with just its pinned services.
fn plain_pinned_groups(today: Hosting) -> List<PlainGroup> {
  List.filled_by(today.servers.size, server => PlainGroup {
    services: plain_pins(today).filter(service => today.placed[service] == server),
    server,
  })
}

fn plain_start(case: Case) -> (List<PlainGroup>, List<Eviction?>) {
  today = plain_today(case)
  var groups = plain_pinned_groups(today)
  var evictions: List<Eviction?> = List.filled(case.demands.size, none)
  for service, placed in today.placed {
    if plain_pins(today).has(service) { continue }
    if placed is some(server) {
      together = (groups[server].services + [service]).sorted()
      if breaks_rule(case, together) {
        evictions[service] = :apart
      } else if plain_size(case, together) is none {
        evictions[service] = :no_room
      } else {
        groups[server].services = together
        continue
      }
    }

    groups.push(PlainGroup { services: [service] })
  }

  (groups.sorted_by(group => group.services[0]), evictions)
}

fn plain_staying(today: Hosting, group: PlainGroup) -> Int {
  group.services.count(
    service => group.server is not none and today.placed[service] == group.server
  )
}

fn plain_moves(today: Hosting, groups: [PlainGroup]) -> Int {
  today.placed.count(server => server is not none)
    - groups.sum(group => plain_staying(today, group))
}

fn has_pin(today: Hosting, group: PlainGroup) -> Bool {
  plain_pins(today).any(service => group.services.has(service))
}

fn plain_merge(today: Hosting, take groups: List<PlainGroup>, a: Int, b: Int) -> List<PlainGroup> {
  sides = [groups.remove(b), groups.remove(a)]
  leader = sides
    .filter(side => side.server is not none)
    .min_by(
      side => (
        not has_pin(today, side),
        -plain_staying(today, side),
        today.servers[side.server else 0].name[..],
      )
    )
  services = (sides[0].services + sides[1].services).sorted()
  groups + [PlainGroup { services, server: leader?.server }]
}

fn plain_groups(case: Case) -> List<PlainGroup> {
  today = plain_today(case)
  var groups = plain_start(case).0
  loop {
    var best: ((Money, Int, Int), Int, Int)? = none
    for a in 0..groups.size {
      for b in a + 1..groups.size {
        merit = plain_merit(case, groups[a].services, groups[b].services) else continue
        if best is some(leader) and leader.0 >= merit { continue }
        if has_pin(today, groups[a]) and has_pin(today, groups[b]) { continue }
        moves = plain_moves(today, plain_merge(today, groups, a, b))
        if case.estate.max_moves is some(most) and moves > most { continue }
        best = (merit, a, b)
      }
    }

    (_, a, b) = best else break
    groups = plain_merge(today, groups, a, b)
  }

  groups.sorted_by(group => group.services[0])
}

// Of equally cheap sizes the first wins, so a server's present size is listed first.
fn plain_servers(case: Case) -> List<Server> {
  plain_groups(case).map(group => {
    var listed = copy case
    if group.server is some(server) {
      listed.estate.sizes.insert(0, plain_today(case).servers[server].size)
    }

    Server {
      size: plain_size(listed, group.services) else panic("it fits"),
      services: group.services,
    }
  })
}

// Few distinct amounts and prices, so that ties are common. The last size holds any one service.
fn any_estate(service_count: Int) -> Case {
  hours = sim.one_of([1, 2, 3, 9, 70, 170])
  var demands = List<Demand>(), apart = List<List<Size>>()
  for _ in 0..service_count {
    demands.push(PerResource { cpu: any_hours(hours), memory: any_hours(hours) })
  }

  for _ in 0..Sim.below(4) {
    apart.push(
      List.filled_by(service_count, service => Size(service)).filter(_ => Sim.below(3) == 0)
    )
  }

  sizes = List.filled_by(
    4,
    at => size(
      "size {at}",
      u32(10 + 10 * Sim.below(12)),
      u32(10 + 10 * Sim.below(12)),
      Money.units(100 * Sim.below(12)),
    ),
  )
  estate = Estate {
    hours,
    apart,
    sizes: sizes + [size("last", 100, 100, 12)],
    headroom: sim.one_of([0, 20, 33, 50]),
  }

  Case { estate, demands }
}

fn any_hours(hours: Int) -> Series {
  var amounts: List<Amount> = List.filled(hours, u32(5 * Sim.below(3)))
  for _ in 0..3 { amounts[Sim.below(hours)] = u32(10 * Sim.below(6)) }
  Series.of(amounts)
}

test "the plan is the plain version's, and costs no more than a server each" (count: u8) {
  case = any_estate(count % 10)
  found = case.plan(batch: sim.one_of([1, 3, 256]))
  expect found.servers == plain_servers(case)
  alone =
    List.filled_by(case.demands.size, service => plain_size(case, [service]) else panic("it fits"))
  expect found.bill() <= found.bill_alone
  expect found.bill_alone == alone.sum(size => size.price)
}

// Every hour differs, so a pair's peak is often in neither one's busiest hours. The largest unit
// spares more than a rank can tell apart.
fn noisy_estate(service_count: Int, hours: Int) -> Case {
  var rng = random.new(Sim.below(1_000_000))
  unit = sim.one_of([1, 1000, 1_000_000])
  var demands = List<Demand>()
  for _ in 0..service_count {
    demands.push(PerResource {
      cpu: noise(edit rng, hours, unit),
      memory: noise(edit rng, hours, unit),
    })
  }

  sizes = List.filled_by(sim.one_of([3, 40]), at => {
    (cpu, memory) = (20 + rng.below(200), 20 + rng.below(200))
    size("size {at}", u32(cpu * unit), u32(memory * unit), Money.units(20 + (cpu + memory) / 8 * 8))
  })

  last = size("last", u32(100 * unit), u32(100 * unit), 9)
  Case { estate: Estate { hours, apart: [[0, 1]], sizes: sizes + [last], headroom: 20 }, demands }
}

fn noise(edit rng: random.Rng, hours: Int, unit: Int) -> Series {
  most = (1 + rng.below(60)) * unit
  Series.of(List.filled_by(hours, _ => Amount(rng.below(most) * rng.below(101) / 100)))
}

test "the plan is the plain version's for noisy hours, and for many services" (many: Bool) {
  case = if many { noisy_estate(17 + Sim.below(20), 3) } else { noisy_estate(5, 700) }
  expect case.plan(batch: sim.one_of([1, 3, 256])).servers == plain_servers(case)
}

// Puts the services on servers with no regard for the rules, and leaves some out.
fn hosted_anyhow(case: Case) -> Case {
  count = case.demands.size
  servers = List.filled_by(Sim.below(count + 1), at => NamedServer {
    name: at.zero_pad(2),
    size: case.estate.sizes[Sim.below(case.estate.sizes.size)],
  })

  var placed: List<Size?> = List.filled(count, none)
  for at in 0..count {
    if at < servers.size {
      placed[at] = at
    } else if servers.size > 0 and Sim.below(5) > 0 {
      placed[at] = Sim.below(servers.size)
    }

    placed.swap(at, Sim.below(at + 1))
  }

  case.with_today(Hosting { servers, placed })
}

// Compares a plan with the plain version's, under some limit on moves or none, and returns it.
fn compared_plan(unlimited: Case) -> Plan {
  evictions = plain_start(unlimited).1
  evicted = evictions.count(eviction => eviction is not none)
  if evicted > 0 {
    expect unlimited.with_max_moves(evicted - 1).plan() fails TooManyEvictions { count: evicted }
  }

  case = if Sim.below(3) == 0 {
    unlimited
  } else {
    unlimited.with_max_moves(evicted + Sim.below(6))
  }

  found = case.plan(batch: sim.one_of([1, 3, 256]))
  expect found.evictions == evictions
  expect found.servers == plain_servers(case)
  expect found.homes.map(home => home.server) == plain_groups(case).map(group => group.server)
  found
}

fn any_hosted_estate(count: u8, is_noisy: Bool) -> Case {
  hosted_anyhow(if is_noisy { noisy_estate(2 + count % 24, 3) } else { any_estate(count % 10) })
}

test "from any hosting, the plan is the plain version's" (count: u8, is_noisy: Bool) {
  _ = compared_plan(any_hosted_estate(count, is_noisy))
}

// Pins a few of the services that have a server, or many, or all.
fn pinned_anyhow(case: Case) -> Case {
  (today, odds) = (plain_today(case), sim.one_of([6, 3, 2, 1]))
  pinned = today.placed.map(server => server is not none and Sim.below(odds) == 0)
  case.with_today(Hosting { ..today, pinned })
}

test "with any pins, the plan is the plain version's, and moves none" (count: u8, is_noisy: Bool) {
  case = pinned_anyhow(any_hosted_estate(count, is_noisy))
  today = plain_today(case)
  for group in plain_pinned_groups(today) {
    if breaks_rule(case, group.services) or plain_size(case, group.services) is none {
      expect case.plan() fails PinsClash { .. }
      return
    }
  }

  found = compared_plan(case)
  var moved = List<Size>()
  for at, server in found.servers {
    moved += server.services.filter(
      service => today.placed[service] is some(from) and found.homes[at].server != from
    )
  }

  expect found.moves == moved.size
  expect not plain_pins(today).any(service => moved.has(service))
}

// Puts each service on a new server, or one that can take it, and gives each any size that holds
// it.
fn hosted_soundly(case: Case) -> Case {
  var groups = List<List<Size>>(), placed = List<Size?>()
  for service in 0..case.demands.size {
    var at = Sim.below(groups.size + 1)
    together = (groups.get(at) else []) + [Size(service)]
    if breaks_rule(case, together) or plain_size(case, together) is none { at = groups.size }
    if at == groups.size { groups.push([]) }
    groups[at].push(service)
    placed.push(at)
  }

  servers = List.filled_by(groups.size, at => {
    sizes =
      case.estate.sizes.filter(size => plain_size(case.with_sizes([size]), groups[at]) is not none)
    NamedServer { name: at.zero_pad(2), size: sizes[Sim.below(sizes.size)] }
  })

  case.with_today(Hosting { servers, placed })
}

test "from hosting that keeps the rules, nothing is evicted and the bill doesn't rise" (count: u8) {
  case = hosted_soundly(any_estate(count % 12)).with_max_moves(sim.one_of([none, 0, 2]))
  for found in [case.plan(), pinned_anyhow(case).plan()] {
    expect found.evictions.all(eviction => eviction is none)
    expect found.bill() <= plain_today(case).servers.sum(server => server.size.price)
  }
}

test "a server isn't split to save, so the plan may cost more than a server each" {
  sizes: List<ServerSize> = [size("small", 100, 100, 10), size("large", 200, 200, 25)]
  today = Hosting { servers: [NamedServer { name: "x", size: sizes[1] }], placed: [0, 0] }
  found = estate_of([[70], [70]]).with_sizes(sizes).with_today(today).plan()
  expect found.bill() == 25 and found.bill_alone == 20
}

// Every server is small today.
fn hosted(case: Case, placed: List<Size?>, pinned: [Int]) -> Case {
  servers = List.filled_by(Set.of(placed.filter_map(server => server)).size, at => NamedServer {
    name: "{at}",
    size: case.estate.sizes[0],
  })

  pins = List.filled_by(placed.size, service => pinned.has(service))
  case.with_today(Hosting { servers, placed, pinned: pins })
}

test "a server keeps its pinned services first, and then the others by name" {
  crowded = estate_of([[70], [70], [70]])
  expect hosted(crowded, [0, 0, 0], pinned: []).plan().evictions == [none, none, :no_room]
  expect hosted(crowded, [0, 0, 0], pinned: [2]).plan().evictions == [none, :no_room, none]
  expect hosted(crowded, [0, 0, 0], pinned: [1, 2]).plan().evictions == [:no_room, none, none]
  expect hosted(crowded, [0, 0, 0], pinned: [0, 1, 2]).plan() fails PinsClash {
    service: 2,
    others: [0, 1],
    reason: :no_room,
  }
}

// The new service saves as much with either server's group, so it joins the older.
test "a group's age goes by the first service that it keeps, pinned or not" {
  case = estate_of([[10], [20], [10], [10]], apart: [[1, 2]])
  expect grouping(hosted(case, [1, 0, 1, none], pinned: [2])) == [[0, 2, 3], [1]]

  evicting = estate_of([[10], [20], [10], [10]], apart: [[0, 1, 2], [0, 3]])
  expect grouping(hosted(evicting, [1, 0, 1, none], pinned: [2])) == [[0], [1, 3], [2]]
}

// Each resource keeps to a few levels, so most pairs tie in it, and some tie in both. Several
// services fit the smaller size. The largest unit spares more than a rank can tell apart.
fn quiet_estate(service_count: Int, hours: Int) -> Case {
  var rng = random.new(Sim.below(1_000_000))
  unit = sim.one_of([1, 1_000_000])
  (cpu_levels, memory_levels) = (sim.one_of([2, 1, 4, 12]), sim.one_of([2, 1, 4, 12]))
  demands = List.filled_by(service_count, _ => PerResource {
    cpu: quiet_hours(edit rng, hours, cpu_levels, unit),
    memory: quiet_hours(edit rng, hours, memory_levels, unit),
  })

  most = u32(sim.one_of([30, 60]) * unit)
  sizes: List<ServerSize> = [size("small", most, most, 14), size("large", 4 * most, 4 * most, 53)]
  Case { estate: Estate { hours, apart: [[0, 1]], sizes, headroom: 20 }, demands }
}

fn quiet_hours(edit rng: random.Rng, hours: Int, levels: Int, unit: Int) -> Series {
  floor = rng.below(3)
  Series.of(List.filled_by(hours, _ => Amount((floor + rng.below(levels)) * unit)))
}

test "however quiet services tie, the plan is the plain version's" (many: Bool, is_hosted: Bool) {
  case = if many { quiet_estate(10 + Sim.below(10), 4) } else { quiet_estate(6, 200) }
  if is_hosted {
    _ = compared_plan(hosted_anyhow(case))
  } else {
    expect case.plan(batch: sim.one_of([1, 3, 256])).servers == plain_servers(case)
  }
}
