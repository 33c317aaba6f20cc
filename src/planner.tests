// Cases that were worked out by hand come first, and then drawn ones, against the plain planner.
import sim
import ./cases { Case, size }
import ./drawn_cases {
  any_estate, any_hosted_estate, hosted_anyhow, hosted_soundly, noisy_estate, pinned_anyhow,
  quiet_estate,
}
import ./hosting { Hosting, NamedServer }
import ./plain_planner {
  breaks_rule, plain_groups, plain_pinned_groups, plain_pins, plain_servers, plain_size,
  plain_start, plain_today,
}
import ./series { Series }
import ./units { Amount }

fn Case.plan(self, batch: Size = 256) -> Plan { plan(@estate, @demands, batch) }

// Each service uses the given processor, and a little memory.
fn estate_of(cpus: [List<Amount>], take apart: List<List<Size>> = []) -> Case {
  demands =
    cpus.map(cpu => Demand { cpu: Series.of(cpu), memory: Series.of(List.filled(cpu.size, 1)) })
  sizes: List<ServerSize> = [size("small", 100, 100, 10), size("large", 200, 200, 20)]
  Case { estate: Estate { hours: cpus[0].size, apart, sizes, headroom: 20 }, demands }
}

fn grouping(case: Case) -> List<List<Size>> { case.plan().servers.map(server => server.services) }

test "services share if their peaks fall at different times, and not if nothing is saved" {
  expect grouping(estate_of([[70, 10], [10, 70]])) == [[0, 1]]
  expect grouping(estate_of([[70, 10], [70, 10]])) == [[0], [1]]
  expect grouping(estate_of([[70, 10], [11, 70]])) == [[0], [1]]
}

test "the pair that saves most goes first" {
  expect grouping(estate_of([[150, 0], [0, 70], [0, 150]])) == [[0, 2], [1]]
}

test "services that must stay apart aren't brought together by a third" {
  expect grouping(estate_of([[1], [1], [1]], apart: [[1, 2]])) == [[0, 1], [2]]
}

test "every service that's too large is reported" {
  expect estate_of([[161], [160], [999]]).plan() fails TooLarge { services: [0, 2] }
}

test "the largest amounts and prices don't overflow" {
  most: Amount = units.max_amount
  var case = estate_of([[most, 0], [most, most], [0, most]])
  case.estate.sizes = [size("vast", most, most, 10_000_000_000)]
  case.estate.headroom = 0
  expect grouping(case) == [[0, 2], [1]]
}

test "a server isn't split to save, so the plan may cost more than a server each" {
  sizes: List<ServerSize> = [size("small", 100, 100, 10), size("large", 200, 200, 25)]
  today = Hosting { servers: [NamedServer { name: "x", size: sizes[1] }], placed: [0, 0] }
  found = estate_of([[70], [70]]).with_sizes(sizes).with_today(today).plan()
  expect found.bill() == 25 and found.bill_alone == 20
}

// Every server is small today.
fn hosted(case: Case, placed: List<Size?>, pinned: [Int]) -> Case {
  servers = List.filled_by(Set.of(placed.filter_map(server => server)).size, at => NamedServer {
    name: "{at}",
    size: case.estate.sizes[0],
  })

  pins = List.filled_by(placed.size, service => pinned.has(service))
  case.with_today(Hosting { servers, placed, pinned: pins })
}

test "a server keeps its pinned services first, and then the others by name" {
  crowded = estate_of([[70], [70], [70]])
  expect hosted(crowded, [0, 0, 0], pinned: []).plan().evictions == [none, none, :no_room]
  expect hosted(crowded, [0, 0, 0], pinned: [2]).plan().evictions == [none, :no_room, none]
  expect hosted(crowded, [0, 0, 0], pinned: [1, 2]).plan().evictions == [:no_room, none, none]
  expect hosted(crowded, [0, 0, 0], pinned: [0, 1, 2]).plan() fails PinsClash {
    service: 2,
    others: [0, 1],
    reason: :no_room,
  }
}

// The new service saves as much with either server's group, so it joins the older.
test "a group's age goes by the first service that it keeps, pinned or not" {
  case = estate_of([[10], [20], [10], [10]], apart: [[1, 2]])
  expect grouping(hosted(case, [1, 0, 1, none], pinned: [2])) == [[0, 2, 3], [1]]

  evicting = estate_of([[10], [20], [10], [10]], apart: [[0, 1, 2], [0, 3]])
  expect grouping(hosted(evicting, [1, 0, 1, none], pinned: [2])) == [[0], [1, 3], [2]]
}

test "the plan is the plain version's, and costs no more than a server each" (count: u8) {
  case = any_estate(count % 10)
  found = case.plan(batch: sim.one_of([1, 3, 256]))
  expect found.servers == plain_servers(case)
  alone =
    List.filled_by(case.demands.size, service => plain_size(case, [service]) else panic("it fits"))
  expect found.bill() <= found.bill_alone
  expect found.bill_alone == alone.sum(size => size.price)
}

test "the plan is the plain version's for noisy hours, and for many services" (many: Bool) {
  case = if many { noisy_estate(17 + Sim.below(20), 3) } else { noisy_estate(5, 700) }
  expect case.plan(batch: sim.one_of([1, 3, 256])).servers == plain_servers(case)
}

// Compares a plan with the plain version's, under some limit on moves or none, and returns it.
fn compared_plan(unlimited: Case) -> Plan {
  evictions = plain_start(unlimited).1
  evicted = evictions.count(eviction => eviction is not none)
  if evicted > 0 {
    expect unlimited.with_max_moves(evicted - 1).plan() fails TooManyEvictions { count: evicted }
  }

  case = if Sim.below(3) == 0 {
    unlimited
  } else {
    unlimited.with_max_moves(evicted + Sim.below(6))
  }

  found = case.plan(batch: sim.one_of([1, 3, 256]))
  expect found.evictions == evictions
  expect found.servers == plain_servers(case)
  expect found.homes.map(home => home.server) == plain_groups(case).map(group => group.server)
  found
}

test "from any hosting, the plan is the plain version's" (count: u8, is_noisy: Bool) {
  _ = compared_plan(any_hosted_estate(count, is_noisy))
}

test "with any pins, the plan is the plain version's, and moves none" (count: u8, is_noisy: Bool) {
  case = pinned_anyhow(any_hosted_estate(count, is_noisy))
  today = plain_today(case)
  for group in plain_pinned_groups(today) {
    if breaks_rule(case, group.services) or plain_size(case, group.services) is none {
      expect case.plan() fails PinsClash { .. }
      return
    }
  }

  found = compared_plan(case)
  var moved = List<Size>()
  for at, server in found.servers {
    moved += server.services.filter(
      service => today.placed[service] is some(from) and found.homes[at].server != from
    )
  }

  expect found.moves == moved.size
  expect not plain_pins(today).any(service => moved.has(service))
}

test "from hosting that keeps the rules, nothing is evicted and the bill doesn't rise" (count: u8) {
  case = hosted_soundly(any_estate(count % 12)).with_max_moves(sim.one_of([none, 0, 2]))
  for found in [case.plan(), pinned_anyhow(case).plan()] {
    expect found.evictions.all(eviction => eviction is none)
    expect found.bill() <= plain_today(case).servers.sum(server => server.size.price)
  }
}

test "however quiet services tie, the plan is the plain version's" (many: Bool, is_hosted: Bool) {
  case = if many { quiet_estate(10 + Sim.below(10), 4) } else { quiet_estate(6, 200) }
  if is_hosted {
    _ = compared_plan(hosted_anyhow(case))
  } else {
    expect case.plan(batch: sim.one_of([1, 3, 256])).servers == plain_servers(case)
  }
}
