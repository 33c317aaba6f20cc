// Draws estates at random for the planner's tests, and then hosting and pins for them.
import random
import sim
import ./cases { Case, size }
import ./estates { Estate }
import ./hosting { Hosting, NamedServer }
import ./ledgers { Demand }
import ./plain_planner { breaks_rule, plain_size, plain_today }
import ./prices { Money, ServerSize }
import ./series { Series }
import ./units { Amount, PerResource }

// Few distinct amounts and prices, so that ties are common. The last size holds any one service.
pub fn any_estate(service_count: Int) -> Case {
  hours = sim.one_of([1, 2, 3, 9, 70, 170])
  var demands = List<Demand>(), apart = List<List<Size>>()
  for _ in 0..service_count {
    demands.push(PerResource { cpu: any_hours(hours), memory: any_hours(hours) })
  }

  for _ in 0..Sim.below(4) {
    apart.push(
      List.filled_by(service_count, service => Size(service)).filter(_ => Sim.below(3) == 0)
    )
  }

  sizes = List.filled_by(
    4,
    at => size(
      "size {at}",
      u32(10 + 10 * Sim.below(12)),
      u32(10 + 10 * Sim.below(12)),
      Money.units(100 * Sim.below(12)),
    ),
  )
  estate = Estate {
    hours,
    apart,
    sizes: sizes + [size("last", 100, 100, 12)],
    headroom: sim.one_of([0, 20, 33, 50]),
  }

  Case { estate, demands }
}

fn any_hours(hours: Int) -> Series {
  var amounts: List<Amount> = List.filled(hours, u32(5 * Sim.below(3)))
  for _ in 0..3 { amounts[Sim.below(hours)] = u32(10 * Sim.below(6)) }
  Series.of(amounts)
}

// Every hour differs, so a pair's peak is often in neither one's busiest hours. The largest unit
// spares more than a rank can tell apart.
pub fn noisy_estate(service_count: Int, hours: Int) -> Case {
  var rng = random.new(Sim.below(1_000_000))
  unit = sim.one_of([1, 1000, 1_000_000])
  var demands = List<Demand>()
  for _ in 0..service_count {
    demands.push(PerResource {
      cpu: noise(edit rng, hours, unit),
      memory: noise(edit rng, hours, unit),
    })
  }

  sizes = List.filled_by(sim.one_of([3, 40]), at => {
    (cpu, memory) = (20 + rng.below(200), 20 + rng.below(200))
    size("size {at}", u32(cpu * unit), u32(memory * unit), Money.units(20 + (cpu + memory) / 8 * 8))
  })

  last = size("last", u32(100 * unit), u32(100 * unit), 9)
  Case { estate: Estate { hours, apart: [[0, 1]], sizes: sizes + [last], headroom: 20 }, demands }
}

fn noise(edit rng: random.Rng, hours: Int, unit: Int) -> Series {
  most = (1 + rng.below(60)) * unit
  Series.of(List.filled_by(hours, _ => Amount(rng.below(most) * rng.below(101) / 100)))
}

// Each resource keeps to a few levels, so most pairs tie in it, and some tie in both. Several
// services fit the smaller size. The largest unit spares more than a rank can tell apart.
pub fn quiet_estate(service_count: Int, hours: Int) -> Case {
  var rng = random.new(Sim.below(1_000_000))
  unit = sim.one_of([1, 1_000_000])
  (cpu_levels, memory_levels) = (sim.one_of([2, 1, 4, 12]), sim.one_of([2, 1, 4, 12]))
  demands = List.filled_by(service_count, _ => PerResource {
    cpu: quiet_hours(edit rng, hours, cpu_levels, unit),
    memory: quiet_hours(edit rng, hours, memory_levels, unit),
  })

  most = u32(sim.one_of([30, 60]) * unit)
  sizes: List<ServerSize> = [size("small", most, most, 14), size("large", 4 * most, 4 * most, 53)]
  Case { estate: Estate { hours, apart: [[0, 1]], sizes, headroom: 20 }, demands }
}

fn quiet_hours(edit rng: random.Rng, hours: Int, levels: Int, unit: Int) -> Series {
  floor = rng.below(3)
  Series.of(List.filled_by(hours, _ => Amount((floor + rng.below(levels)) * unit)))
}

// Puts the services on servers with no regard for the rules, and leaves some out.
pub fn hosted_anyhow(case: Case) -> Case {
  count = case.demands.size
  servers = List.filled_by(Sim.below(count + 1), at => NamedServer {
    name: at.zero_pad(2),
    size: case.estate.sizes[Sim.below(case.estate.sizes.size)],
  })

  var placed: List<Size?> = List.filled(count, none)
  for at in 0..count {
    if at < servers.size {
      placed[at] = at
    } else if servers.size > 0 and Sim.below(5) > 0 {
      placed[at] = Sim.below(servers.size)
    }

    placed.swap(at, Sim.below(at + 1))
  }

  case.with_today(Hosting { servers, placed })
}

pub fn any_hosted_estate(count: u8, is_noisy: Bool) -> Case {
  hosted_anyhow(if is_noisy { noisy_estate(2 + count % 24, 3) } else { any_estate(count % 10) })
}

// Pins a few of the services that have a server, or many, or all.
pub fn pinned_anyhow(case: Case) -> Case {
  (today, odds) = (plain_today(case), sim.one_of([6, 3, 2, 1]))
  pinned = today.placed.map(server => server is not none and Sim.below(odds) == 0)
  case.with_today(Hosting { ..today, pinned })
}

// Puts each service on a new server, or one that can take it, and gives each any size that holds
// it.
pub fn hosted_soundly(case: Case) -> Case {
  var groups = List<List<Size>>(), placed = List<Size?>()
  for service in 0..case.demands.size {
    var at = Sim.below(groups.size + 1)
    together = (groups.get(at) else []) + [Size(service)]
    if breaks_rule(case, together) or plain_size(case, together) is none { at = groups.size }
    if at == groups.size { groups.push([]) }
    groups[at].push(service)
    placed.push(at)
  }

  servers = List.filled_by(groups.size, at => {
    sizes =
      case.estate.sizes.filter(size => plain_size(case.with_sizes([size]), groups[at]) is not none)
    NamedServer { name: at.zero_pad(2), size: sizes[Sim.below(sizes.size)] }
  })

  case.with_today(Hosting { servers, placed })
}
