// Replays the weeks that were held back on a plan's servers.
part proofs/backtest

import bitset { BitSet }
import parallel
import ./estates { Estate, Server }
import ./history { History, hours_per_week }
import ./ledgers { Demand }
import ./prices { Headroom }
import ./series { Stored }
import ./units { PerResource, Resource }
import ./usage { Usage }

// How some servers fared over some hours. Each count is of server-hours.
pub data Outcome {
  short: Int,       // without the required headroom
  overloaded: Int,  // short, and beyond the server's whole capacity
  estimated: Int,   // short, while one of the server's readings was missing
  tightest: Usage,
}

type Trouble = short | overloaded | estimated

spec fn Outcome.count(self, trouble: Trouble) -> Int {
  match trouble {
    :short => @short
    :overloaded => @overloaded
    :estimated => @estimated
  }
}

pub data Backtest { by_week: List<Outcome>, by_server: List<Outcome> }

// The plain version of the held-back figures. Its hours count from the first that was held back.
spec data Trial { past: History, estate: Estate, held_back: List<Demand> }

spec fn Trial.load(self, server: Server, resource: Resource, at: Int) -> Int {
  if any service in server.services { service >= @held_back.size } { return 0 }
  ledgers.load(@held_back, server.services, resource, at)
}

spec fn Trial.lacks(self, server: Server, at: Int, percent_free: Int) -> Bool {
  not (prices.leaves_free(@load(server, :cpu, at), server.size.capacity.cpu, percent_free)
    and prices.leaves_free(@load(server, :memory, at), server.size.capacity.memory, percent_free))
}

spec fn has_gap(past: History, services: [Size], hour: Int) -> Bool {
  any at in services {
    past.services.get(at) is some(service)
      and (service.missing.cpu.has(hour) or service.missing.memory.has(hour))
  }
}

// Whether an hour counts toward one of a server's figures.
spec fn Trial.has(self, trouble: Trouble, server: Server, at: Int) -> Bool {
  opaque

  match trouble {
    :short => @lacks(server, at, @estate.headroom)
    :overloaded => @lacks(server, at, 0)
    :estimated => @lacks(server, at, @estate.headroom)
      and 0 <= at < @past.hours
      and has_gap(@past, server.services, @estate.hours + at)
  }
}

spec fn Trial.count(self, trouble: Trouble, server: Server, from: Int, to: Int) -> Int {
  range_list(from, to).sum(at => Int(@has(trouble, server, at)))
}

// The server really has this use, in one of these hours.
spec fn Trial.shows(self, used: Usage, server: Server, from: Int, to: Int) -> Bool {
  from <= used.hour - @estate.hours < to
    and used.load == @load(server, used.resource, used.hour - @estate.hours)
    and used.capacity == server.size.capacity.get(used.resource)
}

spec fn Trial.stays_within(self, used: Usage, server: Server, from: Int, to: Int) -> Bool {
  every at in from..to {
    used.is_as_full(@load(server, :cpu, at), server.size.capacity.cpu)
      and used.is_as_full(@load(server, :memory, at), server.size.capacity.memory)
  }
}

// The outcome has one server's figures for some hours.
spec fn Trial.gives(self, outcome: Outcome, server: Server, from: Int, to: Int) -> Bool {
  (every trouble: Trouble { outcome.count(trouble) == @count(trouble, server, from, to) })
    and @shows(outcome.tightest, server, from, to)
    and @stays_within(outcome.tightest, server, from, to)
}

// The outcome has all the servers' figures for some hours.
spec fn Trial.gives_for_all(self, outcome: Outcome, servers: [Server], from: Int, to: Int) -> Bool {
  (every trouble: Trouble {
    outcome.count(trouble) == servers.sum(server => @count(trouble, server, from, to))
  })
    and (any server in servers { @shows(outcome.tightest, server, from, to) })
    and every server in servers { @stays_within(outcome.tightest, server, from, to) }
}

spec fn Outcome.sums_up(self, parts: [Outcome]) -> Bool {
  (every trouble: Trouble { @count(trouble) == parts.sum(part => part.count(trouble)) })
    and (any part in parts { part.tightest == @tightest })
    and every part in parts {
      @tightest.is_as_full(part.tightest.load, part.tightest.capacity)
    }
}

fn total(outcomes: [Outcome]) -> Outcome {
  require not outcomes.is_empty()
  claim result.sums_up(outcomes)

  var sum = outcomes[0]
  for done, outcome in outcomes[1..] {
    invariant sum.sums_up(outcomes[..done + 1])

    sum.short += outcome.short
    sum.overloaded += outcome.overloaded
    sum.estimated += outcome.estimated
    if outcome.tightest.is_tighter(sum.tightest) { sum.tightest = outcome.tightest }
  }

  sum
}

// Judges an hour by whichever resource is fuller.
fn judge(
  server: Server,
  gaps: BitSet,
  headroom: Headroom,
  hour: Int,
  load: PerResource<Int>,
) -> Outcome {
  spec capacity = server.size.capacity
  claim result.short == Int(
    not (prices.leaves_free(load.cpu, capacity.cpu, headroom)
      and prices.leaves_free(load.memory, capacity.memory, headroom))
  )
  claim result.overloaded == Int(load.cpu > capacity.cpu or load.memory > capacity.memory)
  claim result.tightest.is_as_full(load.cpu, capacity.cpu)
    and result.tightest.is_as_full(load.memory, capacity.memory)

  used =
    usage.tighter(Usage(server, :cpu, hour, load.cpu), Usage(server, :memory, hour, load.memory))
  is_short = used.load > prices.usable(server.size.capacity.get(used.resource), headroom)
  Outcome {
    short: Int(is_short),
    overloaded: Int(used.load > used.capacity),
    estimated: Int(is_short and gaps.has(used.hour)),
    tightest: used,
  }
}

simd fn add_to<T: Stored>(edit loads: [Int], amounts: [T]) {
  require loads.size == amounts.size
  claim every hour, amount in amounts { loads[hour] == (old loads)[hour] + amount.value() }

  for hour in 0..loads.size { loads[hour] += Int(amounts[hour].value()) }
}

// Returns what the server's services use together, in each of the demands' hours.
fn loads(server: Server, demands: [Demand], resource: Resource, hours: Size) -> List<Int> {
  claim result.size == hours and every service in server.services { service < demands.size }
  claim every hour, load in result {
    load == ledgers.load(demands, server.services, resource, hour)
  }

  var totals = List.filled(hours, 0)
  for service in server.services {
    match demands[service].get(resource) {
      :narrow(amounts) => add_to(edit totals, amounts)
      :wide(amounts) => add_to(edit totals, amounts)
    }
  }

  totals
}

// Returns the outcome of each held-back hour.
fn replay(past: History, estate: Estate, held_back: [Demand], server: Server) -> List<Outcome> {
  claim result.size == past.hours - estate.hours
  claim every at, outcome in result {
    Trial { past, estate, held_back }.gives(outcome, server, at, at + 1)
  }

  var gaps = BitSet.new()
  for done, service in server.services {
    invariant every hour: Int {
      gaps.has(hour) == has_gap(past, server.services[..done], hour)
    }

    gaps.add_all(past.services[service].gaps())
  }

  hours = past.hours - estate.hours
  (cpu, memory) = (loads(server, held_back, :cpu, hours), loads(server, held_back, :memory, hours))
  List.filled_by(hours, at => {
    load = PerResource { cpu: cpu[at], memory: memory[at] }
    judge(server, gaps, estate.headroom, estate.hours + at, load)
  })
}

// Returns one server's outcome for each week, and for them all.
fn replay_weeks(
  past: History,
  estate: Estate,
  held_back: [Demand],
  server: Server,
) -> (List<Outcome>, Outcome) {
  spec trial = Trial { past, estate, held_back }
  claim result.0.size == (past.hours - estate.hours) / 168
  claim every week, outcome in result.0 {
    trial.gives(outcome, server, 168 * week, 168 * week + 168)
  }

  claim trial.gives(result.1, server, 0, past.hours - estate.hours)

  hourly = replay(past, estate, held_back, server)
  weekly =
    List.filled_by(hourly.size / hours_per_week, week => total(hourly.chunk(week, hours_per_week)))
  prove every week, outcome in weekly {
    trial.gives(outcome, server, 168 * week, 168 * week + 168)
  } by {
    hours_add_up(trial, server, outcome, hourly[168 * week..168 * week + 168], 168 * week)
  }

  whole = total(hourly)
  proof hours_add_up(trial, server, whole, hourly, 0)
  (weekly, whole)
}

// Returns none if no week was held back.
pub fn run(past: History, estate: Estate, held_back: [Demand], servers: [Server]) -> Backtest? {
  spec trial = Trial { past, estate, held_back }
  spec hours = past.hours - estate.hours
  claim if hours >= 0 { (result is none) == (hours < 168) }
  claim if result is some(found) {
    found.by_week.size == hours / 168 and every week, outcome in found.by_week {
      trial.gives_for_all(outcome, servers, 168 * week, 168 * week + 168)
    }
  }

  claim if result is some(found) {
    found.by_server.size == servers.size
      and every at, outcome in found.by_server { trial.gives(outcome, servers[at], 0, hours) }
  }

  weeks = (past.hours - estate.hours) / hours_per_week
  if weeks == 0 { return none }
  replays = parallel.map(servers, server => replay_weeks(past, estate, held_back, server))
  by_week = List.filled_by(weeks, week => total(replays.map(one => one.0[week])))
  prove every week, outcome in by_week {
    trial.gives_for_all(outcome, servers, 168 * week, 168 * week + 168)
  } by {
    servers_add_up(
      trial,
      servers,
      outcome,
      replays.map(one => one.0[week]),
      168 * week,
      168 * week + 168,
    )
  }

  Backtest { by_week, by_server: replays.map(one => one.1) }
}
