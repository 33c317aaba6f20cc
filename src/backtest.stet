// Replays the weeks that were held back on a plan's servers.
import bitset { BitSet }
import parallel
import ./history { History, hours_per_week }
import ./hosting { Estate, Server }
import ./ledgers { Demand }
import ./prices { Headroom }
import ./series { Stored }
import ./units { Resource }
import ./usage { Usage }

// How some servers fared over some hours. Each count is of server-hours.
pub data Outcome {
  short: Int,       // without the required headroom
  overloaded: Int,  // short, and beyond the server's whole capacity
  estimated: Int,   // short, while one of the server's readings was missing
  tightest: Usage,
}

pub data Backtest { by_week: List<Outcome>, by_server: List<Outcome> }

fn total(outcomes: [Outcome]) -> Outcome {
  require not outcomes.is_empty()

  var sum = outcomes[0]
  for outcome in outcomes[1..] {
    sum.short += outcome.short
    sum.overloaded += outcome.overloaded
    sum.estimated += outcome.estimated
    if outcome.tightest.is_tighter(sum.tightest) { sum.tightest = outcome.tightest }
  }

  sum
}

fn judge(server: Server, gaps: BitSet, headroom: Headroom, used: Usage) -> Outcome {
  is_short = used.load > prices.usable(server.size.capacity.get(used.resource), headroom)
  Outcome {
    short: Int(is_short),
    overloaded: Int(used.load > used.capacity),
    estimated: Int(is_short and gaps.has(used.hour)),
    tightest: used,
  }
}

simd fn add_to<T: Stored>(edit loads: [Int], amounts: [T]) {
  require loads.size == amounts.size

  for hour in 0..loads.size { loads[hour] += Int(amounts[hour].value()) }
}

// Returns what the server's services use together, in each of the demands' hours.
fn loads(server: Server, demands: [Demand], resource: Resource, hours: Size) -> List<Int> {
  var totals = List.filled(hours, 0)
  for service in server.services {
    match demands[service].get(resource) {
      :narrow(amounts) => add_to(edit totals, amounts)
      :wide(amounts) => add_to(edit totals, amounts)
    }
  }

  totals
}

// Returns the outcome of each held-back hour.
fn replay(past: History, estate: Estate, held_back: [Demand], server: Server) -> List<Outcome> {
  var gaps = BitSet.new()
  for service in server.services { gaps.add_all(past.services[service].gaps()) }
  hours = past.hours - estate.hours
  (cpu, memory) = (loads(server, held_back, :cpu, hours), loads(server, held_back, :memory, hours))
  List.filled_by(hours, at => {
    hour = estate.hours + at
    used =
      usage.tighter(Usage(server, :cpu, hour, cpu[at]), Usage(server, :memory, hour, memory[at]))
    judge(server, gaps, estate.headroom, used)
  })
}

// Returns none if no week was held back.
pub fn run(past: History, estate: Estate, held_back: [Demand], servers: [Server]) -> Backtest? {
  weeks = (past.hours - estate.hours) / hours_per_week
  if weeks == 0 { return none }
  server_weeks = parallel.map(servers, server => {
    replay(past, estate, held_back, server).chunks(hours_per_week).map(week => total(week))
  })

  Backtest {
    by_week: List.filled_by(weeks, week => total(server_weeks.map(outcomes => outcomes[week]))),
    by_server: server_weeks.map(outcomes => total(outcomes)),
  }
}
