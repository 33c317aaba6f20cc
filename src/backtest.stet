// Replays the weeks that were held back on a plan's servers.
import parallel
import ./gaps
import ./history { History, hours_per_week }
import ./hosting { Demand, Estate, Server }
import ./prices { Headroom }
import ./units { PerResource }
import ./usage { Usage }

// How some servers fared over some hours. Each count is of server-hours.
pub data Outcome {
  short: Int,       // without the required headroom
  overloaded: Int,  // short, and beyond the server's whole capacity
  estimated: Int,   // short, while one of the server's readings was missing
  tightest: Usage,
}

pub data Backtest { by_week: List<Outcome>, by_server: List<Outcome> }

fn total(outcomes: [Outcome]) -> Outcome {
  require not outcomes.is_empty()

  var sum = outcomes[0]
  for outcome in outcomes[1..] {
    sum.short += outcome.short
    sum.overloaded += outcome.overloaded
    sum.estimated += outcome.estimated
    if outcome.tightest.is_tighter(sum.tightest) { sum.tightest = outcome.tightest }
  }

  sum
}

fn judge(past: History, server: Server, headroom: Headroom, used: Usage) -> Outcome {
  is_short = used.load > prices.usable(server.size.capacity.get(used.resource), headroom)
  Outcome {
    short: Int(is_short),
    overloaded: Int(used.load > used.capacity),
    estimated: Int(
      is_short and server.services.any(service => past.services[service].has_gap(used.hour))
    ),
    tightest: used,
  }
}

// Gaps are filled from the whole history, so that one can't hide growth since the planning hours.
fn whole_demands(past: History) -> List<Demand> {
  parallel.map(past.services, service => PerResource {
    cpu: gaps.fill(service.readings.cpu),
    memory: gaps.fill(service.readings.memory),
  })
}

// Returns none if no week was held back.
pub fn run(past: History, estate: Estate, servers: [Server]) -> Backtest? {
  weeks = (past.hours - estate.hours) / hours_per_week
  if weeks == 0 { return none }
  demands = whole_demands(past)
  server_weeks = parallel.map(servers, server => List.filled_by(weeks, week => {
    start = estate.hours + week * hours_per_week
    hours = List.filled_by(hours_per_week, hour => usage.in_hour(server, demands, start + hour))
    total(hours.map(used => judge(past, server, estate.headroom, used)))
  }))

  Backtest {
    by_week: List.filled_by(weeks, week => total(server_weeks.map(outcomes => outcomes[week]))),
    by_server: server_weeks.map(outcomes => total(outcomes)),
  }
}
