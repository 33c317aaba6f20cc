// Why outcomes can be added up, over hours and over servers.
part of backtest

proof fn stays_within_fuller(trial: Trial, a: Usage, b: Usage, server: Server, from: Int, to: Int) {
  require a.is_as_full(b.load, b.capacity) and trial.stays_within(b, server, from, to)
  claim trial.stays_within(a, server, from, to)
}

proof fn hours_add_up(trial: Trial, server: Server, sum: Outcome, parts: [Outcome], from: Int) {
  require sum.sums_up(parts) and 0 <= from and from + parts.size <= trial.past.hours
  require every at, part in parts { trial.gives(part, server, from + at, from + at + 1) }
  claim trial.gives(sum, server, from, from + parts.size)

  prove every trouble: Trouble {
    every at, part in parts {
      part.count(trouble) == Int(trial.has(trouble, server, from + at))
    }
  }

  prove every at in from..from + parts.size { trial.stays_within(sum.tightest, server, at, at + 1) }
}

proof fn servers_add_up(
  trial: Trial,
  servers: [Server],
  sum: Outcome,
  parts: [Outcome],
  from: Int,
  to: Int,
) {
  require sum.sums_up(parts) and parts.size == servers.size
  require every at, part in parts { trial.gives(part, servers[at], from, to) }
  claim trial.gives_for_all(sum, servers, from, to)

  prove every at, server in servers { trial.stays_within(sum.tightest, server, from, to) } by {
    stays_within_fuller(trial, sum.tightest, parts[at].tightest, server, from, to)
  }
}
