// What a hosting plan has to get right, and the check that every plan passes before it's used.
import parallel
import ./estates { Estate, Server }
import ./ledgers { Demand, Ledger }
import ./prices
import ./series { Series }

spec fn times_placed(servers: [Server], service: Int) -> Int {
  servers.sum(server => server.services.count(placed => placed == service))
}

pub spec fn places_each_once(service_count: Int, servers: [Server]) -> Bool {
  every service in 0..service_count { times_placed(servers, service) == 1 }
}

pub spec fn keeps_apart(estate: Estate, server: Server) -> Bool {
  every rule in estate.apart {
    every a in server.services {
      every b in server.services {
        if rule.has(a) and rule.has(b) { a == b }
      }
    }
  }
}

pub spec fn keeps_headroom(estate: Estate, demands: [Demand], server: Server) -> Bool {
  if any service in server.services { service >= demands.size } { return false }
  every hour in 0..estate.hours {
    cpu = server.services.sum(service => demands[service].cpu.at(hour))
    memory = server.services.sum(service => demands[service].memory.at(hour))
    prices.leaves_free(cpu, server.size.capacity.cpu, estate.headroom)
      and prices.leaves_free(memory, server.size.capacity.memory, estate.headroom)
  }
}

pub spec fn keeps_rules(estate: Estate, demands: [Demand], servers: [Server]) -> Bool {
  places_each_once(demands.size, servers) and every server in servers {
    estate.sizes.has(server.size)
      and keeps_apart(estate, server)
      and keeps_headroom(estate, demands, server)
  }
}

fn is_separated(estate: Estate, server: Server) -> Bool {
  claim result == keeps_apart(estate, server)

  estate.apart.all(
    rule => server.services.all(
      a => not rule.has(a) or server.services.all(b => a == b or not rule.has(b))
    )
  )
}

simd fn is_within(amounts: Series, limit: Int) -> Bool {
  claim result == every hour in 0..amounts.hours() { amounts.at(hour) <= limit }

  match amounts {
    :narrow(narrow) => narrow.all(amount => amount <= limit)
    :wide(wide) => wide.all(amount => amount <= limit)
  }
}

fn has_headroom(estate: Estate, ledger: Ledger, server: Server) -> Bool {
  require ledger.hours == estate.hours
  claim result == (ledger.has(server.services) and keeps_headroom(estate, ledger.demands, server))

  total = ledger.totals[ledger.find(server.services) else return false]
  is_within(total.cpu, prices.usable(server.size.capacity.cpu, estate.headroom))
    and is_within(total.memory, prices.usable(server.size.capacity.memory, estate.headroom))
}

fn is_placed_once(service_count: Size, servers: [Server]) -> Bool {
  claim result == places_each_once(service_count, servers)

  var counts = List.filled(service_count, 0)
  for done, server in servers {
    invariant every one, count in counts { count == times_placed(servers[..done], one) }

    for at, service in server.services {
      invariant every one, count in counts {
        count
          == times_placed(servers[..done], one)
            + server.services[..at].count(placed => placed == one)
      }

      if service < counts.size { counts[service] += 1 }
    }
  }

  counts.all(count => count == 1)
}

pub fn is_sound(estate: Estate, ledger: Ledger, servers: [Server]) -> Bool {
  require ledger.hours == estate.hours
  claim result
    == (keeps_rules(estate, ledger.demands, servers)
      and every server in servers { ledger.has(server.services) })

  verdicts = parallel.map(servers, server => {
    estate.sizes.has(server.size)
      and is_separated(estate, server)
      and has_headroom(estate, ledger, server)
  })

  is_placed_once(ledger.service_count, servers) and verdicts.all(is_kept => is_kept)
}
