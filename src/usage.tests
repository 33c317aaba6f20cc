import sim
import ./estates { Estate }
import ./ledgers { Demand }
import ./prices { ServerSize }
import ./series { Series }
import ./units { Amount, PerResource }

fn plain_tightest(demands: [Demand], server: Server) -> Usage {
  var worst: Usage? = none
  for hour in 0..demands[0].cpu.hours() {
    for resource in Resource.all {
      load = server.services.sum(service => Int(demands[service].get(resource).at(hour)))
      used = Usage(server, resource, hour, load)
      if worst is some(so_far) and not used.is_tighter(so_far) { continue }
      worst = used
    }
  }

  worst else panic("an estate has hours")
}

// Few amounts, so that hours and resources often tie.
fn any_series(hours: Size) -> Series {
  var series = Series.zeros(hours)
  for _ in 0..Sim.below(4) { series.set(Sim.below(hours), Amount(10 * Sim.below(3))) }
  series
}

test "a server's tightest hour is the first in which it's fullest" (last_hour: u8) {
  hours = Int(last_hour) + 1
  estate = Estate {
    hours,
    apart: [[0, 1]],
    sizes: [
      ServerSize {
        name: "a",
        capacity: PerResource { cpu: 40, memory: sim.one_of([40, 80]) },
        price: 1,
      },
    ],
    headroom: 0,
  }

  demands =
    List.filled_by(4, _ => PerResource { cpu: any_series(hours), memory: any_series(hours) })
  plan = planner.plan(estate, demands)
  for (at, used) in tightest_hours(plan) {
    expect used == plain_tightest(demands, plan.servers[at])
  }
}
