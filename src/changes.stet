// Names a plan's servers.
import ./layouts { Layout, NamedServer }
import ./planner { Plan }

// The servers keep the plan's order.
pub fn layout_of(plan: Plan, service_count: Size) -> Layout {
  var layout = Layout { servers: [], placed: List.filled(service_count, none) }
  for at, server in plan.servers {
    layout.servers.push(NamedServer { name: "{at + 1}", size: server.size })
    for service in server.services { layout.placed[service] = at }
  }

  layout
}
