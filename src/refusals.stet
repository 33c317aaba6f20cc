// Says why the planner couldn't make a plan.
import ./estates { Estate }
import ./evictions { PinsClash }
import ./history { History }

fn names_of(past: History, services: [Size]) -> Text {
  services.map(service => past.services[service].name).join(", ")
}

pub fn too_large(past: History, estate: Estate, services: [Size]) -> Text {
  "no server size leaves {estate.headroom}% headroom for {names_of(past, services)}"
}

pub fn pins_clash(past: History, estate: Estate, clash: PinsClash) -> Text {
  server = estate.today?.server_of(clash.service) else panic("a pinned service has a server")
  others = names_of(past, clash.others)
  why: Text = match clash.reason {
    :apart => "a separation rule keeps them apart"
    :no_room => "no server size leaves {estate.headroom}% headroom for them together"
  }

  "{past.services[clash.service].name} is pinned to {server.name} with {others}, but {why}"
}

pub fn too_many_evictions(count: Size) -> Text {
  "--max-moves has to be at least {count}, since that many services can't stay where they are"
}
