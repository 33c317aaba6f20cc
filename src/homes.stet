// Which of today's servers a group is on, and which it takes when it merges. Pins decide first.
import ./estates { Estate }

// Which of today's servers a group is on, how many of its services are there today, and whether any
// of them is pinned.
pub data Home { server: Size? = none, staying: Size = 0, is_pinned: Bool = false }

pub spec fn Home.counts(self, services: [Size], estate: Estate) -> Bool {
  opaque

  (some(server), some(today)) = (@server, estate.today) else return @staying == 0
  @staying
    == services.count(service => service < today.placed.size and today.placed[service] == server)
}

// Every pinned service among these is on today's server, and the home says whether there are any.
pub spec fn Home.keeps_pins(self, services: [Size], estate: Estate) -> Bool {
  @is_pinned == (any service in services { estate.is_pinned(service) })
    and are_pinned_only_to(@server, services, estate)
}

pub spec fn are_pinned_only_to(server: Size?, services: [Size], estate: Estate) -> Bool {
  today = estate.today else return true
  every service in services {
    if today.is_pinned(service) {
      service < today.placed.size and today.placed[service] == server
    }
  }
}

pub fn Home.new(server: Size?, services: [Size], estate: Estate) -> Home {
  claim result.server == server and result.counts(services, estate)
  claim if are_pinned_only_to(server, services, estate) { result.keeps_pins(services, estate) }

  is_pinned = services.any(service => estate.is_pinned(service))
  if server is none { return Home { is_pinned } }
  staying = services.count(service => estate.server_today(service) == server)
  Home { server, staying, is_pinned }
}

// The server that two groups take when they merge.
pub fn shared_server(a: Home, b: Home) -> Size? {
  if a.is_pinned { return a.server }
  if b.is_pinned { return b.server }
  (some(first), some(second)) = (a.server, b.server) else return a.server else b.server
  if a.staying == b.staying {
    min(first, second)
  } else if a.staying > b.staying {
    first
  } else {
    second
  }
}

// When two groups merge, one side gives up its server. An evicted service never gets back, since
// those that it couldn't join stay as long as the server does.
pub fn moves_to_merge(a: Home, b: Home) -> Size {
  if a.is_pinned { b.staying } else if b.is_pinned { a.staying } else { min(a.staying, b.staying) }
}
