// Names the services that can't be given a size, even alone.
import ./estates { Estate }
import ./history { History, Service }
import ./input { BadInput }
import ./ledgers { Demand }
import ./outlines { Outline }
import ./prices
import ./refusals
import ./units { PerResource, Resource }

fn is_measured(service: Service, resource: Resource, hours: Size) -> Bool {
  service.missing.get(resource).count_in(0, hours) < hours
}

// A resource that has no readings can't show that a service is too large.
fn known_peak(service: Service, demand: Demand, resource: Resource, hours: Size) -> u32 {
  if is_measured(service, resource, hours) { Outline(demand.get(resource)).peak() } else { 0 }
}

fn is_too_large(service: Service, demand: Demand, estate: Estate) -> Bool {
  peak = PerResource {
    cpu: known_peak(service, demand, :cpu, estate.hours),
    memory: known_peak(service, demand, :memory, estate.hours),
  }

  prices.find_cheapest(estate.sizes, peak, estate.headroom) is none
}

// Refuses services that have no readings to plan on. The planner then never runs, so this also
// names those that it would have found too large.
pub fn check_measured(past: History, estate: Estate, planning: [Demand]) {
  var unmeasured = List<Text>()
  for service in past.services {
    for resource in Resource.all {
      if not is_measured(service, resource, estate.hours) {
        unmeasured.push("{service.name} ({resource.name})")
      }
    }
  }

  if unmeasured.is_empty() { return }
  var message = "the planning hours have no readings for {unmeasured.join(", ")}"
  too_large = List
    .filled_by(planning.size, at => Size(at))
    .filter(at => is_too_large(past.services[at], planning[at], estate))
  if not too_large.is_empty() {
    message.add(", and {refusals.too_large(past, estate, too_large)}")
  }

  fail BadInput { message }
}
