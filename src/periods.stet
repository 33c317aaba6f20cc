// Divides the history into the hours to plan on, and the last weeks, which are held back.
import parallel
import ./gaps
import ./history { History, hours_per_week }
import ./hosting { Demand }
import ./input { BadInput }
import ./units { PerResource, Resource }

pub fn planning_hours(past: History, check_weeks: u32) -> Size {
  hours = past.hours - Int(check_weeks) * hours_per_week
  if hours <= 0 {
    fail BadInput {
      message: "it covers {past.hours.with_noun("hour", "hours")}, so --check-weeks {check_weeks} leaves none to plan on",
    }
  }

  hours
}

// Returns each service's demand in the first `hours`. No later reading helps to fill a gap.
pub fn planning_demands(past: History, hours: Size) -> List<Demand> {
  var unmeasured = List<Text>()
  for service in past.services {
    for resource in Resource.all {
      if service.readings.get(resource)[..hours].all(reading => reading is none) {
        unmeasured.push("{service.name} ({resource.name})")
      }
    }
  }

  if not unmeasured.is_empty() {
    fail BadInput { message: "the planning hours have no readings for {unmeasured.join(", ")}" }
  }

  parallel.map(past.services, service => PerResource {
    cpu: gaps.fill(service.readings.cpu[..hours]),
    memory: gaps.fill(service.readings.memory[..hours]),
  })
}
