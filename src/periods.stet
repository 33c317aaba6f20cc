// Divides the history into the hours to plan on, and the last weeks, which are held back.
import bitset { BitSet }
import parallel
import ./gaps
import ./history { History, hours_per_week }
import ./input { BadInput }
import ./ledgers { Demand }
import ./series { Series }
import ./units { PerResource, Resource }

pub fn planning_hours(past: History, check_weeks: u32) -> Size {
  hours = past.hours - Int(check_weeks) * hours_per_week
  if hours <= 0 {
    fail BadInput {
      message: "it covers {past.hours.with_noun("hour", "hours")}, so --check-weeks {check_weeks} leaves none to plan on",
    }
  }

  hours
}

// Each service's demand in the planning hours, and in the hours after them.
pub data Periods { planning: List<Demand>, held_back: List<Demand> }

pub fn check_measured(past: History, hours: Size) {
  var unmeasured = List<Text>()
  for service in past.services {
    for resource in Resource.all {
      if service.missing.get(resource).count_in(0, hours) == hours {
        unmeasured.push("{service.name} ({resource.name})")
      }
    }
  }

  if not unmeasured.is_empty() {
    fail BadInput { message: "the planning hours have no readings for {unmeasured.join(", ")}" }
  }
}

// Cuts off and returns the held-back hours. Their gaps are filled from the whole history, so that
// one can't hide growth. No later reading helps to fill a gap in the planning hours.
fn hold_back(edit amounts: Series, missing: BitSet, hours: Size) -> Series {
  gaps.fill(edit amounts, missing, first: hours)
  held_back = amounts.split_off(hours)
  gaps.fill(edit amounts, missing, first: 0)
  held_back
}

pub fn divide(past: History, take amounts: List<PerResource<Series>>, hours: Size) -> Periods {
  none_yet = PerResource { cpu: Series.zeros(0), memory: Series.zeros(0) }
  var held_back = List.filled(amounts.size, none_yet)
  parallel.each_index(amounts.size, service => {
    missing = past.services[service].missing
    held_back[service] = PerResource {
      cpu: hold_back(edit amounts[service].cpu, missing.cpu, hours),
      memory: hold_back(edit amounts[service].memory, missing.memory, hours),
    }
  })

  Periods { planning: amounts, held_back }
}
