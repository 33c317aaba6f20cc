// Divides the history into the hours to plan on, and the last weeks, which are held back.
import bitset { BitSet }
import parallel
import ./gaps
import ./history { History, Readings, hours_per_week }
import ./input { BadInput }
import ./ledgers { Demand }
import ./series { Series }
import ./units { PerResource, Resource }

pub fn planning_hours(past: History, check_weeks: u32) -> Size {
  claim if past.hours > 168 * check_weeks {
    succeeds and past.hours - result == 168 * check_weeks
  } else {
    fails
  }

  hours = past.hours - Int(check_weeks) * hours_per_week
  if hours <= 0 {
    fail BadInput {
      message: "it covers {past.hours.with_noun("hour", "hours")}, so --check-weeks {check_weeks} leaves none to plan on",
    }
  }

  hours
}

// Each service's demand in the planning hours, and in the hours after them.
pub data Periods { planning: List<Demand>, held_back: List<Demand> }

// Every reading is handed on in its own hour, and every gap is filled. Those in the planning hours
// are filled from the planning hours alone.
spec fn is_divided(
  amounts: Series,
  missing: BitSet,
  hours: Int,
  planning: Series,
  held_back: Series,
) -> Bool {
  opaque

  planning.hours() == hours
    and held_back.hours() == amounts.hours() - hours
    and (every hour in 0..hours {
      planning.at(hour) == gaps.counted(amounts, missing, hours, hour)
    })
    and every later in 0..held_back.hours() {
      held_back.at(later) == gaps.counted(amounts, missing, amounts.hours(), hours + later)
    }
}

spec fn no_gap_is_idle(missing: BitSet, start: Size, period: Series) -> Bool {
  every hour in 0..period.hours() {
    if missing.has(start + hour) { period.at(hour) > 0 }
  }
}

// However long a gap is, demand doesn't dip in it below both of the readings around it. Only those
// up to the end of its period count.
spec fn no_gap_dips(amounts: Series, missing: BitSet, start: Size, period: Series) -> Bool {
  opaque

  start + period.hours() <= amounts.hours() and every hour in 0..period.hours() {
    every before in 0..start + hour {
      every after in start + hour + 1..start + period.hours() {
        if gaps.are_neighbors(missing, before, after) {
          period.at(hour) >= min(amounts.at(before), amounts.at(after))
        }
      }
    }
  }
}

proof fn divided_gaps_never_dip(
  amounts: Series,
  missing: BitSet,
  hours: Size,
  planning: Series,
  held_back: Series,
) {
  require is_divided(amounts, missing, hours, planning, held_back)
  claim no_gap_dips(amounts, missing, 0, planning)
  claim no_gap_dips(amounts, missing, hours, held_back)
}

// Cuts off and returns the held-back hours. Their gaps are filled from the whole history, so that
// one can't hide growth. No later reading helps to fill a gap in the planning hours.
fn hold_back(edit amounts: Series, missing: BitSet, hours: Size) -> Series {
  claim is_divided(old amounts, missing, hours, amounts, result)

  gaps.fill(edit amounts, missing, first: hours)
  held_back = amounts.split_off(hours)
  prove every hour in 0..hours {
    gaps.counted(amounts, missing, hours, hour) == gaps.counted(old amounts, missing, hours, hour)
  } by {
    gaps.later_hours_have_no_say(amounts, missing, old amounts, missing, hours, hour)
  }

  gaps.fill(edit amounts, missing, first: 0)
  held_back
}

pub fn divide(past: History, take amounts: List<PerResource<Series>>, hours: Size) -> Periods {
  require amounts.size == past.services.size
  claim result.planning.size == past.services.size and result.held_back.size == past.services.size
  claim every at, service in past.services {
    every resource: Resource {
      is_divided(
        (old amounts)[at].get(resource),
        service.missing.get(resource),
        hours,
        result.planning[at].get(resource),
        result.held_back[at].get(resource),
      )
    }
  }

  claim every at, service in past.services {
    every resource: Resource {
      no_gap_is_idle(service.missing.get(resource), 0, result.planning[at].get(resource))
        and no_gap_is_idle(service.missing.get(resource), hours, result.held_back[at].get(resource))
    }
  }

  claim every at, service in past.services {
    every resource: Resource {
      (read, missing) = ((old amounts)[at].get(resource), service.missing.get(resource))
      no_gap_dips(read, missing, 0, result.planning[at].get(resource))
        and no_gap_dips(read, missing, hours, result.held_back[at].get(resource))
    }
  }

  none_yet = PerResource { cpu: Series.zeros(0), memory: Series.zeros(0) }
  var held_back = List.filled(amounts.size, none_yet)
  parallel.each_index(amounts.size, service => {
    invariant every left in service..amounts.size { amounts[left] == (old amounts)[left] }
    invariant every done in 0..service {
      every resource: Resource {
        is_divided(
          (old amounts)[done].get(resource),
          past.services[done].missing.get(resource),
          hours,
          amounts[done].get(resource),
          held_back[done].get(resource),
        )
      }
    }

    missing = past.services[service].missing
    held_back[service] = PerResource {
      cpu: hold_back(edit amounts[service].cpu, missing.cpu, hours),
      memory: hold_back(edit amounts[service].memory, missing.memory, hours),
    }
  })

  prove every at, service in past.services {
    every resource: Resource {
      (read, missing) = ((old amounts)[at].get(resource), service.missing.get(resource))
      no_gap_dips(read, missing, hours, held_back[at].get(resource))
    }
  } by {
    divided_gaps_never_dip(
      (old amounts)[at].get(resource),
      service.missing.get(resource),
      hours,
      amounts[at].get(resource),
      held_back[at].get(resource),
    )
  }

  Periods { planning: amounts, held_back }
}

// Two histories that only differ in the held-back weeks give the planner the same demands.
pub proof fn held_back_weeks_have_no_say(
  a: Readings,
  b: Readings,
  hours: Size,
  service: Size,
  resource: Resource,
) {
  require service < a.amounts.size and a.amounts.size == a.past.services.size
  require service < b.amounts.size and b.amounts.size == b.past.services.size

  spec first = a.amounts[service].get(resource)
  spec second = b.amounts[service].get(resource)
  spec first_gaps = a.past.services[service].missing.get(resource)
  spec second_gaps = b.past.services[service].missing.get(resource)

  require hours <= min(first.hours(), second.hours())
  require every hour in 0..hours {
    first.at(hour) == second.at(hour) and first_gaps.has(hour) == second_gaps.has(hour)
  }

  claim if divide(a.past, a.amounts, hours) returns one
      and divide(b.past, b.amounts, hours) returns other {
    every hour in 0..hours {
      one.planning[service].get(resource).at(hour) == other.planning[service].get(resource).at(hour)
    }
  }

  prove every hour in 0..hours {
    gaps.counted(first, first_gaps, hours, hour) == gaps.counted(second, second_gaps, hours, hour)
  } by {
    gaps.later_hours_have_no_say(first, first_gaps, second, second_gaps, hours, hour)
  }
}
