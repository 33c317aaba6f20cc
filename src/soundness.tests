import ./prices { ServerSize }
import ./units { PerResource, Resource }

const small = ServerSize {
  name: "small",
  capacity: PerResource { cpu: 100, memory: 100 },
  price: 10,
}

// Services 0 and 1 together are exactly at the limit, and 1 and 2 must stay apart.
const estate = Estate { hours: 2, apart: [[1, 2]], sizes: [small], headroom: 20 }

const demands: List<Demand> = [
  PerResource { cpu: Series.of([70, 10]), memory: Series.of([10, 40]) },
  PerResource { cpu: Series.of([10, 70]), memory: Series.of([10, 40]) },
  PerResource { cpu: Series.of([0, 0]), memory: Series.of([0, 0]) },
]

fn merged(a: Size, b: Size, given: [Demand] = demands) -> Ledger {
  var ledger = Ledger(given, 2)
  ledger.merge(a, b, PerResource { cpu: 100, memory: 100 })
  ledger
}

fn on_small(groups: [List<Size>]) -> List<Server> {
  groups.map(services => Server { size: small, services })
}

test "a plan that's exactly at the limit passes" {
  expect is_sound(estate, merged(0, 1), on_small([[0, 1], [2]]))
}

test "a service that's made up, left out or placed twice is caught" {
  expect not is_sound(estate, merged(0, 1), on_small([[0, 1], [2, 3]]))
  expect not is_sound(estate, merged(0, 1), on_small([[0, 1]]))
  expect not is_sound(estate, merged(0, 1), on_small([[0, 1], [0, 2]]))
  expect not is_sound(estate, merged(0, 1), on_small([[0, 1], [2, 2]]))
  expect not is_sound(estate, merged(0, 1), on_small([[0, 1], [2], [2]]))
}

test "services that must stay apart are caught sharing" {
  expect not is_sound(estate, merged(2, 1), on_small([[0], [1, 2]]))
}

test "a thousandth too much of either resource, in any hour, is caught" {
  var busier = copy demands
  hour = each(0, 1)
  resource = each(Resource.all)
  busier[0].get(resource).set(hour, 81 - demands[1].get(resource).at(hour))
  expect not is_sound(estate, merged(0, 1, busier), on_small([[0, 1], [2]]))
}

test "a size that isn't on the price list is caught" {
  expect not is_sound(Estate { ..estate, sizes: [] }, merged(0, 1), on_small([[0, 1], [2]]))
}

test "a server whose total isn't in the ledger is caught" {
  expect not is_sound(estate, Ledger(demands, 2), on_small([[0, 1], [2]]))
}
