// What the planner's tests give to it, and to the plain planner.
import ./estates { Estate }
import ./hosting { Hosting }
import ./ledgers { Demand }
import ./prices { ServerSize }
import ./units { PerResource }

// An estate, with its services' demands.
pub data Case { estate: Estate, demands: List<Demand> }

pub fn Case.with_sizes(self, take sizes: List<ServerSize>) -> Case {
  Case { ..self, estate: Estate { ..@estate, sizes } }
}

pub fn Case.with_today(self, take today: Hosting) -> Case {
  Case { ..self, estate: Estate { ..@estate, today } }
}

pub fn Case.with_max_moves(self, max_moves: Int?) -> Case {
  Case { ..self, estate: Estate { ..@estate, max_moves } }
}

pub fn size(name: Str, cpu: u32, memory: u32, price: prices.Price) -> ServerSize {
  ServerSize { name, capacity: PerResource { cpu, memory }, price }
}
