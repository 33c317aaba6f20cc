// Where the cores put the readings that they find. Each shelf has its own lock, and its own share
// of the services.
import bitset { BitSet }
import masks
import ./history { History, Hour, Readings, Service }
import ./series { Series }
import ./units { Amount, PerResource, Resource }

pub const shelf_count = 16
pub const tile_hours = 64

// What a tile holds for an hour that has no row, and for an empty cell. A reading is stored with
// `reading_base` added.
pub const no_row = 0
pub const empty_cell = 1
pub const reading_base = 2

// A processor and a memory cell for each hour.
pub type Cells = [i32; 2 * tile_hours]

// Some of a service's rows, for the hours from `number * tile_hours` on.
pub data Tile { service: u32, number: u32, cells: Cells }

// A bit for each of a tile's hours that has a row, and that has each reading.
data Found { rows: u64 = 0, cpu: u64 = 0, memory: u64 = 0 }
data Stock { amounts: PerResource<Series>, found: List<Found> }

spec fn Tile.has_reading(self, resource: Resource, hour: Size) -> Bool {
  hour / tile_hours == @number and @cells[2 * (hour % tile_hours) + Int(resource)] >= reading_base
}

inline fn Found.readings(self, resource: Resource) -> u64 {
  match resource {
    :cpu => @cpu
    :memory => @memory
  }
}

spec fn was_found(found: [Found], resource: Resource, hour: Size) -> Bool {
  hour / tile_hours < found.size
    and has_bit(found[hour / tile_hours].readings(resource), hour % tile_hours)
}

spec fn is_stocked(stocks: [Stock?], at: Size, resource: Resource, hour: Size) -> Bool {
  at < stocks.size and stocks[at] is some(stock) and was_found(stock.found, resource, hour)
}

pub port Shelves {
  put(shelf: Int, tiles: [Tile])
}

pub locked type Shelf { tile_count: Size, stocks: List<Stock?> = [] }

pub Shelf is Shelves {
  fn put(edit self, _shelf: Int, tiles: [Tile]) { store(edit @stocks, @tile_count, tiles) }
}

pub fn new(hours: Size) -> List<Shelf> {
  List.filled_by(shelf_count, _ => Shelf { tile_count: hours.ceil_div(tile_hours) })
}

pub fn shelf_of(service: u32) -> Int { service % shelf_count }

// Two cores may each have a part of one tile, so what's already there is kept.
inline fn store_cells(edit amounts: Series, tile: Tile, resource: Int) -> u64 {
  claim every hour in 0..tile_hours {
    has_bit(result, hour) == (tile.cells[2 * hour + resource] >= reading_base)
  }

  var cells = [i32(0); tile_hours], read = [u32(0); tile_hours]
  for hour in 0..tile_hours { cells[hour] = tile.cells[2 * hour + resource] }
  for hour in 0..tile_hours {
    read[hour] = u32(max(cells[hour], reading_base) - reading_base)
  }

  if masks.bitmask_x64(hour => read[hour] > series.narrow_limit) != 0 { amounts.widen() }
  match edit amounts {
    :narrow(all) => {
      edit hours = all.chunk(tile.number, tile_hours)
      for hour in 0..tile_hours { hours[hour] = max(hours[hour], u16(read[hour])) }
    }
    :wide(all) => {
      edit hours = all.chunk(tile.number, tile_hours)
      for hour in 0..tile_hours { hours[hour] = max(hours[hour], read[hour]) }
    }
  }

  masks.bitmask_x64(hour => cells[hour] >= reading_base)
}

fn Stock.new(tile_count: Size) -> Stock {
  hours = tile_count * tile_hours
  Stock {
    amounts: PerResource { cpu: Series.zeros(hours), memory: Series.zeros(hours) },
    found: List.filled(tile_count, Found {}),
  }
}

inline fn Stock.add(edit self, tile: Tile) {
  claim every resource: Resource {
    every hour: Size {
      was_found(@found, resource, hour)
        == (was_found(old @found, resource, hour) or tile.has_reading(resource, hour))
    }
  }

  edit found = @found[tile.number]
  found.rows |= masks.bitmask_x64(hour => tile.cells[2 * hour] != no_row)
  found.cpu |= store_cells(edit @amounts.cpu, tile, 0)
  found.memory |= store_cells(edit @amounts.memory, tile, 1)
}

inline fn prefetch_hours(amounts: Series, first: Int) {
  match amounts {
    :narrow(all) => for hour in [0, 32, 63] { all.prefetch(first + hour) }
    :wide(all) => for hour in [0, 16, 32, 48, 63] { all.prefetch(first + hour) }
  }
}

// In a history that goes hour by hour, each tile is for another service, far away in memory.
inline fn prefetch(stocks: [Stock?], tile: Tile) {
  some(some(stock)) = stocks.get(tile.service / shelf_count) else return
  stock.found.prefetch(tile.number)
  prefetch_hours(stock.amounts.cpu, Int(tile.number) * tile_hours)
  prefetch_hours(stock.amounts.memory, Int(tile.number) * tile_hours)
}

// The readings that are newly noted are just those that the tiles have.
spec fn notes_just(stocks: [Stock?], before: [Stock?], tiles: [Tile]) -> Bool {
  every at: Size {
    every resource: Resource {
      every hour: Size {
        is_stocked(stocks, at, resource, hour)
          == (is_stocked(before, at, resource, hour) or any tile in tiles {
            tile.service / shelf_count == at and tile.has_reading(resource, hour)
          })
      }
    }
  }
}

simd fn store(edit stocks: List<Stock?>, tile_count: Size, tiles: [Tile]) {
  claim notes_just(stocks, old stocks, tiles)

  for tile in tiles { stocks.prefetch(tile.service / shelf_count) }
  for tile in tiles { prefetch(stocks, tile) }
  for done, tile in tiles {
    invariant notes_just(stocks, old stocks, tiles[..done])

    at = Int(tile.service) / shelf_count
    while stocks.size <= at { stocks.push(none) }
    if stocks[at] is none { stocks[at] = Stock(tile_count) }
    edit stock = stocks[at] else panic("it was just made")
    stock.add(tile)
  }
}

// Sets the bit of each hour in which a service on this shelf has a row.
fn Shelf.mark_rows(self, edit words: [u64]) {
  for place in @stocks {
    some(stock) = place else continue
    for at, tile in stock.found { words[at] |= tile.rows }
  }
}

// Returns the hours in which any service has a row.
pub fn hours_with_rows(shelves: [Shelf], hours: Size) -> BitSet {
  var words = List.filled(hours.ceil_div(tile_hours), u64(0))
  for shelf in shelves { shelf.mark_rows(edit words) }
  BitSet.of_words(words)
}

fn Shelf.take_stock(edit self, service: Int) -> Stock {
  @stocks[service / shelf_count].take() else panic("each service has a row")
}

// Most services have no gaps, and their sets take no memory.
inline fn missing_hours(found: [Found], hours: Size, resource: Resource) -> BitSet {
  claim every hour in 0..hours { result.has(hour) == not was_found(found, resource, hour) }

  missing = BitSet.of_words(found.map(tile => tile.readings(resource))).complement(hours)
  if missing.is_empty() { BitSet.new() } else { missing }
}

// Cuts off the unused end of the last tile. Returns the service, and how many hours had a row.
simd fn Stock.finish(edit self, name: Str, hours: Size) -> (Service, Int) {
  claim every resource: Resource {
    every hour in 0..hours {
      result.0.missing.get(resource).has(hour) == not was_found(@found, resource, hour)
    }
  }

  _ = @amounts.cpu.split_off(hours)
  _ = @amounts.memory.split_off(hours)
  missing = PerResource {
    cpu: missing_hours(@found, hours, :cpu),
    memory: missing_hours(@found, hours, :memory),
  }

  (Service { name, missing }, @found.sum(tile => tile.rows.count_ones()))
}

// Returns the history, and how many different hours of services had a row. `names` is in the order
// of the services' numbers.
pub fn gather(edit shelves: [Shelf], names: [Text], start: Hour, hours: Size) -> (Readings, Int) {
  var past = History { start, hours, services: [] }, amounts = List<PerResource<Series>>()
  var row_count = 0
  for number in names.sorted_indexes((a, b) => a < b) {
    var stock = shelves[shelf_of(u32(number))].take_stock(number)
    (service, rows) = stock.finish(names[number], hours)
    past.services.push(service)
    amounts.push(take stock.amounts)
    row_count += rows
  }

  (Readings { past, amounts }, row_count)
}
