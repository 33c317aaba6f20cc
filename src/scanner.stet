// Reads the history's lines on one core, and sends their readings to the shelves a tile at a time.
import csv
import ./history { Hour }
import ./input { Header }
import ./shelves { Cells, Shelves, Tile, empty_cell, reading_base, shelf_count, tile_hours }
import ./units { Resource }

// The text is wrong, or is written in a rare way. The plain reader can say which.
pub data Unusual {}

// Gives each service a number, the same on every core.
pub port Register {
  number_of(name: Str) -> u32?
}

// The hours from `first` to `last`.
pub data Span { first: Hour = i32.max_value(), last: Hour = i32.min_value() }

pub fn Span.hours(self) -> Size { max(Int(@last) - @first + 1, 0) }

pub fn Span.joined(self, other: Span) -> Span {
  Span { first: min(@first, other.first), last: max(@last, other.last) }
}

// One way in which a service's name is written, and the tile that its rows are going into.
data Name { service: u32, tile_number: u32 }

// Rows outside `expected` are checked and counted, but not kept. `seen` spans all the rows.
pub type Scanner {
  header: Header<4>,
  expected: Span,
  pub readonly seen: Span = Span {},
  pub readonly row_count: Int = 0,
  slots: Map<Text, u32> = Map(),
  names: List<Name> = [],
  open_tiles: List<Cells> = [],
  outboxes: List<List<Tile>> = List.filled(shelf_count, []),
}

pub fn Scanner.new(header: Header<4>, expected: Span) -> Scanner { Scanner { header, expected } }

// Returns where the cell at the start of `rest` ends.
fn cell_end(rest: [u8]) -> Int {
  if not rest.starts_with("\"") { return rest.find_or_end(',') }
  var is_quoted = false
  for at, byte in rest {
    if byte == ',' and not is_quoted { return at }
    if byte == '"' { is_quoted = not is_quoted }
  }

  rest.size
}

const needs_quotes = ascii_set("\"\r")

// Returns what a cell holds, unless that has a quote or a carriage return.
fn simple_content(cell: Str) -> Str? {
  inside = if cell.strip_prefix("\"") is some(rest) { try rest.strip_suffix("\"") } else { cell }
  if inside.find_in(needs_quotes) is none { inside } else { none }
}

fn content(cell: Str) -> Text {
  if simple_content(cell) is some(simple) { return simple }
  rows = csv.rows(cell, ',') catch _ { fail Unusual {} }
  [[only]] = rows else fail Unusual {}
  only
}

fn stored_reading(cell: Str, resource: Resource) -> u32 {
  text = simple_content(cell) else fail Unusual {}
  reading = history.read_reading(text, resource, line: 0) catch _ { fail Unusual {} }
  if reading is some(amount) { amount + reading_base } else { empty_cell }
}

fn Scanner.slot_of(edit self, cell: Str) -> u32 {
  if @slots.get(cell) is some(slot) { return slot }
  written = content(cell)
  name = written.trim()
  if name.is_empty() { fail Unusual {} }
  service = Register.number_of(name) else fail Unusual {}
  slot = u32(@names.size)
  @slots[cell] = slot
  @names.push(Name { service, tile_number: 0 })
  @open_tiles.push([0; 2 * tile_hours])
  slot
}

// Moves a tile's cells to the outbox for its shelf.
inline fn close_tile(name: Name, edit cells: Cells, edit outboxes: [List<Tile>]) {
  tile = Tile { service: name.service, number: name.tile_number, cells }
  outboxes[shelves.shelf_of(name.service)].push(tile)
  cells = [0; 2 * tile_hours]
}

// Reads any one line, without its line feed.
fn Scanner.read_line(edit self, bytes: [u8]) {
  line = (bytes.strip_suffix("\r") else bytes).utf8() else fail Unusual {}
  if line.is_empty() { return }
  if line.starts_with("\u{feff}") { fail Unusual {} }
  var cells: [Str; 4] = [""; 4], start = 0
  for column in 0..@header.width {
    if start > line.size { fail Unusual {} }
    cell = line[start..start + cell_end(line.bytes[start..])]
    start += cell.size + 1
    if @header.columns.find(column) is some(at) { cells[at] = cell } else { _ = content(cell) }
  }

  if start <= line.size { fail Unusual {} }
  [name_cell, hour_cell, cpu_cell, memory_cell] = cells
  hour_text = simple_content(hour_cell) else fail Unusual {}
  hour = history.read_hour(hour_text, line: 0) catch _ { fail Unusual {} }
  (cpu, memory) = (stored_reading(cpu_cell, :cpu), stored_reading(memory_cell, :memory))
  @row_count += 1
  @seen = @seen.joined(Span { first: hour, last: hour })
  if not (@expected.first <= hour <= @expected.last) { return }

  (slot, offset) = (@slot_of(name_cell), Int(hour) - @expected.first)
  edit name = @names[slot]
  if name.tile_number != offset / tile_hours {
    close_tile(name, edit @open_tiles[slot], edit @outboxes)
    name.tile_number = u32(offset / tile_hours)
  }

  @open_tiles[slot][2 * (offset % tile_hours)] = cpu
  @open_tiles[slot][2 * (offset % tile_hours) + 1] = memory
}

fn Scanner.send_tiles(edit self) {
  for shelf, edit outbox in @outboxes {
    if outbox.is_empty() { continue }
    Shelves.put(shelf, outbox)
    outbox.clear()
  }
}

// Reads the lines before `end`, which has to follow a line feed.
pub fn Scanner.read_lines(edit self, text: [u8], end: Size) {
  var at = 0
  while at < end {
    line_end = at + text[at..].find_or_end('\n')
    @read_line(text[at..line_end])
    at = line_end + 1
  }

  @send_tiles()
}

pub fn Scanner.finish(edit self) {
  for slot, name in @names { close_tile(name, edit @open_tiles[slot], edit @outboxes) }
  @send_tiles()
}
