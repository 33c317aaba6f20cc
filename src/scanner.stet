// Reads the history's lines on one core, and sends their readings to the shelves a tile at a time.
import csv
import hint
import masks
import ./history { Hour }
import ./input { Header }
import ./shapes { Shapes }
import ./shelves { Cells, Shelves, Tile, empty_cell, reading_base, shelf_count, tile_hours }
import ./units { Resource }

// The text is wrong, or is written in a rare way. The plain reader can say which.
pub data Unusual {}

// Gives each service a number, the same on every core.
pub port Register {
  number_of(name: Str) -> u32?
}

// The hours from `first` to `last`.
pub data Span { first: Hour = i32.max_value(), last: Hour = i32.min_value() }

pub fn Span.hours(self) -> Size { max(Int(@last) - @first + 1, 0) }

pub fn Span.joined(self, other: Span) -> Span {
  Span { first: min(@first, other.first), last: max(@last, other.last) }
}

const key_bytes = 32

// How many bytes have to follow the last line, since vector code reads past its end.
pub const slack_bytes = key_bytes + shapes.width

// A cell as it was written, with its comma. `head` has only the start of a long one.
data Key { head: [u8; key_bytes] = [0; key_bytes], size: u32 = u32.max_value() }

fn Key.of(cell: Str) -> Key {
  var key = Key { size: u32.of(cell.size + 1) else u32.max_value() }
  known = cell.bytes.first_items(key_bytes)
  key.head[..known.size].copy_from(known)
  if known.size < key_bytes { key.head[known.size] = ',' }
  key
}

// Returns how many of the head's bytes are at the start of the text.
inline fn Key.matched(self, text: [u8], from: Int) -> Int {
  bytes = text[from..from + key_bytes]
  (~masks.bitmask_x32(at => bytes[at] == @head[at])).trailing_zeros()
}

// One way in which a service's name is written, and the tile that its rows are going into. `next`
// is the name that's expected on the line after.
data Name { key: Key, next: u32, service: u32, tile_number: u32 }

// The last line's name and hour, and how far its hour was from the one before.
data Cursor { slot: u32 = 0, offset: Int = 0, step: Int = 0 }

// Lines can be guessed if they start with the name and the hour, and the two numbers end them.
data Layout { is_hour_first: Bool, is_memory_first: Bool }

fn Layout.of(header: Header<4>) -> Layout? {
  [name_at, hour_at, cpu_at, memory_at] = header.columns
  if header.width != 4 or max(name_at, hour_at) != 1 { return none }
  Layout { is_hour_first: hour_at < name_at, is_memory_first: memory_at < cpu_at }
}

// Rows outside `expected` are checked and counted, but not kept. `seen` spans all the rows.
pub type Scanner {
  header: Header<4>,
  layout: Layout?,
  expected: Span,
  pub readonly seen: Span = Span {},
  pub readonly row_count: Int = 0,
  slots: Map<Text, u32> = Map(),
  names: List<Name> = [],
  spellings: List<Text> = [],
  stamps: List<Key>,
  shapes: Box<Shapes> = Shapes.new(),
  cursor: Cursor = Cursor {},
  open_tiles: List<Cells> = [],
  outboxes: List<List<Tile>> = List.filled(shelf_count, []),
}

pub fn Scanner.new(header: Header<4>, expected: Span) -> Scanner {
  Scanner {
    header,
    layout: Layout.of(header),
    expected,
    stamps: List.filled(expected.hours(), Key {}),
  }
}

// Returns where the cell at the start of `rest` ends.
fn cell_end(rest: [u8]) -> Int {
  if not rest.starts_with("\"") { return rest.find_or_end(',') }
  var is_quoted = false
  for at, byte in rest {
    if byte == ',' and not is_quoted { return at }
    if byte == '"' { is_quoted = not is_quoted }
  }

  rest.size
}

const needs_quotes = ascii_set("\"\r")

// Returns what a cell holds, unless that has a quote or a carriage return.
fn simple_content(cell: Str) -> Str? {
  inside = if cell.strip_prefix("\"") is some(rest) { try rest.strip_suffix("\"") } else { cell }
  if inside.find_in(needs_quotes) is none { inside } else { none }
}

fn content(cell: Str) -> Text {
  if simple_content(cell) is some(simple) { return simple }
  rows = csv.rows(cell, ',') catch _ { fail Unusual {} }
  [[only]] = rows else fail Unusual {}
  only
}

fn stored_reading(cell: Str, resource: Resource) -> u32 {
  text = simple_content(cell) else fail Unusual {}
  reading = history.read_reading(text, resource, line: 0) catch _ { fail Unusual {} }
  if reading is some(amount) { amount + reading_base } else { empty_cell }
}

fn Scanner.slot_of(edit self, cell: Str) -> u32 {
  if @slots.get(cell) is some(slot) { return slot }
  written = content(cell)
  name = written.trim()
  if name.is_empty() { fail Unusual {} }
  service = Register.number_of(name) else fail Unusual {}
  slot = u32(@names.size)
  @slots[cell] = slot
  @spellings.push("{cell},")
  @names.push(Name { key: Key.of(cell), next: slot, service, tile_number: 0 })
  @open_tiles.push([0; 2 * tile_hours])
  slot
}

// Moves a tile's cells to the outbox for its shelf.
inline fn close_tile(name: Name, edit cells: Cells, edit outboxes: [List<Tile>]) {
  tile = Tile { service: name.service, number: name.tile_number, cells }
  outboxes[shelves.shelf_of(name.service)].push(tile)
  cells = [0; 2 * tile_hours]
}

// Reads any one line, which has `size` bytes before its line feed, and learns what to expect next.
fn Scanner.read_line(edit self, text: [u8], size: Size) {
  bytes = text[..size]
  line = (bytes.strip_suffix("\r") else bytes).utf8() else fail Unusual {}
  if line.is_empty() { return }
  if line.starts_with("\u{feff}") { fail Unusual {} }
  var cells: [Str; 4] = [""; 4], start = 0
  for column in 0..@header.width {
    if start > line.size { fail Unusual {} }
    cell = line[start..start + cell_end(line.bytes[start..])]
    start += cell.size + 1
    if @header.columns.find(column) is some(at) { cells[at] = cell } else { _ = content(cell) }
  }

  if start <= line.size { fail Unusual {} }
  [name_cell, hour_cell, cpu_cell, memory_cell] = cells
  hour_text = simple_content(hour_cell) else fail Unusual {}
  hour = history.read_hour(hour_text, line: 0) catch _ { fail Unusual {} }
  (cpu, memory) = (stored_reading(cpu_cell, :cpu), stored_reading(memory_cell, :memory))
  @row_count += 1
  @seen = @seen.joined(Span { first: hour, last: hour })
  if not (@expected.first <= hour <= @expected.last) { return }

  (slot, offset) = (@slot_of(name_cell), Int(hour) - @expected.first)
  edit name = @names[slot]
  if name.tile_number != offset / tile_hours {
    close_tile(name, edit @open_tiles[slot], edit @outboxes)
    name.tile_number = u32(offset / tile_hours)
  }

  @open_tiles[slot][2 * (offset % tile_hours)] = cpu
  @open_tiles[slot][2 * (offset % tile_hours) + 1] = memory

  layout = @layout else return
  @shapes.learn(text, name_cell.size + hour_cell.size + 2, layout.is_memory_first)
  @stamps[offset] = Key.of(hour_cell)
  @names[@cursor.slot].next = slot
  step = if slot == @cursor.slot { (offset - @cursor.offset).sign() } else { 0 }
  @cursor = Cursor { slot, offset, step }
}

// How many absent rows in a row can be passed over.
const most_skips = 8

// Returns the name that's at `at`, if it's `first` or comes soon after.
inline fn find_name(names: [Name], spellings: [Text], first: u32, text: [u8], at: Int) -> u32? {
  var slot = first
  for _ in 0..most_skips {
    matched = names[slot].key.matched(text, at)
    if matched >= names[slot].key.size { return slot }
    hint.cold_path()
    if matched == key_bytes and text[at..].starts_with(spellings[slot]) { return slot }
    slot = names[slot].next
  }

  none
}

inline fn find_hour(stamps: [Key], first: Int, step: Int, text: [u8], at: Int) -> Int? {
  var offset = first
  for _ in 0..most_skips {
    stamp = try stamps.get(offset)
    if stamp.matched(text, at) >= stamp.size { return offset }
    hint.cold_path()
    offset += step | 1
  }

  none
}

// Reads lines for as long as each has the expected name and hour, and numbers of a known shape.
// Every byte is compared with text that read_line has accepted. Returns where it stopped.
simd fn Scanner.read_expected(
  edit self,
  text: [u8],
  from: Int,
  end: Int,
  is_hour_first: Bool,
) -> Int {
  var at = from, cursor = @cursor, count = 0
  edit names = @names[..]
  edit tiles = @open_tiles[..names.size]
  (stamps, known) = (@stamps[..], @shapes.value)
  while at < end {
    var slot = names[cursor.slot].next, offset = cursor.offset + cursor.step, next = at
    if is_hour_first {
      offset = find_hour(stamps, offset, cursor.step, text, next) else break
      next += stamps[offset].size
    }

    slot = find_name(names, @spellings, slot, text, next) else break
    next += names[slot].key.size
    if not is_hour_first {
      offset = find_hour(stamps, offset, cursor.step, text, next) else break
      next += stamps[offset].size
    }

    (cells, size) = known.read(text, next) else break
    if names[slot].tile_number != offset / tile_hours {
      hint.cold_path()
      close_tile(names[slot], edit tiles[slot], edit @outboxes)
      names[slot].tile_number = u32(offset / tile_hours)
    }

    for resource in 0..2 {
      tiles[slot][2 * (offset % tile_hours) + resource] = cells[resource]
    }

    (at, cursor.slot, cursor.offset) = (next + size, slot, offset)
    count += 1
  }

  @cursor = cursor
  @row_count += count
  at
}

fn Scanner.send_tiles(edit self) {
  for shelf, edit outbox in @outboxes {
    if outbox.is_empty() { continue }
    Shelves.put(shelf, outbox)
    outbox.clear()
  }
}

// Reads the lines before `end`, which has to follow a line feed and leave `slack_bytes` after it.
pub fn Scanner.read_lines(edit self, text: [u8], end: Size) {
  var at = 0
  while at < end {
    if @layout is some(layout) and not @names.is_empty() {
      at = @read_expected(text, at, end, layout.is_hour_first)
      if at == end { break }
    }

    size = text[at..].find_or_end('\n')
    @read_line(text[at..], size)
    at += size + 1
  }

  @send_tiles()
}

pub fn Scanner.finish(edit self) {
  for slot, name in @names { close_tile(name, edit @open_tiles[slot], edit @outboxes) }
  @send_tiles()
}
