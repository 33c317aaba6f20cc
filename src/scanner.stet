// Reads the history's lines on one core, and sends their readings to the shelves a tile at a time.
import csv
import masks
import ./history { Hour }
import ./input { Header }
import ./shapes { Shapes }
import ./shelves { Shelves, Tile, empty_cell, reading_base, shelf_count, tile_hours }
import ./units { Resource }

// The text is wrong, or is written in a rare way. The plain reader can say which.
pub data Unusual {}

// Gives each service a number, the same on every core.
pub port Register {
  number_of(name: Str) -> u32?
}

// The hours from `first` to `last`.
pub data Span { first: Hour = i32.max_value(), last: Hour = i32.min_value() }

pub fn Span.hours(self) -> Size { max(Int(@last) - @first + 1, 0) }

pub fn Span.joined(self, other: Span) -> Span {
  Span { first: min(@first, other.first), last: max(@last, other.last) }
}

const key_bytes = 32

// How many bytes have to follow the last line, since vector code reads past its end.
pub const slack_bytes = 2 * key_bytes + shapes.width

// A cell as it was written, with its comma. `head` has only the start of a long one.
data Key { head: [u8; key_bytes] = [0; key_bytes], size: u32 = u32.max_value() }

fn Key.of(cell: Str) -> Key {
  var key = Key { size: u32.of(cell.size + 1) else u32.max_value() }
  known = cell.bytes.first_items(key_bytes)
  key.head[..known.size].copy_from(known)
  if known.size < key_bytes { key.head[known.size] = ',' }
  key
}

// Returns how many of the head's bytes are at the start of the text.
inline fn Key.matched(self, text: [u8], from: Int) -> Int {
  bytes = text[from..from + key_bytes]
  (~masks.bitmask_x32(at => bytes[at] == @head[at])).trailing_zeros()
}

// One way in which a service's name is written, and the tile that its rows are going into. `next`
// is the name that's expected on the line after.
data Name { key: Key, next: u32, tile_number: u32 }

// The last line's name and hour, and how far its hour was from the one before.
data Cursor { slot: u32 = 0, offset: Int = 0, step: Int = 0 }

// Lines can be guessed if they start with the name and the hour, and the two numbers end them.
data Layout { is_hour_first: Bool, is_memory_first: Bool }

fn Layout.of(header: Header<4>) -> Layout? {
  [name_at, hour_at, cpu_at, memory_at] = header.columns
  if header.width != 4 or max(name_at, hour_at) != 1 { return none }
  Layout { is_hour_first: hour_at < name_at, is_memory_first: memory_at < cpu_at }
}

// Rows outside `expected` are checked, but not kept or counted. `seen` spans all the rows.
pub type Scanner {
  header: Header<4>,
  layout: Layout?,
  expected: Span,
  pub readonly seen: Span = Span {},
  pub readonly row_count: Int = 0,
  slots: Map<Text, u32> = Map(),
  names: List<Name> = [],
  spellings: List<Text> = [],
  stamps: List<Key>,
  shapes: Box<Shapes>,
  cursor: Cursor = Cursor {},
  open_tiles: List<Tile> = [],
  outboxes: List<List<Tile>> = List.filled(shelf_count, []),
}

pub fn Scanner.new(header: Header<4>, expected: Span) -> Scanner {
  layout = Layout.of(header)
  Scanner {
    header,
    layout,
    shapes: Shapes.new(layout?.is_memory_first else false),
    expected,
    stamps: List.filled(expected.hours(), Key {}),
  }
}

// Returns where the cell at the start of `rest` ends.
fn cell_end(rest: [u8]) -> Int {
  if not rest.starts_with("\"") { return rest.find_or_end(',') }
  var is_quoted = false
  for at, byte in rest {
    if byte == ',' and not is_quoted { return at }
    if byte == '"' { is_quoted = not is_quoted }
  }

  rest.size
}

const needs_quotes = ascii_set("\"\r")

// Returns what a cell holds, unless that has a quote or a carriage return.
fn simple_content(cell: Str) -> Str? {
  inside = if cell.strip_prefix("\"") is some(rest) { try rest.strip_suffix("\"") } else { cell }
  if inside.find_in(needs_quotes) is none { inside } else { none }
}

fn content(cell: Str) -> Text {
  if simple_content(cell) is some(simple) { return simple }
  rows = csv.rows(cell, ',') catch _ { fail Unusual {} }
  [[only]] = rows else fail Unusual {}
  only
}

fn stored_reading(cell: Str, resource: Resource) -> i32 {
  claim if succeeds {
    simple_content(cell) is some(text) and (result >= reading_base) == not text.is_blank()
  }

  text = simple_content(cell) else fail Unusual {}
  reading = history.read_reading(text, resource, line: 0) catch _ { fail Unusual {} }
  if reading is some(amount) { i32(amount) + reading_base } else { empty_cell }
}

fn Scanner.slot_of(edit self, cell: Str) -> u32 {
  if @slots.get(cell) is some(slot) { return slot }
  written = content(cell)
  name = written.trim()
  if name.is_empty() { fail Unusual {} }
  service = Register.number_of(name) else fail Unusual {}
  slot = u32(@names.size)
  @slots[cell] = slot
  @spellings.push("{cell},")
  @names.push(Name { key: Key.of(cell), next: slot, tile_number: 0 })
  @open_tiles.push(Tile { service, number: 0, cells: [0; 2 * tile_hours] })
  slot
}

// Enough tiles to be worth taking a lock for, and few enough to stay in the cache.
const outbox_size = 16

fn send(shelf: Int, edit outbox: List<Tile>) {
  Shelves.put(shelf, outbox)
  outbox.clear()
}

// Moves a tile's cells to the outbox for its shelf.
inline fn close_tile(edit tile: Tile, edit outboxes: [List<Tile>]) {
  shelf = shelves.shelf_of(tile.service)
  outboxes[shelf].push(tile)
  tile.cells = [0; 2 * tile_hours]
  if outboxes[shelf].size == outbox_size { send(shelf, edit outboxes[shelf]) }
}

inline fn Scanner.keep(edit self, slot: u32, offset: Int, cells: [i32; 2]) {
  edit name = @names[slot]
  if name.tile_number != offset / tile_hours {
    close_tile(edit @open_tiles[slot], edit @outboxes)
    name.tile_number = u32(offset / tile_hours)
    @open_tiles[slot].number = name.tile_number
  }

  @open_tiles[slot].cells.chunk(offset % tile_hours, 2).copy_from(cells)

  @row_count += 1
  step = if slot == @cursor.slot { (offset - @cursor.offset).sign() } else { 0 }
  @cursor = Cursor { slot, offset, step }
}

// Reads any one line, which has `size` bytes before its line feed, and learns what to expect next.
fn Scanner.read_line(edit self, text: [u8], size: Size) {
  bytes = text[..size]
  line = (bytes.strip_suffix("\r") else bytes).utf8() else fail Unusual {}
  if line.is_empty() { return }
  if line.starts_with("\u{feff}") { fail Unusual {} }
  var cells: [Str; 4] = [""; 4], start = 0
  for column in 0..@header.width {
    if start > line.size { fail Unusual {} }
    cell = line[start..start + cell_end(line.bytes[start..])]
    start += cell.size + 1
    if @header.columns.find(column) is some(at) { cells[at] = cell } else { _ = content(cell) }
  }

  if start <= line.size { fail Unusual {} }
  [name_cell, hour_cell, cpu_cell, memory_cell] = cells
  hour_text = simple_content(hour_cell) else fail Unusual {}
  hour = history.read_hour(hour_text, line: 0) catch _ { fail Unusual {} }
  (cpu, memory) = (stored_reading(cpu_cell, :cpu), stored_reading(memory_cell, :memory))
  @seen = @seen.joined(Span { first: hour, last: hour })
  if not (@expected.first <= hour <= @expected.last) { return }

  (slot, offset) = (@slot_of(name_cell), Int(hour) - @expected.first)
  @names[@cursor.slot].next = slot
  @keep(slot, offset, [cpu, memory])
  if @layout is none { return }
  @shapes.learn(text, name_cell.size + hour_cell.size + 2)
  @stamps[offset] = Key.of(hour_cell)
}

// How many absent rows in a row can be passed over.
const most_skips = 4

// Returns the name that's at `at`, if it's the expected one or comes soon after.
inline fn Scanner.find_name(self, text: [u8], at: Int) -> u32? {
  var slot = @cursor.slot, tries = 0
  while tries < most_skips {
    slot = @names[slot].next
    matched = @names[slot].key.matched(text, at)
    if matched >= @names[slot].key.size { return slot }
    if matched == key_bytes and text[at..].starts_with(@spellings[slot]) { return slot }
    tries += 1
  }

  none
}

inline fn Scanner.find_hour(self, text: [u8], at: Int) -> Int? {
  var offset = @cursor.offset + @cursor.step, tries = 0
  while tries < most_skips {
    stamp = try @stamps.get(offset)
    if stamp.matched(text, at) >= stamp.size { return offset }
    offset += @cursor.step | 1
    tries += 1
  }

  none
}

// Reads one line if it's much as expected, and returns where the next one starts.
inline fn Scanner.read_guessed(edit self, text: [u8], start: Int, is_hour_first: Bool) -> Size? {
  var offset = 0, at = start
  if is_hour_first {
    offset = try @find_hour(text, at)
    at += @stamps[offset].size
  }

  slot = try @find_name(text, at)
  at += @names[slot].key.size
  if not is_hour_first {
    offset = try @find_hour(text, at)
    at += @stamps[offset].size
  }

  (cells, size) = try @shapes.read(text, at)
  @keep(slot, offset, cells)
  at + size
}

// Returns a line's cells and where the next one starts, if it has exactly these keys.
inline fn read_exact(
  text: [u8],
  at: Size,
  first: Key,
  second: Key,
  known: Shapes,
) -> ([i32; 2], Size)? {
  require at + slack_bytes <= text.size

  if first.matched(text, at) < first.size { return none }
  if second.matched(text, at + first.size) < second.size { return none }
  numbers = at + first.size + second.size
  (cells, size) = try known.read(text, numbers)
  (cells, numbers + size)
}

// Reads on for as long as the lines have the same service and the next hour of its tile.
inline fn Scanner.read_hours(
  edit self,
  text: [u8],
  start: Size,
  end: Size,
  is_hour_first: Bool,
) -> Size {
  require end + slack_bytes <= text.size

  name = @names[@cursor.slot].key
  (first, known) = (@cursor.offset.round_down(tile_hours), @shapes.value)
  stamps = @stamps[first..min(first + tile_hours, @stamps.size)]
  edit tile = @open_tiles[@cursor.slot].cells
  var at = start, hour = @cursor.offset - first + 1
  while hour < stamps.size and at < end {
    stamp = stamps[hour]
    found = if is_hour_first {
      read_exact(text, at, stamp, name, known)
    } else {
      read_exact(text, at, name, stamp, known)
    }

    (cells, next) = found else break
    tile.chunk(hour, 2).copy_from(cells)
    (at, hour) = (next, hour + 1)
  }

  @row_count += first + hour - 1 - @cursor.offset
  @cursor.offset = first + hour - 1
  at
}

// Reads on for as long as the lines have the same hour and the next service, whose tile is open.
inline fn Scanner.read_services(
  edit self,
  text: [u8],
  start: Size,
  end: Size,
  is_hour_first: Bool,
) -> Size {
  require end + slack_bytes <= text.size

  (stamp, names, known) = (@stamps[@cursor.offset], @names[..], @shapes.value)
  (tile_number, hour) = (u32(@cursor.offset / tile_hours), @cursor.offset & (tile_hours - 1))
  edit tiles = @open_tiles[..names.size]
  var at = start, last = @cursor.slot, slot = names[last].next, count = 0
  while at < end {
    name = names[slot]
    if name.tile_number != tile_number { break }
    found = if is_hour_first {
      read_exact(text, at, stamp, name.key, known)
    } else {
      read_exact(text, at, name.key, stamp, known)
    }

    (cells, next) = found else break
    tiles[slot].cells.chunk(hour, 2).copy_from(cells)
    (at, last, slot, count) = (next, slot, name.next, count + 1)
  }

  @row_count += count
  @cursor.slot = last
  at
}

// Each order of rows and columns gets a loop of its own, with no choices left inside it.
simd fn Scanner.read_run(
  edit self,
  text: [u8],
  start: Size,
  end: Size,
  is_hour_first: Bool,
) -> Size {
  require end + slack_bytes <= text.size

  match (@cursor.step, is_hour_first) {
    (0, false) => @read_services(text, start, end, false)
    (0, true) => @read_services(text, start, end, true)
    (1, false) => @read_hours(text, start, end, false)
    (1, true) => @read_hours(text, start, end, true)
    else => start
  }
}

// Reads lines for as long as each is much as expected. Every byte is compared with text that
// read_line has accepted. Returns where it stopped.
simd fn Scanner.read_expected(
  edit self,
  text: [u8],
  start: Size,
  end: Size,
  is_hour_first: Bool,
) -> Size {
  var at = start
  while at < end {
    at = @read_guessed(text, at, is_hour_first) else break
    at = @read_run(text, at, end, is_hour_first)
  }

  at
}

// Reads the lines before `end`, which has to follow a line feed and leave `slack_bytes` after it.
pub fn Scanner.read_lines(edit self, text: [u8], end: Size) {
  var at = 0
  while at < end {
    if @layout is some(layout) and not @names.is_empty() {
      at = @read_expected(text, at, end, layout.is_hour_first)
      if at == end { break }
    }

    size = text[at..].find_or_end('\n')
    @read_line(text[at..], size)
    at += size + 1
  }
}

pub fn Scanner.finish(edit self) {
  for edit tile in @open_tiles { close_tile(edit tile, edit @outboxes) }
  for shelf, edit outbox in @outboxes { send(shelf, edit outbox) }
}
