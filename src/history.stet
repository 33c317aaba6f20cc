// Reads each service's hourly readings, and lines them up on one timeline.
import bitset { BitSet }
import csv
import parallel
import time
import csv/split
import ./input { BadInput }
import ./naming { SeenNames }
import ./series { Series }
import ./units { Amount, PerResource, Resource }

pub const hours_per_day = 24
pub const hours_per_week = 7 * hours_per_day
const seconds_per_hour = 3600

// Hours since the start of 1970, in UTC.
pub type Hour = i32

// `missing` has the hours that lack a reading, counted from the start of the history.
pub data Service { name: Text, missing: PerResource<BitSet> }

// Returns the hours that lack either reading.
pub fn Service.gaps(self) -> BitSet {
  var gaps = copy @missing.cpu
  gaps.add_all(@missing.memory)
  gaps
}

// The services are in order of name, so the order of the file's rows can't change a plan.
pub data History { start: Hour, hours: Size, services: List<Service> }

// What each service used in each hour of the history. A missing reading is 0 until it's filled.
pub data Readings { past: History, amounts: List<PerResource<Series>> }

// Writes the hour that's `offset` hours into the history, as in "2026-03-02 09:00".
pub fn History.hour_text(self, offset: Int) -> Text {
  hour = Int(@start) + offset
  date = time.date(Moment.from_seconds(hour * seconds_per_hour))
  "{date} {hour.floor_mod(hours_per_day).zero_pad(2)}:00"
}

// A run of whole rows, which one core reads.
data Chunk { text: Str, lines_before: Size }

// `service` is a position in the batch's `names`.
data Row { line: Size, service: u32, hour: Hour, reading: PerResource<Amount?> }
data Batch { names: List<Text>, rows: List<Row> }

pub fn read_header(edit reader: csv.Reader) -> input.Header<4> {
  input.read_header(edit reader, ["service", "hour", "cpu", "memory"])
}

pub fn parse(text: Str, chunk_bytes: Size = 1 << 20) -> Readings {
  var reader = csv.reader(text, ',')
  header = read_header(edit reader)
  batches = parallel.map(split_rows(text, chunk_bytes), chunk => {
    read_batch(chunk, header, reader.line) catch e {
      fail BadInput { ..e, line: e.line.map(line => chunk.lines_before + line) }
    }
  })

  line_up(batches)
}

fn split_rows(text: Str, chunk_bytes: Size) -> List<Chunk> {
  var chunks = List<Chunk>(), start = 0, lines_before = 0
  for end in split.split_offsets(text.bytes, chunk_bytes) + [text.size] {
    // A chunk's reader would drop a byte-order mark, as if it were at the start of the file.
    if text[end..].starts_with("\u{feff}") { continue }
    chunks.push(Chunk { text: text[start..end], lines_before })
    lines_before += text.bytes[start..end].count(byte => byte == '\n')
    start = end
  }

  chunks
}

// A failure's line counts from the start of the chunk.
fn read_batch(chunk: Chunk, header: input.Header<4>, header_line: Int) -> Batch {
  [name_at, hour_at, cpu_at, memory_at] = header.columns
  var reader = csv.reader(chunk.text, ','), positions = Map<Text, u32>(), rows = List<Row>()
  while header.next_row(edit reader) {
    line = reader.line
    if chunk.lines_before + line == header_line { continue }
    name = naming.read(reader.row[name_at], "service", line)
    rows.push(Row {
      line: chunk.lines_before + line,
      service: positions.get_or_insert(name, u32(positions.size)),
      hour: read_hour(reader.row[hour_at], line),
      reading: PerResource {
        cpu: read_reading(reader.row[cpu_at], :cpu, line),
        memory: read_reading(reader.row[memory_at], :memory, line),
      },
    })
  }

  Batch { names: positions.keys(), rows }
}

pub fn read_hour(cell: Str, line: Int) -> Hour {
  moment = time.parse(cell.trim()) else fail BadInput {
    line,
    message: "hour must be written like 2026-03-02T09:00:00Z, not \"{cell}\"",
  }

  if moment.round_down(1h) != moment {
    fail BadInput { line, message: "{cell} isn't the start of an hour in UTC" }
  }

  i32(moment.seconds() / seconds_per_hour)
}

pub fn read_reading(cell: Str, resource: Resource, line: Int) -> Amount? {
  claim if succeeds { (result is none) == cell.is_blank() }

  if cell.is_blank() { none } else { input.read_amount(cell, resource, :up, line) }
}

// One mistyped year could otherwise ask for gigabytes of missing readings.
pub fn is_too_sparse(row_count: Int, service_count: Size, hours: Size) -> Bool {
  row_count * 100 < service_count * hours
}

// The most hours on end in which no service need have a row.
const longest_silence = 4 * hours_per_week

// Both hours have a row, and the more than 672 hours between them have none.
spec fn is_long_silence(with_rows: BitSet, before: Int, after: Int) -> Bool {
  with_rows.has(before)
    and with_rows.has(after)
    and after - before - 1 > 672
    and every between in before + 1..after { not with_rows.has(between) }
}

// Returns the hours on either side of the first long stretch that has no rows. One mistyped date
// could otherwise move the held-back weeks to a time that never happened.
pub fn find_long_silence(with_rows: BitSet) -> (Size, Size)? {
  claim if result is some((before, after)) { is_long_silence(with_rows, before, after) }
  claim every before: Size {
    every after: Size {
      if is_long_silence(with_rows, before, after) {
        result is some((first, _)) and first <= before
      }
    }
  }

  var before = try with_rows.first_from(0)
  loop {
    invariant every earlier in 0..before {
      every after: Size { not is_long_silence(with_rows, earlier, after) }
    }

    after = try with_rows.first_from(before + 1)
    if after - before - 1 > longest_silence { return (before, after) }
    before = after
  }
}

// Returns a history that spans the rows, with every reading missing.
fn blank_history(batches: [Batch]) -> History {
  claim if succeeds {
    every service in result.services {
      every hour in 0..result.hours {
        service.missing.cpu.has(hour) and service.missing.memory.has(hour)
      }
    }
  }

  var names = Set<Text>(), row_count = 0, first = i32.max_value(), last = i32.min_value()
  for batch in batches {
    names.extend(batch.names)
    row_count += batch.rows.size
    for row in batch.rows { (first, last) = (min(first, row.hour), max(last, row.hour)) }
  }

  if row_count == 0 { fail BadInput { message: "there are no readings" } }
  var history = History { start: first, hours: Int(last) - first + 1, services: [] }

  if is_too_sparse(row_count, names.size, history.hours) {
    span = "{history.hour_text(0)} to {history.hour_text(history.hours - 1)}"
    fail BadInput { message: "over 99% of the rows from {span} are missing. Is a date wrong?" }
  }

  var with_rows = BitSet.new()
  for batch in batches {
    for row in batch.rows { with_rows.add(Int(row.hour) - first) }
  }

  if find_long_silence(with_rows) is some((before, after)) {
    sides = "{history.hour_text(before)} and {history.hour_text(after)}"
    fail BadInput { message: "over four weeks between {sides} have no rows. Is a date wrong?" }
  }

  missing = BitSet.new().complement(history.hours)
  history.services = names.keys().sorted().map(name => {
    Service { name, missing: PerResource { cpu: missing, memory: missing } }
  })

  history
}

// Some row gives the service this reading in this hour.
spec fn was_read(
  batches: [Batch],
  name: Str,
  hour: Int,
  resource: Resource,
  amount: Amount,
) -> Bool {
  opaque

  any batch in batches {
    any row in batch.rows {
      row.service < batch.names.size
        and batch.names[row.service] == name
        and row.hour == hour
        and row.reading.get(resource) == amount
    }
  }
}

// Each of a service's hours is marked as missing, or else has the amount that a row gave it.
spec fn Service.is_accounted_for(
  self,
  amounts: PerResource<Series>,
  batches: [Batch],
  start: Hour,
  hours: Size,
) -> Bool {
  opaque

  every resource: Resource {
    series = amounts.get(resource)
    series.hours() == hours and every offset in 0..hours {
      if @missing.get(resource).has(offset) {
        series.at(offset) == 0
      } else {
        was_read(batches, @name, start + offset, resource, series.at(offset))
      }
    }
  }
}

spec fn is_accounted_for(past: History, amounts: [PerResource<Series>], batches: [Batch]) -> Bool {
  amounts.size == past.services.size and every at, service in past.services {
    service.is_accounted_for(amounts[at], batches, past.start, past.hours)
  }
}

fn record(edit amounts: Series, edit missing: BitSet, offset: Int, reading: Amount?) {
  claim amounts.hours() == (old amounts).hours()
  claim every hour in 0..amounts.hours() {
    if hour == offset and reading is some(amount) {
      amounts.at(hour) == amount and not missing.has(hour)
    } else {
      amounts.at(hour) == (old amounts).at(hour) and missing.has(hour) == (old missing).has(hour)
    }
  }

  amounts.set(offset, reading else return)
  missing.remove(offset)
}

fn line_up(batches: [Batch]) -> Readings {
  claim if succeeds { is_accounted_for(result.past, result.amounts, batches) }

  var history = blank_history(batches)
  var amounts = parallel.map(history.services, _ => {
    PerResource { cpu: Series.zeros(history.hours), memory: Series.zeros(history.hours) }
  })

  var has_row = List.filled(history.services.size, List.filled(history.hours, false))
  positions = history.positions()
  for batch in batches {
    invariant is_accounted_for(history, amounts, batches)
    invariant every name, at in positions {
      at < history.services.size and history.services[at].name == name
    }

    services = batch.names.map(name => positions.get(name) else panic("each name has a service"))
    for row in batch.rows {
      (service, offset) = (services[row.service], Int(row.hour) - history.start)
      if replace(edit has_row[service][offset], true) {
        fail BadInput {
          line: row.line,
          message: "{batch.names[row.service]} already has a row for {history.hour_text(offset)}",
        }
      }

      edit missing = history.services[service].missing
      record(edit amounts[service].cpu, edit missing.cpu, offset, row.reading.cpu)
      record(edit amounts[service].memory, edit missing.memory, offset, row.reading.memory)
    }
  }

  Readings { past: history, amounts }
}

// Returns each service's position, by its name.
pub fn History.positions(self) -> Map<Text, Size> {
  claim every name, at in result { at < @services.size and @services[at].name == name }

  var positions = Map<Text, Size>()
  for at, service in @services { positions[service.name] = at }
  positions
}

// Two names that look the same would put one service in the plan twice, and a separation rule
// would only hold for one of them.
pub fn History.check_names(self) {
  var seen = SeenNames()
  for service in @services { seen.add_or_refuse(service.name, "services") }
}
