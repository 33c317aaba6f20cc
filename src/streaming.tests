import random
import sim
import system { FakeDisk }
import time
import ./series { Series }
import ./units { Amount, PerResource }

data Contents {
  start: Int,
  hours: Int,
  services: List<(Text, List<Size>, List<Size>)>,
  amounts: List<PerResource<Series>>,
}

fn contents(readings: Readings) -> Contents {
  services = readings.past.services.map(service => {
    (service.name, service.missing.cpu.list(), service.missing.memory.list())
  })

  Contents {
    start: readings.past.start,
    hours: readings.past.hours,
    services,
    amounts: readings.amounts,
  }
}

fn plainly(bytes: [u8]) -> Contents? {
  contents(history.parse(try bytes.utf8()) catch _ { return none })
}

fn streamed(bytes: [u8], block_bytes: Size) -> Contents? {
  contents(try read(:bytes(bytes), bytes.size, block_bytes))
}

const names = [
  "a",
  "ab",
  "web-1",
  "caf\u{e9}",
  " padded ",
  `"batch, ""old"""`,
  "thirty-one-bytes-of-name-exactly",
  "a-name-that-runs-past-the-first-32-bytes-1",
  "a-name-that-runs-past-the-first-32-bytes-2",
]

const odd_amounts = [
  "",
  "0",
  "7",
  "1.5",
  "65.535",
  "65.536",
  "99999.999",
  "1000000",
  "0.0001",
  " 2 ",
  `"3.25"`,
  "007.10",
]

const headings = [
  "service,hour,cpu,memory",
  "service,hour,cpu,memory",
  "hour,service,cpu,memory",
  "\u{feff}Service,hour,memory,cpu",
  "cpu,note,memory,hour,service",
]

fn any_amount(edit rng: random.Rng) -> Text {
  if rng.below(12) == 0 { return odd_amounts[rng.below(odd_amounts.size)] }
  units.amount_text(rng.below(20_000))
}

// A valid history, with its rows in one of several orders, and some of them absent.
fn any_history() -> List<u8> {
  var rng = random.new(Sim.below(1_000_000)), rows = List<(Int, Int)>()
  (heading, ending) = (sim.one_of(headings), sim.one_of(["\n", "\n", "\r\n"]))
  (hours, services) = (sim.one_of([2, 30, 64, 140]), 1 + Sim.below(4))
  first_name = Sim.below(names.size)
  for service in 0..services {
    for hour in 0..hours {
      if hour == 1 or rng.below(10) > 0 { rows.push((service, hour)) }
    }
  }

  match Sim.below(4) {
    0 => {}
    1 => rows.sort_by(row => row.1)
    2 => rows.reverse()
    else => rng.shuffle(edit rows)
  }

  (start, zone) = (sim.one_of([-7200, 1_772_409_600]), sim.one_of(["Z", "+01:00", ".000000+00:00"]))
  var text = "{heading}{ending}"
  for (service, hour) in rows {
    cells = heading.split(',').map(column => match column {
      "hour" => time.format(Moment.from_seconds(start + hour * 3600))[..19] + zone
      "cpu" | "memory" => any_amount(edit rng)
      "note" => "\"so, {hour}\""
      else => "{names[(first_name + service) % names.size]}"
    })

    text.add(cells.join(",") + ending.repeat(1 + Int(rng.below(50) == 0)))
  }

  copy (if Sim.below(2) == 0 { text.trim_chars(line_ends) } else { text[..] }).bytes
}

const line_ends = ascii_set("\r\n")

fn any_block_size() -> Size { sim.one_of([7, 100, 1000, 1 << 18]) }

test "a valid history is read as the plain reader reads it" (_run: u8) {
  bytes = any_history()
  expected = plainly(bytes)
  expect expected is not none and streamed(bytes, any_block_size()) == expected
}

data Written { name: Text, hour: Int, cpu: u32?, memory: u32? }

// Few lengths, so that a gap or a zero often follows a line of the same shape.
fn any_reading(edit rng: random.Rng, gap_in: Int) -> u32? {
  if rng.below(gap_in) == 0 { none } else { [u32(0), 1500, 70_000][rng.below(3)] }
}

// Works out what a reader should find from the values, without reading any text.
fn as_written(rows: [Written], hours: Int) -> Contents {
  var expected = Contents { start: 0, hours, services: [], amounts: [] }
  for name in Set.of(rows.map(row => row.name)).keys().sorted() {
    var cpu: List<u32?> = List.filled(hours, none), memory: List<u32?> = List.filled(hours, none)
    for row in rows {
      if row.name == name { (cpu[row.hour], memory[row.hour]) = (row.cpu, row.memory) }
    }

    every_hour = List.filled_by(hours, hour => Size(hour))
    expected.services.push(
      (
        name,
        every_hour.filter(hour => cpu[hour] is none),
        every_hour.filter(hour => memory[hour] is none),
      )
    )
    expected.amounts.push(PerResource {
      cpu: Series.of(cpu.map(reading => Amount(reading else 0))),
      memory: Series.of(memory.map(reading => Amount(reading else 0))),
    })
  }

  expected
}

// With 18 services, some share a shelf.
test "both readers find just the gaps that were written, and no zero is one" (is_by_hour: Bool) {
  var rng = random.new(Sim.below(1_000_000)), rows = List<Written>()
  (services, hours) = sim.one_of([(2, 63), (2, 64), (3, 128), (3, 129), (18, 5), (18, 65)])
  for service in 0..services {
    gap_in = [2, 30, 1000][rng.below(3)]
    for hour in 0..hours {
      if service > 0 and rng.below(gap_in) == 0 { continue }
      (cpu, memory) = (any_reading(edit rng, gap_in), any_reading(edit rng, gap_in))
      rows.push(Written { name: "s{service}", hour, cpu, memory })
    }
  }

  if is_by_hour { rows.sort_by(row => row.hour) }
  var text = "service,hour,cpu,memory\n"
  for row in rows {
    cells = [row.cpu, row.memory].map(cell => cell.map(amount => units.amount_text(amount)) else "")
    text.add("{row.name},{time.format(Moment.from_seconds(row.hour * 3600))},{cells.join(",")}\n")
  }

  expected = as_written(rows, hours)
  expect plainly(text) == expected
  expect streamed(text, any_block_size()) == expected
}

test "a damaged history is read as the plain reader reads it, or left to it" (byte: u8) {
  var bytes = any_history()
  at = Sim.below(bytes.size)
  new_byte = sim.one_of([byte, '"', ',', '.', '\r', '\n', '0', '9', '/', ':', ' '])
  match Sim.below(4) {
    0 => bytes[at] = new_byte
    1 => bytes.insert(at, new_byte)
    2 => _ = bytes.remove(at)
    else => bytes.truncate(at)
  }

  if streamed(bytes, any_block_size()) is some(found) { expect plainly(bytes) == found }
}

test "a repeated row, a stray date or a cell of several lines is left to the plain reader" {
  rows = "service,hour,cpu,memory\na,2026-03-02T00:00:00Z,1,1\na,2026-03-02T01:00:00Z,,\n"
  block_bytes = each(7, 1000)
  expect streamed(rows, block_bytes) is not none
  last = each(
    "a,2026-03-02T00:00:00Z,1,1",
    " a ,2026-03-02T02:00:00+01:00,,",
    "a,9999-03-02T00:00:00Z,1,1",
    "\"a\nb\",2026-03-02T00:00:00Z,1,1",
    "b,2026-03-02T00:00:00Z,1,1\r",
    "\u{feff}b,2026-03-02T00:00:00Z,1,1",
  )
  expect streamed(rows + last, block_bytes) is none
}

test "the cores find the same readings, in whatever order they run" {
  bytes = any_history()
  expect simulate(only: [], () => streamed(bytes, 100)) == plainly(bytes)
}

// The long name makes the file large enough for the streaming reader to go on and count its rows.
test "both readers accept a history that has 1% of its rows, and no fewer" {
  (last, is_accepted) = each(("2026-03-10T07:00:00Z", true), ("2026-03-10T08:00:00Z", false))
  name = "a".repeat(4000)
  text = "service,hour,cpu,memory\n{name},2026-03-02T00:00:00Z,1,1\n{name},{last},1,1\n"
  expect (plainly(text) is not none) == is_accepted
  expect streamed(text, 1 << 18) == plainly(text)
}

// Stretches of 30 hours with these numbers of hours between them. In each hour just one of the two
// services has a row, and a whole stretch's cells may be empty. The names are long so that the
// streaming reader goes on.
fn with_silences(silences: [Int]) -> Text {
  var rng = random.new(Sim.below(1_000_000)), rows = List<Text>(), hour = 0
  for silence in [0] + silences {
    hour += silence
    (cells, services) = (sim.one_of(["1,1", ","]), sim.one_of(["a", "b", "ab"]))
    for _ in 0..30 {
      name = "{Char(services[rng.below(services.size)])}".repeat(600)
      rows.push("{name},{time.format(Moment.from_seconds(hour * 3600))},{cells}\n")
      hour += 1
    }
  }

  if Sim.below(2) == 0 { rng.shuffle(edit rows) }
  "service,hour,cpu,memory\n" + rows.join("")
}

test "both readers accept a history unless over four weeks have no row at all" (_run: u8) {
  silences = List.filled_by(1 + Sim.below(3), _ => sim.one_of([1, 671, 672, 672, 673, 740]))
  text = with_silences(silences)
  expect streamed(text, 1 << 18) == plainly(text)
  if silences.find_where(silence => silence > 672) is some(at) {
    timeline = history.History { start: 0, hours: 0, services: [] }
    before = 30 * (at + 1) + silences[..at].sum() - 1
    sides = "{timeline.hour_text(before)} and {timeline.hour_text(before + silences[at] + 1)}"
    expect history.parse(text) fails input.BadInput { line: none, message }
      and message.contains(sides)
  } else {
    expect plainly(text) is not none
  }
}

// What's missing would be in the note, so the rest of the line can't give it away.
test "a file that has become shorter is left to the plain reader"
    with Fs, Disk, FileInfo, FileControl = FakeDisk.new() {
  text = "service,hour,cpu,memory,note\na,2026-03-02T00:00:00Z,1,1,so"
  io.save("history", text)
  file = io.open("history")
  expect read(:file(file), text.size).map(readings => contents(readings)) == plainly(text)
  expect read(:file(file), text.size + 1) is none
}
