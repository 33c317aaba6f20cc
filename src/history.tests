const heading = "service,hour,cpu,memory\n"

const sample = """

  note,service,hour,cpu,memory
  "two
  lines",web,2026-03-02T02:00:00Z,3,
  ,"batch, old",2026-03-02T02:00:00+01:00,0,0.0001

  ,web,2026-03-02T00:00:00Z, 1.5 ,2
  """

fn complaint(text: Str, chunk_bytes: Size = 1000) -> Text {
  _ = parse(text, chunk_bytes) catch e { return e.text() }
  "accepted"
}

test "rows are lined up in any order, and absent rows and empty cells are missing" {
  history = parse(sample, chunk_bytes: each(1, 40, 1000))
  expect history.hour_text(0) == "2026-03-02 00:00" and history.hours == 3
  expect history.services == [
    Service {
      name: "batch, old",
      readings: PerResource { cpu: [none, 0, none], memory: [none, 1, none] },
    },
    Service {
      name: "web",
      readings: PerResource { cpu: [1500, none, 3000], memory: [2000, none, none] },
    },
  ]
}

test "a bad row is reported at its line, however the file is split" {
  (row, reason) = each(
    (",web,2026-03-02T03:00:00+01:00,,1", "web already has a row for 2026-03-02 02:00"),
    (",,2026-03-02T03:00:00Z,1,1", "the service has no name"),
    (",web,noon,1,1", "hour must be written like 2026-03-02T09:00:00Z, not \"noon\""),
    (",web,2026-03-02T03:30:00Z,1,1", "2026-03-02T03:30:00Z isn't the start of an hour in UTC"),
    (",web,2026-03-02T03:00:00Z,1", "expected 5 cells, but found 4"),
    (
      ",web,2026-03-02T03:00:00Z,1,-1",
      "memory must be from 0 to 1000000 GiB, written like 2.5, not \"-1\"",
    ),
  )
  expect complaint("{sample}\n{row}", each(1, 40, 1000)) == "line 8: {reason}"
}

test "a history with no rows, or a stray date, is refused" {
  expect complaint(heading) == "there are no readings"
  expect complaint("{sample}\n,web,9999-12-31T23:00:00Z,1,1")
    == "over 99% of the rows from 2026-03-02 00:00 to 9999-12-31 23:00 are missing. Is a date wrong?"
}

test "hours before 1970 are written correctly" {
  expect parse("{heading}a,1969-12-31T23:00:00Z,1,1").hour_text(0) == "1969-12-31 23:00"
}

test "a damaged file gets the same verdict whole as in chunks" (position: u16, new_byte: u8?) {
  var bytes = copy sample.bytes
  at = Int(position) % bytes.size
  if new_byte is some(byte) { bytes[at] = byte } else { bytes.truncate(at) }
  text = bytes.utf8_lossy()
  expect complaint(text, 1) == complaint(text, 1000)
}
