const heading = "service,hour,cpu,memory\n"

const sample = """

  note,service,hour,cpu,memory
  "two
  lines",web,2026-03-02T02:00:00Z,3,
  ,"batch, old",2026-03-02T02:00:00+01:00,0,0.0001

  ,web,2026-03-02T00:00:00Z, 1.5 ,2
  """

fn complaint(text: Str, chunk_bytes: Size = 1000) -> Text {
  _ = parse(text, chunk_bytes) catch e { return e.text() }
  "accepted"
}

test "rows are lined up in any order, and absent rows and empty cells are missing" {
  Readings { past, amounts } = parse(sample, chunk_bytes: each(1, 40, 1000))
  expect past.hour_text(0) == "2026-03-02 00:00" and past.hours == 3
  expect past.services.map(service => service.name) == ["batch, old", "web"]
  expect past.services.map(service => service.missing.cpu.list()) == [[0, 2], [1]]
  expect past.services.map(service => service.missing.memory.list()) == [[0, 2], [1, 2]]
  expect amounts.map(used => used.cpu.list()) == [[0, 0, 0], [1500, 0, 3000]]
  expect amounts.map(used => used.memory.list()) == [[0, 1, 0], [2000, 0, 0]]
}

test "a bad row is reported at its line, however the file is split" {
  (row, reason) = each(
    (",web,2026-03-02T03:00:00+01:00,,1", "web already has a row for 2026-03-02 02:00"),
    (",,2026-03-02T03:00:00Z,1,1", "the service has no name"),
    (",web,noon,1,1", "hour must be written like 2026-03-02T09:00:00Z, not \"noon\""),
    (",web,2026-03-02T03:30:00Z,1,1", "2026-03-02T03:30:00Z isn't the start of an hour in UTC"),
    (",web,2026-03-02T03:00:00Z,1", "expected 5 cells, but found 4"),
    (
      ",web,2026-03-02T03:00:00Z,1,-1",
      "memory must be from 0 to 1000000 GiB, written like 2.5, not \"-1\"",
    ),
  )
  expect complaint("{sample}\n{row}", each(1, 40, 1000)) == "line 8: {reason}"
}

test "a history with no rows, or a stray date, is refused" {
  expect complaint(heading) == "there are no readings"
  expect complaint("{sample}\n,web,9999-12-31T23:00:00Z,1,1")
    == "over 99% of the rows from 2026-03-02 00:00 to 9999-12-31 23:00 are missing. Is a date wrong?"
}

test "a history that lacks over 99% of its rows is refused for that, and not for four empty weeks" {
  expect complaint("{sample}\n,web,2026-04-02T00:00:00Z,1,1").starts_with("over 99% of the rows")
}

test "hours before 1970 are written correctly" {
  expect parse("{heading}a,1969-12-31T23:00:00Z,1,1").past.hour_text(0) == "1969-12-31 23:00"
}

test "a damaged file gets the same verdict whole as in chunks" (position: u16, new_byte: u8?) {
  var bytes = copy sample.bytes
  at = Int(position) % bytes.size
  if new_byte is some(byte) { bytes[at] = byte } else { bytes.truncate(at) }
  text = bytes.utf8_lossy()
  expect complaint(text, 1) == complaint(text, 1000)
}

test "a row that starts with a byte-order mark is read the same, however the file is split" {
  text = "{heading}a,2026-03-02T00:00:00Z,1,1\n\u{feff}a,2026-03-02T01:00:00Z,1,1\n"
  expect parse(text, each(1, 1000)).past.services.map(service => service.name) == ["a", "\u{feff}a"]
}
