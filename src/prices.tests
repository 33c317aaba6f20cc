import sim

const heading = "size,cpu,memory,price\n"

fn complaint(text: Str) -> Text {
  _ = parse(text) catch e { return e.text() }
  "accepted"
}

test "columns are found by name, in a file that a spreadsheet saved" {
  expect parse("\u{feff}Price, Size ,note,Memory,CPU\r\n70.5,\"a, b\",x, 8 ,1.9999\r\n\r\n") == [
    ServerSize { name: "a, b", capacity: PerResource { cpu: 1999, memory: 8000 }, price: 70.50 },
  ]
}

test "a bad price list is refused, with the place and the reason" {
  expect complaint("") == "the file is empty"
  expect complaint(heading) == "there are no server sizes"
  expect complaint("size,cpu,price") == "line 1: there's no column named memory"
  expect complaint("size,cpu,cpu,memory,price") == "line 1: two columns are named cpu"
  expect complaint("{heading}a,1,1") == "line 2: expected 4 cells, but found 3"
  expect complaint("{heading}\"a,1,1,1") == "line 2: a quote isn't closed"
  expect complaint("{heading} ,1,1,1") == "line 2: the size has no name"
  expect complaint("{heading}a,1,1,1\na,2,2,2") == "line 3: a is listed twice"
  expect complaint("{heading}a,1,0,1") == "line 2: a server's memory must be above 0"
  expect complaint("{heading}a,x,1,1")
    == "line 2: cpu must be from 0 to 1000000 cores, written like 2.5, not \"x\""
  expect complaint("{heading}a,1,1,{each("-1", "0.001", "", "10000000001")}")
    == "line 2: price must be from 0 to 10000000000, with at most two decimal places"
}

test "the cheapest size keeps the headroom in both resources, to the last thousandth" {
  sizes = parse("{heading}large,20,20,30\nsmall,10,10,10\ntwin,10,10,10")
  expect find_cheapest(sizes, PerResource { cpu: 8000, memory: 8000 }, 20) == 1
  expect find_cheapest(sizes, PerResource { cpu: 8001, memory: 1 }, 20) == 0
  expect find_cheapest(sizes, PerResource { cpu: 1, memory: 8001 }, 20) == 0
  expect find_cheapest(sizes, PerResource { cpu: 16_001, memory: 1 }, 20) is none
}

fn price_in(cell: Str) -> Price? {
  parse("{heading}a,1,1,{cell}")[0].price catch _ { none }
}

// An exponent moves the point, so 1.040e3 has no decimal places, and 1040e-3 has three.
test "a price is read as written if it has two decimal places at most, and else refused" (
  _run: u8,
) {
  digits = List.filled_by(1 + Sim.below(6), _ => sim.one_of(["0", "0", "0", "4", "9"])).join("")
  point = Sim.below(digits.size + 1)
  (suffix, exponent) =
    sim.one_of([("", 0), (" ", 0), ("e0", 0), ("E+03", 3), ("e-1", -1), ("e-3", -3)])
  mark = if point == digits.size { sim.one_of(["", "."]) } else { "." }
  price = price_in("{sim.one_of(["", " ", "+"])}{digits[..point]}{mark}{digits[point..]}{suffix}")
  places = digits.size - point - exponent
  if places > 2 {
    expect price is none
  } else {
    expect price?.units == (digits.to_int() else panic("they're digits")) * 10.pow(2 - places)
  }
}

test "a capacity may still have any number of places" {
  expect parse("{heading}a,1.040,2.00000,1")[0].capacity == PerResource { cpu: 1040, memory: 2000 }
}
