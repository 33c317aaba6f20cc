const heading = "size,cpu,memory,price\n"

fn complaint(text: Str) -> Text {
  _ = parse(text) catch e { return e.text() }
  "accepted"
}

test "columns are found by name, in a file that a spreadsheet saved" {
  expect parse("\u{feff}Price, Size ,note,Memory,CPU\r\n70.5,\"a, b\",x, 8 ,1.9999\r\n\r\n") == [
    ServerSize { name: "a, b", capacity: PerResource { cpu: 1999, memory: 8000 }, price: 70.50 },
  ]
}

test "a bad price list is refused, with the place and the reason" {
  expect complaint("") == "the file is empty"
  expect complaint(heading) == "there are no server sizes"
  expect complaint("size,cpu,price") == "line 1: there's no column named memory"
  expect complaint("size,cpu,cpu,memory,price") == "line 1: two columns are named cpu"
  expect complaint("{heading}a,1,1") == "line 2: expected 4 cells, but found 3"
  expect complaint("{heading}\"a,1,1,1") == "line 2: a quote isn't closed"
  expect complaint("{heading} ,1,1,1") == "line 2: the size has no name"
  expect complaint("{heading}a,1,1,1\na,2,2,2") == "line 3: a is listed twice"
  expect complaint("{heading}a,1,0,1") == "line 2: a server's memory must be above 0"
  expect complaint("{heading}a,x,1,1")
    == "line 2: cpu must be from 0 to 1000000 cores, written like 2.5, not \"x\""
  expect complaint("{heading}a,1,1,{each("-1", "0.001", "", "10000000001")}")
    == "line 2: price must be from 0 to 10000000000, with at most two decimal places"
}

test "the cheapest size keeps the headroom in both resources, to the last thousandth" {
  sizes = parse("{heading}large,20,20,30\nsmall,10,10,10\ntwin,10,10,10")
  expect find_cheapest(sizes, PerResource { cpu: 8000, memory: 8000 }, 20) == 1
  expect find_cheapest(sizes, PerResource { cpu: 8001, memory: 1 }, 20) == 0
  expect find_cheapest(sizes, PerResource { cpu: 1, memory: 8001 }, 20) == 0
  expect find_cheapest(sizes, PerResource { cpu: 16_001, memory: 1 }, 20) is none
}
