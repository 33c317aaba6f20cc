import sim
import ./spelling

const heading = "service,server,size\n"

fn sizes() -> List<ServerSize> {
  prices.parse("size,cpu,memory,price\nsmall,1,1,1\nlarge,2,2,2")
}

fn hosting_in(text: Str) -> Hosting {
  parse(text, Map.of_pairs([("a", 0), ("b", 1), ("c", 2)]), sizes())
}

fn complaint(text: Str) -> Text {
  _ = hosting_in(text) catch e { return e.text() }
  "accepted"
}

test "columns are found by name, servers are sorted, and a service may be left out" {
  hosting =
    hosting_in("\u{feff}Size, Server ,note,SERVICE\r\nlarge, west ,x,a\r\n\r\nsmall,east,, c\r\n")
  expect hosting.servers.map(server => "{server.name} {server.size.name}")
    == ["east small", "west large"]
  expect hosting.placed == [1, none, 0]
  expect hosting_in(heading) == Hosting { servers: [], placed: [none, none, none] }
}

test "bad hosting is refused, with the place and the name at fault" {
  expect complaint("") == "the file is empty"
  expect complaint("service,size") == "line 1: there's no column named server"
  expect complaint("{heading}a,x") == "line 2: expected 3 cells, but found 2"
  expect complaint("{heading} ,x,small") == "line 2: the service has no name"
  expect complaint("{heading}a, ,small") == "line 2: the server for a has no name"
  expect complaint("{heading}a,x,") == "line 2: the size for a has no name"
  expect complaint("{heading}A,x,small") == "line 2: A isn't in the history"
  expect complaint("{heading}a,x,Small") == "line 2: Small isn't in the price list"
  expect complaint("{heading}a,x,small\na,x,small") == "line 3: a is listed twice"
  expect complaint("{heading}a,x,small\nb,x,large") == "line 3: x has two sizes: small and large"
  expect complaint("{heading}a,x,small\nb,X,small")
    == "line 3: two servers' names look the same: x and X"
  expect complaint("{heading}a,x,small\nb,x\u{200b},small")
    == "line 3: two servers' names look the same: x and x<U+200B>"
}

test "a pin is yes, no or empty, in any case, and a service that's left out has none" {
  (cell, is_pinned) = each(("yes", true), (" YeS ", true), ("No", false), ("", false), (" ", false))
  expect hosting_in(" Pinned ,{heading}no,c,x,small\n{cell},a,x,small").pinned
    == [is_pinned, false, false]
}

test "hosting that pins nothing is told from hosting that has no column for it" {
  expect hosting_in("pinned,{heading}").pinned == [false, false, false]
  expect hosting_in("{heading}a,x,small").pinned is none
}

test "any other pin is refused, and so is a second column of them" {
  cell = each("maybe", "y", "true", "1", "y es", "yes no")
  expect complaint("pinned,{heading}{cell},b,x,small")
    == "line 2: pinned must be yes, no or empty for b, not \"{cell}\""
  expect complaint("pinned,PINNED,{heading}") == "line 1: two columns are named pinned"
}

// The number keeps names apart. Spaces only come in the middle, where they are not trimmed.
fn any_name(number: Int) -> Text {
  pieces: List<Text> = [",", "\"", "\n", "\r\n", "\r", " ", "\u{e9}"]
  middle = List.filled_by(Sim.below(4), _ => pieces[Sim.below(pieces.size)]).join("")
  "{sim.one_of(["a", "=", "\"", "\u{feff}"])}{middle}{number}"
}

test "hosting reads back as it was written, whatever the names are" (_run: u8) {
  var rows = "service,hour,cpu,memory\n"
  for at in 0..3 {
    csv.add_exact_row(edit rows, [any_name(at), "2026-03-02T00:00:00Z", "1", "1"], ',')
  }

  past = history.parse(rows).past
  size = ServerSize { ..sizes()[0], name: any_name(0) }
  servers = [any_name(0), any_name(1)].sorted().map(name => NamedServer { name, size })
  var hosting = Hosting { servers, placed: [1, sim.one_of([none, 0, 1]), 0] }
  if Sim.below(2) == 0 {
    hosting.pinned = hosting.placed.map(server => server is not none and Sim.below(2) == 0)
  }

  expect parse(hosting.csv_text(past), past.positions(), [size]) == hosting
}

// The word in any case, with anything but letters inside it, and anything at all around it.
fn any_pinned_heading() -> Text {
  fillers = [
    "",
    "",
    "",
    "",
    " ",
    "\u{a0}",
    "\u{200b}",
    "\u{feff}",
    "_",
    "?",
    "2",
    "\u{e9}",
    ",",
    "\n",
  ]
  var written: Text = sim.one_of(["", "", "is", "Un", "pin", "p"])
  for letter in ["p", "i", "n", "n", "e", "d"] {
    written.add(fillers[Sim.below(fillers.size)])
    written.add(if Sim.below(2) == 0 { letter.upper_ascii() } else { letter })
  }

  written + fillers[Sim.below(fillers.size)] + sim.one_of(["", "", "by", "(Y/N)"])
}

test "under any heading that reads as pinned, a pin is kept or the heading is named" (_run: u8) {
  written: Text = if Sim.below(8) == 7 { " Pinned" } else { any_pinned_heading() }
  at = 1 + Sim.below(4)
  var headings: List<Text> = ["service", "server", "size", "note"]
  var cells: List<Text> = ["b", "x", "small", ""], text = ""
  headings.insert(at, written)
  cells.insert(at, "yes")
  for row in [headings, cells] { csv.add_exact_row(edit text, row, ',') }
  hosting = hosting_in(text) catch e {
    expect e.message.contains(spelling.revealed(written.trim()))
    return
  }

  expect hosting.pinned == [false, true, false]
}

test "beside a pinned column, any such heading is ignored" (_run: u8) {
  var text = ""
  csv.add_exact_row(
    edit text,
    ["service", "server", "size", "{any_pinned_heading()} by", "pinned"],
    ',',
  )
  expect hosting_in("{text}a,x,small,yes,no\nb,x,small,finance,yes").pinned == [false, true, false]
}

test "a heading that doesn't have the word is ignored" {
  other = each("pin", "pined", "pinxned", "pinn\u{e9}d", "pin,ned", "")
  expect hosting_in("{other},{heading}").pinned is none
}
