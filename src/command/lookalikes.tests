// Names that a reader of the report couldn't tell apart.
import sim
import unicode
import server/scenarios { CommandResult, run_command }
import ../main {
  Inputs, batch_and_payroll, files, from_today, hosting_heading, refusal, row, three_weeks,
  two_sizes, with_inputs,
}

// Joining files that each begin with a byte-order mark leaves one at the start of a row.
test "a byte-order mark can't turn one service into two" with scenarios {
  start = "batch,2026-03-02T05"
  with_inputs(Inputs { rows: three_weeks().replace(start, "\u{feff}{start}") }, () => {
    expect run_command(files)
      == refusal(2, "history: two services' names look the same: batch and <U+FEFF>batch")
  })
}

test "a service that's respelled in another case can't escape its separation rule" with scenarios {
  readings = [("Web", 0), ("web", 1), ("payroll", 0), ("payroll", 1)]
  rows = readings.map(((name, hour)) => row(name, hour, "1,1")).join("")
  with_inputs(Inputs { rows, apart: "payroll,web\n" }, () => {
    expect run_command("{files} --check-weeks 0")
      == refusal(2, "history: two services' names look the same: Web and web")
  })
}

test "a size that's respelled in another case is listed twice" with scenarios {
  with_inputs(Inputs { ..batch_and_payroll(), prices: two_sizes + "Small,4,16,120.00\n" }, () => {
    expect run_command("{files} --check-weeks 0")
      == refusal(2, "prices: line 4: Small is listed twice")
  })
}

test "a no-break space can't turn one server into two" with scenarios {
  current = hosting_heading + "batch,rack 1,small\npayroll,rack\u{a0}1,small\n"
  with_inputs(Inputs { ..batch_and_payroll(current), prices: two_sizes }, () => {
    expect run_command(from_today)
      == refusal(2, "current: line 3: two servers' names look the same: rack 1 and rack<U+00A0>1")
  })
}

fn any_char_with(property: Str) -> Char {
  ranges = unicode.property_ranges(property) else panic("Unicode has it")
  range = ranges.chunk(Sim.below(ranges.size / 2), 2)
  Char.of(u32(range[0] + Sim.below(range[1] - range[0] + 1))) else panic("it's no surrogate")
}

// Another way to write "caf\u{e9} 1", which a reader of the report couldn't tell from it.
fn any_lookalike() -> Text {
  (unseen, space) = (any_char_with("Default_Ignorable_Code_Point"), any_char_with("Zs"))
  wide_space = if space == ' ' { '\u{a0}' } else { space }
  sim.one_of([
    "{unseen}caf\u{e9} 1",
    "ca{unseen}f\u{e9} 1",
    "caf\u{e9} 1 {unseen}",
    "{wide_space}caf\u{e9} 1",
    "caf\u{e9}{wide_space}1",
    "caf\u{e9} 1{wide_space}",
    "cafe\u{301} 1",
    "cafe{unseen}\u{301} 1",
  ])
}

fn run_on(inputs: Inputs) -> CommandResult {
  var outcome = CommandResult {}
  with_inputs(inputs, () => { outcome = run_command("{files} --check-weeks 0") })
  outcome
}

// Runs the command on two services, and then on two sizes, that have these names.
fn run_with_names(first: Str, second: Str) -> [CommandResult; 2] {
  services = Inputs { rows: row(first, 0, "1,1") + row("d", 0, "1,1") + row(second, 0, "1,1") }
  prices = "size,cpu,memory,price\n{first},2,2,1\n{second},4,4,2\n"
  [run_on(services), run_on(Inputs { rows: row("web", 0, "1,1"), prices })]
}

fn expect_lookalikes(first: Str, second: Str) {
  [as_services, as_sizes] = run_with_names(first, second)
  expect as_services.exit_code == 2 and as_services.stderr.contains("names look the same")
  expect as_sizes.exit_code == 2 and as_sizes.stderr.ends_with("is listed twice\n")
}

test "there's no plan if two services or two sizes look the same" (_run: u8) with scenarios {
  expect_lookalikes("caf\u{e9} 1", any_lookalike())
}

test "any capital looks the same as its small letter" (_run: u8) with scenarios {
  capital = "web-{any_char_with("Changes_When_Lowercased")}"
  expect_lookalikes(capital, unicode.lower(capital))
}

test "case counts for nothing beside the other differences either" (_run: u8) with scenarios {
  letters = any_lookalike().char_list().map(char => sim.one_of([char, unicode.upper_char(char)]))
  expect_lookalikes("Caf\u{e9} 1", letters.map(letter => "{letter}").join(""))
}

test "a letter whose capital is two letters, or is shared, looks the same too" with scenarios {
  (first, second) = each(("stra\u{df}e", "STRASSE"), ("\u{3bf}\u{3c2}", "\u{39f}\u{3a3}"))
  expect_lookalikes(first, second)
}

test "names that can be told apart are accepted" with scenarios {
  other = each("cafe 1", "CAFE 1", "caf\u{e9}1", "caf\u{e9} \u{b9}", "\u{feff}caf\u{e9} 2")
  [as_services, as_sizes] = run_with_names("caf\u{e9} 1", other)
  expect as_services.stdout.contains("Each alone  3 servers") and as_sizes.exit_code == 0
}
