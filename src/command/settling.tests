// A plan that's saved has what its report said, and is unchanged when it's given back.
import csv
import sim
import server/scenarios { read_file, run_command }
import ../main {
  Inputs, from_today, hosting_heading, pins_heading, round_sizes, tied_sizes, using, with_inputs,
}

// Seven services, of which today's hosting lists most, last first. Each row has the cells of one of
// `servers`, and then any pin if the heading has that column.
fn any_estate(prices: Str, heading: Str, servers: [Str; 4]) -> Inputs {
  var rows = "", today = ""
  for name in ["a", "b", "c", "d", "e", "f", "g"] {
    rows.add(using(name, List.filled_by(3, _ => sim.one_of(["0.5", "1", "3", "5", "9"])).join(" ")))
    server = servers.get(Sim.below(5)) else continue
    pin = if heading == pins_heading { sim.one_of([",yes", ",no", ","]) } else { "" }
    today = "{name},{server}{pin}\n{today}"
  }

  Inputs { rows, prices, apart: "a,b\nc,d,g\n", current: heading + today }
}

// The rows of the file that --current reads, without its header.
fn current_rows() -> List<List<Text>> { copy csv.rows(read_file("current") else "", ',')[1..] }

fn expect_settled() {
  expect run_command(from_today).stdout.contains("MOVES\nNone.\n\nSERVER CHANGES\nNone.\n")
}

// The rows of one of a report's tables, whose cells have no spaces except in the last column.
fn table_in(text: Str, title: Str) -> List<List<Text>> {
  part =
    text.split_text("\n\n").first_where(part => part.starts_with(title)) else panic("it's there")
  part.lines()[2..].map(line => line.words().map(word => "{word}"))
}

test "the moves listed are those made, within the limit, and a saved plan is settled" (_run: u8)
    with scenarios {
  servers = ["west,large", "East,small", "NEW-1,medium-b", "new-3,medium"]
  limit: Int? = if Sim.below(2) == 0 { none } else { Sim.below(5) }
  option = limit.map(most => "--max-moves {most}") else ""
  with_inputs(any_estate(tied_sizes, hosting_heading, servers), () => {
    before = Map.of(current_rows(), cells => (cells[0], cells[1]))
    outcome = run_command("{from_today} {option} --save current")
    if outcome.exit_code == 1 and limit is some(most) {
      unlimited = table_in(run_command(from_today).stdout, "MOVES")
      expect unlimited.count(move => move[3] == "apart" or move[3] == "no") > most
      return
    }

    saved = current_rows()
    moved = saved.filter(cells => before.get(cells[0]) != cells[1])
    expect saved.size == 7
    expect table_in(outcome.stdout, "MOVES").map(move => move[..3].join(" "))
      == moved.map(cells => "{cells[0]} {before.get(cells[0]) else "-"} {cells[1]}")
    if limit is some(most) {
      expect moved.count(cells => before.has(cells[0])) <= most
    } else {
      expect_settled()
    }
  })
}

// Each pinned service, and its server.
fn pins_in(rows: [List<Text>]) -> List<Text> {
  rows.filter(cells => cells[3] == "yes").map(cells => cells[..2].join(" "))
}

test "a saved plan has just today's pins, each where it was, and is settled" (_run: u8)
    with scenarios {
  servers = ["west,20-core", "East,5-core", "NEW-1,10-core", "new-3,5-core"]
  inputs = any_estate(round_sizes, pins_heading, servers)
  with_inputs(inputs, () => {
    pins = pins_in(current_rows()).sorted()
    outcome = run_command("{from_today} --save current")
    if outcome.stderr.contains(" is pinned to ") {
      expect outcome.exit_code == 1 and read_file("current") == inputs.current
      return
    }

    saved = current_rows()
    expect outcome.exit_code == 0 and saved.count(cells => cells[3] == "no") == 7 - pins.size
    expect pins_in(saved) == pins
    expect_settled()
  })
}
