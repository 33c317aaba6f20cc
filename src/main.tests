// Runs the real main on a simulated machine, for the tests in command/, which has a file for each
// subject. What several of those files use is here.
import csv
import sim
import time
import server/scenarios { CommandResult, read_file, run_command, write_file }

pub const files = "history --prices prices --apart apart"

pub const from_today = "{files} --check-weeks 0 --current current"

pub const hosting_heading: Text = "service,server,size\n"

const pins_heading: Text = "service,server,size,pinned\n"

// The usual price list. Any other size is named for its cores, so that a name has one meaning.
pub const three_sizes: Text =
  "size,cpu,memory,price\nsmall,4,16,140\nmedium,8,32,270\nlarge,16,64,530\n"

pub const tied_sizes = three_sizes + "medium-b,8,32,270\n"

pub const roomy_sizes: Text = "size,cpu,memory,price\n10-core,10,32,100.00\n20-core,20,64,190.00\n"

const round_sizes: Text =
  "size,cpu,memory,price\n5-core,5,20,100\n10-core,10,40,180\n20-core,20,80,380\n"

// The files that a test begins with. `rows` is the history without its header.
pub data Inputs { rows: Text, prices: Text = three_sizes, apart: Text = "", current: Text? = none }

pub fn write_history(rows: Str) { write_file("history", "service,hour,cpu,memory\n{rows}") }

pub fn with_inputs(inputs: Inputs, scene: fn()) {
  scenarios.run(main, autostart: false, () => {
    write_history(inputs.rows)
    write_file("prices", inputs.prices)
    write_file("apart", inputs.apart)
    if inputs.current is some(current) { write_file("current", current) }
    scene()
  })
}

pub fn refusal(exit_code: u8, message: Str) -> CommandResult {
  CommandResult { exit_code, stderr: "canshare: {message}\n" }
}

// Runs the command, and returns the part of its report that begins with `title`.
pub fn section(title: Str, options: Str = "") -> Text {
  outcome = run_command("{files} {options}")
  expect outcome.exit_code == 0 and outcome.stderr == ""
  (outcome.stdout.split_text("\n\n").first_where(part => part.starts_with(title))
    else "").trim_end()
}

// How a report ends if no weeks were held back, and no readings are missing.
const usual_ending = """


  HELD-BACK WEEKS
  None were held back, so the plan hasn't been tried on other weeks.

  MISSING READINGS
  None.

  """

// Runs the command, expects the usual ending, and returns all of the report before that.
pub fn short_report(arguments: Str) -> Text {
  outcome = run_command(arguments)
  expect outcome.exit_code == 0 and outcome.stderr == "" and outcome.stdout.ends_with(usual_ending)
  outcome.stdout.trim_suffix(usual_ending)
}

// `hour` counts from the start of Monday 2026-03-02.
pub fn row(name: Str, hour: Int, cells: Str) -> Text {
  "{name},{time.format(Moment.from_seconds(1_772_409_600 + hour * 3600))},{cells}\n"
}

// A service's rows, from the cores that it uses in each hour.
pub fn using(name: Str, cores: Str) -> Text {
  var rows = ""
  for hour, cpu in cores.words().list() { rows.add(row(name, hour, "{cpu},2")) }
  rows
}

// Each service has two hours, at one core and then at two.
pub fn two_hours(names: [Str]) -> Text {
  names.map(name => row(name, 0, "1,4") + row(name, 1, "2,4")).join("")
}

// Three weeks from Monday 2026-03-02. `web` and `mirror` are busy by day, and `batch` by night.
// `changes` replaces the cpu and memory cells of a service, at an hour counted from the start.
pub fn three_weeks(changes: [(Str, Int, Str)] = []) -> Text {
  var text = ""
  for hour in 0..3 * 168 {
    for name in ["web", "batch", "mirror"] {
      is_busy = if name == "batch" { hour % 24 < 4 } else { 9 <= hour % 24 < 17 }
      usual = if is_busy { "3,2" } else { "0.5,1" }
      cells = changes
          .first_where(change => change.0 == name and change.1 == hour)
          .map(change => change.2)
        else usual
      text.add(row(name, hour, cells))
    }
  }

  text
}

pub fn day_and_night(changes: [(Str, Int, Str)] = []) -> Inputs {
  Inputs {
    rows: three_weeks(changes),
    prices: "size,cpu,memory,price\n5-core,5,10,100\n10-core,10,20,1200.50\n",
    apart: "batch,mirror\n",
  }
}

const two_small = "batch,r1,small,no\npayroll,r2,small,yes\n"

// `batch` and `payroll` fit one small server, and would take r1 but for a pin.
pub fn batch_and_payroll(current: Text? = none) -> Inputs {
  Inputs { rows: using("batch", "1 2") + using("payroll", "2 1"), current }
}

test "a saved plan has a row for each service, and the report is the same" with scenarios {
  rows = two_hours(["web", `"the ""old"" portal"`, `"tax, customs"`])
  with_inputs(Inputs { rows, prices: roomy_sizes, apart: "\"tax, customs\",web\n" }, () => {
    unsaved = run_command("{files} --check-weeks 0")
    expect run_command("{files} --check-weeks 0 --save plan") == unsaved
    expect read_file("plan")
      == hosting_heading
        + "\"tax, customs\",1,10-core\n\"the \"\"old\"\" portal\",1,10-core\nweb,2,10-core\n"
  })
}

test "the saved file is untouched if there's no plan" with scenarios {
  (options, exit_code) = each(("--headroom 99", 1), ("--check-weeks 3", 2))
  with_inputs(day_and_night(), () => {
    write_file("plan", "earlier")
    expect run_command("{files} {options} --save plan").exit_code == exit_code
    expect read_file("plan") == "earlier"
  })
}

test "a plan isn't saved in a missing folder, or over a file that it's made from" with scenarios {
  needed = each("history", "prices", "apart")
  with_inputs(day_and_night(), () => {
    expect run_command("{files} --save nowhere/plan")
      == refusal(3, "the plan couldn't be saved: nowhere/plan: no such file or folder")

    before = read_file(needed)
    expect run_command("{files} --save ./{needed}") == refusal(2, "--save would overwrite {needed}")
    expect read_file(needed) == before
  })
}

test "the saved file is replaced whole or not at all, whatever fails" with scenarios {
  with_inputs(Inputs { rows: two_hours(["a", "b"]) }, () => {
    write_file("plan", "earlier")
    scenarios.check_all_or_nothing("{files} --check-weeks 0 --save plan")
  })
}

// The rows of one of a report's tables, whose cells have no spaces except in the last column.
fn table_in(text: Str, title: Str) -> List<List<Text>> {
  part =
    text.split_text("\n\n").first_where(part => part.starts_with(title)) else panic("it's there")
  part.lines()[2..].map(line => line.words().map(word => "{word}"))
}

// Seven services, of which today's hosting lists most, last first. Each row has the cells of one of
// `servers`, and then any pin if the heading has that column.
fn any_estate(prices: Str, heading: Str, servers: [Str; 4]) -> Inputs {
  var rows = "", today = ""
  for name in ["a", "b", "c", "d", "e", "f", "g"] {
    rows.add(using(name, List.filled_by(3, _ => sim.one_of(["0.5", "1", "3", "5", "9"])).join(" ")))
    server = servers.get(Sim.below(5)) else continue
    pin = if heading == pins_heading { sim.one_of([",yes", ",no", ","]) } else { "" }
    today = "{name},{server}{pin}\n{today}"
  }

  Inputs { rows, prices, apart: "a,b\nc,d,g\n", current: heading + today }
}

// The rows of the file that --current reads, without its header.
fn current_rows() -> List<List<Text>> { copy csv.rows(read_file("current") else "", ',')[1..] }

fn expect_settled() {
  expect run_command(from_today).stdout.contains("MOVES\nNone.\n\nSERVER CHANGES\nNone.\n")
}

test "the moves listed are those made, within the limit, and a saved plan is settled" (_run: u8)
    with scenarios {
  servers = ["west,large", "East,small", "NEW-1,medium-b", "new-3,medium"]
  limit: Int? = if Sim.below(2) == 0 { none } else { Sim.below(5) }
  option = limit.map(most => "--max-moves {most}") else ""
  with_inputs(any_estate(tied_sizes, hosting_heading, servers), () => {
    before = Map.of(current_rows(), cells => (cells[0], cells[1]))
    outcome = run_command("{from_today} {option} --save current")
    if outcome.exit_code == 1 and limit is some(most) {
      unlimited = table_in(run_command(from_today).stdout, "MOVES")
      expect unlimited.count(move => move[3] == "apart" or move[3] == "no") > most
      return
    }

    saved = current_rows()
    moved = saved.filter(cells => before.get(cells[0]) != cells[1])
    expect saved.size == 7
    expect table_in(outcome.stdout, "MOVES").map(move => move[..3].join(" "))
      == moved.map(cells => "{cells[0]} {before.get(cells[0]) else "-"} {cells[1]}")
    if limit is some(most) {
      expect moved.count(cells => before.has(cells[0])) <= most
    } else {
      expect_settled()
    }
  })
}

// Each pinned service, and its server.
fn pins_in(rows: [List<Text>]) -> List<Text> {
  rows.filter(cells => cells[3] == "yes").map(cells => cells[..2].join(" "))
}

test "a saved plan has just today's pins, each where it was, and is settled" (_run: u8)
    with scenarios {
  servers = ["west,20-core", "East,5-core", "NEW-1,10-core", "new-3,5-core"]
  inputs = any_estate(round_sizes, pins_heading, servers)
  with_inputs(inputs, () => {
    pins = pins_in(current_rows()).sorted()
    outcome = run_command("{from_today} --save current")
    if outcome.stderr.contains(" is pinned to ") {
      expect outcome.exit_code == 1 and read_file("current") == inputs.current
      return
    }

    saved = current_rows()
    expect outcome.exit_code == 0 and saved.count(cells => cells[3] == "no") == 7 - pins.size
    expect pins_in(saved) == pins
    expect_settled()
  })
}

fn pinning(rows: Str, today: Str, apart: Str = "") -> Inputs {
  Inputs { rows, prices: round_sizes, apart, current: pins_heading + today }
}

test "there's no plan if the services pinned to a server can't share it" with scenarios {
  limit = each("", "--max-moves 0")
  rows = using("archive", "9") + using("portal", "3") + using("vault", "5")
  today = "vault,rack-1,20-core,yes\nportal,rack-1,20-core,yes\narchive,rack-1,20-core,yes\n"
  with_inputs(pinning(rows, today), () => {
    expect run_command("{from_today} {limit} --save current") == refusal(
      1,
      "vault is pinned to rack-1 with archive, portal, but no server size leaves 20% headroom for them together",
    )

    write_file("apart", "portal,vault\n")
    expect run_command("{from_today} {limit} --save current")
      == refusal(1, "vault is pinned to rack-1 with portal, but a separation rule keeps them apart")
    expect read_file("current") == pins_heading + today
  })
}

// Three services that peak in turn, and together fit the smallest size.
fn in_turn() -> Text {
  using("batch", "0.2 0.2 3") + using("mail", "3 0.2 0.2") + using("payroll", "0.2 3 0.2")
}

test "more services move to join a pinned one, and the saved plan keeps its pin" with scenarios {
  today = "batch,rack-1,5-core,\nmail,rack-1,5-core,no\npayroll,rack-2,5-core,yes\n"
  with_inputs(pinning(in_turn(), today), () => {
    expect short_report("{from_today} --save plan") == """
      Planned on  2026-03-02 00:00 to 2026-03-02 02:00 UTC (3 hours)
      Headroom    20% of each server's processor and memory
      Kept apart  0 rules
      Pinned      1 service
      Today       2 servers, 200.00 a month
      Each alone  3 servers, 300.00 a month
      Shared      1 server, 100.00 a month
      Saving      100.00 a month (50.0%)
      Moves       2 services

      HOSTING PLAN
      Server  Size     Price  Peak cores  Peak GiB  Services
      rack-2  5-core  100.00       3.400     6.000  batch, mail, payroll

      MOVES
      Service  From    To      Why
      batch    rack-1  rack-2  saving
      mail     rack-1  rack-2  saving

      SERVER CHANGES
      Server  From    To
      rack-1  5-core  -

      TIGHTEST HOURS
      Server  Hour               Full  Demand
      rack-2  2026-03-02 00:00  68.0%  3.400 of 5 cores
      """
    expect read_file("plan")
      == pins_heading + "batch,rack-2,5-core,no\nmail,rack-2,5-core,no\npayroll,rack-2,5-core,yes\n"
    expect short_report("{files} --check-weeks 0 --current plan") == """
      Planned on  2026-03-02 00:00 to 2026-03-02 02:00 UTC (3 hours)
      Headroom    20% of each server's processor and memory
      Kept apart  0 rules
      Pinned      1 service
      Today       1 server, 100.00 a month
      Each alone  3 servers, 300.00 a month
      Shared      1 server, 100.00 a month
      Saving      0.00 a month
      Moves       0 services

      HOSTING PLAN
      Server  Size     Price  Peak cores  Peak GiB  Services
      rack-2  5-core  100.00       3.400     6.000  batch, mail, payroll

      MOVES
      None.

      SERVER CHANGES
      None.

      TIGHTEST HOURS
      Server  Hour               Full  Demand
      rack-2  2026-03-02 00:00  68.0%  3.400 of 5 cores
      """
  })
}

test "the moves to join a pinned service count towards the limit" with scenarios {
  today = "batch,rack-1,5-core,\nmail,rack-1,5-core,\npayroll,rack-2,5-core,yes\n"
  with_inputs(pinning(in_turn(), today), () => {
    expect short_report("{from_today} --max-moves 1") == """
      Planned on  2026-03-02 00:00 to 2026-03-02 02:00 UTC (3 hours)
      Headroom    20% of each server's processor and memory
      Kept apart  0 rules
      Pinned      1 service
      Today       2 servers, 200.00 a month
      Each alone  3 servers, 300.00 a month
      Shared      2 servers, 200.00 a month
      Saving      0.00 a month
      Moves       0 services

      HOSTING PLAN
      Server  Size     Price  Peak cores  Peak GiB  Services
      rack-1  5-core  100.00       3.200     4.000  batch, mail
      rack-2  5-core  100.00       3.000     2.000  payroll

      MOVES
      None.

      SERVER CHANGES
      None.

      TIGHTEST HOURS
      Server  Hour               Full  Demand
      rack-1  2026-03-02 00:00  64.0%  3.200 of 5 cores
      rack-2  2026-03-02 01:00  60.0%  3.000 of 5 cores
      """
  })
}

test "servers with pinned services don't merge, but are resized and take others" with scenarios {
  rows = using("batch", "0.2 0.2 3") + using("mail", "3 0.2 0.2") + using("search", "3 0.2 0.2")
  with_inputs(pinning(rows, "batch,rack-1,20-core,YES\nmail,rack-2,5-core, Yes \n"), () => {
    expect short_report(from_today) == """
      Planned on  2026-03-02 00:00 to 2026-03-02 02:00 UTC (3 hours)
      Headroom    20% of each server's processor and memory
      Kept apart  0 rules
      Pinned      2 services
      Today       2 servers, 480.00 a month
      Each alone  3 servers, 300.00 a month
      Shared      2 servers, 200.00 a month
      Saving      280.00 a month (58.3%)
      Moves       0 services

      HOSTING PLAN
      Server  Size     Price  Peak cores  Peak GiB  Services
      rack-1  5-core  100.00       3.200     4.000  batch, search
      rack-2  5-core  100.00       3.000     2.000  mail

      MOVES
      Service  From  To      Why
      search   -     rack-1  new

      SERVER CHANGES
      Server  From     To
      rack-1  20-core  5-core

      TIGHTEST HOURS
      Server  Hour               Full  Demand
      rack-1  2026-03-02 00:00  64.0%  3.200 of 5 cores
      rack-2  2026-03-02 00:00  60.0%  3.000 of 5 cores
      """
  })
}

test "a pinned service stays, and evicts one that's earlier by name" with scenarios {
  rows = using("archive", "9 9 9")
    + using("portal", "3 3 3")
    + using("vault", "3 3 3")
    + using("warehouse", "14 14 14")
  today = """
    archive,rack-1,20-core,
    warehouse,rack-1,20-core,yes
    portal,rack-2,10-core,
    vault,rack-2,10-core,yes
    """
  with_inputs(pinning(rows, today, apart: "portal,vault\n"), () => {
    expect short_report("{from_today} --max-moves 2") == """
      Planned on  2026-03-02 00:00 to 2026-03-02 02:00 UTC (3 hours)
      Headroom    20% of each server's processor and memory
      Kept apart  1 rule
      Pinned      2 services
      Today       2 servers, 560.00 a month
      Each alone  4 servers, 960.00 a month
      Shared      3 servers, 860.00 a month
      Extra       300.00 a month
      Moves       2 services

      HOSTING PLAN
      Server  Size      Price  Peak cores  Peak GiB  Services
      new-1   20-core  380.00      12.000     4.000  archive, portal
      rack-2  5-core   100.00       3.000     2.000  vault
      rack-1  20-core  380.00      14.000     2.000  warehouse

      MOVES
      Service  From    To     Why
      archive  rack-1  new-1  no room
      portal   rack-2  new-1  apart

      SERVER CHANGES
      Server  From     To
      new-1   -        20-core
      rack-2  10-core  5-core

      TIGHTEST HOURS
      Server  Hour               Full  Demand
      rack-1  2026-03-02 00:00  70.0%  14.000 of 20 cores
      new-1   2026-03-02 00:00  60.0%  12.000 of 20 cores
      rack-2  2026-03-02 00:00  60.0%  3.000 of 5 cores
      """
  })
}

test "a column that pins nothing is still reported and saved" with scenarios {
  today = "batch,rack-1,5-core,\nmail,rack-1,5-core,No\npayroll,rack-2,5-core,\n"
  with_inputs(pinning(in_turn(), today), () => {
    expect short_report("{from_today} --save plan") == """
      Planned on  2026-03-02 00:00 to 2026-03-02 02:00 UTC (3 hours)
      Headroom    20% of each server's processor and memory
      Kept apart  0 rules
      Pinned      0 services
      Today       2 servers, 200.00 a month
      Each alone  3 servers, 300.00 a month
      Shared      1 server, 100.00 a month
      Saving      100.00 a month (50.0%)
      Moves       1 service

      HOSTING PLAN
      Server  Size     Price  Peak cores  Peak GiB  Services
      rack-1  5-core  100.00       3.400     6.000  batch, mail, payroll

      MOVES
      Service  From    To      Why
      payroll  rack-2  rack-1  saving

      SERVER CHANGES
      Server  From    To
      rack-2  5-core  -

      TIGHTEST HOURS
      Server  Hour               Full  Demand
      rack-1  2026-03-02 00:00  68.0%  3.400 of 5 cores
      """
    expect read_file("plan")
      == pins_heading + "batch,rack-1,5-core,no\nmail,rack-1,5-core,no\npayroll,rack-1,5-core,no\n"
  })
}

test "a pin that's neither yes nor no is refused, with its service" with scenarios {
  today = "batch,rack-1,5-core,\nmail,rack-1,5-core,\npayroll,rack-2,5-core,maybe\n"
  with_inputs(pinning(in_turn(), today), () => {
    expect run_command(from_today)
      == refusal(2, `current: line 4: pinned must be yes, no or empty for payroll, not "maybe"`)
  })
}

test "a heading that's nearly pinned is refused, and named" with scenarios {
  (written, shown) = each(
    ("pinned\u{a0}", "pinned<U+00A0>"),
    ("pin\u{200b}ned", "pin<U+200B>ned"),
    ("pinned?", "pinned?"),
    ("Is_Pinned", "Is_Pinned"),
  )
  today = "service,server,size,{written}\n{two_small}"
  with_inputs(batch_and_payroll(today), () => {
    expect run_command("{from_today} --save current") == refusal(
      2,
      "current: line 1: there's no column named pinned, so any pins under \"{shown}\" would be lost",
    )
    expect read_file("current") == today
  })
}

const licensed = "service,server,size,pinned,pinned by,licence\nbatch,r1,small,no,,\npayroll,r2,small,yes,finance,L-2041\n"

fn would_lose(file: Str, columns: Str) -> CommandResult {
  refusal(2, "--save would remove columns from {file}: {columns}")
}

test "a plan isn't saved over hosting that has other columns, but is saved beside it"
    with scenarios {
  with_inputs(batch_and_payroll(licensed), () => {
    expect run_command("{from_today} --save current")
      == would_lose("current", `"pinned by", "licence"`)
    expect read_file("current") == licensed

    expect run_command("{from_today} --save plan").exit_code == 0
    expect read_file("plan") == pins_heading + "batch,r2,small,no\npayroll,r2,small,yes\n"
  })
}

test "forgetting --current doesn't erase the pins" with scenarios {
  with_inputs(batch_and_payroll(pins_heading + two_small), () => {
    expect run_command("{files} --check-weeks 0 --save current")
      == would_lose("current", `"pinned"`)
    expect read_file("current") == pins_heading + two_small

    expect run_command("{from_today} --save current").exit_code == 0
    expect read_file("current") == pins_heading + "batch,r2,small,no\npayroll,r2,small,yes\n"
  })
}

fn named_columns(file: Str) -> List<Text> {
  header = csv.rows(read_file(file) else "", ',')[0]
  header.map(cell => cell.trim().lower_ascii()).filter(name => not name.is_empty())
}

// A header for hosting, with any other columns, in any order and any spelling.
fn any_hosting_header() -> Text {
  others = [
    "pinned",
    "pinned",
    "licence",
    "owner, team",
    "5\" bay",
    "gr\u{f6}\u{df}e",
    "size",
    "",
    " ",
  ]
  var headings: List<Text> = ["service", "server", "size"]
  for _ in 0..Sim.below(4) {
    headings.insert(Sim.below(headings.size + 1), others[Sim.below(others.size)])
  }

  var text: Text = sim.one_of(["", "\u{feff}", "\n\r\n"])
  spelled = headings.map(name => if Sim.below(3) == 0 { " {name.upper_ascii()}\t" } else { name })
  csv.add_exact_row(edit text, spelled, ',', sim.one_of([:lf, :crlf]))
  text
}

test "a save keeps each named column, or is refused and names those at risk" (_run: u8)
    with scenarios {
  old_text = any_hosting_header()
  current = sim.one_of(["", "--current current", "--current unpinned"])
  with_inputs(batch_and_payroll(pins_heading + two_small), () => {
    write_file("unpinned", hosting_heading)
    write_file("plan", old_text)
    expect run_command("{files} --check-weeks 0 {current} --save fresh").exit_code == 0
    var at_risk = named_columns("plan")
    for name in named_columns("fresh") {
      if at_risk.find(name) is some(at) { at_risk.remove(at) }
    }

    outcome = run_command("{files} --check-weeks 0 {current} --save plan")
    if at_risk.is_empty() {
      expect outcome.exit_code == 0 and read_file("plan") == read_file("fresh")
    } else {
      expect outcome.exit_code == 2 and outcome.stdout == "" and read_file("plan") == old_text
      expect at_risk.all(name => outcome.stderr.lower_ascii().contains("\"{name}\""))
    }
  })
}

test "hosting keeps its columns even if --current couldn't read it" with scenarios {
  (damaged, named): (List<u8>, Str) = each(
    (concat(["service,server,size,licence\na,x,small,caf", [0xE9], "\n"]), `"licence"`),
    (concat(["service,server,size,caf", [0xE9], "\n"]), "\"caf\u{fffd}\""),
    (concat(["service,server,size,licence\n\"a,x\n"]), `"licence"`),
    (concat(["service,server,size,licence\ra,x,small,1\r"]), `"licence"`),
    (concat(["service,server,size,5\" bay"]), `"5" bay"`),
    (concat(["\"two\nlines\", \"service\", \"server\", \"size\""]), `"two<U+000A>lines"`),
  )
  with_inputs(batch_and_payroll(), () => {
    write_file("plan", damaged)
    expect run_command("{files} --check-weeks 0 --save plan") == would_lose("plan", named)
    expect scenarios.read_file_bytes("plan") == damaged
  })
}

test "a file that isn't hosting is replaced" with scenarios {
  other: List<u8> = each(
    [],
    [0xFF, 0xFE, 0],
    concat(["service,server,licence\n"]),
    concat(["notes\nservice,server,size,licence\n"]),
    concat(["\"service,server,size,licence\n"]),
  )
  with_inputs(batch_and_payroll(), () => {
    write_file("plan", other)
    expect run_command("{files} --check-weeks 0 --save plan").exit_code == 0
    expect read_file("plan") == hosting_heading + "batch,1,small\npayroll,1,small\n"
  })
}
