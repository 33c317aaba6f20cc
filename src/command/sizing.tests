// Which services share a server, and which can't be given a size at all.
import sim
import server/scenarios { read_file, run_command, write_file }
import ../main {
  Inputs, day_and_night, files, refusal, row, section, short_report, three_weeks, two_sizes,
  with_inputs, write_history,
}

test "a day service and a night service share, unless they must stay apart" with scenarios {
  with_inputs(day_and_night(), () => {
    expect section("Planned") == """
      Planned on  2026-03-02 00:00 to 2026-03-08 23:00 UTC (168 hours)
      Headroom    20% of each server's processor and memory
      Kept apart  1 rule
      Each alone  3 servers, 300.00 a month
      Shared      2 servers, 200.00 a month
      Saving      100.00 a month (33.3%)
      """
    expect section("HOSTING") == """
      HOSTING PLAN
      Server  Size     Price  Peak cores  Peak GiB  Services
           1  5-core  100.00       3.500     3.000  batch, web
           2  5-core  100.00       3.000     2.000  mirror
      """
  })
}

test "more headroom can keep a pair from sharing" with scenarios {
  with_inputs(day_and_night(), () => {
    expect section("HOSTING", "--headroom 30").contains("batch, web")
    expect section("Planned", "--headroom 31").ends_with("Saving      0.00 a month")
  })
}

// `small` has 3.999 cores, of which 2.599 may be used, so `crm` just misses it.
test "readings are rounded up and capacities down, in files that a spreadsheet saved"
    with scenarios {
  rows = [
    "2026-03-02T02:00:00+01:00,5.399,,web,0.5\r\n",
    "2026-03-02T01:00:00+01:00,6,\"patched, then restarted\", web ,2.0001\r\n",
    "2026-03-01T19:00:00-05:00,1,,batch,0.20001\r\n",
    "2026-03-01T20:00:00-05:00,5.0005,,batch,2\r\n",
    "2026-03-02T00:00:00Z,1,,crm,2.6\r\n",
    "2026-03-02T01:00:00Z,1,,crm,2.6\r\n",
  ]
  inputs = Inputs {
    heading: "\u{feff}Hour, Memory ,note,Service,CPU\r\n",
    rows: rows.join(""),
    prices: "price,size,cpu,memory\r\n140.5,small,3.9999,16\r\n530,large,16,64\r\n",
    apart: "crm,web\n",
  }

  with_inputs(inputs, () => {
    expect short_report("{files} --check-weeks 0 --headroom 35 --tightest 1") == """
      Planned on  2026-03-02 00:00 to 2026-03-02 01:00 UTC (2 hours)
      Headroom    35% of each server's processor and memory
      Kept apart  1 rule
      Each alone  3 servers, 811.00 a month
      Shared      2 servers, 670.50 a month
      Saving      140.50 a month (17.3%)

      HOSTING PLAN
      Server  Size    Price  Peak cores  Peak GiB  Services
           1  small  140.50       2.500    10.400  batch, web
           2  large  530.00       2.600     1.000  crm

      TIGHTEST HOURS
      Server  Hour               Full  Demand
           1  2026-03-02 01:00  65.0%  10.400 of 16 GiB
      """
  })
}

test "of pairs that tie, those that spare most memory share, and then the oldest" with scenarios {
  var rows = ""
  for (name, first, second) in [
    ("alerts", 2, 1),
    ("billing", 3, 1),
    ("census", 2, 1),
    ("diary", 2, 1),
    ("export", 1, 3),
  ] {
    rows.add(row(name, 0, "1.5,{first}") + row(name, 1, "1.5,{second}"))
  }

  with_inputs(Inputs { rows, prices: two_sizes }, () => {
    expect short_report("{files} --check-weeks 0") == """
      Planned on  2026-03-02 00:00 to 2026-03-02 01:00 UTC (2 hours)
      Headroom    20% of each server's processor and memory
      Kept apart  0 rules
      Each alone  5 servers, 700.00 a month
      Shared      3 servers, 420.00 a month
      Saving      280.00 a month (40.0%)

      HOSTING PLAN
      Server  Size    Price  Peak cores  Peak GiB  Services
           1  small  140.00       3.000     4.000  alerts, census
           2  small  140.00       3.000     4.000  billing, export
           3  small  140.00       1.500     2.000  diary

      TIGHTEST HOURS
      Server  Hour               Full  Demand
           1  2026-03-02 00:00  75.0%  3.000 of 4 cores
           2  2026-03-02 00:00  75.0%  3.000 of 4 cores
           3  2026-03-02 00:00  37.5%  1.500 of 4 cores
      """
  })
}

test "a thousandth over the largest size is too large, in either resource" with scenarios {
  var rows = ""
  for hour in 0..2 {
    rows.add(row("cache", hour, "1,51.201") + row("search", hour, "12.8,51.2"))
    rows.add(row("warehouse", hour, "12.801,2"))
  }

  with_inputs(Inputs { rows, prices: two_sizes }, () => {
    expect run_command("{files} --check-weeks 0")
      == refusal(1, "no server size leaves 20% headroom for cache, warehouse")
  })
}

test "there's no plan if a service can't be sized" with scenarios {
  with_inputs(day_and_night([("web", 167, "8.001,1"), ("batch", 0, "1,16.001")]), () => {
    expect run_command(files) == refusal(1, "no server size leaves 20% headroom for batch, web")

    write_history(three_weeks() + "new,2026-03-02T00:00:00Z,1,\nnew,2026-03-09T00:00:00Z,1,1")
    expect run_command(files)
      == refusal(2, "history: the planning hours have no readings for new (memory)")
  })
}

test "one refusal names the services with no readings and those too large" with scenarios {
  with_inputs(Inputs { rows: row("dark", 0, ",1") + row("warehouse", 0, "99,1") }, () => {
    expect run_command("{files} --check-weeks 0") == refusal(
      2,
      "history: the planning hours have no readings for dark (cpu), and no server size leaves 20% headroom for warehouse",
    )
  })
}

// The one size takes 0.5 of each resource, which is less than a gap with no readings would count
// as.
test "every service that can't be sized is named, for each of its reasons" (_run: u8)
    with scenarios {
  var rows = "", unmeasured = List<Text>(), too_large = List<Text>()
  for name in ["a", "b", "c", "d"] {
    cells = List.filled_by(2, _ => sim.one_of(["0.1", "0.1", "0.1", "0.5", "0.501", ""]))
    rows.add(row(name, 0, cells.join(",")) + row(name, 1, ","))
    for hour in 2..170 { rows.add(row(name, hour, "9,9")) }
    if cells[0] == "" { unmeasured.push("{name} (cpu)") }
    if cells[1] == "" { unmeasured.push("{name} (memory)") }
    if cells.has("0.501") { too_large.push(name) }
  }

  with_inputs(Inputs { rows, prices: "size,cpu,memory,price\nonly,1,1,10\n" }, () => {
    write_file("plan", "earlier")
    outcome = run_command("{files} --check-weeks 1 --headroom 50 --save plan")
    no_readings = "history: the planning hours have no readings for {unmeasured.join(", ")}"
    no_size = "no server size leaves 50% headroom for {too_large.join(", ")}"
    match (unmeasured.is_empty(), too_large.is_empty()) {
      (true, true) => expect outcome.exit_code == 0
      (true, false) => expect outcome == refusal(1, no_size)
      (false, true) => expect outcome == refusal(2, no_readings)
      (false, false) => expect outcome == refusal(2, "{no_readings}, and {no_size}")
    }

    expect outcome.exit_code == 0 or read_file("plan") == "earlier"
  })
}
