// Files and options that are refused.
import server/scenarios { run_command, write_file }
import ../main {
  Inputs, batch_and_payroll, day_and_night, files, from_today, refusal, roomy_sizes, row, section,
  three_sizes, with_inputs, write_history,
}

test "bad input is blamed on its file" with scenarios {
  with_inputs(day_and_night(), () => {
    expect run_command("{files} --check-weeks 3")
      == refusal(2, "history: it covers 504 hours, so --check-weeks 3 leaves none to plan on")
    expect run_command("nowhere --prices prices --apart apart")
      == refusal(2, "nowhere: no such file or folder")

    write_file("apart", "web,mirorr")
    expect run_command(files) == refusal(2, "apart: line 1: mirorr isn't in the history")

    write_file("prices", [u8(0xff)])
    expect run_command(files) == refusal(2, "prices: it isn't UTF-8 text")
  })
}

// A first row at 00:00, six more, and then one at `last_hour`.
fn with_late_row(last_hour: Int) -> Text {
  var rows = ""
  for hour, cpu in [1, 2, 3, 2, 1, 1, 1] { rows.add(row("web", hour, "{cpu},4")) }
  rows + row("web", last_hour, "1,4")
}

test "a row that comes over four weeks after the rest is refused" with scenarios {
  with_inputs(Inputs { rows: with_late_row(680), prices: roomy_sizes }, () => {
    expect run_command("{files} --check-weeks 0") == refusal(
      2,
      "history: over four weeks between 2026-03-02 06:00 and 2026-03-30 08:00 have no rows. Is a date wrong?",
    )

    write_history(with_late_row(679))
    expect section("Planned", "--check-weeks 0").contains("2026-03-30 07:00 UTC (680 hours)")
    expect section("HOSTING", "--check-weeks 0").ends_with("100.00       3.000     4.000  web")
    expect section("MISSING", "--check-weeks 0").ends_with(" 672                0  web")
  })
}

test "a price with a point for thousands is refused" with scenarios {
  with_inputs(Inputs { ..batch_and_payroll(), prices: three_sizes + "huge,32,128,1.040\n" }, () => {
    expect run_command("{files} --check-weeks 0") == refusal(
      2,
      "prices: line 5: price must be from 0 to 10000000000, with at most two decimal places",
    )
  })
}

test "the separation file can't be forgotten, and options are in range" with scenarios {
  with_inputs(day_and_night(), () => {
    expect run_command("history --prices prices").exit_code == 2
    expect run_command("{files} --headroom 100").exit_code == 2
    expect run_command("{files} --check-weeks -1").exit_code == 2
  })
}

test "a second separation file can't hide the first one's rules" with scenarios {
  with_inputs(day_and_night(), () => {
    write_file("first", "batch,web\n")
    expect run_command("history --prices prices --apart first --apart apart")
      == refusal(2, "--apart was given twice (see --help)")
  })
}

test "no other option can be given twice either" with scenarios {
  option = each("--prices", "--headroom", "--check-weeks", "--tightest")
  with_inputs(day_and_night(), () => {
    expect run_command("{files} {option} 1 {option} 2")
      == refusal(2, "{option} was given twice (see --help)")
  })
}

// NOTES.md asks whether the three files should agree.
test "only today's hosting takes a name of unusual spaces for no name" with scenarios {
  name = each("\u{a0}", "\u{200b}")
  inputs = Inputs { rows: row(name, 0, "1,1"), prices: "size,cpu,memory,price\n{name},4,16,140\n" }
  with_inputs(inputs, () => {
    expect run_command("{files} --check-weeks 0 --save current").exit_code == 0
    expect run_command(from_today) == refusal(2, "current: line 2: the service has no name")
  })
}
