// What --save writes, and which files it won't replace.
import csv
import sim
import server/scenarios { CommandResult, read_file, run_command, write_file }
import ../main {
  Inputs, batch_and_payroll, day_and_night, files, from_today, hosting_heading, pins_heading,
  refusal, roomy_sizes, two_hours, two_sizes, two_small, with_inputs,
}

test "a saved plan has a row for each service, and the report is the same" with scenarios {
  rows = two_hours(["web", `"the ""old"" portal"`, `"tax, customs"`])
  with_inputs(Inputs { rows, prices: roomy_sizes, apart: "\"tax, customs\",web\n" }, () => {
    unsaved = run_command("{files} --check-weeks 0")
    expect run_command("{files} --check-weeks 0 --save plan") == unsaved
    expect read_file("plan")
      == hosting_heading
        + "\"tax, customs\",1,10-core\n\"the \"\"old\"\" portal\",1,10-core\nweb,2,10-core\n"
  })
}

test "the saved file is untouched if there's no plan" with scenarios {
  (options, exit_code) = each(("--headroom 99", 1), ("--check-weeks 3", 2))
  with_inputs(day_and_night(), () => {
    write_file("plan", "earlier")
    expect run_command("{files} {options} --save plan").exit_code == exit_code
    expect read_file("plan") == "earlier"
  })
}

test "a plan isn't saved in a missing folder, or over a file that it's made from" with scenarios {
  needed = each("history", "prices", "apart")
  with_inputs(day_and_night(), () => {
    expect run_command("{files} --save nowhere/plan")
      == refusal(3, "the plan couldn't be saved: nowhere/plan: no such file or folder")

    before = read_file(needed)
    expect run_command("{files} --save ./{needed}") == refusal(2, "--save would overwrite {needed}")
    expect read_file(needed) == before
  })
}

test "a plan that can't be saved writes no file, and prints no report" with scenarios {
  with_inputs(Inputs { ..batch_and_payroll(), prices: two_sizes }, () => {
    expect run_command("{files} --check-weeks 0 --save missing/plan.csv")
      == refusal(3, "the plan couldn't be saved: missing/plan.csv: no such file or folder")
    expect read_file("missing/plan.csv") is none and read_file("plan.csv") is none
  })
}

test "the saved file is replaced whole or not at all, whatever fails" with scenarios {
  with_inputs(Inputs { rows: two_hours(["a", "b"]) }, () => {
    write_file("plan", "earlier")
    scenarios.check_all_or_nothing("{files} --check-weeks 0 --save plan")
  })
}

const licensed = "service,server,size,pinned,pinned by,licence\nbatch,r1,small,no,,\npayroll,r2,small,yes,finance,L-2041\n"

fn would_lose(file: Str, columns: Str) -> CommandResult {
  refusal(2, "--save would remove columns from {file}: {columns}")
}

test "a plan isn't saved over hosting that has other columns, but is saved beside it"
    with scenarios {
  with_inputs(batch_and_payroll(licensed), () => {
    expect run_command("{from_today} --save current")
      == would_lose("current", `"pinned by", "licence"`)
    expect read_file("current") == licensed

    expect run_command("{from_today} --save plan").exit_code == 0
    expect read_file("plan") == pins_heading + "batch,r2,small,no\npayroll,r2,small,yes\n"
  })
}

test "forgetting --current doesn't erase the pins" with scenarios {
  with_inputs(batch_and_payroll(pins_heading + two_small), () => {
    expect run_command("{files} --check-weeks 0 --save current")
      == would_lose("current", `"pinned"`)
    expect read_file("current") == pins_heading + two_small

    expect run_command("{from_today} --save current").exit_code == 0
    expect read_file("current") == pins_heading + "batch,r2,small,no\npayroll,r2,small,yes\n"
  })
}

fn named_columns(file: Str) -> List<Text> {
  header = csv.rows(read_file(file) else "", ',')[0]
  header.map(cell => cell.trim().lower_ascii()).filter(name => not name.is_empty())
}

// A header for hosting, with any other columns, in any order and any spelling.
fn any_hosting_header() -> Text {
  others = [
    "pinned",
    "pinned",
    "licence",
    "owner, team",
    "5\" bay",
    "gr\u{f6}\u{df}e",
    "size",
    "",
    " ",
  ]
  var headings: List<Text> = ["service", "server", "size"]
  for _ in 0..Sim.below(4) {
    headings.insert(Sim.below(headings.size + 1), others[Sim.below(others.size)])
  }

  var text: Text = sim.one_of(["", "\u{feff}", "\n\r\n"])
  spelled = headings.map(name => if Sim.below(3) == 0 { " {name.upper_ascii()}\t" } else { name })
  csv.add_exact_row(edit text, spelled, ',', sim.one_of([:lf, :crlf]))
  text
}

test "a save keeps each named column, or is refused and names those at risk" (_run: u8)
    with scenarios {
  old_text = any_hosting_header()
  current = sim.one_of(["", "--current current", "--current unpinned"])
  with_inputs(batch_and_payroll(pins_heading + two_small), () => {
    write_file("unpinned", hosting_heading)
    write_file("plan", old_text)
    expect run_command("{files} --check-weeks 0 {current} --save fresh").exit_code == 0
    var at_risk = named_columns("plan")
    for name in named_columns("fresh") {
      if at_risk.find(name) is some(at) { at_risk.remove(at) }
    }

    outcome = run_command("{files} --check-weeks 0 {current} --save plan")
    if at_risk.is_empty() {
      expect outcome.exit_code == 0 and read_file("plan") == read_file("fresh")
    } else {
      expect outcome.exit_code == 2 and outcome.stdout == "" and read_file("plan") == old_text
      expect at_risk.all(name => outcome.stderr.lower_ascii().contains("\"{name}\""))
    }
  })
}

test "hosting keeps its columns even if --current couldn't read it" with scenarios {
  (damaged, named): (List<u8>, Str) = each(
    (concat(["service,server,size,licence\na,x,small,caf", [0xE9], "\n"]), `"licence"`),
    (concat(["service,server,size,caf", [0xE9], "\n"]), "\"caf\u{fffd}\""),
    (concat(["service,server,size,licence\n\"a,x\n"]), `"licence"`),
    (concat(["service,server,size,licence\ra,x,small,1\r"]), `"licence"`),
    (concat(["service,server,size,5\" bay"]), `"5" bay"`),
    (concat(["\"two\nlines\", \"service\", \"server\", \"size\""]), `"two<U+000A>lines"`),
  )
  with_inputs(batch_and_payroll(), () => {
    write_file("plan", damaged)
    expect run_command("{files} --check-weeks 0 --save plan") == would_lose("plan", named)
    expect scenarios.read_file_bytes("plan") == damaged
  })
}

test "a file that isn't hosting is replaced" with scenarios {
  other: List<u8> = each(
    [],
    [0xFF, 0xFE, 0],
    concat(["service,server,licence\n"]),
    concat(["notes\nservice,server,size,licence\n"]),
    concat(["\"service,server,size,licence\n"]),
  )
  with_inputs(batch_and_payroll(), () => {
    write_file("plan", other)
    expect run_command("{files} --check-weeks 0 --save plan").exit_code == 0
    expect read_file("plan") == hosting_heading + "batch,1,small\npayroll,1,small\n"
  })
}
