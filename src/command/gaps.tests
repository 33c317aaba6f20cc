// What a missing reading counts as, and how the report lists them.
import server/scenarios
import ../main {
  Inputs, day_and_night, roomy_sizes, row, section, three_weeks, with_inputs, write_history,
}

test "a missing reading can't make room for another service" with scenarios {
  with_inputs(day_and_night([("web", 1, ",1")]), () => {
    expect section("Planned").contains("Shared      3 servers")
  })
}

test "a gap in the middle of a one-off peak isn't idle" with scenarios {
  var rows = ""
  for hour in 0..176 {
    rows.add(row("backup", hour, if hour % 24 == 3 { "7,2" } else { "0.05,2" }))
    if hour == 171 { continue }
    rows.add(row("payroll", hour, if 169 <= hour <= 173 { "7,2" } else { "0.05,2" }))
  }

  with_inputs(Inputs { rows, prices: roomy_sizes }, () => {
    expect section("HOSTING", "--check-weeks 0")
      .ends_with("\n     1  20-core  190.00      14.000     4.000  backup, payroll")
    expect section("TIGHTEST", "--check-weeks 0")
      .ends_with("2026-03-09 03:00  70.0%  14.000 of 20 cores")
  })
}

test "a gap counts as the lower of the readings around it, in each resource" with scenarios {
  var rows = ""
  for hour in 0..184 {
    rows.add(row("backup", hour, match hour % 24 {
      3 => "7,1"
      10 => "6,1"
      13 => "0.05,11"
      else => "0.05,1"
    }))

    rows.add(row("payroll", hour, match hour {
      169 | 179 => "7,2"
      170..=172 | 178 => ",2"
      173 => "4,2"
      180 => "0.05,9"
      181 => "0.05,"
      182 => "0.05,12"
      else => "0.05,2"
    }))
  }

  with_inputs(Inputs { rows, prices: roomy_sizes }, () => {
    expect section("HOSTING", "--check-weeks 0")
      .ends_with("\n     1  20-core  190.00      11.000    20.000  backup, payroll")
  })
}

// The first of the two missing hours is the last planning hour.
test "only a held-back gap goes by readings on both sides of the planning's end" with scenarios {
  var rows = ""
  for hour in 0..340 {
    rows.add(row("backup", hour, if 3 <= hour % 24 <= 4 { "7,2" } else { "0.05,2" }))
    rows.add(row("payroll", hour, match hour {
      170 | 173 => "7,2"
      171 | 172 => ",2"
      else => "0.05,2"
    }))
  }

  with_inputs(Inputs { rows, prices: roomy_sizes }, () => {
    expect section("HOSTING", "--check-weeks 1")
      .ends_with("\n     1  10-core  100.00       7.050     4.000  backup, payroll")
    expect section("SERVERS", "--check-weeks 1")
      .ends_with("1      1           1          1  2026-03-09 04:00  140.0%  14.000 of 10 cores")
  })
}

test "services with missing readings are listed, with the least measured first" with scenarios {
  with_inputs(day_and_night(), () => {
    expect section("MISSING") == "MISSING READINGS\nNone."

    write_history(three_weeks([("web", 0, ","), ("web", 167, "1,"), ("batch", 168, ",1")]))
    expect section("MISSING") == """
      MISSING READINGS
      Each counts as at least the service's highest reading at that time of day.
      Planning hours  Held-back hours  Service
                   2                0  web
                   0                1  batch
      """
  })
}
