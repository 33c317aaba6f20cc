// The held-back weeks have no say in the plan, and show how it would have fared.
import sim
import server/scenarios { run_command }
import ../main { Inputs, day_and_night, files, section, three_weeks, with_inputs, write_history }

test "the weeks held back have no say in the plan, even to fill a gap" with scenarios {
  with_inputs(day_and_night(), () => {
    before = section("HOSTING")
    write_history(three_weeks([("web", 9, ","), ("web", 168, "50,50"), ("web", 177, "50,50")]))
    expect section("HOSTING") == before
  })
}

// Changes to a few hours of the day in some weeks, so that gaps and large readings often line up.
fn any_changes(weeks: [Int], cells: [Str]) -> List<(Str, Int, Str)> {
  var changes = List<(Str, Int, Str)>()
  for _ in 0..Sim.below(12) {
    hour = 168 * sim.one_of(weeks) + sim.one_of([0, 9, 24, 33, 143, 167])
    changes.push((["web", "batch", "mirror"][Sim.below(3)], hour, cells[Sim.below(cells.size)]))
  }

  changes
}

// A reading of 70 also changes how the service's planning hours are stored.
test "whatever the held-back weeks have, the plan is the same" (_run: u8) with scenarios {
  planning = any_changes([0], [",", "1,", ",1", "0,0", "3.5,7"])
  held_back = any_changes([1, 2], [",", "1,", "0,0", "3.9,7.9", "70,70"])
  with_inputs(day_and_night(planning), () => {
    before = run_command(files).stdout
    write_history(three_weeks(planning + held_back))
    expect before.contains("HOSTING PLAN")
    expect run_command(files).stdout.cut_text("HELD-BACK").0 == before.cut_text("HELD-BACK").0
  })
}

test "held-back hours are short above the headroom, and overloaded above capacity" with scenarios {
  with_inputs(day_and_night(), () => {
    expect section("HELD").contains("0 of 2 servers would") and section("SERVERS") == ""
    expect section("HELD", "--check-weeks 0").contains("None were held back")

    write_history(three_weeks([
      ("web", 168, "1.001,1"),
      ("mirror", 200, "4,8"),
      ("mirror", 335, "5,1"),
      ("mirror", 336, "1,8.001"),
      ("mirror", 503, "5.001,1"),
    ]))
    expect section("HELD") == """
      HELD-BACK WEEKS
      Checked on 2026-03-09 00:00 to 2026-03-22 23:00 UTC (336 hours).
      2 of 2 servers would have run short of headroom.
      Week  Short  Overloaded  Estimated  Tightest hour       Full  Demand
         1      2           0          0  2026-03-15 23:00  100.0%  5.000 of 5 cores
         2      2           1          0  2026-03-22 23:00  100.1%  5.001 of 5 cores
      Short: server-hours without the headroom. Of those, Overloaded were beyond the
      server's whole capacity, and Estimated had a missing reading.
      """
    expect section("SERVERS") == """
      SERVERS THAT RAN SHORT
      Server  Short  Overloaded  Estimated  Tightest hour       Full  Demand
           1      1           0          0  2026-03-09 00:00   80.1%  4.001 of 5 cores
           2      3           1          0  2026-03-22 23:00  100.1%  5.001 of 5 cores
      """
  })
}

test "a missing reading can't hide growth in the held-back weeks" with scenarios {
  with_inputs(day_and_night([("mirror", 200, "4.5,1"), ("mirror", 224, ",1")]), () => {
    expect section("SERVERS")
      .ends_with("2      2           0          1  2026-03-10 08:00  90.0%  4.500 of 5 cores")
  })
}

test "held-back weeks that were hardly measured say so" with scenarios {
  rows = three_weeks() + "web,2026-04-05T23:00:00Z,1,1"
  with_inputs(Inputs { ..day_and_night(), rows }, () => {
    expect section("HELD", "--check-weeks 4").contains("50.0% of those service-hours lacked")
  })
}
