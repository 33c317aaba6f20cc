// How the report shows rules, names and the tightest hours.
import csv
import sim
import server/scenarios { write_file }
import ../main { Inputs, day_and_night, roomy_sizes, row, section, two_hours, with_inputs }

test "the report says how many rules it read" with scenarios {
  rows = two_hours(["a", "b", "c", "d"])
  with_inputs(Inputs { rows, prices: roomy_sizes, apart: "a,b,c\na,b\n" }, () => {
    expect section("Planned", "--check-weeks 0") == """
      Planned on  2026-03-02 00:00 to 2026-03-02 01:00 UTC (2 hours)
      Headroom    20% of each server's processor and memory
      Kept apart  2 rules
      Each alone  4 servers, 400.00 a month
      Shared      3 servers, 300.00 a month
      Saving      100.00 a month (25.0%)
      """

    write_file("apart", "")
    expect section("Planned", "--check-weeks 0").contains("\nKept apart  0 rules\n")
  })
}

test "every row that names services is counted as a rule, and no other" with scenarios {
  (count, text) = each((0, "0 rules"), (1, "1 rule"), (2, "2 rules"), (1000, "1,000 rules"))
  apart = each("", "\n , \n") + each("a,b\n", "a,,b,c\n,,\n").repeat(count)
  with_inputs(Inputs { rows: two_hours(["a", "b", "c"]), apart }, () => {
    expect section("Planned", "--check-weeks 0").lines()[2] == "Kept apart  {text}"
  })
}

test "a name with a comma or a quote can't look like two services" with scenarios {
  rows = two_hours([`"tax, customs"`, `"the ""old"" portal"`, "web"])
  with_inputs(Inputs { rows, prices: roomy_sizes, apart: "\"tax, customs\",web\n,\n" }, () => {
    expect section("HOSTING", "--check-weeks 0").lines()[2..] == [
      `     1  10-core  100.00       4.000     8.000  "tax, customs", "the ""old"" portal"`,
      `     2  10-core  100.00       2.000     4.000  web`,
    ]
    expect section("Planned", "--check-weeks 0").contains("\nKept apart  1 rule\n")
  })
}

// All the services fit on one server.
test "the Services column reads back as CSV, whatever the names are" (_run: u8) with scenarios {
  var names = Set<Text>()
  for _ in 0..3 {
    names.add(List.filled_by(1 + Sim.below(4), _ => sim.one_of(["a", "'", ",", "\""])).join(""))
  }

  cells = names.keys().map(name => "\"{name.replace("\"", "\"\"")}\"")
  with_inputs(Inputs { rows: cells.map(cell => row(cell, 0, "1,1")).join("") }, () => {
    column = section("HOSTING", "--check-weeks 0").split_text("  ").last() else ""
    expect csv.rows(column.replace(", ", ","), ',') == [names.keys().sorted()]
  })
}

test "the tightest hours come first, by whichever resource is fuller" with scenarios {
  with_inputs(day_and_night([("mirror", 167, "3.9,7.801")]), () => {
    expect section("TIGHTEST") == """
      TIGHTEST HOURS
      Server  Hour               Full  Demand
           2  2026-03-08 23:00  78.1%  7.801 of 10 GiB
           1  2026-03-02 00:00  70.0%  3.500 of 5 cores
      """
    expect section("TIGHTEST", "--tightest 1").ends_with("GiB")
  })
}
