// Planning from today's hosting: moves, evictions and the limit on them.
import server/scenarios { read_file, run_command, write_file }
import ../main {
  Inputs, files, from_today, hosting_heading, refusal, short_report, tied_sizes, using, with_inputs,
}

test "a plan from today's hosting lists its changes, and given back has none" with scenarios {
  rows = using("backup", "5 0.5 0.5")
    + using("office", "0.5 5 0.5")
    + using("portal", "0.5 0.5 4")
    + using("wiki", "1 1 1")
  today = "portal,web,large\noffice,desk,large\nbackup,vault,medium\nwiki,misc,medium\n"
  with_inputs(Inputs { rows, apart: "wiki,portal\n", current: hosting_heading + today }, () => {
    expect short_report("{from_today} --save current") == """
      Planned on  2026-03-02 00:00 to 2026-03-02 02:00 UTC (3 hours)
      Headroom    20% of each server's processor and memory
      Kept apart  1 rule
      Today       4 servers, 1,600.00 a month
      Each alone  4 servers, 950.00 a month
      Shared      2 servers, 410.00 a month
      Saving      1,190.00 a month (74.4%)
      Moves       2 services

      HOSTING PLAN
      Server  Size     Price  Peak cores  Peak GiB  Services
      desk    medium  270.00       6.000     6.000  backup, office, portal
      misc    small   140.00       1.000     2.000  wiki

      MOVES
      Service  From   To    Why
      backup   vault  desk  saving
      portal   web    desk  saving

      SERVER CHANGES
      Server  From    To
      desk    large   medium
      misc    medium  small
      vault   medium  -
      web     large   -

      TIGHTEST HOURS
      Server  Hour               Full  Demand
      desk    2026-03-02 00:00  75.0%  6.000 of 8 cores
      misc    2026-03-02 00:00  25.0%  1.000 of 4 cores
      """
    expect read_file("current")
      == hosting_heading
        + "backup,desk,medium\noffice,desk,medium\nportal,desk,medium\nwiki,misc,small\n"
    expect short_report(from_today) == """
      Planned on  2026-03-02 00:00 to 2026-03-02 02:00 UTC (3 hours)
      Headroom    20% of each server's processor and memory
      Kept apart  1 rule
      Today       2 servers, 410.00 a month
      Each alone  4 servers, 950.00 a month
      Shared      2 servers, 410.00 a month
      Saving      0.00 a month
      Moves       0 services

      HOSTING PLAN
      Server  Size     Price  Peak cores  Peak GiB  Services
      desk    medium  270.00       6.000     6.000  backup, office, portal
      misc    small   140.00       1.000     2.000  wiki

      MOVES
      None.

      SERVER CHANGES
      None.

      TIGHTEST HOURS
      Server  Hour               Full  Demand
      desk    2026-03-02 00:00  75.0%  6.000 of 8 cores
      misc    2026-03-02 00:00  25.0%  1.000 of 4 cores
      """
  })
}

test "if nothing is hosted today, every service is new and none moves" with scenarios {
  with_inputs(Inputs { rows: using("wiki", "1"), current: hosting_heading }, () => {
    text = run_command(from_today).stdout
    expect text.contains("\nToday       0 servers, 0.00 a month\n")
    expect text.contains("\nExtra       140.00 a month\nMoves       0 services\n")
    expect text.contains("\nwiki     -     new-1  new\n")
  })
}

test "a server keeps its size in a tie, and its name in the held-back weeks" with scenarios {
  rows =
    using("forms", "5 ".repeat(102) + "7" + " 5".repeat(67)) + using("search", "3.5 ".repeat(170))
  current = hosting_heading + "forms,7,medium-b\nsearch,rack 12,small\n"
  with_inputs(Inputs { rows, prices: tied_sizes, current }, () => {
    expect run_command("{files} --check-weeks 1 --current current --max-moves 0").stdout == """
      Planned on  2026-03-02 00:00 to 2026-03-02 01:00 UTC (2 hours)
      Headroom    20% of each server's processor and memory
      Kept apart  0 rules
      Today       2 servers, 410.00 a month
      Each alone  2 servers, 540.00 a month
      Shared      2 servers, 540.00 a month
      Extra       130.00 a month
      Moves       0 services

      HOSTING PLAN
      Server   Size       Price  Peak cores  Peak GiB  Services
      7        medium-b  270.00       5.000     2.000  forms
      rack 12  medium    270.00       3.500     2.000  search

      MOVES
      None.

      SERVER CHANGES
      Server   From   To
      rack 12  small  medium

      TIGHTEST HOURS
      Server   Hour               Full  Demand
      7        2026-03-02 00:00  62.5%  5.000 of 8 cores
      rack 12  2026-03-02 00:00  43.8%  3.500 of 8 cores

      HELD-BACK WEEKS
      Checked on 2026-03-02 02:00 to 2026-03-09 01:00 UTC (168 hours).
      1 of 2 servers would have run short of headroom.
      Week  Short  Overloaded  Estimated  Tightest hour      Full  Demand
         1      1           0          0  2026-03-06 06:00  87.5%  7.000 of 8 cores
      Short: server-hours without the headroom. Of those, Overloaded were beyond the
      server's whole capacity, and Estimated had a missing reading.

      SERVERS THAT RAN SHORT
      Server  Short  Overloaded  Estimated  Tightest hour      Full  Demand
      7           1           0          0  2026-03-06 06:00  87.5%  7.000 of 8 cores

      MISSING READINGS
      None.

      """
  })
}

test "bad hosting is blamed on its file" with scenarios {
  today = "backup,vault,medium\noffice,desk,medium\nledger,desk,medium\n"
  rows = using("backup", "5 0.5") + using("office", "0.5 5")
  with_inputs(Inputs { rows, current: hosting_heading + today }, () => {
    expect run_command(from_today) == refusal(2, "current: line 4: ledger isn't in the history")

    write_file("current", hosting_heading + "backup,vault,medium\noffice,vault,large\n")
    expect run_command(from_today)
      == refusal(2, "current: line 3: vault has two sizes: medium and large")
  })
}

fn two_evictions() -> Inputs {
  rows = using("archive", "8 1")
    + using("billing", "6 1")
    + using("census", "1 2")
    + using("payroll", "2 1")
    + using("public", "3 3")
  today = """
    public,New-1,small
    payroll,New-1,small
    census,main,large
    billing,main,large
    archive,main,large
    """
  Inputs {
    rows,
    apart: "payroll,public,archive\nbilling,payroll\n",
    current: hosting_heading + today,
  }
}

test "evicted services get servers with unused names, and may cost extra" with scenarios {
  limit = each("", "--max-moves 2")
  with_inputs(two_evictions(), () => {
    expect short_report("{from_today} {limit}") == """
      Planned on  2026-03-02 00:00 to 2026-03-02 01:00 UTC (2 hours)
      Headroom    20% of each server's processor and memory
      Kept apart  2 rules
      Today       2 servers, 670.00 a month
      Each alone  5 servers, 1,220.00 a month
      Shared      4 servers, 1,080.00 a month
      Extra       410.00 a month
      Moves       2 services

      HOSTING PLAN
      Server  Size     Price  Peak cores  Peak GiB  Services
      main    large   530.00       9.000     4.000  archive, census
      new-2   medium  270.00       6.000     2.000  billing
      New-1   small   140.00       2.000     2.000  payroll
      new-3   small   140.00       3.000     2.000  public

      MOVES
      Service  From   To     Why
      billing  main   new-2  no room
      public   New-1  new-3  apart

      SERVER CHANGES
      Server  From  To
      new-2   -     medium
      new-3   -     small

      TIGHTEST HOURS
      Server  Hour               Full  Demand
      new-2   2026-03-02 00:00  75.0%  6.000 of 8 cores
      new-3   2026-03-02 00:00  75.0%  3.000 of 4 cores
      main    2026-03-02 00:00  56.3%  9.000 of 16 cores
      New-1   2026-03-02 00:00  50.0%  2.000 of 4 cores
      """
  })
}

test "there's no plan if the evictions alone are over the limit" with scenarios {
  with_inputs(two_evictions(), () => {
    before = read_file("current")
    expect run_command("{from_today} --max-moves 1 --save current") == refusal(
      1,
      "--max-moves has to be at least 2, since that many services can't stay where they are",
    )
    expect read_file("current") == before
  })
}

test "a limit on moves needs today's hosting, and isn't negative" with scenarios {
  with_inputs(two_evictions(), () => {
    expect run_command("{files} --check-weeks 0 --max-moves 5")
      == refusal(2, "--max-moves needs --current (see --help)")
    expect run_command("{from_today} --max-moves -1").exit_code == 2
    expect run_command("{from_today} --max-moves {Int.max_value()}") == run_command(from_today)
  })
}

test "the best merge that fits within the limit on moves is taken" with scenarios {
  rows = [
    using("a1", "5 0.1") + using("a2", "5 0.1") + using("b1", "0.1 5") + using("b2", "0.1 5"),
    using("chat", "2.9 2.9") + using("fresh", "0.2 0.2") + using("mail", "0.1 2"),
  ]
  today = """
    a1,north,large
    a2,north,large
    b1,south,large
    b2,south,large
    chat,east,small
    mail,annex,small
    """
  with_inputs(Inputs { rows: rows.join(""), current: hosting_heading + today }, () => {
    expect short_report("{from_today} --max-moves 1") == """
      Planned on  2026-03-02 00:00 to 2026-03-02 01:00 UTC (2 hours)
      Headroom    20% of each server's processor and memory
      Kept apart  0 rules
      Today       4 servers, 1,340.00 a month
      Each alone  7 servers, 1,500.00 a month
      Shared      3 servers, 1,200.00 a month
      Saving      140.00 a month (10.4%)
      Moves       1 service

      HOSTING PLAN
      Server  Size    Price  Peak cores  Peak GiB  Services
      north   large  530.00      10.100     6.000  a1, a2, mail
      south   large  530.00      10.200     6.000  b1, b2, fresh
      east    small  140.00       2.900     2.000  chat

      MOVES
      Service  From   To     Why
      fresh    -      south  new
      mail     annex  north  saving

      SERVER CHANGES
      Server  From   To
      annex   small  -

      TIGHTEST HOURS
      Server  Hour               Full  Demand
      east    2026-03-02 00:00  72.5%  2.900 of 4 cores
      south   2026-03-02 01:00  63.8%  10.200 of 16 cores
      north   2026-03-02 00:00  63.2%  10.100 of 16 cores
      """
  })
}
