// Services that can't leave today's server.
import server/scenarios { read_file, run_command, write_file }
import ../main {
  Inputs, batch_and_payroll, files, from_today, pins_heading, refusal, round_sizes, short_report,
  two_sizes, two_small, using, with_inputs,
}

fn pinning(rows: Str, today: Str, apart: Str = "") -> Inputs {
  Inputs { rows, prices: round_sizes, apart, current: pins_heading + today }
}

// Three services that peak in turn, and together fit the smallest size.
fn in_turn() -> Text {
  using("batch", "0.2 0.2 3") + using("mail", "3 0.2 0.2") + using("payroll", "0.2 3 0.2")
}

test "more services move to join a pinned one, and the saved plan keeps its pin" with scenarios {
  today = "batch,rack-1,5-core,\nmail,rack-1,5-core,no\npayroll,rack-2,5-core,yes\n"
  with_inputs(pinning(in_turn(), today), () => {
    expect short_report("{from_today} --save plan") == """
      Planned on  2026-03-02 00:00 to 2026-03-02 02:00 UTC (3 hours)
      Headroom    20% of each server's processor and memory
      Kept apart  0 rules
      Pinned      1 service
      Today       2 servers, 200.00 a month
      Each alone  3 servers, 300.00 a month
      Shared      1 server, 100.00 a month
      Saving      100.00 a month (50.0%)
      Moves       2 services

      HOSTING PLAN
      Server  Size     Price  Peak cores  Peak GiB  Services
      rack-2  5-core  100.00       3.400     6.000  batch, mail, payroll

      MOVES
      Service  From    To      Why
      batch    rack-1  rack-2  saving
      mail     rack-1  rack-2  saving

      SERVER CHANGES
      Server  From    To
      rack-1  5-core  -

      TIGHTEST HOURS
      Server  Hour               Full  Demand
      rack-2  2026-03-02 00:00  68.0%  3.400 of 5 cores
      """
    expect read_file("plan")
      == pins_heading + "batch,rack-2,5-core,no\nmail,rack-2,5-core,no\npayroll,rack-2,5-core,yes\n"
    expect short_report("{files} --check-weeks 0 --current plan") == """
      Planned on  2026-03-02 00:00 to 2026-03-02 02:00 UTC (3 hours)
      Headroom    20% of each server's processor and memory
      Kept apart  0 rules
      Pinned      1 service
      Today       1 server, 100.00 a month
      Each alone  3 servers, 300.00 a month
      Shared      1 server, 100.00 a month
      Saving      0.00 a month
      Moves       0 services

      HOSTING PLAN
      Server  Size     Price  Peak cores  Peak GiB  Services
      rack-2  5-core  100.00       3.400     6.000  batch, mail, payroll

      MOVES
      None.

      SERVER CHANGES
      None.

      TIGHTEST HOURS
      Server  Hour               Full  Demand
      rack-2  2026-03-02 00:00  68.0%  3.400 of 5 cores
      """
  })
}

test "the moves to join a pinned service count towards the limit" with scenarios {
  today = "batch,rack-1,5-core,\nmail,rack-1,5-core,\npayroll,rack-2,5-core,yes\n"
  with_inputs(pinning(in_turn(), today), () => {
    expect short_report("{from_today} --max-moves 1") == """
      Planned on  2026-03-02 00:00 to 2026-03-02 02:00 UTC (3 hours)
      Headroom    20% of each server's processor and memory
      Kept apart  0 rules
      Pinned      1 service
      Today       2 servers, 200.00 a month
      Each alone  3 servers, 300.00 a month
      Shared      2 servers, 200.00 a month
      Saving      0.00 a month
      Moves       0 services

      HOSTING PLAN
      Server  Size     Price  Peak cores  Peak GiB  Services
      rack-1  5-core  100.00       3.200     4.000  batch, mail
      rack-2  5-core  100.00       3.000     2.000  payroll

      MOVES
      None.

      SERVER CHANGES
      None.

      TIGHTEST HOURS
      Server  Hour               Full  Demand
      rack-1  2026-03-02 00:00  64.0%  3.200 of 5 cores
      rack-2  2026-03-02 01:00  60.0%  3.000 of 5 cores
      """
  })
}

test "servers with pinned services don't merge, but are resized and take others" with scenarios {
  rows = using("batch", "0.2 0.2 3") + using("mail", "3 0.2 0.2") + using("search", "3 0.2 0.2")
  with_inputs(pinning(rows, "batch,rack-1,20-core,YES\nmail,rack-2,5-core, Yes \n"), () => {
    expect short_report(from_today) == """
      Planned on  2026-03-02 00:00 to 2026-03-02 02:00 UTC (3 hours)
      Headroom    20% of each server's processor and memory
      Kept apart  0 rules
      Pinned      2 services
      Today       2 servers, 480.00 a month
      Each alone  3 servers, 300.00 a month
      Shared      2 servers, 200.00 a month
      Saving      280.00 a month (58.3%)
      Moves       0 services

      HOSTING PLAN
      Server  Size     Price  Peak cores  Peak GiB  Services
      rack-1  5-core  100.00       3.200     4.000  batch, search
      rack-2  5-core  100.00       3.000     2.000  mail

      MOVES
      Service  From  To      Why
      search   -     rack-1  new

      SERVER CHANGES
      Server  From     To
      rack-1  20-core  5-core

      TIGHTEST HOURS
      Server  Hour               Full  Demand
      rack-1  2026-03-02 00:00  64.0%  3.200 of 5 cores
      rack-2  2026-03-02 00:00  60.0%  3.000 of 5 cores
      """
  })
}

test "a pinned service stays, and evicts one that's earlier by name" with scenarios {
  rows = using("archive", "9 9 9")
    + using("portal", "3 3 3")
    + using("vault", "3 3 3")
    + using("warehouse", "14 14 14")
  today = """
    archive,rack-1,20-core,
    warehouse,rack-1,20-core,yes
    portal,rack-2,10-core,
    vault,rack-2,10-core,yes
    """
  with_inputs(pinning(rows, today, apart: "portal,vault\n"), () => {
    expect short_report("{from_today} --max-moves 2") == """
      Planned on  2026-03-02 00:00 to 2026-03-02 02:00 UTC (3 hours)
      Headroom    20% of each server's processor and memory
      Kept apart  1 rule
      Pinned      2 services
      Today       2 servers, 560.00 a month
      Each alone  4 servers, 960.00 a month
      Shared      3 servers, 860.00 a month
      Extra       300.00 a month
      Moves       2 services

      HOSTING PLAN
      Server  Size      Price  Peak cores  Peak GiB  Services
      new-1   20-core  380.00      12.000     4.000  archive, portal
      rack-2  5-core   100.00       3.000     2.000  vault
      rack-1  20-core  380.00      14.000     2.000  warehouse

      MOVES
      Service  From    To     Why
      archive  rack-1  new-1  no room
      portal   rack-2  new-1  apart

      SERVER CHANGES
      Server  From     To
      new-1   -        20-core
      rack-2  10-core  5-core

      TIGHTEST HOURS
      Server  Hour               Full  Demand
      rack-1  2026-03-02 00:00  70.0%  14.000 of 20 cores
      new-1   2026-03-02 00:00  60.0%  12.000 of 20 cores
      rack-2  2026-03-02 00:00  60.0%  3.000 of 5 cores
      """
  })
}

test "a column that pins nothing is still reported and saved" with scenarios {
  today = "batch,rack-1,5-core,\nmail,rack-1,5-core,No\npayroll,rack-2,5-core,\n"
  with_inputs(pinning(in_turn(), today), () => {
    expect short_report("{from_today} --save plan") == """
      Planned on  2026-03-02 00:00 to 2026-03-02 02:00 UTC (3 hours)
      Headroom    20% of each server's processor and memory
      Kept apart  0 rules
      Pinned      0 services
      Today       2 servers, 200.00 a month
      Each alone  3 servers, 300.00 a month
      Shared      1 server, 100.00 a month
      Saving      100.00 a month (50.0%)
      Moves       1 service

      HOSTING PLAN
      Server  Size     Price  Peak cores  Peak GiB  Services
      rack-1  5-core  100.00       3.400     6.000  batch, mail, payroll

      MOVES
      Service  From    To      Why
      payroll  rack-2  rack-1  saving

      SERVER CHANGES
      Server  From    To
      rack-2  5-core  -

      TIGHTEST HOURS
      Server  Hour               Full  Demand
      rack-1  2026-03-02 00:00  68.0%  3.400 of 5 cores
      """
    expect read_file("plan")
      == pins_heading + "batch,rack-1,5-core,no\nmail,rack-1,5-core,no\npayroll,rack-1,5-core,no\n"
  })
}

test "a new service that ties joins the group whose first service is earlier" with scenarios {
  rows = using("archive", "0.5 0.5")
    + using("billing", "1 1")
    + using("vault", "0.5 0.5")
    + using("wiki", "0.5 0.5")
  current = pins_heading + "archive,r2,small,\nbilling,r1,small,\nvault,r2,small,yes\n"
  with_inputs(Inputs { rows, prices: two_sizes, apart: "billing,vault\n", current }, () => {
    expect short_report(from_today) == """
      Planned on  2026-03-02 00:00 to 2026-03-02 01:00 UTC (2 hours)
      Headroom    20% of each server's processor and memory
      Kept apart  1 rule
      Pinned      1 service
      Today       2 servers, 280.00 a month
      Each alone  4 servers, 560.00 a month
      Shared      2 servers, 280.00 a month
      Saving      0.00 a month
      Moves       0 services

      HOSTING PLAN
      Server  Size    Price  Peak cores  Peak GiB  Services
      r2      small  140.00       1.500     6.000  archive, vault, wiki
      r1      small  140.00       1.000     2.000  billing

      MOVES
      Service  From  To  Why
      wiki     -     r2  new

      SERVER CHANGES
      None.

      TIGHTEST HOURS
      Server  Hour               Full  Demand
      r2      2026-03-02 00:00  37.5%  1.500 of 4 cores
      r1      2026-03-02 00:00  25.0%  1.000 of 4 cores
      """
  })
}

test "there's no plan if a rule parts two services that are pinned together" with scenarios {
  rows = using("payroll", "1 1") + using("portal", "1 1")
  current = pins_heading + "payroll,r1,small,yes\nportal,r1,small,yes\n"
  with_inputs(Inputs { rows, prices: two_sizes, apart: "payroll,portal\n", current }, () => {
    expect run_command(from_today)
      == refusal(1, "portal is pinned to r1 with payroll, but a separation rule keeps them apart")
  })
}

test "there's no plan if the services pinned to a server can't share it" with scenarios {
  limit = each("", "--max-moves 0")
  rows = using("archive", "9") + using("portal", "3") + using("vault", "5")
  today = "vault,rack-1,20-core,yes\nportal,rack-1,20-core,yes\narchive,rack-1,20-core,yes\n"
  with_inputs(pinning(rows, today), () => {
    expect run_command("{from_today} {limit} --save current") == refusal(
      1,
      "vault is pinned to rack-1 with archive, portal, but no server size leaves 20% headroom for them together",
    )

    write_file("apart", "portal,vault\n")
    expect run_command("{from_today} {limit} --save current")
      == refusal(1, "vault is pinned to rack-1 with portal, but a separation rule keeps them apart")
    expect read_file("current") == pins_heading + today
  })
}

test "a pin that's neither yes nor no is refused, with its service" with scenarios {
  today = "batch,rack-1,5-core,\nmail,rack-1,5-core,\npayroll,rack-2,5-core,maybe\n"
  with_inputs(pinning(in_turn(), today), () => {
    expect run_command(from_today)
      == refusal(2, `current: line 4: pinned must be yes, no or empty for payroll, not "maybe"`)
  })
}

test "a heading that's nearly pinned is refused, and named" with scenarios {
  (written, shown) = each(
    ("pinned\u{a0}", "pinned<U+00A0>"),
    ("pin\u{200b}ned", "pin<U+200B>ned"),
    ("pinned?", "pinned?"),
    ("Is_Pinned", "Is_Pinned"),
  )
  today = "service,server,size,{written}\n{two_small}"
  with_inputs(batch_and_payroll(today), () => {
    expect run_command("{from_today} --save current") == refusal(
      2,
      "current: line 1: there's no column named pinned, so any pins under \"{shown}\" would be lost",
    )
    expect read_file("current") == today
  })
}
