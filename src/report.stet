// Writes a plan for people to read.
import unicode
import ./backtest { Outcome }
import ./changes
import ./estates { Estate }
import ./evictions { Eviction }
import ./history { History, hours_per_week }
import ./hosting { Hosting }
import ./ledgers { Demand }
import ./planner { Plan }
import ./prices { Money }
import ./units
import ./usage { Usage }

pub fn write(
  past: History,
  estate: Estate,
  held_back: [Demand],
  plan: Plan,
  planned: Hosting,
  tightest_count: Size,
) -> Text {
  labels = Labels {
    names: planned.servers.map(server => server.name),
    align: if estate.today is none { :right } else { :left },
  }

  var sections: List<Text> = [
    summary(past, estate, plan, planned),
    hosting_plan(past, plan, labels),
  ]
  if estate.today is some(today) {
    sections += [moves(past, plan, today, planned), server_changes(today, planned)]
  }

  sections += [
    tightest_hours(past, plan, labels, tightest_count),
    held_back_weeks(past, estate, held_back, plan, labels),
    missing_readings(past, estate.hours),
  ]
  sections.join("\n")
}

// What the Server columns show. Numbers line up on the right, and names on the left.
data Labels { names: List<Text>, align: unicode.Align }

fn money(amount: Money) -> Text { amount.text().with_commas() }

fn percent(part: Int, whole: Int, rounding: Round) -> Text {
  tenths = part.mul_div(1000, whole, rounding) else panic("no share is that large")
  "{tenths / 10}.{tenths % 10}%"
}

fn span(past: History, from: Int, to: Int) -> Text {
  hours = (to - from).with_noun("hour", "hours")
  "{past.hour_text(from)} to {past.hour_text(to - 1)} UTC ({hours})"
}

fn servers_costing(count: Int, bill: Money) -> Text {
  "{count.with_noun("server", "servers")}, {money(bill)} a month"
}

fn saving_row(before: Money, after: Money) -> List<Text> {
  if after > before { return ["Extra", "{money(after - before)} a month"] }
  saving = before - after
  share = if saving > 0 { " ({percent(saving.units, before.units, :half_even)})" } else { "" }
  ["Saving", "{money(saving)} a month{share}"]
}

fn summary(past: History, estate: Estate, plan: Plan, planned: Hosting) -> Text {
  var rows: List<List<Text>> = [
    ["Planned on", span(past, 0, estate.hours)],
    ["Headroom", "{estate.headroom}% of each server's processor and memory"],
    ["Kept apart", estate.apart.size.with_noun("rule", "rules")],
  ]
  bills: List<List<Text>> = [
    ["Each alone", servers_costing(past.services.size, plan.bill_alone)],
    ["Shared", servers_costing(plan.servers.size, plan.bill())],
  ]
  if estate.today is some(today) {
    if today.pinned is some(pinned) {
      rows.push(["Pinned", pinned.count(is_pinned => is_pinned).with_noun("service", "services")])
    }

    rows.push(["Today", servers_costing(today.servers.size, today.bill())])
    rows += bills + [saving_row(today.bill(), plan.bill())]
    rows.push(["Moves", changes.move_count(today, planned).with_noun("service", "services")])
  } else {
    rows += bills + [saving_row(plan.bill_alone, plan.bill())]
  }

  unicode.format_table(rows, [])
}

// Quotes a name as CSV does, if it could otherwise be misread in a list.
fn listed(name: Str) -> Text {
  if name.has(',') or name.has('"') { "\"{name.replace("\"", "\"\"")}\"" } else { name }
}

fn hosting_plan(past: History, plan: Plan, labels: Labels) -> Text {
  var rows: List<List<Text>> = [["Server", "Size", "Price", "Peak cores", "Peak GiB", "Services"]]
  for at, server in plan.servers {
    rows.push([
      labels.names[at],
      server.size.name,
      money(server.size.price),
      units.amount_text(plan.peaks[at].cpu.amount),
      units.amount_text(plan.peaks[at].memory.amount),
      server.services.map(service => listed(past.services[service].name)).join(", "),
    ])
  }

  "HOSTING PLAN\n" + unicode.format_table(rows, [labels.align, :left, :right, :right, :right])
}

// The first row has the headings.
fn table_or_none(rows: [List<Text>]) -> Text {
  if rows.size > 1 { unicode.format_table(rows, []) } else { "None.\n" }
}

table reason(is_new: Bool, eviction: Eviction?) -> Str {
  true  | _              => "new"
  false | some(:apart)   => "apart"
  false | some(:no_room) => "no room"
  false | none           => "saving"
}

fn moves(past: History, plan: Plan, today: Hosting, planned: Hosting) -> Text {
  var rows: List<List<Text>> = [["Service", "From", "To", "Why"]]
  for service in changes.relocated(today, planned) {
    from = today.server_of(service)
    to = planned.server_of(service) else panic("every service is placed")
    why = reason(from is none, plan.evictions[service])
    rows.push([past.services[service].name, from?.name else "-", to.name, why])
  }

  "MOVES\n" + table_or_none(rows)
}

fn server_changes(today: Hosting, planned: Hosting) -> Text {
  var rows: List<List<Text>> = [["Server", "From", "To"]]
  for change in changes.server_changes(today, planned) {
    rows.push([change.name, change.from else "-", change.to else "-"])
  }

  "SERVER CHANGES\n" + table_or_none(rows)
}

// Rounds up, so that a load that's over a limit never looks within it.
fn fullness(used: Usage) -> Text { percent(used.load, used.capacity, :up) }

fn load_text(used: Usage) -> Text {
  capacity = units.amount_text(used.capacity).without_trailing_zeros()
  "{units.amount_text(used.load)} of {capacity} {used.resource.unit}"
}

fn tightest_hours(past: History, plan: Plan, labels: Labels, count: Size) -> Text {
  var rows: List<List<Text>> = [["Server", "Hour", "Full", "Demand"]]
  for (at, used) in usage.tightest_hours(plan).first_items(count) {
    rows.push([labels.names[at], past.hour_text(used.hour), fullness(used), load_text(used)])
  }

  "TIGHTEST HOURS\n" + unicode.format_table(rows, [labels.align, :left, :right])
}

fn outcome_table(
  past: History,
  heading: Str,
  align: unicode.Align,
  outcomes: [(Text, Outcome)],
) -> Text {
  var rows: List<List<Text>> = [
    [heading, "Short", "Overloaded", "Estimated", "Tightest hour", "Full", "Demand"],
  ]
  for (label, outcome) in outcomes {
    rows.push([
      label,
      outcome.short.with_commas(),
      outcome.overloaded.with_commas(),
      outcome.estimated.with_commas(),
      past.hour_text(outcome.tightest.hour),
      fullness(outcome.tightest),
      load_text(outcome.tightest),
    ])
  }

  unicode.format_table(rows, [align, :right, :right, :right, :left, :right])
}

const outcome_key = """
  Short: server-hours without the headroom. Of those, Overloaded were beyond the
  server's whole capacity, and Estimated had a missing reading.

  """

// Weeks that were hardly measured would otherwise look like a clean result.
fn coverage_warning(past: History, planning_hours: Size) -> Text {
  missing = past.services.sum(service => service.gaps().count_in(planning_hours, past.hours))
  if missing == 0 { return "" }
  share = percent(missing, past.services.size * (past.hours - planning_hours), :up)
  "{share} of those service-hours lacked a reading, and were filled in.\n"
}

fn held_back_weeks(
  past: History,
  estate: Estate,
  held_back: [Demand],
  plan: Plan,
  labels: Labels,
) -> Text {
  var text = "HELD-BACK WEEKS\n"
  checked = backtest.run(past, estate, held_back, plan.servers)
    else return text + "None were held back, so the plan hasn't been tried on other weeks.\n"
  var weeks = List<(Text, Outcome)>(), short_servers = List<(Text, Outcome)>()
  for at, outcome in checked.by_week { weeks.push(("{at + 1}", outcome)) }
  for at, outcome in checked.by_server {
    if outcome.short > 0 { short_servers.push((labels.names[at], outcome)) }
  }

  servers = plan.servers.size.with_noun("server", "servers")
  text.add("Checked on {span(past, estate.hours, past.hours)}.\n")
  text.add(coverage_warning(past, estate.hours))
  text.add("{short_servers.size} of {servers} would have run short of headroom.\n")
  text.add(outcome_table(past, "Week", :right, weeks) + outcome_key)
  if not short_servers.is_empty() {
    text.add(
      "\nSERVERS THAT RAN SHORT\n" + outcome_table(past, "Server", labels.align, short_servers)
    )
  }

  text
}

data GapCount { service: Str, planning: Int, held_back: Int }

fn missing_readings(past: History, planning_hours: Size) -> Text {
  var counts = past.services.map(service => GapCount {
    service: service.name,
    planning: service.gaps().count_in(0, planning_hours),
    held_back: service.gaps().count_in(planning_hours, past.hours),
  })

  counts.retain(count => count.planning + count.held_back > 0)
  if counts.is_empty() { return "MISSING READINGS\nNone.\n" }
  counts.sort_by(count => (-count.planning, -count.held_back))

  var rows: List<List<Text>> = [["Planning hours", "Held-back hours", "Service"]]
  for count in counts {
    rows.push([count.planning.with_commas(), count.held_back.with_commas(), count.service])
  }

  "MISSING READINGS\nEach counts as at least the service's highest reading at that time of day.\n"
    + unicode.format_table(rows, [:right, :right])
}
