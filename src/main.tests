// Runs the real main on a simulated machine, for the tests in command/, which has a file for each
// subject. What several of those files use is here.
import time
import server/scenarios { CommandResult, run_command, write_file }

pub const files = "history --prices prices --apart apart"

pub const from_today = "{files} --check-weeks 0 --current current"

pub const hosting_heading: Text = "service,server,size\n"

pub const pins_heading: Text = "service,server,size,pinned\n"

// The usual price lists. Any other size is named for its cores, so that a name has one meaning.
pub const two_sizes: Text = "size,cpu,memory,price\nsmall,4,16,140.00\nlarge,16,64,530.00\n"

pub const three_sizes: Text =
  "size,cpu,memory,price\nsmall,4,16,140\nmedium,8,32,270\nlarge,16,64,530\n"

pub const tied_sizes = three_sizes + "medium-b,8,32,270\n"

pub const roomy_sizes: Text = "size,cpu,memory,price\n10-core,10,32,100.00\n20-core,20,64,190.00\n"

pub const round_sizes: Text =
  "size,cpu,memory,price\n5-core,5,20,100\n10-core,10,40,180\n20-core,20,80,380\n"

const history_heading: Text = "service,hour,cpu,memory\n"

// The files that a test begins with. The history is `heading` and then `rows`.
pub data Inputs {
  heading: Text = history_heading,
  rows: Text,
  prices: Text = three_sizes,
  apart: Text = "",
  current: Text? = none,
}

pub fn write_history(rows: Str) { write_file("history", history_heading + rows) }

pub fn with_inputs(inputs: Inputs, scene: fn()) {
  scenarios.run(main, autostart: false, () => {
    write_file("history", inputs.heading + inputs.rows)
    write_file("prices", inputs.prices)
    write_file("apart", inputs.apart)
    if inputs.current is some(current) { write_file("current", current) }
    scene()
  })
}

pub fn refusal(exit_code: u8, message: Str) -> CommandResult {
  CommandResult { exit_code, stderr: "canshare: {message}\n" }
}

// Runs the command, and returns the part of its report that begins with `title`.
pub fn section(title: Str, options: Str = "") -> Text {
  outcome = run_command("{files} {options}")
  expect outcome.exit_code == 0 and outcome.stderr == ""
  (outcome.stdout.split_text("\n\n").first_where(part => part.starts_with(title))
    else "").trim_end()
}

// How a report ends if no weeks were held back, and no readings are missing.
const usual_ending = """


  HELD-BACK WEEKS
  None were held back, so the plan hasn't been tried on other weeks.

  MISSING READINGS
  None.

  """

// Runs the command, expects the usual ending, and returns all of the report before that.
pub fn short_report(arguments: Str) -> Text {
  outcome = run_command(arguments)
  expect outcome.exit_code == 0 and outcome.stderr == "" and outcome.stdout.ends_with(usual_ending)
  outcome.stdout.trim_suffix(usual_ending)
}

// `hour` counts from the start of Monday 2026-03-02.
pub fn row(name: Str, hour: Int, cells: Str) -> Text {
  "{name},{time.format(Moment.from_seconds(1_772_409_600 + hour * 3600))},{cells}\n"
}

// A service's rows, from the cores that it uses in each hour.
pub fn using(name: Str, cores: Str) -> Text {
  var rows = ""
  for hour, cpu in cores.words().list() { rows.add(row(name, hour, "{cpu},2")) }
  rows
}

// Each service has two hours, at one core and then at two.
pub fn two_hours(names: [Str]) -> Text {
  names.map(name => row(name, 0, "1,4") + row(name, 1, "2,4")).join("")
}

// Three weeks from Monday 2026-03-02. `web` and `mirror` are busy by day, and `batch` by night.
// `changes` replaces the cpu and memory cells of a service, at an hour counted from the start.
pub fn three_weeks(changes: [(Str, Int, Str)] = []) -> Text {
  var text = ""
  for hour in 0..3 * 168 {
    for name in ["web", "batch", "mirror"] {
      is_busy = if name == "batch" { hour % 24 < 4 } else { 9 <= hour % 24 < 17 }
      usual = if is_busy { "3,2" } else { "0.5,1" }
      cells = changes
          .first_where(change => change.0 == name and change.1 == hour)
          .map(change => change.2)
        else usual
      text.add(row(name, hour, cells))
    }
  }

  text
}

pub fn day_and_night(changes: [(Str, Int, Str)] = []) -> Inputs {
  Inputs {
    rows: three_weeks(changes),
    prices: "size,cpu,memory,price\n5-core,5,10,100\n10-core,10,20,1200.50\n",
    apart: "batch,mirror\n",
  }
}

pub const two_small = "batch,r1,small,no\npayroll,r2,small,yes\n"

// `batch` and `payroll` fit one small server, and would take r1 but for a pin.
pub fn batch_and_payroll(current: Text? = none) -> Inputs {
  Inputs { rows: using("batch", "1 2") + using("payroll", "2 1"), current }
}
