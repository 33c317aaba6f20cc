// The command. It reads the files, and prints the plan or the reason that there's none.
import cli
import io
import system
import ./changes
import ./estates { Estate }
import ./evictions { PinsClash }
import ./groups { TooLarge }
import ./history { History, Readings }
import ./hosting { Hosting }
import ./input { BadInput }
import ./periods { Periods }
import ./planner { TooManyEvictions }
import ./prices
import ./refusals
import ./report
import ./separation
import ./sizing
import ./streaming

type RowCount = u32 where it >= 1
type MoveCount = Int where it >= 0

// Finds hosted services whose peaks fall at different hours, and plans shared servers for them.
data Options {
  history: cli.File,               // CSV of hourly readings: service,hour,cpu,memory
  prices: cli.File,                // CSV of server sizes: size,cpu,memory,price
  apart: cli.File,                 // CSV whose rows each list services that must stay apart
  headroom: prices.Headroom = 20,  // how much of each server has to stay free
  check_weeks: u32 = 2,            // how many of the last weeks to hold back for checking
  tightest: RowCount = 10,         // how many servers to list the tightest hour of
  current: cli.File?,              // CSV of today's hosting: service,server,size, and maybe pinned
  max_moves: MoveCount?,           // how many services may leave today's server
  save: cli.File?,                 // where to write the plan, in the form that --current reads
} where max_moves is none or current is not none, "--max-moves needs --current"

Options is cli.Cli { history as "HISTORY", headroom as "--headroom PERCENT" }

data Failure { exit_code: u8, message: Text }

// Blames a file for any bad input that `work` finds.
fn blaming<T>(file: cli.File, work: fn() -> T fails BadInput) -> T {
  work() catch e { fail Failure { exit_code: 2, message: "{file.path()}: {e}" } }
}

fn reading<T>(work: fn() -> T fails io.Error) -> T {
  work() catch e { fail Failure { exit_code: 2, message: "{e.unquoted()}" } }
}

fn parsing<T: Owned>(file: cli.File, bytes: [u8], parse: fn(Str) -> T fails BadInput) -> T {
  blaming(file, () => parse(bytes.utf8() else fail BadInput { message: "it isn't UTF-8 text" }))
}

fn load<T: Owned>(file: cli.File, parse: fn(Str) -> T fails BadInput) -> T {
  parsing(file, reading(() => io.reader(file.path()).read_all()), parse)
}

// A smaller history is read sooner without starting the cores.
const large_history_bytes = 1 << 20

// A pipe can only be read once, so it's kept whole in case the plain reader needs it.
fn load_history(file: cli.File) -> Readings {
  opened = reading(() => io.open(file.path()))
  stat = reading(() => opened.stat())
  is_large_file = stat.kind is :file and stat.size >= large_history_bytes
  if is_large_file and streaming.read(:file(opened), stat.size) is some(readings) {
    return readings
  }

  bytes = reading(() => opened.reader().read_all())
  if not is_large_file and bytes.size >= large_history_bytes {
    if streaming.read(:bytes(bytes), bytes.size) is some(readings) { return readings }
  }

  parsing(file, bytes, text => history.parse(text))
}

fn print(text: Str) {
  io.write_stdout(text) catch e {
    fail Failure { exit_code: 3, message: "the output is incomplete: {e}" }
  }
}

// Refuses to replace a file that the plan is made from, or hosting that has more than the plan
// does.
fn check_replaceable(options: Options, file: cli.File, planned: Hosting) {
  for needed in [options.history, options.prices, options.apart] {
    if io.is_same_file(file.path(), needed.path()) {
      fail Failure { exit_code: 2, message: "--save would overwrite {needed.path()}" }
    }
  }

  if io.stat(file.path())?.kind != :file { return }
  var reader = io.reader(file.path())
  lost = planned.lost_columns(input.read_headings(edit reader))
  if not lost.is_empty() {
    message = "--save would remove columns from {file.path()}: {input.quoted(lost)}"
    fail Failure { exit_code: 2, message }
  }
}

// The report is printed once the save has begun, but before the file is replaced. The file may be
// today's hosting, and without it a lost report's moves couldn't be worked out again.
fn save_and_print(options: Options, file: cli.File, planned: Hosting, past: History, text: Str) {
  check_replaceable(options, file, planned)
  io.save_with(file.path(), add => {
    add(planned.csv_text(past))
    print(text)
  })
}

fn run(options: Options) {
  sizes = load(options.prices, text => prices.parse(text))
  Readings { past, amounts } = load_history(options.history)
  blaming(options.history, () => past.check_names())
  apart = load(options.apart, text => separation.parse(text, past.positions()))
  today =
    options.current.map(file => load(file, text => hosting.parse(text, past.positions(), sizes)))
  hours = blaming(options.history, () => periods.planning_hours(past, options.check_weeks))
  Periods { planning, held_back } = periods.divide(past, amounts, hours)
  estate = Estate {
    hours,
    apart,
    sizes,
    headroom: options.headroom,
    today,
    max_moves: options.max_moves,
  }

  blaming(options.history, () => sizing.check_measured(past, estate, planning))
  plan = planner.plan(estate, planning) catch e {
    message = match e {
      TooLarge(too_large) => refusals.too_large(past, estate, too_large.services)
      PinsClash(clash) => refusals.pins_clash(past, estate, clash)
      TooManyEvictions(evicted) => refusals.too_many_evictions(evicted.count)
    }

    fail Failure { exit_code: 1, message }
  }

  planned = changes.hosting_of(estate, plan, past.services.size)
  text = report.write(past, estate, held_back, plan, planned, options.tightest)
  file = options.save else return print(text)
  save_and_print(options, file, planned, past, text) catch io.Error(e) {
    fail Failure { exit_code: 3, message: "the plan couldn't be saved: {e.unquoted()}" }
  }
}

fn main() -> u8 {
  // No file is changed unless there's a plan, and then only by replacing it whole.
  claim before io.save_with(_, _, _) { planner.plan returned _ }
  claim before io.save_with(_, _, _) { check_replaceable returned _ }
  claim never uses files except [files.read, io.save_with]

  options = cli.read<Options>("canshare", reject_repeats: true) catch e { return cli.report(e) }
  run(options) catch failure {
    return io.report(failure.exit_code, "canshare: {system.unquoted_line(failure.message)}")
  }

  0
}
