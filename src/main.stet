// The command line and the files. No other module uses a port.
import cli
import io
import system
import time
import ./advice { Goal, MaxAge, SeasonDays, Target }
import ./bearings
import ./calendar { Day }
import ./causes { Names }
import ./plot
import ./reasons { Reasons }
import ./report
import ./runs
import ./sheet { Problem }
import ./study { Study, usual_season }

// Tells early bearing failures from wear, and gives each bearing's chance of lasting a season.
data Options {
  bearings: cli.File,    // a CSV file with the columns position, installed, removed and reason
  runs: cli.File,        // a CSV file with the columns from and to, which says when the mill ran
  out: cli.File?,        // save the plot here, as SVG
  season: SeasonDays?,   // running days in the next season, if it won't be like the last year
  target: Target = 80,   // under wear, replace a bearing whose chance is below this
  max_age: MaxAge?,      // under wear, also replace a bearing that would pass this age next season
  failures: List<Text>,  // a reason for removal that means the bearing had failed
  healthy: List<Text>,   // a reason for removal that means it hadn't
  by_cause: Bool,        // fit a line to each cause of failure apart
  causes: List<Text>,    // put a reason under the cause NAME, which implies --by-cause
  today: Text?,          // make the report as of this date, such as 2026-04-30 or 30/04/2026
}

Options is cli.Cli {
  bearings as "BEARINGS",
  runs as "RUNS",
  out as "-o --out FILE",
  season as "--season DAYS",
  target as "--target PERCENT",
  max_age as "--max-age DAYS",
  failures as "--failure REASON",
  healthy as "--healthy REASON",
  causes as "--cause REASON=NAME",
  today as "--today DATE"
}

// Why the command gave up.
data Stop { exit_code: u8, message: Text }

const bad_record: u8 = 1
const bad_command: u8 = 2
const lost_output: u8 = 3

fn load<T: Owned>(file: cli.File, parse: fn([u8]) -> T fails Problem) -> T {
  bytes = io.read(file.path()) catch e { fail Stop { exit_code: bad_command, message: "{e}" } }
  parse(bytes) catch problem {
    fail Stop { exit_code: bad_record, message: "{file.text()}:{problem.line}: {problem.message}" }
  }
}

fn save_plot(study: Study, out: cli.File, options: Options) {
  {
    if io.is_same_file(out.path(), options.bearings.path())
        or io.is_same_file(out.path(), options.runs.path()) {
      fail Stop { exit_code: bad_command, message: "the plot would overwrite {out.text()}" }
    }

    io.save_or_print(out.path(), add => add(plot.draw(study)))
  } catch io.Error(e) {
    fail Stop { exit_code: lost_output, message: "the plot wasn't saved: {e}" }
  }
}

// The day that every rule takes for today.
fn choose_today(given: Text?, real_today: Day) -> Day {
  claim if given is none { succeeds and result == real_today }

  // A date that's given is accepted on that day and on every later one, and always means the same.
  claim if given is some(typed) {
    if sheet.parse_date(typed) is some(date) and date.day_number() <= real_today {
      succeeds and result == date.day_number()
    } else {
      fails
    }
  }

  typed = given else return real_today
  date = sheet.parse_date(typed) else fail Stop {
    exit_code: bad_command,
    message: "--today: expected a date such as 2026-04-30 or 30/04/2026, but found \"{typed}\"",
  }

  if date.day_number() > real_today {
    fail Stop { exit_code: bad_command, message: "--today: {date} is in the future" }
  }

  date.day_number()
}

// Returns none unless each cause is to be fitted apart.
fn cause_names(options: Options, reasons: Reasons) -> Names? {
  if not options.by_cause and options.causes.is_empty() { return none }
  var names = Names()
  for typed in options.causes {
    names.add(typed, reasons) catch e {
      fail Stop { exit_code: bad_command, message: "--cause: {e.message}" }
    }
  }

  names
}

fn run(options: Options, real_today: Day) {
  // No rule can look at the clock for itself, and so get around --today.
  claim never uses Clock

  reasons = Reasons(options.failures, options.healthy) catch e {
    fail Stop { exit_code: bad_command, message: "\"{e.reason}\" is both --failure and --healthy" }
  }

  names = cause_names(options, reasons)
  today = choose_today(options.today, real_today)
  records = load(options.bearings, bytes => bearings.read(bytes, reasons, today))
  mill = load(options.runs, bytes => runs.read(bytes, today))
  season = options.season else usual_season(mill)
  goal = Goal { season, target: options.target, max_age: options.max_age }
  study = Study(records, mill, goal, today, names, options.failures + options.healthy)
  if options.out is some(out) { save_plot(study, out, options) }
  io.with_stdout(add => add(report.text(study))) catch e {
    fail Stop { exit_code: lost_output, message: "the report is incomplete: {e}" }
  }
}

fn main() -> u8 {
  options = cli.read<Options>("bearing-life") catch e { return cli.report(e) }
  run(options, time.date(Clock.now()).day_number()) catch stop {
    return io.report(stop.exit_code, "bearing-life: {system.unquoted_line(stop.message)}")
  }

  0
}
