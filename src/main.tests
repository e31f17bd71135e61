// Runs the real main on a simulated machine. The tests here are of its output and of damaged input.
// The others are in command/, which has a file for each subject.
import server/scenarios {
  CommandResult, check_all_or_nothing, move_clock, read_file, run_command, start_command,
  write_file,
}
import ./command/records { four_seasons, sample_bearings, sample_runs }

// ## Running the command

// The scene begins at noon on 2020-01-20, in the off-season after the samples' last run.
pub fn with_mill(scene: fn()) {
  scenarios.run(main, autostart: false, files: [("b", sample_bearings), ("r", sample_runs)], () => {
    move_clock(Moment.from_seconds(1_579_521_600) - Clock.now())
    scene()
  })
}

// The scene begins on the simulated clock's own first day, which is 2027-03-01.
pub fn with_records(shop: Str, mill: Str, scene: fn()) {
  scenarios.run(main, autostart: false, files: [("b.csv", shop), ("r.csv", mill)], scene)
}

pub fn refusal(exit_code: u8, message: Str) -> CommandResult {
  CommandResult { exit_code, stderr: "bearing-life: {message}\n" }
}

// ## Its output

test "the plot is saved, and the report is still printed" with scenarios {
  with_mill(() => {
    expect run_command("b r -o p.svg") == run_command("b r")
    expect (read_file("p.svg") else "").count("<circle class='failure") == 4
    expect run_command("b r -o nowhere/p.svg").exit_code == 3
  })
}

test "the plot never replaces the records" with scenarios {
  name = each("b", "./r")
  with_mill(() => {
    expect run_command("b r -o {name}") == refusal(2, "the plot would overwrite {name}")
    expect read_file("b") == sample_bearings and read_file("r") == sample_runs
  })
}

test "the plot doesn't replace the runs under another spelling of their path" with scenarios {
  with_records("position,installed,removed,reason\nFan,2023-03-01,,\n", four_seasons, () => {
    expect run_command("b.csv r.csv --today 2027-01-05 -o ./r.csv")
      == refusal(2, "the plot would overwrite ./r.csv")
    expect read_file("r.csv") == four_seasons
  })
}

test "whatever fails, the plot is the old one or the whole new one" with scenarios {
  with_mill(() => {
    write_file("p.svg", "last year's")
    check_all_or_nothing("b r -o p.svg")
  })
}

test "a reader that goes away ends the command with 141" with scenarios {
  with_mill(() => {
    process = start_command("b r")
    process.close_output()
    expect process.wait_for_exit(1m) == 141
  })
}

// ## Damaged input

test "a damaged file is refused or read, and never crashes" (at: u16, byte: u8?, in_runs: Bool) {
  var records = copy sample_bearings.bytes, days = copy sample_runs.bytes
  edit damaged = if in_runs { days } else { records }
  index = Int(at) % damaged.size
  if byte is some(new) { damaged[index] = new } else { damaged.truncate(index) }
  today = 20_000
  {
    mill = runs.read(days, today)
    goal = Goal { season: usual_season(mill), target: 80 }
    study = Study(bearings.read(records, Reasons([], []), today), mill, goal, today)
    expect not (report.text(study) + plot.draw(study)).contains("NaN")
  } catch Problem(problem) {
    expect 1 <= problem.line <= 11
  }
}
