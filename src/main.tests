// These tests run the real main on a simulated machine.
import server/scenarios {
  CommandResult, check_all_or_nothing, move_clock, read_file, run_command, start_command,
  write_file,
}
import ./command/records {
  bearings_example, example_runs, four_seasons, mounting_example, sample_bearings, sample_runs,
  ten_positions, three_removals, two_that_seized, worn_and_seized, worn_rolls,
}

// The scene begins at noon on 2020-01-20, in the off-season after the samples' last run.
pub fn with_mill(scene: fn()) {
  scenarios.run(main, autostart: false, files: [("b", sample_bearings), ("r", sample_runs)], () => {
    move_clock(Moment.from_seconds(1_579_521_600) - Clock.now())
    scene()
  })
}

// The scene begins on the simulated clock's own first day, which is 2027-03-01.
pub fn with_records(shop: Str, mill: Str, scene: fn()) {
  scenarios.run(main, autostart: false, files: [("b.csv", shop), ("r.csv", mill)], scene)
}

pub fn refusal(exit_code: u8, message: Str) -> CommandResult {
  CommandResult { exit_code, stderr: "bearing-life: {message}\n" }
}

// The figures were also worked out apart from the program.
test "the report" with scenarios {
  expected = """
    Wear: risk rises with age
    Replace 3 bearings whose chance of lasting the next season is below 80%.
    Caution: The line rests on only 4 failures, so the chances are rough.
    Caution: C stands empty for 129 running days after 2019-07-20. Check for a missing row or a wrong date.
    Caution: E stands empty for 99 running days after 2019-08-19. Check for a missing row or a wrong date.

    Failed                  4
    Removed healthy         1
    Still installed         4
    Last running day        2019-11-26
    Slope (β)               9.24
    95% range of the slope  3.75 to 18.07
    10% fail by (B10)       215 days
    63.2% fail by (η)       274 days
    Next season             200 days
    A new bearing's chance  94%

    Chance of lasting the next season
    Position  Days  Chance
    D          200     <1%  replace
    A          181     <1%  replace
    B          150     <1%  replace
    C            0     94%

    Failures, as plotted
    Position  Days  Adjusted rank  Failed by then
    A          220           1.80           17.9%
    B          251           3.60           39.3%
    C          271           5.40           60.7%
    E          301           7.20           82.1%

    Service lives, in running days
    Position  Installed   Removed     Outcome             Days
    C         2020-01-10              still running          0
    B         2019-06-30              still running        150
    A         2019-05-20              still running        181
    D         2018-03-01  2019-02-01  healthy (overhaul)   200
    D         2019-02-01              still running        200
    A         2018-03-01  2019-05-20  failed (seized)      220
    B         2018-03-01  2019-06-30  failed (spalling)    251
    C         2018-03-01  2019-07-20  failed (spalling)    271
    E         2018-03-01  2019-08-19  failed (wear)        301

    """

  with_mill(() => {
    expect run_command("b r") == CommandResult { stdout: expected }
  })
}

test "eight bearings that outlived two failures have good chances" with scenarios {
  shop = """
    position,installed,removed,reason
    Roll 1,2023-03-01,2025-07-11,wear
    Roll 1,2025-07-11,,
    Roll 2,2023-03-01,2025-10-19,wear
    Roll 2,2025-10-19,,
    Roll 3,2023-03-01,,
    Roll 4,2023-03-01,,
    Roll 5,2023-03-01,,
    Roll 6,2023-03-01,,
    Roll 7,2023-03-01,,
    Roll 8,2023-03-01,,
    Roll 9,2023-03-01,,
    Roll 10,2023-03-01,,

    """

  expected = """
    No clear link between age and risk
    These records give no reason to replace a bearing for its age.
    Caution: The line rests on only 2 failures, so the chances are rough.

    Failed                  2
    Removed healthy         0
    Still installed         10
    Last running day        2026-11-30
    Slope (β)               1.43
    95% range of the slope  0.10 to 5.40
    10% fail by (B10)       529 days
    63.2% fail by (η)       2547 days
    Next season             214 days
    A new bearing's chance  97%

    Chance of lasting the next season
    Position  Days  Chance
    Roll 3     856     92%
    Roll 4     856     92%
    Roll 5     856     92%
    Roll 6     856     92%
    Roll 7     856     92%
    Roll 8     856     92%
    Roll 9     856     92%
    Roll 10    856     92%
    Roll 1     357     94%
    Roll 2     257     94%

    Failures, as plotted
    Position  Days  Adjusted rank  Failed by then
    Roll 1     500           1.18            7.1%
    Roll 2     600           2.36           16.6%

    Service lives, in running days
    Position  Installed   Removed     Outcome        Days
    Roll 2    2025-10-19              still running   257
    Roll 1    2025-07-11              still running   357
    Roll 1    2023-03-01  2025-07-11  failed (wear)   500
    Roll 2    2023-03-01  2025-10-19  failed (wear)   600
    Roll 3    2023-03-01              still running   856
    Roll 4    2023-03-01              still running   856
    Roll 5    2023-03-01              still running   856
    Roll 6    2023-03-01              still running   856
    Roll 7    2023-03-01              still running   856
    Roll 8    2023-03-01              still running   856
    Roll 9    2023-03-01              still running   856
    Roll 10   2023-03-01              still running   856

    """

  with_records(shop, four_seasons, () => {
    expect run_command("b.csv r.csv --today 2027-01-05") == CommandResult { stdout: expected }
  })
}

test "a bad batch gets the likeliest line, and a caution" with scenarios {
  shop = """
    position,installed,removed,reason
    Roll 1,2023-03-01,2023-05-11,seized
    Roll 1,2023-05-11,,
    Roll 2,2023-03-01,2023-05-12,seized
    Roll 2,2023-05-12,,
    Roll 3,2023-03-01,2023-05-14,seized
    Roll 3,2023-05-14,,
    Roll 4,2023-03-01,,
    Roll 5,2023-03-01,,
    Roll 6,2023-03-01,,
    Roll 7,2023-03-01,,
    Roll 8,2023-03-01,,
    Roll 9,2023-03-01,,

    """

  expected = """
    Early failures: risk falls with age
    Don't replace bearings for their age. Look at mounting, alignment and lubrication.
    Caution: The line rests on only 3 failures, so the chances are rough.
    Caution: A line through the points doesn't agree with all the lives. Look for a bad batch, or a second cause.

    Failed                  3
    Removed healthy         0
    Still installed         9
    Last running day        2026-11-30
    Slope (β)               0.18
    95% range of the slope  0.03 to 0.52
    10% fail by (B10)       3.3 days
    63.2% fail by (η)       over 99999 days
    Next season             214 days
    A new bearing's chance  79%

    Chance of lasting the next season
    Position  Days  Chance
    Roll 4     856     98%
    Roll 5     856     98%
    Roll 6     856     98%
    Roll 7     856     98%
    Roll 8     856     98%
    Roll 9     856     98%
    Roll 1     846     98%
    Roll 2     845     98%
    Roll 3     843     98%

    Failures, as plotted
    Position  Days  Adjusted rank  Failed by then
    Roll 1      11           1.00            5.6%
    Roll 2      12           2.00           13.7%
    Roll 3      14           3.00           21.8%

    Service lives, in running days
    Position  Installed   Removed     Outcome          Days
    Roll 1    2023-03-01  2023-05-11  failed (seized)    11
    Roll 2    2023-03-01  2023-05-12  failed (seized)    12
    Roll 3    2023-03-01  2023-05-14  failed (seized)    14
    Roll 3    2023-05-14              still running     843
    Roll 2    2023-05-12              still running     845
    Roll 1    2023-05-11              still running     846
    Roll 4    2023-03-01              still running     856
    Roll 5    2023-03-01              still running     856
    Roll 6    2023-03-01              still running     856
    Roll 7    2023-03-01              still running     856
    Roll 8    2023-03-01              still running     856
    Roll 9    2023-03-01              still running     856

    """

  with_records(shop, four_seasons, () => {
    expect run_command("b.csv r.csv --today 2027-01-05") == CommandResult { stdout: expected }
  })
}

test "the season and the target can be set" with scenarios {
  with_mill(() => {
    expect run_command("b r --season 50").stdout
      .contains("D          200     68%  replace\nA          181     83%\nB          150     95%\n")
    expect run_command("b r --season 50 --target 84").stdout.contains("Replace 2 bearings whose")
    expect run_command("b r --season 50 --target 83").stdout.contains("Replace 1 bearing whose")
    expect run_command("b r --season 50 --target 68").stdout.contains("No installed bearing is due")
    expect run_command("b r --season 0")
      == refusal(2, "--season: has to be from 1 to 366 (see --help)")
    expect run_command("b r --target 100")
      == refusal(2, "--target: has to be from 1 to 99 (see --help)")
  })
}

test "the report and the plot both go by the season and the target that were set" with scenarios {
  with_mill(() => {
    report = run_command("b r --season 250 --target 70 -o p.svg").stdout
    plot = read_file("p.svg") else ""
    for shown in [report, plot] {
      expect shown.contains(
        "Replace 3 bearings whose chance of lasting the next season is below 70%."
      )
      expect shown.contains("Even a new bearing falls short of the 70% target.")
    }

    expect report.contains("Next season             250 days\nA new bearing's chance  65%\n")
    expect plot.contains("another season of 250 running days (the mark is the 70% target)")
  })
}

test "the season comes from the mill's record unless it's set" with scenarios {
  with_mill(() => {
    write_file("r", "{sample_runs}\n2019-12-01,2019-12-10\n")
    expect run_command("b r").stdout.contains("Next season             210 days\n")
  })
}

const too_long = "the run lasts more than 365 days. Check the years, or split the run if the mill really never stopped"

test "a run that begins in a mistyped year is refused" with scenarios {
  with_records(worn_rolls, four_seasons.replace("2025-05-01", "2015-05-01"), () => {
    expect run_command("b.csv r.csv --today 2027-01-05") == refusal(1, "r.csv:4: {too_long}")
  })
}

test "a mill that ran for all of a leap year has to split the run" with scenarios {
  expected = """
    Too few failures to fit a line
    A line needs failures at two different ages, so no chances are given.

    Failed            0
    Removed healthy   0
    Still installed   1
    Last running day  2024-12-31

    Service lives, in running days
    Position  Installed   Removed  Outcome        Days
    Pump      2024-01-01           still running   366

    """

  pump = "position,installed,removed,reason\nPump,2024-01-01,,\n"
  with_records(pump, "from,to\n2024-01-01,2024-12-31\n", () => {
    expect run_command("b.csv r.csv --today 2025-08-28") == refusal(1, "r.csv:2: {too_long}")

    write_file("r.csv", "from,to\n2024-01-01,2024-12-30\n2024-12-30,2024-12-31\n")
    expect run_command("b.csv r.csv --today 2025-08-28") == CommandResult { stdout: expected }
  })
}

test "one failure gives lives, but no chances" with scenarios {
  with_mill(() => {
    report = run_command("b r --healthy spalling --healthy wear").stdout
    expect report.starts_with("Too few failures to fit a line\n")
    expect report.contains("Service lives") and not report.contains("Chance")
  })
}

test "the shop says what its own reasons mean" with scenarios {
  with_mill(() => {
    write_file("b", "position,installed,removed,reason\nA,2018-03-01,2018-05-09,noise\n")
    expect run_command("b r")
      == refusal(1, `b:2: is "noise" a failure? Name it with --failure or --healthy`)
    expect run_command("b r --failure noise").stdout.contains("failed (noise)")
    expect run_command("b r --healthy noise").stdout.contains("healthy (noise)")
    expect run_command("b r --failure noise --healthy noise")
      == refusal(2, `"noise" is both --failure and --healthy`)
  })
}

test "a file that's missing or wrong is named" with scenarios {
  with_mill(() => {
    expect run_command("b x") == refusal(2, `"x": no such file or folder`)
    write_file("r", "from,to\n2018-05-01,2918-11-16\n")
    expect run_command("b r") == refusal(1, "r:2: 2918-11-16 is in the future")
  })
}

test "the plot is saved, and the report is still printed" with scenarios {
  with_mill(() => {
    expect run_command("b r -o p.svg") == run_command("b r")
    expect (read_file("p.svg") else "").count("<circle class='failure") == 4
    expect run_command("b r -o nowhere/p.svg").exit_code == 3
  })
}

test "the plot never replaces the records" with scenarios {
  name = each("b", "./r")
  with_mill(() => {
    expect run_command("b r -o {name}") == refusal(2, "the plot would overwrite {name}")
    expect read_file("b") == sample_bearings and read_file("r") == sample_runs
  })
}

test "whatever fails, the plot is the old one or the whole new one" with scenarios {
  with_mill(() => {
    write_file("p.svg", "last year's")
    check_all_or_nothing("b r -o p.svg")
  })
}

test "a damaged file is refused or read, and never crashes" (at: u16, byte: u8?, in_runs: Bool) {
  var records = copy sample_bearings.bytes, days = copy sample_runs.bytes
  edit damaged = if in_runs { days } else { records }
  index = Int(at) % damaged.size
  if byte is some(new) { damaged[index] = new } else { damaged.truncate(index) }
  today = 20_000
  {
    mill = runs.read(days, today)
    goal = Goal { season: usual_season(mill), target: 80 }
    study = Study(bearings.read(records, Reasons([], []), today), mill, goal, today)
    expect not (report.text(study) + plot.draw(study)).contains("NaN")
  } catch Problem(problem) {
    expect 1 <= problem.line <= 11
  }
}

test "a reader that goes away ends the command with 141" with scenarios {
  with_mill(() => {
    process = start_command("b r")
    process.close_output()
    expect process.wait_for_exit(1m) == 141
  })
}

test "README.md's example has wear that one line misses" with scenarios {
  with_records("", "", () => {
    write_file("b.csv", mounting_example)
    write_file("r.csv", example_runs)
    expect run_command("b.csv r.csv").stdout.starts_with("No clear link between age and risk\n")

    verdict = "Wear and early failures\nReplace 8 bearings whose"
    apart = run_command("b.csv r.csv --by-cause").stdout
    expect apart.starts_with(verdict) and apart.contains("fadiga rests on only 6 failures")

    pooled = run_command("b.csv r.csv --cause lascamento=desgaste --cause fadiga=desgaste").stdout
    expect pooled.starts_with(verdict) and pooled.contains("""
      desgaste          30       4.72  3.47 to 6.20  535 days         861 days  wear
      travamento        12       0.23  0.12 to 0.39   19 days  over 99999 days  early failures
      """)
  })
}

test "README.md's example of an age limit" with scenarios {
  with_records("", "", () => {
    write_file("b.csv", bearings_example)
    write_file("r.csv", example_runs)
    expect run_command("b.csv r.csv --max-age 600").stdout.lines()[1]
      == "Replace 14 bearings: 10 below the 80% target, and 4 more that would pass 600 days."
  })
}
