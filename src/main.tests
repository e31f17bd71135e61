// These tests run the real main on a simulated machine.
import server/scenarios {
  CommandResult, check_all_or_nothing, move_clock, read_file, run_command, start_command,
  write_file,
}
import ./command/records {
  bearings_example, example_runs, four_seasons, mounting_example, sample_bearings, sample_runs,
  ten_positions, three_removals, two_that_seized, worn_and_seized, worn_rolls,
}

// The scene begins at noon on 2020-01-20, in the off-season after the samples' last run.
pub fn with_mill(scene: fn()) {
  scenarios.run(main, autostart: false, files: [("b", sample_bearings), ("r", sample_runs)], () => {
    move_clock(Moment.from_seconds(1_579_521_600) - Clock.now())
    scene()
  })
}

// The scene begins on the simulated clock's own first day, which is 2027-03-01.
pub fn with_records(shop: Str, mill: Str, scene: fn()) {
  scenarios.run(main, autostart: false, files: [("b.csv", shop), ("r.csv", mill)], scene)
}

pub fn refusal(exit_code: u8, message: Str) -> CommandResult {
  CommandResult { exit_code, stderr: "bearing-life: {message}\n" }
}

// The figures were also worked out apart from the program.
test "the report" with scenarios {
  expected = """
    Wear: risk rises with age
    Replace 3 bearings whose chance of lasting the next season is below 80%.
    Caution: The line rests on only 4 failures, so the chances are rough.
    Caution: C stands empty for 129 running days after 2019-07-20. Check for a missing row or a wrong date.
    Caution: E stands empty for 99 running days after 2019-08-19. Check for a missing row or a wrong date.

    Failed                  4
    Removed healthy         1
    Still installed         4
    Last running day        2019-11-26
    Slope (β)               9.24
    95% range of the slope  3.75 to 18.07
    10% fail by (B10)       215 days
    63.2% fail by (η)       274 days
    Next season             200 days
    A new bearing's chance  94%

    Chance of lasting the next season
    Position  Days  Chance
    D          200     <1%  replace
    A          181     <1%  replace
    B          150     <1%  replace
    C            0     94%

    Failures, as plotted
    Position  Days  Adjusted rank  Failed by then
    A          220           1.80           17.9%
    B          251           3.60           39.3%
    C          271           5.40           60.7%
    E          301           7.20           82.1%

    Service lives, in running days
    Position  Installed   Removed     Outcome             Days
    C         2020-01-10              still running          0
    B         2019-06-30              still running        150
    A         2019-05-20              still running        181
    D         2018-03-01  2019-02-01  healthy (overhaul)   200
    D         2019-02-01              still running        200
    A         2018-03-01  2019-05-20  failed (seized)      220
    B         2018-03-01  2019-06-30  failed (spalling)    251
    C         2018-03-01  2019-07-20  failed (spalling)    271
    E         2018-03-01  2019-08-19  failed (wear)        301

    """

  with_mill(() => {
    expect run_command("b r") == CommandResult { stdout: expected }
  })
}

test "eight bearings that outlived two failures have good chances" with scenarios {
  shop = """
    position,installed,removed,reason
    Roll 1,2023-03-01,2025-07-11,wear
    Roll 1,2025-07-11,,
    Roll 2,2023-03-01,2025-10-19,wear
    Roll 2,2025-10-19,,
    Roll 3,2023-03-01,,
    Roll 4,2023-03-01,,
    Roll 5,2023-03-01,,
    Roll 6,2023-03-01,,
    Roll 7,2023-03-01,,
    Roll 8,2023-03-01,,
    Roll 9,2023-03-01,,
    Roll 10,2023-03-01,,

    """

  expected = """
    No clear link between age and risk
    These records give no reason to replace a bearing for its age.
    Caution: The line rests on only 2 failures, so the chances are rough.

    Failed                  2
    Removed healthy         0
    Still installed         10
    Last running day        2026-11-30
    Slope (β)               1.43
    95% range of the slope  0.10 to 5.40
    10% fail by (B10)       529 days
    63.2% fail by (η)       2547 days
    Next season             214 days
    A new bearing's chance  97%

    Chance of lasting the next season
    Position  Days  Chance
    Roll 3     856     92%
    Roll 4     856     92%
    Roll 5     856     92%
    Roll 6     856     92%
    Roll 7     856     92%
    Roll 8     856     92%
    Roll 9     856     92%
    Roll 10    856     92%
    Roll 1     357     94%
    Roll 2     257     94%

    Failures, as plotted
    Position  Days  Adjusted rank  Failed by then
    Roll 1     500           1.18            7.1%
    Roll 2     600           2.36           16.6%

    Service lives, in running days
    Position  Installed   Removed     Outcome        Days
    Roll 2    2025-10-19              still running   257
    Roll 1    2025-07-11              still running   357
    Roll 1    2023-03-01  2025-07-11  failed (wear)   500
    Roll 2    2023-03-01  2025-10-19  failed (wear)   600
    Roll 3    2023-03-01              still running   856
    Roll 4    2023-03-01              still running   856
    Roll 5    2023-03-01              still running   856
    Roll 6    2023-03-01              still running   856
    Roll 7    2023-03-01              still running   856
    Roll 8    2023-03-01              still running   856
    Roll 9    2023-03-01              still running   856
    Roll 10   2023-03-01              still running   856

    """

  with_records(shop, four_seasons, () => {
    expect run_command("b.csv r.csv --today 2027-01-05") == CommandResult { stdout: expected }
  })
}

test "a bad batch gets the likeliest line, and a caution" with scenarios {
  shop = """
    position,installed,removed,reason
    Roll 1,2023-03-01,2023-05-11,seized
    Roll 1,2023-05-11,,
    Roll 2,2023-03-01,2023-05-12,seized
    Roll 2,2023-05-12,,
    Roll 3,2023-03-01,2023-05-14,seized
    Roll 3,2023-05-14,,
    Roll 4,2023-03-01,,
    Roll 5,2023-03-01,,
    Roll 6,2023-03-01,,
    Roll 7,2023-03-01,,
    Roll 8,2023-03-01,,
    Roll 9,2023-03-01,,

    """

  expected = """
    Early failures: risk falls with age
    Don't replace bearings for their age. Look at mounting, alignment and lubrication.
    Caution: The line rests on only 3 failures, so the chances are rough.
    Caution: A line through the points doesn't agree with all the lives. Look for a bad batch, or a second cause.

    Failed                  3
    Removed healthy         0
    Still installed         9
    Last running day        2026-11-30
    Slope (β)               0.18
    95% range of the slope  0.03 to 0.52
    10% fail by (B10)       3.3 days
    63.2% fail by (η)       over 99999 days
    Next season             214 days
    A new bearing's chance  79%

    Chance of lasting the next season
    Position  Days  Chance
    Roll 4     856     98%
    Roll 5     856     98%
    Roll 6     856     98%
    Roll 7     856     98%
    Roll 8     856     98%
    Roll 9     856     98%
    Roll 1     846     98%
    Roll 2     845     98%
    Roll 3     843     98%

    Failures, as plotted
    Position  Days  Adjusted rank  Failed by then
    Roll 1      11           1.00            5.6%
    Roll 2      12           2.00           13.7%
    Roll 3      14           3.00           21.8%

    Service lives, in running days
    Position  Installed   Removed     Outcome          Days
    Roll 1    2023-03-01  2023-05-11  failed (seized)    11
    Roll 2    2023-03-01  2023-05-12  failed (seized)    12
    Roll 3    2023-03-01  2023-05-14  failed (seized)    14
    Roll 3    2023-05-14              still running     843
    Roll 2    2023-05-12              still running     845
    Roll 1    2023-05-11              still running     846
    Roll 4    2023-03-01              still running     856
    Roll 5    2023-03-01              still running     856
    Roll 6    2023-03-01              still running     856
    Roll 7    2023-03-01              still running     856
    Roll 8    2023-03-01              still running     856
    Roll 9    2023-03-01              still running     856

    """

  with_records(shop, four_seasons, () => {
    expect run_command("b.csv r.csv --today 2027-01-05") == CommandResult { stdout: expected }
  })
}

test "the season and the target can be set" with scenarios {
  with_mill(() => {
    expect run_command("b r --season 50").stdout
      .contains("D          200     68%  replace\nA          181     83%\nB          150     95%\n")
    expect run_command("b r --season 50 --target 84").stdout.contains("Replace 2 bearings whose")
    expect run_command("b r --season 50 --target 83").stdout.contains("Replace 1 bearing whose")
    expect run_command("b r --season 50 --target 68").stdout.contains("No installed bearing is due")
    expect run_command("b r --season 0")
      == refusal(2, "--season: has to be from 1 to 366 (see --help)")
    expect run_command("b r --target 100")
      == refusal(2, "--target: has to be from 1 to 99 (see --help)")
  })
}

test "the report and the plot both go by the season and the target that were set" with scenarios {
  with_mill(() => {
    report = run_command("b r --season 250 --target 70 -o p.svg").stdout
    plot = read_file("p.svg") else ""
    for shown in [report, plot] {
      expect shown.contains(
        "Replace 3 bearings whose chance of lasting the next season is below 70%."
      )
      expect shown.contains("Even a new bearing falls short of the 70% target.")
    }

    expect report.contains("Next season             250 days\nA new bearing's chance  65%\n")
    expect plot.contains("another season of 250 running days (the mark is the 70% target)")
  })
}

test "the season comes from the mill's record unless it's set" with scenarios {
  with_mill(() => {
    write_file("r", "{sample_runs}\n2019-12-01,2019-12-10\n")
    expect run_command("b r").stdout.contains("Next season             210 days\n")
  })
}

test "it's noticed when the latest season was never added to the runs" with scenarios {
  with_mill(() => {
    move_clock(24h * 366)
    caution = "Caution: No running days are listed from 2019-11-27 to 2021-01-20."
    expect run_command("b r -o p.svg").stdout.contains(caution)
    expect (read_file("p.svg") else "").contains(caution)
  })
}

const too_long = "the run lasts more than 365 days. Check the years, or split the run if the mill really never stopped"

test "a run that begins in a mistyped year is refused" with scenarios {
  with_records(worn_rolls, four_seasons.replace("2025-05-01", "2015-05-01"), () => {
    expect run_command("b.csv r.csv --today 2027-01-05") == refusal(1, "r.csv:4: {too_long}")
  })
}

test "a mill that ran for all of a leap year has to split the run" with scenarios {
  expected = """
    Too few failures to fit a line
    A line needs failures at two different ages, so no chances are given.

    Failed            0
    Removed healthy   0
    Still installed   1
    Last running day  2024-12-31

    Service lives, in running days
    Position  Installed   Removed  Outcome        Days
    Pump      2024-01-01           still running   366

    """

  pump = "position,installed,removed,reason\nPump,2024-01-01,,\n"
  with_records(pump, "from,to\n2024-01-01,2024-12-31\n", () => {
    expect run_command("b.csv r.csv --today 2025-08-28") == refusal(1, "r.csv:2: {too_long}")

    write_file("r.csv", "from,to\n2024-01-01,2024-12-30\n2024-12-30,2024-12-31\n")
    expect run_command("b.csv r.csv --today 2025-08-28") == CommandResult { stdout: expected }
  })
}

test "a run that's typed into the wrong year is noticed" with scenarios {
  mill = """
    from,to
    2023-05-01,2023-11-30
    2024-05-01,2024-11-30
    2025-05-01,2025-11-30
    2026-05-01,2026-06-30
    2025-07-05,2025-10-15
    2026-10-20,2026-11-30
    2026-11-01,2026-11-02

    """

  expected = """
    Wear: risk rises with age
    Replace 1 bearing whose chance of lasting the next season is below 80%.
    Caution: Two runs overlap from 2025-07-05. Check their dates.
    Caution: The line rests on only 5 failures, so the chances are rough.
    Caution: Failures dated over 7 days after the mill last ran: 2 of 5, first on line 8. Late dates can look like wear, or a run may be missing.

    Failed                  5
    Removed healthy         0
    Still installed         6
    Last running day        2026-11-30
    Slope (β)               5.61
    95% range of the slope  2.15 to 11.58
    10% fail by (B10)       460 days
    63.2% fail by (η)       687 days
    Next season             103 days
    A new bearing's chance  99%

    Chance of lasting the next season
    Position  Days  Chance
    Roll 6     745     18%  replace
    Roll 1     316     95%
    Roll 2     186     99%
    Roll 3      96     99%
    Roll 4      42     99%
    Roll 5      42     99%

    Failures, as plotted
    Position  Days  Adjusted rank  Failed by then
    Roll 1     430           1.71           12.4%
    Roll 2     560           3.43           27.4%
    Roll 3     650           5.14           42.5%
    Roll 4     703           6.86           57.5%
    Roll 5     703           8.57           72.6%

    Service lives, in running days
    Position  Installed   Removed     Outcome        Days
    Roll 4    2026-07-17              still running    42
    Roll 5    2026-10-05              still running    42
    Roll 3    2026-05-08              still running    96
    Roll 2    2025-09-09              still running   186
    Roll 1    2025-05-02              still running   316
    Roll 1    2023-03-01  2025-05-02  failed (wear)   430
    Roll 2    2023-03-01  2025-09-09  failed (wear)   560
    Roll 3    2023-03-01  2026-05-08  failed (wear)   650
    Roll 4    2023-03-01  2026-07-17  failed (wear)   703
    Roll 5    2023-03-01  2026-10-05  failed (wear)   703
    Roll 6    2023-03-01              still running   745

    """

  with_records(worn_rolls, mill, () => {
    expect run_command("b.csv r.csv --today 2027-01-05") == CommandResult { stdout: expected }
  })
}

type DaysAgo = Int where 0 <= it <= 1200
type Length = Int where 0 <= it <= 300
type Runs = List<(DaysAgo, Length)> where 1 <= it.size <= 3
type Stays = List<(DaysAgo, Length?)> where 1 <= it.size <= 3

fn date_of(ago: Int) -> Text { "{time.date(Clock.now() - 24h * ago)}" }

// Each stop that a caution names, from its first day to its last, in days ago.
fn stops_named(report: Str) -> List<(Int, Int)> {
  today = time.date(Clock.now()).day_number()
  report.lines().filter_map(line => {
    dates = try line.strip_prefix("Caution: No running days are listed from ")
    first = try time.Date.parse(dates[..10])
    last = try time.Date.parse(dates[14..24])
    (today - first.day_number(), today - last.day_number())
  })
}

test "no bearing sits through a long stop without a caution" (ran: Runs, stays: Stays)
    with scenarios {
  with_mill(() => {
    var mill = "from,to\n", shop = "position,installed,removed,reason\n"
    for (from, length) in ran {
      mill.add("{date_of(from)},{date_of(max(from - length, 0))}\n")
    }

    for at, (from, length) in stays {
      removal: Text = length.map(days => "{date_of(max(from - days, 0))},wear") else ","
      shop.add("P{at},{date_of(from)},{removal}\n")
    }

    write_file("r", mill)
    write_file("b", shop)
    named = stops_named(run_command("b r").stdout)
    for (first, last) in named {
      expect first - last >= 240 and last >= 0
      expect ran.all(((from, length)) => from < last or from - length > first)
    }

    for (installed, stay) in stays {
      var idle = 0
      for ago in reverse max(installed - (stay else installed), 0)..=installed {
        idle = if ran.any(((from, length)) => from - length <= ago <= from) { 0 } else { idle + 1 }
        if idle > 240 {
          expect named.any(((first, last)) => last <= ago and ago + 240 <= first)
        }
      }
    }
  })
}

// Short runs in one fortnight often share a day or more.
type Start = Int where 10 <= it <= 20
type Extra = Int where 0 <= it <= 4
type CloseRuns = List<(Start, Extra)> where 1 <= it.size <= 5

// The first day that two runs share, if they share at least two, in days ago.
fn earliest_overlap(ran: CloseRuns) -> Int? {
  var starts = List<Int>()
  for at, (from, extra) in ran {
    for (other_from, other_extra) in ran[..at] {
      var common = List<Int>()
      for ago in from - extra..=from {
        if other_from - other_extra <= ago <= other_from { common.push(ago) }
      }

      if common.size >= 2 { starts += common }
    }
  }

  starts.max()
}

// The sample's bearings went in long before these runs, so there's always another caution.
test "just the runs that overlap get a caution, before all the others" (ran: CloseRuns)
    with scenarios {
  with_mill(() => {
    rows = ran.map(((from, extra)) => "{date_of(from)},{date_of(from - extra)}\n")
    write_file("r", "from,to\n{rows.join("")}")
    report = run_command("b r -o p.svg").stdout
    for shown in [report, read_file("p.svg") else ""] {
      expect shown.contains("Caution: No running days are listed")
      if earliest_overlap(ran) is some(ago) {
        expect (shown.cut_text("Caution: ").1 else "").starts_with(
          "Two runs overlap from {date_of(ago)}. Check their dates."
        )
        expect shown.count("overlap") == 1
      } else {
        expect not shown.contains("overlap")
      }
    }
  })
}

test "a row that's typed twice is noticed, even if its bearing lasted one day" with scenarios {
  with_mill(() => {
    row = "A,2019-05-20,2019-05-20,seized"
    write_file("b", "{sample_bearings}\n{row}\n{row}\n")
    expect run_command("b r").stdout
      .contains("Caution: Line 12 repeats an earlier row, and is counted as another bearing.\n")
  })
}

test "one failure gives lives, but no chances" with scenarios {
  with_mill(() => {
    report = run_command("b r --healthy spalling --healthy wear").stdout
    expect report.starts_with("Too few failures to fit a line\n")
    expect report.contains("Service lives") and not report.contains("Chance")
  })
}

test "the shop says what its own reasons mean" with scenarios {
  with_mill(() => {
    write_file("b", "position,installed,removed,reason\nA,2018-03-01,2018-05-09,noise\n")
    expect run_command("b r")
      == refusal(1, `b:2: is "noise" a failure? Name it with --failure or --healthy`)
    expect run_command("b r --failure noise").stdout.contains("failed (noise)")
    expect run_command("b r --healthy noise").stdout.contains("healthy (noise)")
    expect run_command("b r --failure noise --healthy noise")
      == refusal(2, `"noise" is both --failure and --healthy`)
  })
}

test "a file that's missing or wrong is named" with scenarios {
  with_mill(() => {
    expect run_command("b x") == refusal(2, `"x": no such file or folder`)
    write_file("r", "from,to\n2018-05-01,2918-11-16\n")
    expect run_command("b r") == refusal(1, "r:2: 2918-11-16 is in the future")
  })
}

test "the plot is saved, and the report is still printed" with scenarios {
  with_mill(() => {
    expect run_command("b r -o p.svg") == run_command("b r")
    expect (read_file("p.svg") else "").count("<circle class='failure") == 4
    expect run_command("b r -o nowhere/p.svg").exit_code == 3
  })
}

test "the plot never replaces the records" with scenarios {
  name = each("b", "./r")
  with_mill(() => {
    expect run_command("b r -o {name}") == refusal(2, "the plot would overwrite {name}")
    expect read_file("b") == sample_bearings and read_file("r") == sample_runs
  })
}

test "whatever fails, the plot is the old one or the whole new one" with scenarios {
  with_mill(() => {
    write_file("p.svg", "last year's")
    check_all_or_nothing("b r -o p.svg")
  })
}

test "a damaged file is refused or read, and never crashes" (at: u16, byte: u8?, in_runs: Bool) {
  var records = copy sample_bearings.bytes, days = copy sample_runs.bytes
  edit damaged = if in_runs { days } else { records }
  index = Int(at) % damaged.size
  if byte is some(new) { damaged[index] = new } else { damaged.truncate(index) }
  today = 20_000
  {
    mill = runs.read(days, today)
    goal = Goal { season: usual_season(mill), target: 80 }
    study = Study(bearings.read(records, Reasons([], []), today), mill, goal, today)
    expect not (report.text(study) + plot.draw(study)).contains("NaN")
  } catch Problem(problem) {
    expect 1 <= problem.line <= 11
  }
}

test "a reader that goes away ends the command with 141" with scenarios {
  with_mill(() => {
    process = start_command("b r")
    process.close_output()
    expect process.wait_for_exit(1m) == 141
  })
}

test "README.md's example has wear that one line misses" with scenarios {
  with_records("", "", () => {
    write_file("b.csv", mounting_example)
    write_file("r.csv", example_runs)
    expect run_command("b.csv r.csv").stdout.starts_with("No clear link between age and risk\n")

    verdict = "Wear and early failures\nReplace 8 bearings whose"
    apart = run_command("b.csv r.csv --by-cause").stdout
    expect apart.starts_with(verdict) and apart.contains("fadiga rests on only 6 failures")

    pooled = run_command("b.csv r.csv --cause lascamento=desgaste --cause fadiga=desgaste").stdout
    expect pooled.starts_with(verdict) and pooled.contains("""
      desgaste          30       4.72  3.47 to 6.20  535 days         861 days  wear
      travamento        12       0.23  0.12 to 0.39   19 days  over 99999 days  early failures
      """)
  })
}

test "README.md's example of an age limit" with scenarios {
  with_records("", "", () => {
    write_file("b.csv", bearings_example)
    write_file("r.csv", example_runs)
    expect run_command("b.csv r.csv --max-age 600").stdout.lines()[1]
      == "Replace 14 bearings: 10 below the 80% target, and 4 more that would pass 600 days."
  })
}

// A came out just 7 days after a run, and C's first bearing never ran, so neither counts.
test "failures that are dated in the off-season are counted" with scenarios {
  shop = """
    position,installed,removed,reason
    A,2023-03-01,2024-12-07,wear
    A,2024-12-07,,
    B,2023-03-01,2025-02-10,preventive
    B,2025-02-10,,
    C,2023-01-10,2023-03-01,broken
    C,2023-03-01,2026-12-08,wear
    C,2026-12-08,,
    D,2023-03-01,2026-01-20,wear
    D,2026-01-20,,
    E,2023-03-01,2026-07-01,wear
    E,2026-07-01,,
    F,2023-03-01,,

    """

  expected = """
    Wear: risk rises with age
    Replace 3 bearings whose chance of lasting the next season is below 80%.
    Caution: 1 bearing failed with no running days, and can't be plotted.
    Caution: The line rests on only 4 failures, so the chances are rough.
    Caution: Failures dated over 7 days after the mill last ran: 2 of 4, first on line 7. Late dates can look like wear, or a run may be missing.

    Failed                  5
    Removed healthy         1
    Still installed         6
    Last running day        2026-11-30
    Slope (β)               4.14
    95% range of the slope  1.55 to 8.51
    10% fail by (B10)       463 days
    63.2% fail by (η)       797 days
    Next season             214 days
    A new bearing's chance  99%

    Chance of lasting the next season
    Position  Days  Chance
    F          856     12%  replace
    A          428     71%  replace
    B          428     71%  replace
    D          214     93%
    E          153     96%
    C            0     99%

    Failures, as plotted
    Position  Days  Adjusted rank  Failed by then
    A          428           1.22            8.9%
    D          642           3.18           27.7%
    E          704           5.13           46.5%
    C          856           7.09           65.3%

    Service lives, in running days
    Position  Installed   Removed     Outcome               Days
    C         2023-01-10  2023-03-01  failed (broken)          0
    C         2026-12-08              still running            0
    E         2026-07-01              still running          153
    D         2026-01-20              still running          214
    A         2023-03-01  2024-12-07  failed (wear)          428
    A         2024-12-07              still running          428
    B         2023-03-01  2025-02-10  healthy (preventive)   428
    B         2025-02-10              still running          428
    D         2023-03-01  2026-01-20  failed (wear)          642
    E         2023-03-01  2026-07-01  failed (wear)          704
    C         2023-03-01  2026-12-08  failed (wear)          856
    F         2023-03-01              still running          856

    """

  with_records(shop, four_seasons, () => {
    expect run_command("b.csv r.csv --today 2027-01-05") == CommandResult { stdout: expected }
  })
}

test "failures in a run that was left out are counted too" with scenarios {
  mill = four_seasons.replace("2026-05-01,", "2026-05-01,2026-05-20\n2026-10-10,")
  expected = """
    Wear: risk rises with age
    Replace 1 bearing whose chance of lasting the next season is below 80%.
    Caution: The line rests on only 6 failures, so the chances are rough.
    Caution: Failures dated over 7 days after the mill last ran: 2 of 6, first on line 2. Late dates can look like wear, or a run may be missing.

    Failed                  6
    Removed healthy         3
    Still installed         10
    Last running day        2026-11-30
    Slope (β)               11.02
    95% range of the slope  4.99 to 20.35
    10% fail by (B10)       546 days
    63.2% fail by (η)       669 days
    Next season             72 days
    A new bearing's chance  99%

    Chance of lasting the next season
    Position  Days  Chance
    Carrier    714      2%  replace
    Gearbox    484     90%
    Roll 2     278     99%
    Roll 3     228     99%
    Roll 4     196     99%
    Pump       127     99%
    Knife       60     99%
    Shredder    52     99%
    Roll 1      52     99%
    Fan         45     99%

    Failures, as plotted
    Position  Days  Adjusted rank  Failed by then
    Roll 4     519           2.50           11.3%
    Pump       588           5.00           24.2%
    Knife      655           7.50           37.1%
    Shredder   662          10.00           50.0%
    Roll 1     662          12.50           62.9%
    Fan        670          15.00           75.8%

    Service lives, in running days
    Position  Installed   Removed     Outcome               Days
    Fan       2026-10-17              still running           45
    Shredder  2026-08-27              still running           52
    Roll 1    2026-06-30              still running           52
    Knife     2026-05-13              still running           60
    Pump      2025-10-07              still running          127
    Roll 4    2025-07-30              still running          196
    Roll 3    2025-06-28              still running          228
    Gearbox   2023-03-01  2024-05-17  healthy (preventive)   231
    Roll 2    2025-05-09              still running          278
    Roll 2    2023-03-01  2025-05-09  healthy (preventive)   437
    Gearbox   2024-05-17              still running          484
    Roll 3    2023-03-01  2025-06-28  healthy (preventive)   487
    Roll 4    2023-03-01  2025-07-30  failed (wear)          519
    Pump      2023-03-01  2025-10-07  failed (wear)          588
    Knife     2023-03-01  2026-05-13  failed (wear)          655
    Shredder  2023-03-01  2026-08-27  failed (wear)          662
    Roll 1    2023-03-01  2026-06-30  failed (wear)          662
    Fan       2023-03-01  2026-10-17  failed (wear)          670
    Carrier   2023-03-01              still running          714

    """

  with_records(ten_positions, mill, () => {
    expect run_command("b.csv r.csv --today 2027-01-05") == CommandResult { stdout: expected }
  })
}

// Fan and Roll 2 stand empty for just 7 running days.
test "each time that a position stands empty, it gets a caution" with scenarios {
  shop = """
    position,installed,removed,reason
    Fan,2023-03-01,2025-07-01,wear
    Fan,2025-07-09,,
    Pump,2023-03-01,2025-11-26,wear
    PUMP,2026-05-05,,
    Knife,2023-03-01,2024-01-20,preventive
    Knife,2026-01-20,,
    Roll 1,2023-03-01,2026-08-10,wear
    Roll 2,2023-03-01,2026-11-23,wear
    Carrier,2023-03-01,2024-01-20,preventive
    Shredder,2023-03-01,,

    """

  expected = """
    Wear: risk rises with age
    Replace 1 bearing whose chance of lasting the next season is below 80%.
    Caution: The line rests on only 4 failures, so the chances are rough.
    Caution: Knife stands empty for 428 running days after 2024-01-20. Check for a missing row or a wrong date.
    Caution: Carrier stands empty for 642 running days after 2024-01-20. Check for a missing row or a wrong date.
    Caution: Pump stands empty for 8 running days after 2025-11-26. Check for a missing row or a wrong date.
    Caution: Roll 1 stands empty for 112 running days after 2026-08-10. Check for a missing row or a wrong date.

    Failed                  4
    Removed healthy         2
    Still installed         4
    Last running day        2026-11-30
    Slope (β)               4.47
    95% range of the slope  1.64 to 9.72
    10% fail by (B10)       481 days
    63.2% fail by (η)       795 days
    Next season             214 days
    A new bearing's chance  99%

    Chance of lasting the next season
    Position  Days  Chance
    Shredder   856      9%  replace
    Fan        359     81%
    Knife      214     94%
    PUMP       210     94%

    Failures, as plotted
    Position  Days  Adjusted rank  Failed by then
    Fan        490           1.83           14.7%
    Pump       638           3.67           32.4%
    Roll 1     744           5.50           50.0%
    Roll 2     849           7.33           67.6%

    Service lives, in running days
    Position  Installed   Removed     Outcome               Days
    PUMP      2026-05-05              still running          210
    Knife     2023-03-01  2024-01-20  healthy (preventive)   214
    Knife     2026-01-20              still running          214
    Carrier   2023-03-01  2024-01-20  healthy (preventive)   214
    Fan       2025-07-09              still running          359
    Fan       2023-03-01  2025-07-01  failed (wear)          490
    Pump      2023-03-01  2025-11-26  failed (wear)          638
    Roll 1    2023-03-01  2026-08-10  failed (wear)          744
    Roll 2    2023-03-01  2026-11-23  failed (wear)          849
    Shredder  2023-03-01              still running          856

    """

  with_records(shop, four_seasons, () => {
    expect run_command("b.csv r.csv --today 2027-01-05") == CommandResult { stdout: expected }
  })
}

test "a wrong year can't hide the example's worst bearing in silence" with scenarios {
  shop = bearings_example.replace("LA;21/01/2020;;", "LA;21/01/2026;;")
  with_records("", "", () => {
    write_file("b.csv", bearings_example)
    write_file("r.csv", example_runs)
    expect not run_command("b.csv r.csv").stdout.contains("Caution")

    write_file("b.csv", shop)
    caution = "Caution: Redutor terno 4 LA stands empty for 1224 running days after 2020-01-21."
    expect run_command("b.csv r.csv -o p.svg").stdout.contains(caution)
    expect (read_file("p.svg") else "").contains(caution)
  })
}

test "each overrule that no row has gets one caution" with scenarios {
  shop = """
    position,installed,removed,reason
    A,2023-03-01,2025-10-29,desgaste
    A,2025-10-29,,
    B,2023-03-01,2026-06-27,Ruído
    B,2026-06-27,,
    C,2023-03-01,2025-05-22,fadiga
    C,2025-05-22,,
    D,2023-03-01,,

    """

  expected = """
    No clear link between age and risk
    These records give no reason to replace a bearing for its age.
    Caution: The line rests on only 3 failures, so the chances are rough.
    Caution: No row has the reason "trinca".
    Caution: No row has the reason "desgate".

    Failed                  3
    Removed healthy         0
    Still installed         4
    Last running day        2026-11-30
    Slope (β)               3.24
    95% range of the slope  0.88 to 7.44
    10% fail by (B10)       382 days
    63.2% fail by (η)       766 days
    Next season             214 days
    A new bearing's chance  98%

    Chance of lasting the next season
    Position  Days  Chance
    D          856     21%
    C          407     68%
    A          247     84%
    B          157     91%

    Failures, as plotted
    Position  Days  Adjusted rank  Failed by then
    C          450           1.60           17.6%
    A          610           3.20           39.2%
    B          700           4.80           60.8%

    Service lives, in running days
    Position  Installed   Removed     Outcome            Days
    B         2026-06-27              still running       157
    A         2025-10-29              still running       247
    C         2025-05-22              still running       407
    C         2023-03-01  2025-05-22  failed (fadiga)     450
    A         2023-03-01  2025-10-29  failed (desgaste)   610
    B         2023-03-01  2026-06-27  failed (Ruído)      700
    D         2023-03-01              still running       856

    """

  overrules = "--healthy desgate --failure RUIDO --failure trinca --healthy Desgate"
  with_records(shop, four_seasons, () => {
    expect run_command("b.csv r.csv --today 2027-01-05 {overrules}")
      == CommandResult { stdout: expected }
  })
}

test "the cautions for slips come in order, even without a fit" with scenarios {
  shop = """
    position,installed,removed,reason
    Pump,2023-03-01,,
    Knife,2023-03-01,2025-01-15,wear
    Knife,2026-01-15,,
    Fan,2023-03-01,,

    """

  expected = """
    Too few failures to fit a line
    A line needs failures at two different ages, so no chances are given.
    Caution: Failures dated over 7 days after the mill last ran: 1 of 1, first on line 3. Late dates can look like wear, or a run may be missing.
    Caution: Knife stands empty for 214 running days after 2025-01-15. Check for a missing row or a wrong date.
    Caution: Not marked, but would pass 600 days: Pump, Fan. The records don't show that a new bearing is better.
    Caution: No row has the reason "sold".

    Failed            1
    Removed healthy   0
    Still installed   3
    Last running day  2026-11-30
    Age limit         600 days

    Failures, as plotted
    Position  Days  Adjusted rank  Failed by then
    Knife      428           1.25           21.6%

    Service lives, in running days
    Position  Installed   Removed     Outcome        Days
    Knife     2026-01-15              still running   214
    Knife     2023-03-01  2025-01-15  failed (wear)   428
    Pump      2023-03-01              still running   856
    Fan       2023-03-01              still running   856

    """

  with_records(shop, four_seasons, () => {
    expect run_command("b.csv r.csv --today 2027-01-05 --healthy sold --max-age 600")
      == CommandResult { stdout: expected }
  })
}

// The spellings in each pair are the same reason. The first three mean failure.
const spellings: List<List<Text>> = [
  ["wear", "WEAR"],
  ["ruído", "Ruido"],
  ["trinca", "Trinca"],
  ["revisão", "REVISAO"],
  ["sold", "Sold"],
  ["desgate", "Desgate"],
]

type Which = Int where 0 <= it <= 5
type Spelling = Int where 0 <= it <= 1
type Words = List<(Which, Spelling)> where it.size <= 6

test "just the overrules that no row has get a caution, and they change nothing else" (
  in_rows: Words,
  given: Words,
) with scenarios {
  var shop = "position,installed,removed,reason\nPump,2023-03-01,,\n"
  var used = List<Text>(), all = List<Text>(), unused = List<(Which, Text)>()
  for (which, spelling) in given {
    (reason, meaning) = (spellings[which][spelling], if which < 3 { "failure" } else { "healthy" })
    all.push("--{meaning} {reason}")
    if in_rows.any(row => row.0 == which) {
      used.push("--{meaning} {reason}")
    } else if not unused.any(earlier => earlier.0 == which) {
      unused.push((which, "Caution: No row has the reason \"{reason}\".\n"))
    }
  }

  // A row's reason is known or given, or the row would be refused. The first bearing never ran.
  for at, (which, spelling) in in_rows {
    if which is 0 | 3 or given.any(word => word.0 == which) {
      shop.add("P{at},2023-03-01,2023-{(4 + at).zero_pad(2)}-15,{spellings[which][spelling]}\n")
    }
  }

  cautions = unused.sorted_by(each => each.0 >= 3).map(each => each.1).join("")
  with_records(shop, four_seasons, () => {
    plain = run_command("b.csv r.csv {used.join(" ")}").stdout
    (verdict, some(rest)) = plain.cut_text("\n\n") else panic("the figures follow")
    expect not verdict.contains("No row has")
    expect run_command("b.csv r.csv {all.join(" ")}")
      == CommandResult { stdout: "{verdict}\n{cautions}\n{rest}" }
  })
}
