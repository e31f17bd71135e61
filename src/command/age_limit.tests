// The marks that --max-age adds. The caution for those that it leaves unmarked is in
// unmarked.tests.
import server/scenarios { CommandResult, read_file, run_command }
import ../advice { SeasonDays, Target }
import ../main { refusal, with_records }
import ../samples { Limit }
import ./records { four_seasons, ten_positions, three_removals, two_that_seized, worn_and_seized }

// ## The option

test "--max-age has to be from 1 to 99999" with scenarios {
  typed = each("0", "100000", "-5")
  with_records(ten_positions, four_seasons, () => {
    expect run_command("b.csv r.csv --today 2027-01-05 --max-age {typed}")
      == refusal(2, "--max-age: has to be from 1 to 99999 (see --help)")
  })
}

test "--max-age has to be a whole number" with scenarios {
  typed = each("", "=", "=old", "=551.5", "=1,000", "=1e3", "=99999999999999999999")
  with_records(ten_positions, four_seasons, () => {
    refused = run_command("b.csv r.csv --max-age{typed}")
    expect refused.exit_code == 2 and refused.stdout == "" and refused.stderr.contains("--max-age")
  })
}

// ## What it marks

test "without wear or without a fit, --max-age only adds its figure and its caution"
    with scenarios {
  (shop, last_figure) = each(
    (worn_and_seized, "A new bearing's chance"),
    (three_removals, "A new bearing's chance"),
    ("position,installed,removed,reason\nPump,2023-03-01,,\n", "Last running day"),
  )

  with_records(shop, four_seasons, () => {
    plain = run_command("b.csv r.csv").stdout
    expect not plain.starts_with("Wear")

    var lines = run_command("b.csv r.csv --max-age 1").stdout.lines().map(line => copy line)
    at = lines.find_where(line => line.starts_with(last_figure)) else panic("it's shown")
    expect lines.remove(at + 1).words().list() == ["Age", "limit", "1", "day"]
    last_caution = (lines.find_where(line => line.is_empty()) else panic("the figures follow")) - 1
    expect lines.remove(last_caution).starts_with("Caution: Not marked, but would pass 1 day: ")
    expect lines.join("\n") + "\n" == plain
  })
}

test "the report and the plot mark just as many bearings as we're told to replace" (
  limit: Limit,
  season: SeasonDays,
  target: Target,
) with scenarios {
  (shop, more) = each((ten_positions, ""), (worn_and_seized, " --by-cause"))
  with_records(shop, four_seasons, () => {
    options = "--max-age {limit} --season {season} --target {target}{more}"
    report = run_command("b.csv r.csv -o p.svg {options}").stdout
    plot = read_file("p.svg") else ""
    advice = report.lines()[1]
    told = advice.strip_prefix("Replace ").map(rest => rest.cut(' ').0) else "0"
    expect told == "{report.count("  replace\n")}" and told == "{plot.count(">replace<")}"
    expect plot.contains(">{advice}<".replace("'", "&#39;")) and plot.contains(">Age limit<")
  })
}

// ## Whole reports

const limited_to_552 = """
  Wear: risk rises with age
  Replace 4 bearings: 3 below the 80% target, and 1 more that would pass 552 days.
  Caution: The line rests on only 6 failures, so the chances are rough.

  Failed                  6
  Removed healthy         3
  Still installed         10
  Last running day        2026-11-30
  Slope (β)               6.17
  95% range of the slope  3.02 to 10.84
  10% fail by (B10)       533 days
  63.2% fail by (η)       767 days
  Next season             214 days
  A new bearing's chance  99%
  Age limit               552 days

  Chance of lasting the next season
  Position  Days  Chance
  Carrier    856     <1%  replace
  Gearbox    626     23%  replace
  Roll 2     420     75%  replace
  Roll 3     370     83%  replace
  Roll 4     338     88%
  Pump       269     94%
  Knife      202     97%
  Roll 1     154     98%
  Shredder    96     99%
  Fan         45     99%

  Failures, as plotted
  Position  Days  Adjusted rank  Failed by then
  Roll 4     519           2.22            9.9%
  Pump       588           4.44           21.4%
  Knife      655           7.04           34.7%
  Roll 1     703           9.63           48.1%
  Shredder   761          12.22           61.5%
  Fan        812          14.81           74.8%

  Service lives, in running days
  Position  Installed   Removed     Outcome               Days
  Fan       2026-10-17              still running           45
  Shredder  2026-08-27              still running           96
  Roll 1    2026-06-30              still running          154
  Knife     2026-05-13              still running          202
  Gearbox   2023-03-01  2024-05-17  healthy (preventive)   231
  Pump      2025-10-07              still running          269
  Roll 4    2025-07-30              still running          338
  Roll 3    2025-06-28              still running          370
  Roll 2    2025-05-09              still running          420
  Roll 2    2023-03-01  2025-05-09  healthy (preventive)   437
  Roll 3    2023-03-01  2025-06-28  healthy (preventive)   487
  Roll 4    2023-03-01  2025-07-30  failed (wear)          519
  Pump      2023-03-01  2025-10-07  failed (wear)          588
  Gearbox   2024-05-17              still running          626
  Knife     2023-03-01  2026-05-13  failed (wear)          655
  Roll 1    2023-03-01  2026-06-30  failed (wear)          703
  Shredder  2023-03-01  2026-08-27  failed (wear)          761
  Fan       2023-03-01  2026-10-17  failed (wear)          812
  Carrier   2023-03-01              still running          856

  """

const advice_at_552 =
  "Replace 4 bearings: 3 below the 80% target, and 1 more that would pass 552 days."

// Roll 4 would reach 552 days exactly.
test "--max-age also marks the bearings that would pass it" with scenarios {
  limited_to_551 = limited_to_552
    .replace(
      advice_at_552,
      "Replace 5 bearings: 3 below the 80% target, and 2 more that would pass 551 days.",
    )
    .replace("552 days", "551 days")
    .replace("338     88%", "338     88%  replace")
  with_records(ten_positions, four_seasons, () => {
    expect run_command("b.csv r.csv --today 2027-01-05 --max-age 552")
      == CommandResult { stdout: limited_to_552 }
    expect run_command("b.csv r.csv --today 2027-01-05 --max-age 551")
      == CommandResult { stdout: limited_to_551 }
  })
}

test "an age limit that adds no mark is only in the figures" with scenarios {
  limit = each(800, 99_999)
  expected = limited_to_552
    .replace(
      advice_at_552,
      "Replace 3 bearings whose chance of lasting the next season is below 80%.",
    )
    .replace("552 days", "{limit} days")
    .replace("83%  replace", "83%")
  with_records(ten_positions, four_seasons, () => {
    expect run_command("b.csv r.csv --today 2027-01-05 --max-age {limit}")
      == CommandResult { stdout: expected }
  })
}

test "--max-age goes by the season and the target that were set" with scenarios {
  expected = """
    Wear: risk rises with age
    Replace 1 bearing that would pass 800 days.
    Caution: The line rests on only 6 failures, so the chances are rough.

    Failed                  6
    Removed healthy         3
    Still installed         10
    Last running day        2026-11-30
    Slope (β)               6.17
    95% range of the slope  3.02 to 10.84
    10% fail by (B10)       533 days
    63.2% fail by (η)       767 days
    Next season             60 days
    A new bearing's chance  99%
    Age limit               800 days

    Chance of lasting the next season
    Position  Days  Chance
    Carrier    856     36%  replace
    Gearbox    626     80%
    Roll 2     420     96%
    Roll 3     370     98%
    Roll 4     338     98%
    Pump       269     99%
    Knife      202     99%
    Roll 1     154     99%
    Shredder    96     99%
    Fan         45     99%


    """

  unchanged = limited_to_552.cut_text("Failures, as plotted").1 else panic("the ranks are shown")
  with_records(ten_positions, four_seasons, () => {
    expect run_command("b.csv r.csv --today 2027-01-05 --max-age 800 --season 60 --target 20")
      == CommandResult { stdout: "{expected}Failures, as plotted{unchanged}" }
  })
}

test "--max-age works by cause, and mounting is still mentioned" with scenarios {
  expected = """
    Wear and early failures
    Replace 4 bearings: 2 below the 40% target, and 2 more that would pass 560 days. Also look at mounting, alignment and lubrication.
    Caution: The line for wear rests on only 7 failures, so the chances are rough.
    Caution: The line for seized rests on only 3 failures, so the chances are rough.
    Caution: A line through the points for seized doesn't agree with all the lives. Look for a bad batch, or a second cause.

    Failed                  10
    Removed healthy         4
    Still installed         12
    Last running day        2026-11-30
    Next season             214 days
    A new bearing's chance  89%
    Age limit               560 days

    Causes of failure
    Cause   Failures  Slope (β)      95% range       B10                η  Shows
    wear           7       6.70  3.53 to 11.12  543 days         760 days  wear
    seized         3       0.19   0.03 to 0.55  169 days  over 99999 days  early failures

    Chance of lasting the next season
    Position  Days  Chance
    Carrier    856     <1%  replace
    Gearbox    626     18%  replace
    Roll 2     420     74%  replace
    Roll 3     370     84%  replace
    Roll 4     338     88%
    Crane      289     92%
    Pump       269     94%
    Knife      202     96%
    Fan         45     96%
    Roll 1     154     97%
    Sieve      153     97%
    Shredder    96     97%

    Failures, as plotted: wear
    Position  Days  Adjusted rank  Failed by then
    Roll 4     519           2.45            8.2%
    Pump       588           5.18           18.5%
    Knife      655           8.30           30.3%
    Sieve      679          11.42           42.1%
    Roll 1     703          14.53           53.9%
    Shredder   761          17.65           65.7%
    Fan        812          20.77           77.5%

    Failures, as plotted: seized
    Position  Days  Adjusted rank  Failed by then
    Sieve        3           1.00            2.7%
    Crane        9           2.00            6.4%
    Sieve       24           3.00           10.2%

    Service lives, in running days
    Position  Installed   Removed     Outcome               Days
    Sieve     2023-03-01  2023-05-03  failed (seized)          3
    Crane     2023-03-01  2023-05-09  failed (seized)          9
    Sieve     2023-05-03  2023-05-26  failed (seized)         24
    Fan       2026-10-17              still running           45
    Shredder  2026-08-27              still running           96
    Sieve     2026-07-01              still running          153
    Roll 1    2026-06-30              still running          154
    Knife     2026-05-13              still running          202
    Gearbox   2023-03-01  2024-05-17  healthy (preventive)   231
    Pump      2025-10-07              still running          269
    Crane     2025-09-17              still running          289
    Roll 4    2025-07-30              still running          338
    Roll 3    2025-06-28              still running          370
    Roll 2    2025-05-09              still running          420
    Roll 2    2023-03-01  2025-05-09  healthy (preventive)   437
    Roll 3    2023-03-01  2025-06-28  healthy (preventive)   487
    Roll 4    2023-03-01  2025-07-30  failed (wear)          519
    Crane     2023-05-09  2025-09-17  healthy (preventive)   560
    Pump      2023-03-01  2025-10-07  failed (wear)          588
    Gearbox   2024-05-17              still running          626
    Knife     2023-03-01  2026-05-13  failed (wear)          655
    Sieve     2023-05-26  2026-07-01  failed (wear)          679
    Roll 1    2023-03-01  2026-06-30  failed (wear)          703
    Shredder  2023-03-01  2026-08-27  failed (wear)          761
    Fan       2023-03-01  2026-10-17  failed (wear)          812
    Carrier   2023-03-01              still running          856

    """

  with_records(ten_positions + two_that_seized, four_seasons, () => {
    expect run_command("b.csv r.csv --today 2027-01-05 --by-cause --max-age 560 --target 40")
      == CommandResult { stdout: expected }
  })
}
