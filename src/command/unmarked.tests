// The caution that names the bearings which would pass --max-age, but aren't marked.
import server/scenarios { CommandResult, run_command }
import ../main { with_records }
import ./records { four_seasons, mostly_seized, ten_positions, two_that_seized }

test "a bearing that would pass the age limit under an all-clear is named" with scenarios {
  shop = """
    position,installed,removed,reason
    A,2023-03-01,2026-06-27,wear
    A,2026-06-27,,
    B,2023-03-01,2026-08-06,wear
    B,2026-08-06,,
    C,2023-03-01,2026-09-25,wear
    C,2026-09-25,,
    D,2023-03-01,2026-11-04,wear
    D,2026-11-04,,
    E,2023-03-01,2025-11-28,preventive
    E,2025-11-28,,

    """

  expected = """
    Wear: risk rises with age
    No installed bearing is due for replacement before the next season.
    Caution: The line rests on only 4 failures, so the chances are rough.
    Caution: Not marked, but would pass 400 days: E. The records don't show that a new bearing is better.

    Failed                  4
    Removed healthy         1
    Still installed         5
    Last running day        2026-11-30
    Slope (β)               15.34
    95% range of the slope  5.43 to 31.51
    10% fail by (B10)       679 days
    63.2% fail by (η)       786 days
    Next season             214 days
    A new bearing's chance  99%
    Age limit               400 days

    Chance of lasting the next season
    Position  Days  Chance
    E          217     99%
    A          157     99%
    B          117     99%
    C           67     99%
    D           27     99%

    Failures, as plotted
    Position  Days  Adjusted rank  Failed by then
    A          700           2.20           18.3%
    B          740           4.40           39.4%
    C          790           6.60           60.6%
    D          830           8.80           81.7%

    Service lives, in running days
    Position  Installed   Removed     Outcome               Days
    D         2026-11-04              still running           27
    C         2026-09-25              still running           67
    B         2026-08-06              still running          117
    A         2026-06-27              still running          157
    E         2025-11-28              still running          217
    E         2023-03-01  2025-11-28  healthy (preventive)   640
    A         2023-03-01  2026-06-27  failed (wear)          700
    B         2023-03-01  2026-08-06  failed (wear)          740
    C         2023-03-01  2026-09-25  failed (wear)          790
    D         2023-03-01  2026-11-04  failed (wear)          830

    """

  with_records(shop, four_seasons, () => {
    expect run_command("b.csv r.csv --today 2027-01-05 --max-age 400")
      == CommandResult { stdout: expected }
  })
}

// E would reach 381 days exactly.
test "under early failures, those that would pass the age limit are named, oldest first"
    with scenarios {
  expected = """
    Early failures: risk falls with age
    Don't replace bearings for their age. Look at mounting, alignment and lubrication.
    Caution: The line rests on only 7 failures, so the chances are rough.
    Caution: Not marked, but would pass 381 days: B, D, A. The records don't show that a new bearing is better.

    Failed                  7
    Removed healthy         2
    Still installed         6
    Last running day        2026-11-30
    Slope (β)               0.44
    95% range of the slope  0.20 to 0.80
    10% fail by (B10)       7.4 days
    63.2% fail by (η)       1256 days
    Next season             214 days
    A new bearing's chance  63%
    Age limit               381 days

    Chance of lasting the next season
    Position  Days  Chance
    C           27     74%
    E          167     83%
    F          156     83%
    A          376     87%
    B          846     91%
    D          823     91%

    Failures, as plotted
    Position  Days  Adjusted rank  Failed by then
    A            2           1.00            4.5%
    D            5           2.00           11.0%
    B           11           3.00           17.5%
    D           30           4.08           24.6%
    A          480           5.79           35.6%
    E          690           7.83           48.9%
    C          830          10.55           66.6%

    Service lives, in running days
    Position  Installed   Removed     Outcome               Days
    A         2023-03-01  2023-05-02  failed (seized)          2
    D         2023-03-01  2023-05-05  failed (seized)          5
    B         2023-03-01  2023-05-11  failed (seized)         11
    C         2026-11-04              still running           27
    D         2023-05-05  2023-06-03  failed (seized)         30
    F         2025-11-30  2026-06-28  healthy (preventive)    60
    F         2026-06-28              still running          156
    E         2026-06-17              still running          167
    A         2025-06-22              still running          376
    A         2023-05-02  2025-06-22  failed (spalling)      480
    F         2023-03-01  2025-11-30  healthy (preventive)   642
    E         2023-03-01  2026-06-17  failed (spalling)      690
    D         2023-06-03              still running          823
    C         2023-03-01  2026-11-04  failed (spalling)      830
    B         2023-05-11              still running          846

    """

  with_records(mostly_seized, four_seasons, () => {
    expect run_command("b.csv r.csv --today 2027-01-05 --max-age 381")
      == CommandResult { stdout: expected }
  })
}

test "by cause, some that would pass the age limit are marked, and the rest are named"
    with scenarios {
  expected = """
    Wear and early failures
    Replace 5 bearings: 2 below the 40% target, and 3 more that would pass 400 days. Also look at mounting, alignment and lubrication.
    Caution: The line for wear rests on only 7 failures, so the chances are rough.
    Caution: The line for seized rests on only 3 failures, so the chances are rough.
    Caution: A line through the points for seized doesn't agree with all the lives. Look for a bad batch, or a second cause.
    Caution: Not marked, but would pass 400 days: Crane, Pump, Knife. The records don't show that a new bearing is better.

    Failed                  10
    Removed healthy         4
    Still installed         12
    Last running day        2026-11-30
    Next season             214 days
    A new bearing's chance  89%
    Age limit               400 days

    Causes of failure
    Cause   Failures  Slope (β)      95% range       B10                η  Shows
    wear           7       6.70  3.53 to 11.12  543 days         760 days  wear
    seized         3       0.19   0.03 to 0.55  169 days  over 99999 days  early failures

    Chance of lasting the next season
    Position  Days  Chance
    Carrier    856     <1%  replace
    Gearbox    626     18%  replace
    Roll 2     420     74%  replace
    Roll 3     370     84%  replace
    Roll 4     338     88%  replace
    Crane      289     92%
    Pump       269     94%
    Knife      202     96%
    Fan         45     96%
    Roll 1     154     97%
    Sieve      153     97%
    Shredder    96     97%

    Failures, as plotted: wear
    Position  Days  Adjusted rank  Failed by then
    Roll 4     519           2.45            8.2%
    Pump       588           5.18           18.5%
    Knife      655           8.30           30.3%
    Sieve      679          11.42           42.1%
    Roll 1     703          14.53           53.9%
    Shredder   761          17.65           65.7%
    Fan        812          20.77           77.5%

    Failures, as plotted: seized
    Position  Days  Adjusted rank  Failed by then
    Sieve        3           1.00            2.7%
    Crane        9           2.00            6.4%
    Sieve       24           3.00           10.2%

    Service lives, in running days
    Position  Installed   Removed     Outcome               Days
    Sieve     2023-03-01  2023-05-03  failed (seized)          3
    Crane     2023-03-01  2023-05-09  failed (seized)          9
    Sieve     2023-05-03  2023-05-26  failed (seized)         24
    Fan       2026-10-17              still running           45
    Shredder  2026-08-27              still running           96
    Sieve     2026-07-01              still running          153
    Roll 1    2026-06-30              still running          154
    Knife     2026-05-13              still running          202
    Gearbox   2023-03-01  2024-05-17  healthy (preventive)   231
    Pump      2025-10-07              still running          269
    Crane     2025-09-17              still running          289
    Roll 4    2025-07-30              still running          338
    Roll 3    2025-06-28              still running          370
    Roll 2    2025-05-09              still running          420
    Roll 2    2023-03-01  2025-05-09  healthy (preventive)   437
    Roll 3    2023-03-01  2025-06-28  healthy (preventive)   487
    Roll 4    2023-03-01  2025-07-30  failed (wear)          519
    Crane     2023-05-09  2025-09-17  healthy (preventive)   560
    Pump      2023-03-01  2025-10-07  failed (wear)          588
    Gearbox   2024-05-17              still running          626
    Knife     2023-03-01  2026-05-13  failed (wear)          655
    Sieve     2023-05-26  2026-07-01  failed (wear)          679
    Roll 1    2023-03-01  2026-06-30  failed (wear)          703
    Shredder  2023-03-01  2026-08-27  failed (wear)          761
    Fan       2023-03-01  2026-10-17  failed (wear)          812
    Carrier   2023-03-01              still running          856

    """

  with_records(ten_positions + two_that_seized, four_seasons, () => {
    expect run_command("b.csv r.csv --today 2027-01-05 --by-cause --max-age 400 --target 40")
      == CommandResult { stdout: expected }
  })
}
