// Fitting each cause apart, with --by-cause and --cause.
import server/scenarios { CommandResult, read_file, run_command }
import ../main { refusal, with_records }
import ./records { four_seasons, mostly_seized, three_removals, worn_and_seized }

// ## The options

test "--cause needs one = with text on both sides" with scenarios {
  typed = each("", "wear", "=", "wear=", "=wear", "wear==a", "wear=a=b")
  with_records(three_removals, four_seasons, () => {
    expect run_command("b.csv r.csv --cause={typed}")
      == refusal(2, "--cause: expected REASON=NAME, but found \"{typed}\"")
  })
}

test "--cause is only for a reason that means failure" with scenarios {
  (reason, more) = each(("preventive", ""), ("noise", ""), ("seized", " --healthy seized"))
  with_records(three_removals, four_seasons, () => {
    expect run_command("b.csv r.csv --today 2027-01-05 --cause {reason}=wear{more}")
      == refusal(2, "--cause: \"{reason}\" isn't a reason that means failure")
  })
}

test "--cause can't give a reason two different names" with scenarios {
  once = "b.csv r.csv --today 2027-01-05 --cause seized=mounting"
  with_records(three_removals, four_seasons, () => {
    expect run_command("{once} --cause Seized=lubrication")
      == refusal(2, `--cause: "Seized" is given two different names`)
    expect run_command("{once} --cause Seized=MOUNTING") == run_command(once)
  })
}

// ## Whole reports

test "by cause, wear shows beside early failures" with scenarios {
  expected = """
    Wear and early failures
    Replace 3 bearings whose chance of lasting the next season is below 80%. Also look at mounting, alignment and lubrication.
    Caution: The line for wear rests on only 6 failures, so the chances are rough.
    Caution: The line for seized rests on only 5 failures, so the chances are rough.
    Caution: A line through the points for seized doesn't agree with all the lives. Look for a bad batch, or a second cause.
    Caution: Even a new bearing falls short of the 80% target.

    Failed                  11
    Removed healthy         1
    Still installed         9
    Last running day        2026-11-30
    Next season             214 days
    A new bearing's chance  78%

    Causes of failure
    Cause   Failures  Slope (β)      95% range       B10                η  Shows
    wear           6       5.57  2.46 to 10.29  529 days         792 days  wear
    seized         5       0.21   0.07 to 0.46  4.1 days  over 99999 days  early failures

    Chance of lasting the next season
    Position  Days  Chance
    G          856      2%  replace
    E          836      3%  replace
    H          643     28%  replace
    C          337     85%
    A          245     92%
    F          197     93%
    D           76     93%
    B          149     94%
    I          112     94%

    Failures, as plotted: wear
    Position  Days  Adjusted rank  Failed by then
    C          520           2.20            8.9%
    A          610           4.40           19.2%
    F          660           6.91           30.9%
    B          700           9.43           42.7%
    I          740          11.94           54.4%
    D          780          14.46           66.2%

    Failures, as plotted: seized
    Position  Days  Adjusted rank  Failed by then
    D            2           1.00            3.3%
    A            3           2.00            7.9%
    I            6           3.00           12.6%
    B            9           4.00           17.3%
    E           21           5.00           22.0%

    Service lives, in running days
    Position  Installed   Removed     Outcome               Days
    D         2026-09-15  2026-09-16  failed (seized)          2
    A         2023-03-01  2023-05-03  failed (seized)          3
    I         2023-03-01  2023-05-06  failed (seized)          6
    B         2026-06-27  2026-07-05  failed (seized)          9
    E         2023-03-01  2023-05-21  failed (seized)         21
    D         2026-09-16              still running           76
    I         2026-08-11              still running          112
    B         2026-07-05              still running          149
    F         2026-05-18              still running          197
    H         2023-03-01  2023-11-30  healthy (preventive)   214
    A         2025-10-31              still running          245
    C         2025-07-31              still running          337
    C         2023-03-01  2025-07-31  failed (wear)          520
    A         2023-05-03  2025-10-31  failed (wear)          610
    H         2023-11-30              still running          643
    F         2023-03-01  2026-05-18  failed (wear)          660
    B         2023-03-01  2026-06-27  failed (wear)          700
    I         2023-05-06  2026-08-11  failed (wear)          740
    D         2023-03-01  2026-09-15  failed (wear)          780
    E         2023-05-21              still running          836
    G         2023-03-01              still running          856

    """

  with_records(worn_and_seized, four_seasons, () => {
    expect run_command("b.csv r.csv --today 2027-01-05 --by-cause")
      == CommandResult { stdout: expected }
  })
}

test "by cause, a steep line that could be luck marks no bearing" with scenarios {
  expected = """
    Early failures: risk falls with age
    Don't replace bearings for their age. Look at mounting, alignment and lubrication.
    Caution: The line for seized rests on only 4 failures, so the chances are rough.
    Caution: A line through the points for seized doesn't agree with all the lives. Look for a bad batch, or a second cause.
    Caution: The line for spalling rests on only 3 failures, so the chances are rough.

    Failed                  7
    Removed healthy         2
    Still installed         6
    Last running day        2026-11-30
    Next season             214 days
    A new bearing's chance  75%

    Causes of failure
    Cause     Failures  Slope (β)     95% range       B10           η  Shows
    seized           4       0.22  0.06 to 0.52  2.4 days  67973 days  early failures
    spalling         3       3.83  0.98 to 9.80  500 days    900 days  unclear

    Chance of lasting the next season
    Position  Days  Chance
    B          846     33%
    D          823     35%
    A          376     82%
    C           27     88%
    E          167     91%
    F          156     91%

    Failures, as plotted: seized
    Position  Days  Adjusted rank  Failed by then
    A            2           1.00            4.5%
    D            5           2.00           11.0%
    B           11           3.00           17.5%
    D           30           4.08           24.6%

    Failures, as plotted: spalling
    Position  Days  Adjusted rank  Failed by then
    A          480           2.29           12.9%
    E          690           5.03           30.7%
    C          830           8.69           54.5%

    Service lives, in running days
    Position  Installed   Removed     Outcome               Days
    A         2023-03-01  2023-05-02  failed (seized)          2
    D         2023-03-01  2023-05-05  failed (seized)          5
    B         2023-03-01  2023-05-11  failed (seized)         11
    C         2026-11-04              still running           27
    D         2023-05-05  2023-06-03  failed (seized)         30
    F         2025-11-30  2026-06-28  healthy (preventive)    60
    F         2026-06-28              still running          156
    E         2026-06-17              still running          167
    A         2025-06-22              still running          376
    A         2023-05-02  2025-06-22  failed (spalling)      480
    F         2023-03-01  2025-11-30  healthy (preventive)   642
    E         2023-03-01  2026-06-17  failed (spalling)      690
    D         2023-06-03              still running          823
    C         2023-03-01  2026-11-04  failed (spalling)      830
    B         2023-05-11              still running          846

    """

  with_records(mostly_seized, four_seasons, () => {
    expect run_command("b.csv r.csv --today 2027-01-05 --by-cause")
      == CommandResult { stdout: expected }
  })
}

test "causes with one dot each have constant risks" with scenarios {
  shop = """
    position,installed,removed,reason
    A,2023-01-10,2023-03-01,broken
    A,2023-03-01,2024-11-02,wear
    A,2024-11-02,,
    B,2023-03-01,2024-11-02,seized
    B,2024-11-02,,
    C,2023-03-01,2023-09-27,overheating
    C,2023-09-27,,
    D,2023-03-01,,

    """

  expected = """
    No clear link between age and risk
    These records give no reason to replace a bearing for its age.
    Caution: 1 bearing failed with no running days, and can't be plotted.
    Caution: The line for wear rests on only 1 failure, so the chances are rough.
    Caution: The line for seized rests on only 1 failure, so the chances are rough.
    Caution: The line for overheating rests on only 1 failure, so the chances are rough.

    Failed                  4
    Removed healthy         0
    Still installed         4
    Last running day        2026-11-30
    Next season             180 days
    A new bearing's chance  85%

    Causes of failure
    Cause        Failures  Slope (β)  95% range       B10          η  Shows
    wear                1       1.00             361 days  3427 days  too few to tell
    seized              1       1.00             361 days  3427 days  too few to tell
    overheating         1       1.00             361 days  3427 days  too few to tell

    Chance of lasting the next season
    Position  Days  Chance
    D          856     85%
    C          707     85%
    A          457     85%
    B          457     85%

    Failures, as plotted: wear
    Position  Days  Adjusted rank  Failed by then
    A          400           1.14           11.4%

    Failures, as plotted: seized
    Position  Days  Adjusted rank  Failed by then
    B          400           1.14           11.4%

    Failures, as plotted: overheating
    Position  Days  Adjusted rank  Failed by then
    C          150           1.00            9.5%

    Service lives, in running days
    Position  Installed   Removed     Outcome               Days
    A         2023-01-10  2023-03-01  failed (broken)          0
    C         2023-03-01  2023-09-27  failed (overheating)   150
    A         2023-03-01  2024-11-02  failed (wear)          400
    B         2023-03-01  2024-11-02  failed (seized)        400
    A         2024-11-02              still running          457
    B         2024-11-02              still running          457
    C         2023-09-27              still running          707
    D         2023-03-01              still running          856

    """

  with_records(shop, four_seasons, () => {
    expect run_command("b.csv r.csv --today 2027-01-05 --by-cause --season 180")
      == CommandResult { stdout: expected }
  })
}

test "without a fit, --by-cause changes nothing" with scenarios {
  shop = """
    position,installed,removed,reason
    A,2023-03-01,2024-11-02,wear
    A,2024-11-02,,
    B,2023-03-01,2024-11-02,seized
    B,2024-11-02,,
    C,2023-03-01,,

    """

  expected = """
    Too few failures to fit a line
    A line needs failures at two different ages, so no chances are given.

    Failed            2
    Removed healthy   0
    Still installed   3
    Last running day  2026-11-30

    Failures, as plotted
    Position  Days  Adjusted rank  Failed by then
    A          400           1.00           13.0%
    B          400           2.00           31.5%

    Service lives, in running days
    Position  Installed   Removed     Outcome          Days
    A         2023-03-01  2024-11-02  failed (wear)     400
    B         2023-03-01  2024-11-02  failed (seized)   400
    A         2024-11-02              still running     457
    B         2024-11-02              still running     457
    C         2023-03-01              still running     856

    """

  with_records(shop, four_seasons, () => {
    expect run_command("b.csv r.csv --today 2027-01-05 --by-cause")
      == CommandResult { stdout: expected }
    expect run_command("b.csv r.csv -o a.svg --by-cause") == run_command("b.csv r.csv -o b.svg")
    expect read_file("a.svg") == read_file("b.svg")
  })
}

test "--cause pools the words that mean the same" with scenarios {
  shop = """
    position,installed,removed,reason
    A,2023-03-01,2025-10-29,desgaste
    A,2025-10-29,,
    B,2023-03-01,2026-06-27,LASCAMENTO
    B,2026-06-27,,
    C,2023-03-01,2025-05-22,Ruído
    C,2025-05-22,,
    D,2023-03-01,2026-09-25,fadiga
    D,2026-09-25,,
    E,2023-03-01,2023-09-07,Quebra
    E,2023-09-07,,
    F,2023-03-01,2026-05-18,lascamento
    F,2026-05-18,,
    G,2023-03-01,,
    H,2023-03-01,2024-11-30,preventiva
    H,2024-11-30,2025-08-07,preventiva
    H,2025-08-07,,
    I,2023-03-01,2024-06-05,travamento
    I,2024-06-05,,
    J,2023-03-01,2024-06-05,Travamento
    J,2024-06-05,,

    """

  expected = """
    Wear: risk rises with age
    Replace 6 bearings whose chance of lasting the next season is below 85%.
    Caution: The line for Desgaste rests on only 5 failures, so the chances are rough.
    Caution: The line for travamento rests on only 2 failures, so the chances are rough.
    Caution: The line for Quebra rests on only 1 failure, so the chances are rough.

    Failed                  8
    Removed healthy         2
    Still installed         10
    Last running day        2026-11-30
    Next season             214 days
    A new bearing's chance  92%

    Causes of failure
    Cause       Failures  Slope (β)     95% range       B10          η  Shows
    Desgaste           5       5.24  2.27 to 9.79  514 days   790 days  wear
    travamento         2       1.00                451 days  4285 days  too few to tell
    Quebra             1       1.00                903 days  8570 days  too few to tell

    Chance of lasting the next season
    Position  Days  Chance
    G          856      3%  replace
    E          727     14%  replace
    I          607     35%  replace
    J          607     35%  replace
    C          407     72%  replace
    H          330     81%  replace
    A          247     87%
    F          197     89%
    B          157     91%
    D           67     92%

    Failures, as plotted: Desgaste
    Position  Days  Adjusted rank  Failed by then
    C          450           2.10            8.8%
    A          610           4.80           22.1%
    F          660           7.50           35.3%
    B          700          10.20           48.5%
    D          790          13.80           66.2%

    Failures, as plotted: travamento
    Position  Days  Adjusted rank  Failed by then
    I          250           1.40            5.4%
    J          250           2.80           12.3%

    Failures, as plotted: Quebra
    Position  Days  Adjusted rank  Failed by then
    E          130           1.11            3.9%

    Service lives, in running days
    Position  Installed   Removed     Outcome               Days
    D         2026-09-25              still running           67
    H         2024-11-30  2025-08-07  healthy (preventiva)   100
    E         2023-03-01  2023-09-07  failed (Quebra)        130
    B         2026-06-27              still running          157
    F         2026-05-18              still running          197
    A         2025-10-29              still running          247
    I         2023-03-01  2024-06-05  failed (travamento)    250
    J         2023-03-01  2024-06-05  failed (Travamento)    250
    H         2025-08-07              still running          330
    C         2025-05-22              still running          407
    H         2023-03-01  2024-11-30  healthy (preventiva)   428
    C         2023-03-01  2025-05-22  failed (Ruído)         450
    I         2024-06-05              still running          607
    J         2024-06-05              still running          607
    A         2023-03-01  2025-10-29  failed (desgaste)      610
    F         2023-03-01  2026-05-18  failed (lascamento)    660
    B         2023-03-01  2026-06-27  failed (LASCAMENTO)    700
    E         2023-09-07              still running          727
    D         2023-03-01  2026-09-25  failed (fadiga)        790
    G         2023-03-01              still running          856

    """

  with_records(shop, four_seasons, () => {
    expect run_command(
      "b.csv r.csv --today 2027-01-05 --failure ruido --cause lascamento=Desgaste --cause fadiga=desgaste --cause ruido=desgaste --target 85"
    ) == CommandResult { stdout: expected }
  })
}

test "a cause's name can be another reason, and isn't looked up again" with scenarios {
  expected = """
    Wear and early failures
    Replace 3 bearings whose chance of lasting the next season is below 90%. Also look at mounting, alignment and lubrication.
    Caution: The line for seized rests on only 6 failures, so the chances are rough.
    Caution: The line for mounting rests on only 5 failures, so the chances are rough.
    Caution: A line through the points for mounting doesn't agree with all the lives. Look for a bad batch, or a second cause.
    Caution: Even a new bearing falls short of the 90% target.

    Failed                  11
    Removed healthy         1
    Still installed         9
    Last running day        2026-11-30
    Next season             214 days
    A new bearing's chance  78%

    Causes of failure
    Cause     Failures  Slope (β)      95% range       B10                η  Shows
    seized           6       5.57  2.46 to 10.29  529 days         792 days  wear
    mounting         5       0.21   0.07 to 0.46  4.1 days  over 99999 days  early failures

    Chance of lasting the next season
    Position  Days  Chance
    G          856      2%  replace
    E          836      3%  replace
    H          643     28%  replace
    C          337     85%
    A          245     92%
    F          197     93%
    D           76     93%
    B          149     94%
    I          112     94%

    Failures, as plotted: seized
    Position  Days  Adjusted rank  Failed by then
    C          520           2.20            8.9%
    A          610           4.40           19.2%
    F          660           6.91           30.9%
    B          700           9.43           42.7%
    I          740          11.94           54.4%
    D          780          14.46           66.2%

    Failures, as plotted: mounting
    Position  Days  Adjusted rank  Failed by then
    D            2           1.00            3.3%
    A            3           2.00            7.9%
    I            6           3.00           12.6%
    B            9           4.00           17.3%
    E           21           5.00           22.0%

    Service lives, in running days
    Position  Installed   Removed     Outcome               Days
    D         2026-09-15  2026-09-16  failed (seized)          2
    A         2023-03-01  2023-05-03  failed (seized)          3
    I         2023-03-01  2023-05-06  failed (seized)          6
    B         2026-06-27  2026-07-05  failed (seized)          9
    E         2023-03-01  2023-05-21  failed (seized)         21
    D         2026-09-16              still running           76
    I         2026-08-11              still running          112
    B         2026-07-05              still running          149
    F         2026-05-18              still running          197
    H         2023-03-01  2023-11-30  healthy (preventive)   214
    A         2025-10-31              still running          245
    C         2025-07-31              still running          337
    C         2023-03-01  2025-07-31  failed (wear)          520
    A         2023-05-03  2025-10-31  failed (wear)          610
    H         2023-11-30              still running          643
    F         2023-03-01  2026-05-18  failed (wear)          660
    B         2023-03-01  2026-06-27  failed (wear)          700
    I         2023-05-06  2026-08-11  failed (wear)          740
    D         2023-03-01  2026-09-15  failed (wear)          780
    E         2023-05-21              still running          836
    G         2023-03-01              still running          856

    """

  with_records(worn_and_seized, four_seasons, () => {
    expect run_command(
      "b.csv r.csv --today 2027-01-05 --cause seized=mounting --cause wear=seized --target 90"
    ) == CommandResult { stdout: expected }
  })
}
