// Whole reports with the cautions for slips in the records.
import server/scenarios { CommandResult, run_command }
import ../main { with_records }
import ./records { four_seasons, ten_positions, worn_rolls }

// ## Their order

test "a missing season comes before a repeated row and a failure that never ran" with scenarios {
  shop = """
    position,installed,removed,reason
    Fan,2023-03-01,2024-06-10,seized
    Fan,2024-06-10,2024-06-10,overhaul
    Fan,2024-06-10,2024-06-10,overhaul
    Fan,2024-06-10,,
    Pump,2023-02-01,2023-03-01,broken
    Pump,2023-03-01,,

    """

  mill = four_seasons.replace("2025-05-01,2025-11-30\n", "")
  expected = """
    Too few failures to fit a line
    A line needs failures at two different ages, so no chances are given.
    Caution: No running days are listed from 2024-12-01 to 2026-04-30. If the mill ran then, the lives are too short.
    Caution: Line 4 repeats an earlier row, and is counted as another bearing.
    Caution: 1 bearing failed with no running days, and can't be plotted.

    Failed            2
    Removed healthy   2
    Still installed   2
    Last running day  2026-11-30

    Failures, as plotted
    Position  Days  Adjusted rank  Failed by then
    Fan        255           1.50           22.2%

    Service lives, in running days
    Position  Installed   Removed     Outcome             Days
    Pump      2023-02-01  2023-03-01  failed (broken)        0
    Fan       2024-06-10  2024-06-10  healthy (overhaul)     1
    Fan       2024-06-10  2024-06-10  healthy (overhaul)     1
    Fan       2023-03-01  2024-06-10  failed (seized)      255
    Fan       2024-06-10              still running        388
    Pump      2023-03-01              still running        642

    """

  with_records(shop, mill, () => {
    expect run_command("b.csv r.csv --today 2027-01-05") == CommandResult { stdout: expected }
  })
}

test "the cautions for slips come in order, even without a fit" with scenarios {
  shop = """
    position,installed,removed,reason
    Pump,2023-03-01,,
    Knife,2023-03-01,2025-01-15,wear
    Knife,2026-01-15,,
    Fan,2023-03-01,,

    """

  expected = """
    Too few failures to fit a line
    A line needs failures at two different ages, so no chances are given.
    Caution: Failures dated over 7 days after the mill last ran: 1 of 1, first on line 3. Late dates can look like wear, or a run may be missing.
    Caution: Knife stands empty for 214 running days after 2025-01-15. Check for a missing row or a wrong date.
    Caution: Not marked, but would pass 600 days: Pump, Fan. The records don't show that a new bearing is better.
    Caution: No row has the reason "sold".

    Failed            1
    Removed healthy   0
    Still installed   3
    Last running day  2026-11-30
    Age limit         600 days

    Failures, as plotted
    Position  Days  Adjusted rank  Failed by then
    Knife      428           1.25           21.6%

    Service lives, in running days
    Position  Installed   Removed     Outcome        Days
    Knife     2026-01-15              still running   214
    Knife     2023-03-01  2025-01-15  failed (wear)   428
    Pump      2023-03-01              still running   856
    Fan       2023-03-01              still running   856

    """

  with_records(shop, four_seasons, () => {
    expect run_command("b.csv r.csv --today 2027-01-05 --healthy sold --max-age 600")
      == CommandResult { stdout: expected }
  })
}

// ## Overlapping runs

test "a run that's typed into the wrong year is noticed" with scenarios {
  mill = """
    from,to
    2023-05-01,2023-11-30
    2024-05-01,2024-11-30
    2025-05-01,2025-11-30
    2026-05-01,2026-06-30
    2025-07-05,2025-10-15
    2026-10-20,2026-11-30
    2026-11-01,2026-11-02

    """

  expected = """
    Wear: risk rises with age
    Replace 1 bearing whose chance of lasting the next season is below 80%.
    Caution: Two runs overlap from 2025-07-05. Check their dates.
    Caution: The line rests on only 5 failures, so the chances are rough.
    Caution: Failures dated over 7 days after the mill last ran: 2 of 5, first on line 8. Late dates can look like wear, or a run may be missing.

    Failed                  5
    Removed healthy         0
    Still installed         6
    Last running day        2026-11-30
    Slope (β)               5.61
    95% range of the slope  2.15 to 11.58
    10% fail by (B10)       460 days
    63.2% fail by (η)       687 days
    Next season             103 days
    A new bearing's chance  99%

    Chance of lasting the next season
    Position  Days  Chance
    Roll 6     745     18%  replace
    Roll 1     316     95%
    Roll 2     186     99%
    Roll 3      96     99%
    Roll 4      42     99%
    Roll 5      42     99%

    Failures, as plotted
    Position  Days  Adjusted rank  Failed by then
    Roll 1     430           1.71           12.4%
    Roll 2     560           3.43           27.4%
    Roll 3     650           5.14           42.5%
    Roll 4     703           6.86           57.5%
    Roll 5     703           8.57           72.6%

    Service lives, in running days
    Position  Installed   Removed     Outcome        Days
    Roll 4    2026-07-17              still running    42
    Roll 5    2026-10-05              still running    42
    Roll 3    2026-05-08              still running    96
    Roll 2    2025-09-09              still running   186
    Roll 1    2025-05-02              still running   316
    Roll 1    2023-03-01  2025-05-02  failed (wear)   430
    Roll 2    2023-03-01  2025-09-09  failed (wear)   560
    Roll 3    2023-03-01  2026-05-08  failed (wear)   650
    Roll 4    2023-03-01  2026-07-17  failed (wear)   703
    Roll 5    2023-03-01  2026-10-05  failed (wear)   703
    Roll 6    2023-03-01              still running   745

    """

  with_records(worn_rolls, mill, () => {
    expect run_command("b.csv r.csv --today 2027-01-05") == CommandResult { stdout: expected }
  })
}

// ## Late failures

// A came out just 7 days after a run, and C's first bearing never ran, so neither counts.
test "failures that are dated in the off-season are counted" with scenarios {
  shop = """
    position,installed,removed,reason
    A,2023-03-01,2024-12-07,wear
    A,2024-12-07,,
    B,2023-03-01,2025-02-10,preventive
    B,2025-02-10,,
    C,2023-01-10,2023-03-01,broken
    C,2023-03-01,2026-12-08,wear
    C,2026-12-08,,
    D,2023-03-01,2026-01-20,wear
    D,2026-01-20,,
    E,2023-03-01,2026-07-01,wear
    E,2026-07-01,,
    F,2023-03-01,,

    """

  expected = """
    Wear: risk rises with age
    Replace 3 bearings whose chance of lasting the next season is below 80%.
    Caution: 1 bearing failed with no running days, and can't be plotted.
    Caution: The line rests on only 4 failures, so the chances are rough.
    Caution: Failures dated over 7 days after the mill last ran: 2 of 4, first on line 7. Late dates can look like wear, or a run may be missing.

    Failed                  5
    Removed healthy         1
    Still installed         6
    Last running day        2026-11-30
    Slope (β)               4.14
    95% range of the slope  1.55 to 8.51
    10% fail by (B10)       463 days
    63.2% fail by (η)       797 days
    Next season             214 days
    A new bearing's chance  99%

    Chance of lasting the next season
    Position  Days  Chance
    F          856     12%  replace
    A          428     71%  replace
    B          428     71%  replace
    D          214     93%
    E          153     96%
    C            0     99%

    Failures, as plotted
    Position  Days  Adjusted rank  Failed by then
    A          428           1.22            8.9%
    D          642           3.18           27.7%
    E          704           5.13           46.5%
    C          856           7.09           65.3%

    Service lives, in running days
    Position  Installed   Removed     Outcome               Days
    C         2023-01-10  2023-03-01  failed (broken)          0
    C         2026-12-08              still running            0
    E         2026-07-01              still running          153
    D         2026-01-20              still running          214
    A         2023-03-01  2024-12-07  failed (wear)          428
    A         2024-12-07              still running          428
    B         2023-03-01  2025-02-10  healthy (preventive)   428
    B         2025-02-10              still running          428
    D         2023-03-01  2026-01-20  failed (wear)          642
    E         2023-03-01  2026-07-01  failed (wear)          704
    C         2023-03-01  2026-12-08  failed (wear)          856
    F         2023-03-01              still running          856

    """

  with_records(shop, four_seasons, () => {
    expect run_command("b.csv r.csv --today 2027-01-05") == CommandResult { stdout: expected }
  })
}

test "failures in a run that was left out are counted too" with scenarios {
  mill = four_seasons.replace("2026-05-01,", "2026-05-01,2026-05-20\n2026-10-10,")
  expected = """
    Wear: risk rises with age
    Replace 1 bearing whose chance of lasting the next season is below 80%.
    Caution: The line rests on only 6 failures, so the chances are rough.
    Caution: Failures dated over 7 days after the mill last ran: 2 of 6, first on line 2. Late dates can look like wear, or a run may be missing.

    Failed                  6
    Removed healthy         3
    Still installed         10
    Last running day        2026-11-30
    Slope (β)               11.02
    95% range of the slope  4.99 to 20.35
    10% fail by (B10)       546 days
    63.2% fail by (η)       669 days
    Next season             72 days
    A new bearing's chance  99%

    Chance of lasting the next season
    Position  Days  Chance
    Carrier    714      2%  replace
    Gearbox    484     90%
    Roll 2     278     99%
    Roll 3     228     99%
    Roll 4     196     99%
    Pump       127     99%
    Knife       60     99%
    Shredder    52     99%
    Roll 1      52     99%
    Fan         45     99%

    Failures, as plotted
    Position  Days  Adjusted rank  Failed by then
    Roll 4     519           2.50           11.3%
    Pump       588           5.00           24.2%
    Knife      655           7.50           37.1%
    Shredder   662          10.00           50.0%
    Roll 1     662          12.50           62.9%
    Fan        670          15.00           75.8%

    Service lives, in running days
    Position  Installed   Removed     Outcome               Days
    Fan       2026-10-17              still running           45
    Shredder  2026-08-27              still running           52
    Roll 1    2026-06-30              still running           52
    Knife     2026-05-13              still running           60
    Pump      2025-10-07              still running          127
    Roll 4    2025-07-30              still running          196
    Roll 3    2025-06-28              still running          228
    Gearbox   2023-03-01  2024-05-17  healthy (preventive)   231
    Roll 2    2025-05-09              still running          278
    Roll 2    2023-03-01  2025-05-09  healthy (preventive)   437
    Gearbox   2024-05-17              still running          484
    Roll 3    2023-03-01  2025-06-28  healthy (preventive)   487
    Roll 4    2023-03-01  2025-07-30  failed (wear)          519
    Pump      2023-03-01  2025-10-07  failed (wear)          588
    Knife     2023-03-01  2026-05-13  failed (wear)          655
    Shredder  2023-03-01  2026-08-27  failed (wear)          662
    Roll 1    2023-03-01  2026-06-30  failed (wear)          662
    Fan       2023-03-01  2026-10-17  failed (wear)          670
    Carrier   2023-03-01              still running          714

    """

  with_records(ten_positions, mill, () => {
    expect run_command("b.csv r.csv --today 2027-01-05") == CommandResult { stdout: expected }
  })
}

// ## Empty positions

// Fan and Roll 2 stand empty for just 7 running days.
test "each time that a position stands empty, it gets a caution" with scenarios {
  shop = """
    position,installed,removed,reason
    Fan,2023-03-01,2025-07-01,wear
    Fan,2025-07-09,,
    Pump,2023-03-01,2025-11-26,wear
    PUMP,2026-05-05,,
    Knife,2023-03-01,2024-01-20,preventive
    Knife,2026-01-20,,
    Roll 1,2023-03-01,2026-08-10,wear
    Roll 2,2023-03-01,2026-11-23,wear
    Carrier,2023-03-01,2024-01-20,preventive
    Shredder,2023-03-01,,

    """

  expected = """
    Wear: risk rises with age
    Replace 1 bearing whose chance of lasting the next season is below 80%.
    Caution: The line rests on only 4 failures, so the chances are rough.
    Caution: Knife stands empty for 428 running days after 2024-01-20. Check for a missing row or a wrong date.
    Caution: Carrier stands empty for 642 running days after 2024-01-20. Check for a missing row or a wrong date.
    Caution: Pump stands empty for 8 running days after 2025-11-26. Check for a missing row or a wrong date.
    Caution: Roll 1 stands empty for 112 running days after 2026-08-10. Check for a missing row or a wrong date.

    Failed                  4
    Removed healthy         2
    Still installed         4
    Last running day        2026-11-30
    Slope (β)               4.47
    95% range of the slope  1.64 to 9.72
    10% fail by (B10)       481 days
    63.2% fail by (η)       795 days
    Next season             214 days
    A new bearing's chance  99%

    Chance of lasting the next season
    Position  Days  Chance
    Shredder   856      9%  replace
    Fan        359     81%
    Knife      214     94%
    PUMP       210     94%

    Failures, as plotted
    Position  Days  Adjusted rank  Failed by then
    Fan        490           1.83           14.7%
    Pump       638           3.67           32.4%
    Roll 1     744           5.50           50.0%
    Roll 2     849           7.33           67.6%

    Service lives, in running days
    Position  Installed   Removed     Outcome               Days
    PUMP      2026-05-05              still running          210
    Knife     2023-03-01  2024-01-20  healthy (preventive)   214
    Knife     2026-01-20              still running          214
    Carrier   2023-03-01  2024-01-20  healthy (preventive)   214
    Fan       2025-07-09              still running          359
    Fan       2023-03-01  2025-07-01  failed (wear)          490
    Pump      2023-03-01  2025-11-26  failed (wear)          638
    Roll 1    2023-03-01  2026-08-10  failed (wear)          744
    Roll 2    2023-03-01  2026-11-23  failed (wear)          849
    Shredder  2023-03-01              still running          856

    """

  with_records(shop, four_seasons, () => {
    expect run_command("b.csv r.csv --today 2027-01-05") == CommandResult { stdout: expected }
  })
}

test "if two bearings come out on one day, the caution is for the last to go in" with scenarios {
  shop = """
    position,installed,removed,reason
    PUMP,2026-09-01,2026-09-01,overhaul
    Pump,2023-03-01,2026-09-01,overhaul
    Fan,2023-03-01,2025-05-01,wear
    Fan,2025-05-01,,

    """

  expected = """
    Too few failures to fit a line
    A line needs failures at two different ages, so no chances are given.
    Caution: PUMP stands empty for 90 running days after 2026-09-01. Check for a missing row or a wrong date.

    Failed            1
    Removed healthy   2
    Still installed   1
    Last running day  2026-11-30

    Failures, as plotted
    Position  Days  Adjusted rank  Failed by then
    Fan        429           1.67           31.1%

    Service lives, in running days
    Position  Installed   Removed     Outcome             Days
    PUMP      2026-09-01  2026-09-01  healthy (overhaul)     1
    Fan       2025-05-01              still running        428
    Fan       2023-03-01  2025-05-01  failed (wear)        429
    Pump      2023-03-01  2026-09-01  healthy (overhaul)   766

    """

  with_records(shop, four_seasons, () => {
    expect run_command("b.csv r.csv --today 2027-01-05") == CommandResult { stdout: expected }
  })
}

// ## Reasons that no row has

test "each overrule that no row has gets one caution" with scenarios {
  shop = """
    position,installed,removed,reason
    A,2023-03-01,2025-10-29,desgaste
    A,2025-10-29,,
    B,2023-03-01,2026-06-27,Ruído
    B,2026-06-27,,
    C,2023-03-01,2025-05-22,fadiga
    C,2025-05-22,,
    D,2023-03-01,,

    """

  expected = """
    No clear link between age and risk
    These records give no reason to replace a bearing for its age.
    Caution: The line rests on only 3 failures, so the chances are rough.
    Caution: No row has the reason "trinca".
    Caution: No row has the reason "desgate".

    Failed                  3
    Removed healthy         0
    Still installed         4
    Last running day        2026-11-30
    Slope (β)               3.24
    95% range of the slope  0.88 to 7.44
    10% fail by (B10)       382 days
    63.2% fail by (η)       766 days
    Next season             214 days
    A new bearing's chance  98%

    Chance of lasting the next season
    Position  Days  Chance
    D          856     21%
    C          407     68%
    A          247     84%
    B          157     91%

    Failures, as plotted
    Position  Days  Adjusted rank  Failed by then
    C          450           1.60           17.6%
    A          610           3.20           39.2%
    B          700           4.80           60.8%

    Service lives, in running days
    Position  Installed   Removed     Outcome            Days
    B         2026-06-27              still running       157
    A         2025-10-29              still running       247
    C         2025-05-22              still running       407
    C         2023-03-01  2025-05-22  failed (fadiga)     450
    A         2023-03-01  2025-10-29  failed (desgaste)   610
    B         2023-03-01  2026-06-27  failed (Ruído)      700
    D         2023-03-01              still running       856

    """

  overrules = "--healthy desgate --failure RUIDO --failure trinca --healthy Desgate"
  with_records(shop, four_seasons, () => {
    expect run_command("b.csv r.csv --today 2027-01-05 {overrules}")
      == CommandResult { stdout: expected }
  })
}
