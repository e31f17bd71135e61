// Reports with one line for all the failures, or with no fit.
import server/scenarios { CommandResult, read_file, run_command }
import ../main { with_mill, with_records }
import ./records { four_seasons }

test "one failure gives lives, but no chances" with scenarios {
  with_mill(() => {
    report = run_command("b r --healthy spalling --healthy wear").stdout
    expect report.starts_with("Too few failures to fit a line\n")
    expect report.contains("Service lives") and not report.contains("Chance")
  })
}

// The figures were also worked out apart from the program.
test "the report" with scenarios {
  expected = """
    Wear: risk rises with age
    Replace 3 bearings whose chance of lasting the next season is below 80%.
    Caution: The line rests on only 4 failures, so the chances are rough.
    Caution: C stands empty for 129 running days after 2019-07-20. Check for a missing row or a wrong date.
    Caution: E stands empty for 99 running days after 2019-08-19. Check for a missing row or a wrong date.

    Failed                  4
    Removed healthy         1
    Still installed         4
    Last running day        2019-11-26
    Slope (β)               9.24
    95% range of the slope  3.75 to 18.07
    10% fail by (B10)       215 days
    63.2% fail by (η)       274 days
    Next season             200 days
    A new bearing's chance  94%

    Chance of lasting the next season
    Position  Days  Chance
    D          200     <1%  replace
    A          181     <1%  replace
    B          150     <1%  replace
    C            0     94%

    Failures, as plotted
    Position  Days  Adjusted rank  Failed by then
    A          220           1.80           17.9%
    B          251           3.60           39.3%
    C          271           5.40           60.7%
    E          301           7.20           82.1%

    Service lives, in running days
    Position  Installed   Removed     Outcome             Days
    C         2020-01-10              still running          0
    B         2019-06-30              still running        150
    A         2019-05-20              still running        181
    D         2018-03-01  2019-02-01  healthy (overhaul)   200
    D         2019-02-01              still running        200
    A         2018-03-01  2019-05-20  failed (seized)      220
    B         2018-03-01  2019-06-30  failed (spalling)    251
    C         2018-03-01  2019-07-20  failed (spalling)    271
    E         2018-03-01  2019-08-19  failed (wear)        301

    """

  with_mill(() => {
    expect run_command("b r") == CommandResult { stdout: expected }
  })
}

test "eight bearings that outlived two failures have good chances" with scenarios {
  shop = """
    position,installed,removed,reason
    Roll 1,2023-03-01,2025-07-11,wear
    Roll 1,2025-07-11,,
    Roll 2,2023-03-01,2025-10-19,wear
    Roll 2,2025-10-19,,
    Roll 3,2023-03-01,,
    Roll 4,2023-03-01,,
    Roll 5,2023-03-01,,
    Roll 6,2023-03-01,,
    Roll 7,2023-03-01,,
    Roll 8,2023-03-01,,
    Roll 9,2023-03-01,,
    Roll 10,2023-03-01,,

    """

  expected = """
    No clear link between age and risk
    These records give no reason to replace a bearing for its age.
    Caution: The line rests on only 2 failures, so the chances are rough.

    Failed                  2
    Removed healthy         0
    Still installed         10
    Last running day        2026-11-30
    Slope (β)               1.43
    95% range of the slope  0.10 to 5.40
    10% fail by (B10)       529 days
    63.2% fail by (η)       2547 days
    Next season             214 days
    A new bearing's chance  97%

    Chance of lasting the next season
    Position  Days  Chance
    Roll 3     856     92%
    Roll 4     856     92%
    Roll 5     856     92%
    Roll 6     856     92%
    Roll 7     856     92%
    Roll 8     856     92%
    Roll 9     856     92%
    Roll 10    856     92%
    Roll 1     357     94%
    Roll 2     257     94%

    Failures, as plotted
    Position  Days  Adjusted rank  Failed by then
    Roll 1     500           1.18            7.1%
    Roll 2     600           2.36           16.6%

    Service lives, in running days
    Position  Installed   Removed     Outcome        Days
    Roll 2    2025-10-19              still running   257
    Roll 1    2025-07-11              still running   357
    Roll 1    2023-03-01  2025-07-11  failed (wear)   500
    Roll 2    2023-03-01  2025-10-19  failed (wear)   600
    Roll 3    2023-03-01              still running   856
    Roll 4    2023-03-01              still running   856
    Roll 5    2023-03-01              still running   856
    Roll 6    2023-03-01              still running   856
    Roll 7    2023-03-01              still running   856
    Roll 8    2023-03-01              still running   856
    Roll 9    2023-03-01              still running   856
    Roll 10   2023-03-01              still running   856

    """

  with_records(shop, four_seasons, () => {
    expect run_command("b.csv r.csv --today 2027-01-05") == CommandResult { stdout: expected }
  })
}

test "a bad batch gets the likeliest line, and a caution" with scenarios {
  shop = """
    position,installed,removed,reason
    Roll 1,2023-03-01,2023-05-11,seized
    Roll 1,2023-05-11,,
    Roll 2,2023-03-01,2023-05-12,seized
    Roll 2,2023-05-12,,
    Roll 3,2023-03-01,2023-05-14,seized
    Roll 3,2023-05-14,,
    Roll 4,2023-03-01,,
    Roll 5,2023-03-01,,
    Roll 6,2023-03-01,,
    Roll 7,2023-03-01,,
    Roll 8,2023-03-01,,
    Roll 9,2023-03-01,,

    """

  expected = """
    Early failures: risk falls with age
    Don't replace bearings for their age. Look at mounting, alignment and lubrication.
    Caution: The line rests on only 3 failures, so the chances are rough.
    Caution: A line through the points doesn't agree with all the lives. Look for a bad batch, or a second cause.

    Failed                  3
    Removed healthy         0
    Still installed         9
    Last running day        2026-11-30
    Slope (β)               0.18
    95% range of the slope  0.03 to 0.52
    10% fail by (B10)       3.3 days
    63.2% fail by (η)       over 99999 days
    Next season             214 days
    A new bearing's chance  79%

    Chance of lasting the next season
    Position  Days  Chance
    Roll 4     856     98%
    Roll 5     856     98%
    Roll 6     856     98%
    Roll 7     856     98%
    Roll 8     856     98%
    Roll 9     856     98%
    Roll 1     846     98%
    Roll 2     845     98%
    Roll 3     843     98%

    Failures, as plotted
    Position  Days  Adjusted rank  Failed by then
    Roll 1      11           1.00            5.6%
    Roll 2      12           2.00           13.7%
    Roll 3      14           3.00           21.8%

    Service lives, in running days
    Position  Installed   Removed     Outcome          Days
    Roll 1    2023-03-01  2023-05-11  failed (seized)    11
    Roll 2    2023-03-01  2023-05-12  failed (seized)    12
    Roll 3    2023-03-01  2023-05-14  failed (seized)    14
    Roll 3    2023-05-14              still running     843
    Roll 2    2023-05-12              still running     845
    Roll 1    2023-05-11              still running     846
    Roll 4    2023-03-01              still running     856
    Roll 5    2023-03-01              still running     856
    Roll 6    2023-03-01              still running     856
    Roll 7    2023-03-01              still running     856
    Roll 8    2023-03-01              still running     856
    Roll 9    2023-03-01              still running     856

    """

  with_records(shop, four_seasons, () => {
    expect run_command("b.csv r.csv --today 2027-01-05") == CommandResult { stdout: expected }
  })
}

test "a bearing isn't marked when a new one wouldn't last the season either" with scenarios {
  shop = """
    position,installed,removed,reason
    Knife,2023-03-01,2023-07-10,wear
    Knife,2023-07-10,2023-10-01,wear
    Knife,2023-10-01,2024-05-16,wear
    Knife,2024-05-16,2024-08-13,wear
    Knife,2024-08-13,2024-10-17,wear
    Knife,2024-10-17,2025-06-05,wear
    Knife,2025-06-05,2025-08-17,wear
    Knife,2025-08-17,2025-11-11,wear
    Knife,2025-11-11,2026-06-28,wear
    Knife,2026-06-28,2026-09-04,wear
    Knife,2026-09-04,2026-11-25,wear
    Knife,2026-11-25,,

    """

  expected = """
    Wear: risk rises with age
    The 80% target is missed by 1 bearing, but a new bearing's chance is no better.
    Caution: Even a new bearing falls short of the 80% target.

    Failed                  11
    Removed healthy         0
    Still installed         1
    Last running day        2026-11-30
    Slope (β)               11.64
    95% range of the slope  6.72 to 17.99
    10% fail by (B10)       67 days
    63.2% fail by (η)       81 days
    Next season             214 days
    A new bearing's chance  <1%

    Chance of lasting the next season
    Position  Days  Chance
    Knife        6     <1%

    Failures, as plotted
    Position  Days  Adjusted rank  Failed by then
    Knife       66           1.08            6.3%
    Knife       69           2.17           15.1%
    Knife       71           3.25           23.8%
    Knife       74           4.33           32.5%
    Knife       77           5.42           41.3%
    Knife       79           6.50           50.0%
    Knife       81           7.58           58.7%
    Knife       83           8.67           67.5%
    Knife       84           9.75           76.2%
    Knife       87          10.83           84.9%
    Knife       90          11.92           93.7%

    Service lives, in running days
    Position  Installed   Removed     Outcome        Days
    Knife     2026-11-25              still running     6
    Knife     2024-08-13  2024-10-17  failed (wear)    66
    Knife     2026-06-28  2026-09-04  failed (wear)    69
    Knife     2023-03-01  2023-07-10  failed (wear)    71
    Knife     2025-06-05  2025-08-17  failed (wear)    74
    Knife     2023-10-01  2024-05-16  failed (wear)    77
    Knife     2025-11-11  2026-06-28  failed (wear)    79
    Knife     2024-10-17  2025-06-05  failed (wear)    81
    Knife     2026-09-04  2026-11-25  failed (wear)    83
    Knife     2023-07-10  2023-10-01  failed (wear)    84
    Knife     2025-08-17  2025-11-11  failed (wear)    87
    Knife     2024-05-16  2024-08-13  failed (wear)    90

    """

  with_records(shop, four_seasons, () => {
    expect run_command("b.csv r.csv --today 2027-01-05") == CommandResult { stdout: expected }
  })
}

test "a Brazilian spreadsheet, with notes and a blank row, gives its report and plot"
    with scenarios {
  shop = """
    Motivo;POSIÇÃO;Instalacao;Remoção;Observação\r
    desgaste;Terno 1 LA;01/03/2023;02/05/2025;"pista marcada; trocar a graxa"\r
    ;Terno 1 LA;02/05/2025;;\r
    fadiga;Terno 2 LA;01/03/2023;09/09/2025;"folga alta,
    ver o eixo"\r
    ;Terno 2 LA;09/09/2025;;\r
    Desgaste;Terno 3 LA;01/03/2023;29/10/2025;\r
    ;Terno 3 LA;29/10/2025;;\r
    lascamento;Picador;01/03/2023;27/06/2026;\r
    ;Picador;27/06/2026;;\r
    preventiva;Exaustor;01/03/2023;25/07/2024;\r
    ;Exaustor;25/07/2024;;\r
    desgaste;Esteira de bagaço;01/03/2023;13/05/2026;\r
    ;Esteira de bagaço;13/05/2026;;\r
    ;Desfibrador;01/03/2023;;\r
    preventiva;Bomba;01/03/2023;26/07/2025;\r
    ;Bomba;26/07/2025;;\r
    ;;;;\r

    """

  mill = """
    Início;Fim\r
    01/05/2023;30/11/2023\r
    01/05/2024;30/11/2024\r
    01/05/2025;30/11/2025\r
    01/05/2026;30/11/2026\r

    """

  expected = """
    Wear: risk rises with age
    Replace 4 bearings whose chance of lasting the next season is below 80%.
    Caution: The line rests on only 5 failures, so the chances are rough.

    Failed                  5
    Removed healthy         2
    Still installed         8
    Last running day        2026-11-30
    Slope (β)               4.55
    95% range of the slope  2.08 to 8.02
    10% fail by (B10)       445 days
    63.2% fail by (η)       730 days
    Next season             214 days
    A new bearing's chance  99%

    Chance of lasting the next season
    Position           Days  Chance
    Desfibrador         856      2%  replace
    Exaustor            557     37%  replace
    Terno 1 LA          427     62%  replace
    Bomba               342     77%  replace
    Terno 2 LA          297     83%
    Terno 3 LA          247     88%
    Esteira de bagaço   202     92%
    Picador             157     95%

    Failures, as plotted
    Position           Days  Adjusted rank  Failed by then
    Terno 1 LA          430           1.78            9.6%
    Terno 2 LA          560           4.15           25.0%
    Terno 3 LA          610           6.52           40.4%
    Esteira de bagaço   655           8.89           55.8%
    Picador             700          11.26           71.2%

    Service lives, in running days
    Position           Installed   Removed     Outcome               Days
    Picador            2026-06-27              still running          157
    Esteira de bagaço  2026-05-13              still running          202
    Terno 3 LA         2025-10-29              still running          247
    Terno 2 LA         2025-09-09              still running          297
    Exaustor           2023-03-01  2024-07-25  healthy (preventiva)   300
    Bomba              2025-07-26              still running          342
    Terno 1 LA         2025-05-02              still running          427
    Terno 1 LA         2023-03-01  2025-05-02  failed (desgaste)      430
    Bomba              2023-03-01  2025-07-26  healthy (preventiva)   515
    Exaustor           2024-07-25              still running          557
    Terno 2 LA         2023-03-01  2025-09-09  failed (fadiga)        560
    Terno 3 LA         2023-03-01  2025-10-29  failed (Desgaste)      610
    Esteira de bagaço  2023-03-01  2026-05-13  failed (desgaste)      655
    Picador            2023-03-01  2026-06-27  failed (lascamento)    700
    Desfibrador        2023-03-01              still running          856

    """

  with_records(shop, mill, () => {
    expect run_command("b.csv r.csv --today 05/01/2027 -o plot.svg")
      == CommandResult { stdout: expected }

    plot = read_file("plot.svg") else ""
    expect plot.count("<circle class='failure") == 5 and plot.count("class='track'") == 8
  })
}
