// Files and records that the command refuses.
import server/scenarios { CommandResult, run_command, write_file }
import ../main { refusal, with_mill, with_records }
import ./records { four_seasons, worn_rolls }

test "a file that's missing or wrong is named" with scenarios {
  with_mill(() => {
    expect run_command("b x") == refusal(2, `"x": no such file or folder`)
    write_file("r", "from,to\n2018-05-01,2918-11-16\n")
    expect run_command("b r") == refusal(1, "r:2: 2918-11-16 is in the future")
  })
}

// ## The bearings

test "the shop says what its own reasons mean" with scenarios {
  with_mill(() => {
    write_file("b", "position,installed,removed,reason\nA,2018-03-01,2018-05-09,noise\n")
    expect run_command("b r")
      == refusal(1, `b:2: is "noise" a failure? Name it with --failure or --healthy`)
    expect run_command("b r --failure noise").stdout.contains("failed (noise)")
    expect run_command("b r --healthy noise").stdout.contains("healthy (noise)")
    expect run_command("b r --failure noise --healthy noise")
      == refusal(2, `"noise" is both --failure and --healthy`)
  })
}

test "a reason that isn't known is refused with its line" with scenarios {
  shop = """
    position,installed,removed,reason
    Fan,2023-03-01,2024-06-10,wear
    Fan,2024-06-10,2025-07-01,noise

    """

  with_records(shop, four_seasons, () => {
    expect run_command("b.csv r.csv --today 2027-01-05")
      == refusal(1, `b.csv:3: is "noise" a failure? Name it with --failure or --healthy`)
  })
}

test "two bearings can't be in one position at once" with scenarios {
  shop = """
    position,installed,removed,reason
    Fan,2023-03-01,,
    Pump,2023-03-01,,
    FAN,2025-02-01,,

    """

  with_records(shop, four_seasons, () => {
    expect run_command("b.csv r.csv --today 2027-01-05")
      == refusal(1, `b.csv:4: "FAN" still held the bearing from line 2`)
  })
}

test "ditto marks can't hide a row" with scenarios {
  shop = """
    position,installed,removed,reason,note
    Fan,2023-03-01,,,new
    Pump,2023-03-01,,,"
    Knife,2023-03-01,,,"

    """

  with_records(shop, four_seasons, () => {
    expect run_command("b.csv r.csv --today 2027-01-05")
      == refusal(1, `b.csv:3: a quote in this row runs on into the rows below`)
  })
}

// ## The runs

const too_long = "the run lasts more than 365 days. Check the years, or split the run if the mill really never stopped"

test "a run that begins in a mistyped year is refused" with scenarios {
  with_records(worn_rolls, four_seasons.replace("2025-05-01", "2015-05-01"), () => {
    expect run_command("b.csv r.csv --today 2027-01-05") == refusal(1, "r.csv:4: {too_long}")
  })
}

test "a mill that ran for all of a leap year has to split the run" with scenarios {
  expected = """
    Too few failures to fit a line
    A line needs failures at two different ages, so no chances are given.

    Failed            0
    Removed healthy   0
    Still installed   1
    Last running day  2024-12-31

    Service lives, in running days
    Position  Installed   Removed  Outcome        Days
    Pump      2024-01-01           still running   366

    """

  pump = "position,installed,removed,reason\nPump,2024-01-01,,\n"
  with_records(pump, "from,to\n2024-01-01,2024-12-31\n", () => {
    expect run_command("b.csv r.csv --today 2025-08-28") == refusal(1, "r.csv:2: {too_long}")

    write_file("r.csv", "from,to\n2024-01-01,2024-12-30\n2024-12-30,2024-12-31\n")
    expect run_command("b.csv r.csv --today 2025-08-28") == CommandResult { stdout: expected }
  })
}
