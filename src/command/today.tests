// What the command takes for today, with and without --today.
import time
import server/scenarios { CommandResult, move_clock, read_file, run_command, write_file }
import ../main { refusal, with_mill, with_records }
import ./records { four_seasons, sample_runs, worn_rolls }

test "the mill can have run today, but not tomorrow" with scenarios {
  with_mill(() => {
    today = time.date(Clock.now())
    write_file("r", "{sample_runs}\n{today},{today}\n")
    expect run_command("b r").stdout.contains("Last running day        {today}\n")

    tomorrow = time.date(Clock.now() + 24h)
    write_file("r", "{sample_runs}\n{today},{tomorrow}\n")
    expect run_command("b r") == refusal(1, "r:5: {tomorrow} is in the future")
  })
}

test "--today has to be a date" with scenarios {
  typed = each("", "yesterday", "3/1/20", "29/02/2019", "2020/01/03")
  with_mill(() => {
    expect run_command("b r --today={typed}") == refusal(
      2,
      "--today: expected a date such as 2026-04-30 or 30/04/2026, but found \"{typed}\"",
    )
  })
}

test "--today can be the real today, but no later" with scenarios {
  later = each("2027-03-02", "2999-01-01")
  with_records(worn_rolls, four_seasons, () => {
    expect run_command("b.csv r.csv --today 2027-03-01") == run_command("b.csv r.csv")
    expect run_command("b.csv r.csv --today {later}")
      == refusal(2, "--today: {later} is in the future")
  })
}

test "a record that's later than --today is refused" with scenarios {
  with_records(worn_rolls, four_seasons, () => {
    expect run_command("b.csv r.csv --today 2026-11-30").exit_code == 0
    expect run_command("b.csv r.csv --today 2026-11-29")
      == refusal(1, "r.csv:5: 2026-11-30 is in the future")
    expect run_command("b.csv r.csv --today 04/10/2026")
      == refusal(1, "b.csv:10: 2026-10-05 is in the future")
  })
}

type Wait = Int where 0 <= it <= 1200

test "--today makes that day's report and plot again" (until_made: Wait, until_remade: Wait)
    with scenarios {
  set_time_limit(120s)
  with_mill(() => {
    move_clock(24h * until_made)
    day = time.date(Clock.now())
    made = run_command("b r -o made.svg")
    expect made.exit_code == 0

    move_clock(24h * until_remade)
    for typed in ["{day}", "{day.day}/{day.month}/{day.year}"] {
      expect run_command("b r -o remade.svg --today {typed}") == made
      expect read_file("remade.svg") == read_file("made.svg")
    }
  })
}
