// The next season's length and the target, with and without --season and --target.
import server/scenarios { read_file, run_command, write_file }
import ../main { refusal, with_mill }
import ./records { sample_runs }

test "the season comes from the mill's record unless it's set" with scenarios {
  with_mill(() => {
    write_file("r", "{sample_runs}\n2019-12-01,2019-12-10\n")
    expect run_command("b r").stdout.contains("Next season             210 days\n")
  })
}

test "the season and the target can be set" with scenarios {
  with_mill(() => {
    expect run_command("b r --season 50").stdout
      .contains("D          200     68%  replace\nA          181     83%\nB          150     95%\n")
    expect run_command("b r --season 50 --target 84").stdout.contains("Replace 2 bearings whose")
    expect run_command("b r --season 50 --target 83").stdout.contains("Replace 1 bearing whose")
    expect run_command("b r --season 50 --target 68").stdout.contains("No installed bearing is due")
    expect run_command("b r --season 0")
      == refusal(2, "--season: has to be from 1 to 366 (see --help)")
    expect run_command("b r --target 100")
      == refusal(2, "--target: has to be from 1 to 99 (see --help)")
  })
}

test "the report and the plot both go by the season and the target that were set" with scenarios {
  with_mill(() => {
    report = run_command("b r --season 250 --target 70 -o p.svg").stdout
    plot = read_file("p.svg") else ""
    for shown in [report, plot] {
      expect shown.contains(
        "Replace 3 bearings whose chance of lasting the next season is below 70%."
      )
      expect shown.contains("Even a new bearing falls short of the 70% target.")
    }

    expect report.contains("Next season             250 days\nA new bearing's chance  65%\n")
    expect plot.contains("another season of 250 running days (the mark is the 70% target)")
  })
}
