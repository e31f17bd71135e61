// What README.md says of its examples.
import server/scenarios { move_clock, run_command, write_file }
import ../likelihood
import ../main { with_records }
import ../samples { life }
import ./records { bearings_example, example_runs, mounting_example }

const readme: Str = embed "../../README.md"

// The lines of each fenced block that's marked with this language.
fn blocks(language: Str) -> List<Text> {
  readme.split_text("```{language}\n").list()[1..].map(rest => copy rest.cut_text("```").0)
}

test "each command in README.md prints what's shown below it, on any later day" with scenarios {
  (commands, outputs) = (blocks("sh"), blocks("text"))
  expect commands.size == 3 and outputs.size == 3
  with_records("", "", () => {
    move_clock(24h * each(0, 3650))
    write_file("tmp/main", "")
    write_file("example/bearings.csv", bearings_example)
    write_file("example/mounting.csv", mounting_example)
    write_file("example/runs.csv", example_runs)
    for at, command in commands {
      arguments = command.cut_text("tmp/main ").1 else panic("it runs the program")
      report = run_command(arguments.replace("\\\n", "").words().list().join(" ")).stdout
      expect report.contains(outputs[at])
    }
  })
}

test "README.md's example of a flatter line" {
  lives = [life(500, :failed), life(600, :failed)] + List.filled(8, life(856, :running))
  expect likelihood.estimate(lives).line.slope.to_fixed(2) == "1.28"
}

test "README.md's example has wear that one line misses" with scenarios {
  with_records("", "", () => {
    write_file("b.csv", mounting_example)
    write_file("r.csv", example_runs)
    expect run_command("b.csv r.csv").stdout.starts_with("No clear link between age and risk\n")

    verdict = "Wear and early failures\nReplace 8 bearings whose"
    apart = run_command("b.csv r.csv --by-cause").stdout
    expect apart.starts_with(verdict) and apart.contains("fadiga rests on only 6 failures")

    pooled = run_command("b.csv r.csv --cause lascamento=desgaste --cause fadiga=desgaste").stdout
    expect pooled.starts_with(verdict) and pooled.contains("""
      desgaste          30       4.72  3.47 to 6.20  535 days         861 days  wear
      travamento        12       0.23  0.12 to 0.39   19 days  over 99999 days  early failures
      """)
  })
}

test "README.md's example of an age limit" with scenarios {
  with_records("", "", () => {
    write_file("b.csv", bearings_example)
    write_file("r.csv", example_runs)
    expect run_command("b.csv r.csv --max-age 600").stdout.lines()[1]
      == "Replace 14 bearings: 10 below the 80% target, and 4 more that would pass 600 days."
  })
}
