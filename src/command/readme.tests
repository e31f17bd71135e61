// What README.md says of its examples.
import server/scenarios { run_command, write_file }
import ../main { with_records }
import ./records { bearings_example, example_runs, mounting_example }

test "README.md's example has wear that one line misses" with scenarios {
  with_records("", "", () => {
    write_file("b.csv", mounting_example)
    write_file("r.csv", example_runs)
    expect run_command("b.csv r.csv").stdout.starts_with("No clear link between age and risk\n")

    verdict = "Wear and early failures\nReplace 8 bearings whose"
    apart = run_command("b.csv r.csv --by-cause").stdout
    expect apart.starts_with(verdict) and apart.contains("fadiga rests on only 6 failures")

    pooled = run_command("b.csv r.csv --cause lascamento=desgaste --cause fadiga=desgaste").stdout
    expect pooled.starts_with(verdict) and pooled.contains("""
      desgaste          30       4.72  3.47 to 6.20  535 days         861 days  wear
      travamento        12       0.23  0.12 to 0.39   19 days  over 99999 days  early failures
      """)
  })
}

test "README.md's example of an age limit" with scenarios {
  with_records("", "", () => {
    write_file("b.csv", bearings_example)
    write_file("r.csv", example_runs)
    expect run_command("b.csv r.csv --max-age 600").stdout.lines()[1]
      == "Replace 14 bearings: 10 below the 80% target, and 4 more that would pass 600 days."
  })
}
