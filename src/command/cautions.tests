// When the command gives each caution for a slip. Whole reports are in caution_reports.tests.
import time
import server/scenarios { CommandResult, move_clock, read_file, run_command, write_file }
import ../main { with_mill, with_records }
import ./records { bearings_example, example_runs, four_seasons, sample_bearings }

fn date_of(ago: Int) -> Text { "{time.date(Clock.now() - 24h * ago)}" }

// ## Overlapping runs

// Short runs in one fortnight often share a day or more.
type Start = Int where 10 <= it <= 20
type Extra = Int where 0 <= it <= 4
type CloseRuns = List<(Start, Extra)> where 1 <= it.size <= 5

// The first day that two runs share, if they share at least two, in days ago.
fn earliest_overlap(ran: CloseRuns) -> Int? {
  var starts = List<Int>()
  for at, (from, extra) in ran {
    for (other_from, other_extra) in ran[..at] {
      var common = List<Int>()
      for ago in from - extra..=from {
        if other_from - other_extra <= ago <= other_from { common.push(ago) }
      }

      if common.size >= 2 { starts += common }
    }
  }

  starts.max()
}

// The sample's bearings went in long before these runs, so there's always another caution.
test "just the runs that overlap get a caution, before all the others" (ran: CloseRuns)
    with scenarios {
  with_mill(() => {
    rows = ran.map(((from, extra)) => "{date_of(from)},{date_of(from - extra)}\n")
    write_file("r", "from,to\n{rows.join("")}")
    report = run_command("b r -o p.svg").stdout
    for shown in [report, read_file("p.svg") else ""] {
      expect shown.contains("Caution: No running days are listed")
      if earliest_overlap(ran) is some(ago) {
        expect (shown.cut_text("Caution: ").1 else "").starts_with(
          "Two runs overlap from {date_of(ago)}. Check their dates."
        )
        expect shown.count("overlap") == 1
      } else {
        expect not shown.contains("overlap")
      }
    }
  })
}

// ## Missing runs

test "it's noticed when the latest season was never added to the runs" with scenarios {
  with_mill(() => {
    move_clock(24h * 366)
    caution = "Caution: No running days are listed from 2019-11-27 to 2021-01-20."
    expect run_command("b r -o p.svg").stdout.contains(caution)
    expect (read_file("p.svg") else "").contains(caution)
  })
}

type DaysAgo = Int where 0 <= it <= 1200
type Length = Int where 0 <= it <= 300
type Runs = List<(DaysAgo, Length)> where 1 <= it.size <= 3
type Stays = List<(DaysAgo, Length?)> where 1 <= it.size <= 3

// Each stop that a caution names, from its first day to its last, in days ago.
fn stops_named(report: Str) -> List<(Int, Int)> {
  today = time.date(Clock.now()).day_number()
  report.lines().filter_map(line => {
    dates = try line.strip_prefix("Caution: No running days are listed from ")
    first = try time.Date.parse(dates[..10])
    last = try time.Date.parse(dates[14..24])
    (today - first.day_number(), today - last.day_number())
  })
}

test "no bearing sits through a long stop without a caution" (ran: Runs, stays: Stays)
    with scenarios {
  with_mill(() => {
    var mill = "from,to\n", shop = "position,installed,removed,reason\n"
    for (from, length) in ran {
      mill.add("{date_of(from)},{date_of(max(from - length, 0))}\n")
    }

    for at, (from, length) in stays {
      removal: Text = length.map(days => "{date_of(max(from - days, 0))},wear") else ","
      shop.add("P{at},{date_of(from)},{removal}\n")
    }

    write_file("r", mill)
    write_file("b", shop)
    named = stops_named(run_command("b r").stdout)
    for (first, last) in named {
      expect first - last >= 240 and last >= 0
      expect ran.all(((from, length)) => from < last or from - length > first)
    }

    for (installed, stay) in stays {
      var idle = 0
      for ago in reverse max(installed - (stay else installed), 0)..=installed {
        idle = if ran.any(((from, length)) => from - length <= ago <= from) { 0 } else { idle + 1 }
        if idle > 240 {
          expect named.any(((first, last)) => last <= ago and ago + 240 <= first)
        }
      }
    }
  })
}

// ## Repeated rows

test "a row that's typed twice is noticed, even if its bearing lasted one day" with scenarios {
  with_mill(() => {
    row = "A,2019-05-20,2019-05-20,seized"
    write_file("b", "{sample_bearings}\n{row}\n{row}\n")
    expect run_command("b r").stdout
      .contains("Caution: Line 12 repeats an earlier row, and is counted as another bearing.\n")
  })
}

// ## Empty positions

test "a wrong year can't hide the example's worst bearing in silence" with scenarios {
  shop = bearings_example.replace("LA;21/01/2020;;", "LA;21/01/2026;;")
  with_records("", "", () => {
    write_file("b.csv", bearings_example)
    write_file("r.csv", example_runs)
    expect not run_command("b.csv r.csv").stdout.contains("Caution")

    write_file("b.csv", shop)
    caution = "Caution: Redutor terno 4 LA stands empty for 1224 running days after 2020-01-21."
    expect run_command("b.csv r.csv -o p.svg").stdout.contains(caution)
    expect (read_file("p.svg") else "").contains(caution)
  })
}

// ## Reasons that no row has

// The spellings in each pair are the same reason. The first three mean failure.
const spellings: List<List<Text>> = [
  ["wear", "WEAR"],
  ["ruído", "Ruido"],
  ["trinca", "Trinca"],
  ["revisão", "REVISAO"],
  ["sold", "Sold"],
  ["desgate", "Desgate"],
]

type Which = Int where 0 <= it <= 5
type Spelling = Int where 0 <= it <= 1
type Words = List<(Which, Spelling)> where it.size <= 6

test "just the overrules that no row has get a caution, and they change nothing else" (
  in_rows: Words,
  given: Words,
) with scenarios {
  var shop = "position,installed,removed,reason\nPump,2023-03-01,,\n"
  var used = List<Text>(), all = List<Text>(), unused = List<(Which, Text)>()
  for (which, spelling) in given {
    (reason, meaning) = (spellings[which][spelling], if which < 3 { "failure" } else { "healthy" })
    all.push("--{meaning} {reason}")
    if in_rows.any(row => row.0 == which) {
      used.push("--{meaning} {reason}")
    } else if not unused.any(earlier => earlier.0 == which) {
      unused.push((which, "Caution: No row has the reason \"{reason}\".\n"))
    }
  }

  // A row's reason is known or given, or the row would be refused. The first bearing never ran.
  for at, (which, spelling) in in_rows {
    if which is 0 | 3 or given.any(word => word.0 == which) {
      shop.add("P{at},2023-03-01,2023-{(4 + at).zero_pad(2)}-15,{spellings[which][spelling]}\n")
    }
  }

  cautions = unused.sorted_by(each => each.0 >= 3).map(each => each.1).join("")
  with_records(shop, four_seasons, () => {
    plain = run_command("b.csv r.csv {used.join(" ")}").stdout
    (verdict, some(rest)) = plain.cut_text("\n\n") else panic("the figures follow")
    expect not verdict.contains("No row has")
    expect run_command("b.csv r.csv {all.join(" ")}")
      == CommandResult { stdout: "{verdict}\n{cautions}\n{rest}" }
  })
}
