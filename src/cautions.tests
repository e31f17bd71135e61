import ./advice { Goal }
import ./bearings { Bearing }
import ./calendar { Calendar, Run }
import ./lives { Outcome }
import ./reasons { Reasons }
import ./samples { life, study_of }
import ./sheet
import ./shop { Record, Turn, days_run, records_of }

// Today is the latest of these days.
fn stops_with(installed: [Day], runs: [(Day, Day)]) -> List<(Day, Day)> {
  today = max(installed.max() else 0, runs.map(((_, last)) => last).max() else 0)
  long_stops(
    Study(
      installed.map(day => Bearing { line: 2, position: "{day}", installed: day, removal: none }),
      Calendar(runs.map(((first, last)) => Run { first, last })),
      Goal { season: 200, target: 80 },
      today,
    )
  )
}

test "a season that's missing from the record is noticed, wherever it is" {
  expect stops_with([0], [(365, 564)]) == [(0, 364)]
  expect stops_with([0], [(730, 929), (0, 199), (10, 20)]) == [(200, 729)]
  expect stops_with([0, 600], [(0, 199)]) == [(200, 600)]
}

test "an off-season isn't a missing season, and nor is a stop before any bearing" {
  expect stops_with([0, 700], [(100, 199), (440, 564)]) == []
  expect stops_with([1000], [(0, 199), (1000, 1199)]) == []
}

test "a stop is long from its 241st day" {
  expect stops_with([0], [(0, 9), (251, 260)]) == [(10, 250)]
  expect stops_with([0, 250], [(0, 9)]) == [(10, 250)]
  expect stops_with([0, 249], [(0, 9)]) == []
}

test "a removal long after the last run is mentioned, with the missing dates" {
  expect list(study_of([life(samples.last_day + 300, :removed_healthy)])) == [
    "No running days are listed from 1997-05-20 to 1998-03-15. If the mill ran then, the lives are too short.",
  ]
}

expect list(study_of(samples.drawn_lives(3.0, 60, 1))) == []

test "a failure that can't be plotted is mentioned" {
  expect list(study_of([life(0, :failed), life(0, :running)]))
    == ["1 bearing failed with no running days, and can't be plotted."]
}

test "a line that the survivors contradict isn't trusted" {
  batch = [50, 51, 52].map(days => life(days, :failed))
  found = list(study_of(batch + List.filled(30, life(1000, :running))))
  expect found.size == 2
  expect found[0] == "The line rests on only 3 failures, so the chances are rough."
  expect found[1]
    == "A line through the points doesn't agree with all the lives. Look for a bad batch, or a second cause."
}

test "it's said when replacing can't reach the target" {
  worn = List.filled_by(10, at => life(100 + 10 * at, :failed))
  expect list(study_of(worn)) == ["Even a new bearing falls short of the 80% target."]
}

test "a line is rough until it has 10 failures" {
  failures = List.filled_by(10, at => life(1000 + 100 * at, :failed))
  expect list(study_of(failures)) == []
  expect list(study_of(failures[1..] + [life(0, :failed)])).last()
    == "The line rests on only 9 failures, so the chances are rough."
}

test "the target only matters under wear, and a new bearing may just meet it" {
  study = samples.study_like(each(:wear, :early_failures))
  fit = samples.single_fit(study) else panic("there's a fit")
  excess = each(0, 1)
  goal = Goal { ..study.goal, target: study.chance(0) + excess }
  found = list(samples.redo(study, goal))
  expect found.any(caution => caution.starts_with("Even a new bearing"))
    == (excess == 1 and fit.trend() is :wear)
}

type Stay = Int where 0 <= it <= 2
type Stays = List<Stay> where it.size <= 5

fn study_of_rows(rows: [Text]) -> Study {
  text = "position,installed,removed,reason\n{rows.join("\n")}"
  mill = Calendar([Run { first: 0, last: 30 }])
  Study(bearings.read(text, Reasons([], []), 30), mill, Goal { season: 5, target: 80 }, 30)
}

fn cautions_for(rows: [Text]) -> List<Text> { list(study_of_rows(rows)) }

test "a row that's typed twice is refused or mentioned" (
  stays: Stays,
  pick: u8,
  in_capitals: Bool,
) {
  // One bearing follows another in the same position, and each comes out for its own reason.
  reasons = ["wear", "seized", "overhaul", "fatigue", "preventive"]
  var rows = List<Text>(), day = 1
  for at, stay in stays {
    rows.push("a,{day}/1/1970,{day + stay}/1/1970,{reasons[at]}")
    day += stay
  }

  rows.push("a,{day}/1/1970,,")
  expect not cautions_for(rows).any(caution => caution.starts_with("Line"))

  again = rows[Int(pick) % rows.size]
  rows.push(if in_capitals { again.upper_ascii() } else { again })
  found = cautions_for(rows) catch sheet.Problem(problem) {
    expect problem.message.contains("still held the bearing")
    return
  }

  expect found.any(caution => caution.starts_with("Line {rows.size + 1} repeats an earlier row"))
}

// The tests below draw a shop's records, and work out its cautions by counting day by day.
type Days = Int where 0 <= it <= 12
type Start = Int where 0 <= it <= 50
type Runs = List<(Start, Days)> where 1 <= it.size <= 4
type Place = Int where 1 <= it <= 3
type History = List<(Place, Days, Days, Outcome)> where 1 <= it.size <= 12

fn turns_of(drawn: History) -> List<Turn> {
  drawn.map(((place, wait, days, outcome)) => Turn { place, wait, days, outcome })
}

fn runs_of(drawn: Runs) -> List<Run> {
  drawn.map(((first, more)) => Run { first, last: first + more })
}

test "just the plotted failures that are dated over a week after a run are counted" (
  history: History,
  drawn_runs: Runs,
  seed: u8,
) {
  (records, runs) = (records_of(turns_of(history), seed), runs_of(drawn_runs))
  var plotted = 0, late_lines = List<Int>()
  for at, record in records {
    if record.outcome is not :failed { continue }
    last_ran = days_run(runs, record.installed, record.ends).last() else continue
    plotted += 1
    if record.ends - last_ran > 7 { late_lines.push(at + 2) }
  }

  found = list(shop.study_of(records, runs, :english))
  expect found.filter(caution => caution.starts_with("Failures dated"))
    == late_lines.first_items(1).map(line => {
      "Failures dated over 7 days after the mill last ran: {late_lines.size} of {plotted},"
        + " first on line {line}. Late dates can look like wear, or a run may be missing."
    })
}

test "a failure is late from the 8th day after a run, but not on the day that the mill restarts" {
  (ends, is_late) = each((17, false), (18, true), (39, true), (40, false))
  failure = Record { position: "fan", installed: 0, ends, outcome: :failed }
  found = list(shop.study_of([failure], runs_of([(0, 10), (40, 5)]), :english))
  expect found.any(caution => caution.starts_with("Failures dated")) == is_late
}

test "just the positions that stand empty for over 7 running days are named" (
  history: History,
  drawn_runs: Runs,
  seed: u8,
) {
  (records, runs) = (records_of(turns_of(history), seed), runs_of(drawn_runs))
  var expected = List<(Int, Text)>()
  for at, record in records {
    // Several bearings can come out on one day, and only the last leaves the position empty.
    var stays = List<Record>(), is_last_out = true
    for other_at, other in records {
      if not other.position.equals_no_case_ascii(record.position) { continue }
      stays.push(other)
      if other.ends == record.ends and (other.installed, other_at) > (record.installed, at) {
        is_last_out = false
      }
    }

    var day = record.ends + 1
    while day <= shop.today and not stays.any(stay => stay.installed <= day <= stay.ends) {
      day += 1
    }

    empty = days_run(runs, record.ends + 1, day - 1).size
    if is_last_out and empty > 7 {
      removed = shop.date(record.ends)
      words = "{record.position} stands empty for {empty} running days after {removed}."
      expected.push((record.ends, "{words} Check for a missing row or a wrong date."))
    }
  }

  found = list(shop.study_of(records, runs, :english))
  expect found.filter(caution => caution.contains("stands empty"))
    == expected.sorted_by(each => each.0).map(each => each.1)
}

test "a swap on the earliest date that can be typed leaves nothing empty" {
  found = cautions_for(["a,0000-01-01,0000-01-01,overhaul", "a,0000-01-01,,"])
  expect not found.any(caution => caution.contains("stands empty"))
}

test "a line break in a position doesn't break the caution that it stands empty" {
  expect lines(study_of_rows(["\"drive\nend\",1/1/1970,2/1/1970,overhaul"])) == [
    "Caution: drive\u{fffd}end stands empty for 29 running days after 1970-01-02. Check for a missing row or a wrong date.",
  ]
}

test "a line break in a position doesn't break the caution that it would pass the limit" {
  expect lines(samples.with_limit(study_of([life(5, :running, "drive\nend")]), 204)) == [
    "Caution: Not marked, but would pass 204 days: drive\u{fffd}end. The records don't show that a new bearing is better.",
  ]
}

test "a blank overrule isn't an installed bearing's reason, and a line break isn't printed" {
  plain = study_of([life(5, :running)])
  expect lines(samples.redo(plain, plain.goal, overrules: ["", "worn\nout"]))
    == [`Caution: No row has the reason "".`, "Caution: No row has the reason \"worn\u{fffd}out\"."]
}
