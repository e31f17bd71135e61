import ./advice { Goal }
import ./bearings { Bearing }
import ./calendar { Calendar, Run }
import ./reasons { Reasons }
import ./samples { life, study_of }
import ./sheet

// Today is the latest of these days.
fn stops_with(installed: [Day], runs: [(Day, Day)]) -> List<(Day, Day)> {
  today = max(installed.max() else 0, runs.map(((_, last)) => last).max() else 0)
  long_stops(
    Study(
      installed.map(day => Bearing { line: 2, position: "{day}", installed: day, removal: none }),
      Calendar(runs.map(((first, last)) => Run { first, last })),
      Goal { season: 200, target: 80 },
      today,
    )
  )
}

test "a season that's missing from the record is noticed, wherever it is" {
  expect stops_with([0], [(365, 564)]) == [(0, 364)]
  expect stops_with([0], [(730, 929), (0, 199), (10, 20)]) == [(200, 729)]
  expect stops_with([0, 600], [(0, 199)]) == [(200, 600)]
}

test "an off-season isn't a missing season, and nor is a stop before any bearing" {
  expect stops_with([0, 700], [(100, 199), (440, 564)]) == []
  expect stops_with([1000], [(0, 199), (1000, 1199)]) == []
}

test "a stop is long from its 241st day" {
  expect stops_with([0], [(0, 9), (251, 260)]) == [(10, 250)]
  expect stops_with([0, 250], [(0, 9)]) == [(10, 250)]
  expect stops_with([0, 249], [(0, 9)]) == []
}

test "a removal long after the last run is mentioned, with the missing dates" {
  expect list(study_of([life(samples.last_day + 300, :removed_healthy)])) == [
    "No running days are listed from 1997-05-20 to 1998-03-15. If the mill ran then, the lives are too short.",
  ]
}

expect list(study_of(samples.drawn_lives(3.0, 60, 1))) == []

test "a failure that can't be plotted is mentioned" {
  expect list(study_of([life(0, :failed), life(0, :running)]))
    == ["1 bearing failed with no running days, and can't be plotted."]
}

test "a line that the survivors contradict isn't trusted" {
  batch = [50, 51, 52].map(days => life(days, :failed))
  found = list(study_of(batch + List.filled(30, life(1000, :running))))
  expect found.size == 2
  expect found[0] == "The line rests on only 3 failures, so the chances are rough."
  expect found[1]
    == "A line through the points doesn't agree with all the lives. Look for a bad batch, or a second cause."
}

test "it's said when replacing can't reach the target" {
  worn = List.filled_by(10, at => life(100 + 10 * at, :failed))
  expect list(study_of(worn)) == ["Even a new bearing falls short of the 80% target."]
}

test "a line is rough until it has 10 failures" {
  failures = List.filled_by(10, at => life(1000 + 100 * at, :failed))
  expect list(study_of(failures)) == []
  expect list(study_of(failures[1..] + [life(0, :failed)])).last()
    == "The line rests on only 9 failures, so the chances are rough."
}

test "the target only matters under wear, and a new bearing may just meet it" {
  study = samples.study_like(each(:wear, :early_failures))
  fit = study.single_fit() else panic("there's a fit")
  excess = each(0, 1)
  goal = Goal { ..study.goal, target: study.chance(0) + excess }
  found = list(Study(study.lives.map(each => each.bearing), study.mill, goal, study.today))
  expect found.any(caution => caution.starts_with("Even a new bearing"))
    == (excess == 1 and fit.trend() is :wear)
}

type Stay = Int where 0 <= it <= 2
type Stays = List<Stay> where it.size <= 5

fn cautions_for(rows: [Text]) -> List<Text> {
  text = "position,installed,removed,reason\n{rows.join("\n")}"
  mill = Calendar([Run { first: 0, last: 30 }])
  list(Study(bearings.read(text, Reasons([], []), 30), mill, Goal { season: 5, target: 80 }, 30))
}

test "a row that's typed twice is refused or mentioned" (
  stays: Stays,
  pick: u8,
  in_capitals: Bool,
) {
  // One bearing follows another in the same position, and each comes out for its own reason.
  reasons = ["wear", "seized", "overhaul", "fatigue", "preventive"]
  var rows = List<Text>(), day = 1
  for at, stay in stays {
    rows.push("a,{day}/1/1970,{day + stay}/1/1970,{reasons[at]}")
    day += stay
  }

  rows.push("a,{day}/1/1970,,")
  expect not cautions_for(rows).any(caution => caution.starts_with("Line"))

  again = rows[Int(pick) % rows.size]
  rows.push(if in_capitals { again.upper_ascii() } else { again })
  found = cautions_for(rows) catch sheet.Problem(problem) {
    expect problem.message.contains("still held the bearing")
    return
  }

  expect found.any(caution => caution.starts_with("Line {rows.size + 1} repeats an earlier row"))
}
