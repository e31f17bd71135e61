import ./advice { Goal }
import ./bearings { Bearing }
import ./calendar { Calendar, Run }
import ./samples { life, study_of }

fn stops_with(installed: [Day], runs: [(Day, Day)]) -> List<(Day, Day)> {
  long_stops(
    Study(
      installed.map(day => Bearing { line: 2, position: "{day}", installed: day, removal: none }),
      Calendar(runs.map(((first, last)) => Run { first, last })),
      Goal { season: 200, target: 80 },
    )
  )
}

test "a season that's missing from the record is noticed, wherever it is" {
  expect stops_with([0], [(365, 564)]) == [(0, 364)]
  expect stops_with([0], [(730, 929), (0, 199), (10, 20)]) == [(200, 729)]
  expect stops_with([0, 600], [(0, 199)]) == [(200, 600)]
}

test "an off-season isn't a missing season, and nor is a stop before any bearing" {
  expect stops_with([0, 700], [(100, 199), (440, 564)]) == []
  expect stops_with([1000], [(0, 199), (1000, 1199)]) == []
}

expect list(study_of(samples.drawn_lives(3.0, 60, 1))) == []

test "a failure that can't be plotted is mentioned" {
  expect list(study_of([life(0, :failed), life(0, :running)]))
    == ["1 bearing failed with no running days, and can't be plotted."]
}

test "a line that the survivors contradict isn't trusted" {
  batch = [50, 51, 52].map(days => life(days, :failed))
  found = list(study_of(batch + List.filled(30, life(1000, :running))))
  expect found.size == 2
  expect found[0] == "The line rests on only 3 failures, so the chances are rough."
  expect found[1].starts_with("A line through the points doesn't agree with all the lives")
}

test "it's said when replacing can't reach the target" {
  worn = List.filled_by(10, at => life(100 + 10 * at, :failed))
  expect list(study_of(worn)) == ["Even a new bearing falls short of the 80% target."]
}
