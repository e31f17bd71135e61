type NearDay = Int where -20 <= it <= 20

test "only the days in a run count, and both of its ends do" {
  mill = Calendar([Run { first: 10, last: 19 }, Run { first: 100, last: 100 }])
  expect mill.running_days(0, 1000) == 11
  expect mill.running_days(19, 100) == 2
  expect mill.running_days(20, 99) == 0
  expect mill.running_days(101, 200) == 0
  expect mill.running_days(15, 14) == 0
}

test "a day that's listed twice counts once" {
  mill = Calendar([Run { first: 5, last: 9 }, Run { first: 0, last: 6 }, Run { first: 5, last: 9 }])
  expect mill.running_days(0, 9) == 10
}

test "matches a count made day by day" (ends: List<(NearDay, NearDay)>, a: NearDay, b: NearDay) {
  if ends.is_empty() { return }
  runs = ends.map(((one, other)) => Run { first: min(one, other), last: max(one, other) })
  var expected = 0
  for day in a..=b {
    if runs.any(run => run.first <= day <= run.last) { expected += 1 }
  }

  expect Calendar(runs).running_days(a, b) == expected
}

fn first_overlap_of(ends: [(Day, Day)]) -> Day? {
  Calendar(ends.map(((first, last)) => Run { first, last })).first_overlap()
}

test "runs overlap if they share two days, but not if they share one" {
  expect first_overlap_of([(0, 9), (8, 20)]) == 8
  expect first_overlap_of([(0, 9), (0, 9)]) == 0
  expect first_overlap_of([(0, 9), (9, 20)]) is none
  expect first_overlap_of([(0, 9), (4, 4), (4, 4), (5, 5)]) is none
}

test "the earliest overlap is found, whatever lies between its runs" {
  expect first_overlap_of([(50, 60), (55, 70), (20, 21), (3, 3), (0, 30)]) == 20
}
