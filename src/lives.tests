import ./bearings { Removal }
import ./calendar { Day, Run }

fn life_between(installed: Day, removal: Removal?) -> (Size, Outcome) {
  mill = Calendar([Run { first: 100, last: 299 }, Run { first: 465, last: 664 }])
  life = measure(Bearing { line: 2, position: "A", installed, removal }, mill)
  (life.days, life.outcome)
}

fn failure(day: Day) -> Removal { Removal { day, reason: "seized", meaning: :failure } }

test "the off-season adds nothing to a life" {
  expect life_between(290, failure(469)) == (15, :failed)
  expect life_between(each(0, 50, 100), failure(each(299, 300, 464))) == (200, :failed)
  expect life_between(310, failure(400)) == (0, :failed)
}

test "a failure on the first day is a life of one day" {
  expect life_between(150, failure(150)) == (1, :failed)
}

test "an installed bearing's age runs to the end of the record" {
  expect life_between(0, none) == (400, :running)
  expect life_between(700, none) == (0, :running)
}

expect life_between(0, Removal { day: 109, reason: "overhaul", meaning: :healthy })
  == (10, :removed_healthy)
