import ./samples { life }

const goal = Goal { season: 200, target: 80 }

fn fit_with(slope: F64, low: F64, high: F64, scale: F64 = 1000.0) -> Fit {
  Fit { line: Line { slope, scale }, slopes: SlopeRange { low, high }, points_slope: slope }
}

fn advise(fit: Fit, age: Size) -> (Percent, Bool) { advise_against([fit], age) }

fn advise_against(fits: [Fit], age: Size) -> (Percent, Bool) {
  found = forecast(fits, life(age, :running), goal)
  (found.chance, found.should_replace)
}

test "the line and the whole range have to agree on a trend" {
  expect fit_with(2.0, 1.1, 3.0).trend() == :wear
  expect fit_with(0.6, 0.4, 0.9).trend() == :early_failures
  expect fit_with(2.0, 1.0, 3.0).trend() == :unclear
  expect fit_with(0.6, 0.4, 1.0).trend() == :unclear
  expect fit_with(0.9, 1.1, 3.0).trend() == :unclear
  expect fit_with(50.0, 0.1, 0.9).trend() == :unclear
}

test "under wear, a bearing is replaced once it's below the target" {
  fit = fit_with(2.0, 1.5, 2.5)
  expect advise(fit, 0) == (96, false)    // exp(-0.04)
  expect advise(fit, 457) == (80, false)  // exp(-0.2228)
  expect advise(fit, 458) == (79, true)   // exp(-0.2232)
}

test "without wear, no bearing is replaced, however poor its chance" {
  fit = each(
    fit_with(0.5, 0.3, 0.8, 50.0),
    fit_with(1.0, 0.8, 1.2, 50.0),
    fit_with(3.0, 0.9, 6.0, 50.0),
  )
  (chance, should_replace) = advise(fit, each(0, 10, 1000))
  expect chance < 80 and not should_replace
}

test "a bearing that's as good as new stays, even below the target" {
  fit = fit_with(2.0, 1.5, 2.5, 200.0)
  expect advise(fit, each(0, 1)) == (36, false)
  expect advise(fit, 100) == (13, true)
}

expect advise(fit_with(900.0, 2.0, 9999.0), 0) == (99, false)

test "the points agree with the lives unless their slope is outside the range" {
  (points_slope, agrees) = each((1.49, false), (1.5, true), (3.0, true), (3.01, false))
  expect Fit { ..fit_with(2.0, 1.5, 3.0), points_slope }.points_agree() == agrees
}

test "the chances against each cause are multiplied, and only then rounded" {
  fit = fit_with(1.0, 0.8, 1.2, 2000.0)
  expect chance([fit], 0, goal.season) == 90  // exp(-0.1)

  // exp(-0.3), where 90% three times over is 72%
  expect chance([fit, fit, fit], 0, goal.season) == 74

  remote = fit_with(900.0, 2.0, 9999.0)
  expect chance([remote, remote], 0, goal.season) == 99
}

test "a worn bearing stays while a new one's risk of failing early is greater" {
  (worn, early) = (fit_with(2.0, 1.5, 2.5), fit_with(0.3, 0.2, 0.5, 2000.0))
  fits = each([worn, early], [early, worn])
  expect advise_against(fits, 0) == (58, false)    // exp(-0.04 - 0.5012)
  expect advise(worn, 600) == (75, true)           // exp(-0.28)
  expect advise_against(fits, 600) == (70, false)  // exp(-0.28 - 0.0628)
  expect advise_against(fits, 1300) == (54, true)  // exp(-0.56 - 0.0385)
}

fn advise_with_limit(fits: [Fit], age: Size, max_age: MaxAge) -> (Percent, Bool) {
  found = forecast(fits, life(age, :running), Goal { ..goal, max_age })
  (found.chance, found.should_replace)
}

test "a bearing that would pass the age limit is replaced, but not one that would just reach it" {
  fit = fit_with(2.0, 1.5, 2.5)
  expect advise_with_limit([fit], 300, 499) == (85, true)  // exp(-0.16)
  expect advise_with_limit([fit], 300, 500) == (85, false)
  expect advise_with_limit([fit], 458, 99_999) == (79, true)
}

test "without wear, the age limit replaces no bearing" {
  fit = each(fit_with(0.5, 0.3, 0.8), fit_with(1.0, 0.8, 1.2), fit_with(3.0, 0.9, 6.0))
  age = each(0, 300, 1000)
  expect advise_with_limit([fit], age, 1) == (advise(fit, age).0, false)
}

test "the age limit doesn't replace a bearing with one whose chance is no better" {
  (worn, early) = (fit_with(2.0, 1.5, 2.5), fit_with(0.3, 0.2, 0.5, 2000.0))
  expect advise_with_limit([worn], 0, 1) == (96, false)
  expect advise_with_limit([worn, early], 600, 1) == (70, false)               // A new one has 58%.
  expect advise_with_limit([fit_with(9.0, 5.0, 12.0)], 300, 1) == (99, false)  // A new one has 99%.
}
