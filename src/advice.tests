import ./samples { life }

const goal = Goal { season: 200, target: 80 }

fn fit_with(slope: F64, low: F64, high: F64, scale: F64 = 1000.0) -> Fit {
  Fit { line: Line { slope, scale }, slopes: SlopeRange { low, high }, points_slope: slope }
}

fn advise(fit: Fit, age: Size) -> (Percent, Bool) {
  forecast = fit.forecast(life(age, :running), goal)
  (forecast.chance, forecast.should_replace)
}

test "the line and the whole range have to agree on a trend" {
  expect fit_with(2.0, 1.1, 3.0).trend() == :wear
  expect fit_with(0.6, 0.4, 0.9).trend() == :early_failures
  expect fit_with(2.0, 1.0, 3.0).trend() == :unclear
  expect fit_with(0.6, 0.4, 1.0).trend() == :unclear
  expect fit_with(0.9, 1.1, 3.0).trend() == :unclear
  expect fit_with(50.0, 0.1, 0.9).trend() == :unclear
}

test "under wear, a bearing is replaced once it's below the target" {
  fit = fit_with(2.0, 1.5, 2.5)
  expect advise(fit, 0) == (96, false)    // exp(-0.04)
  expect advise(fit, 457) == (80, false)  // exp(-0.2228)
  expect advise(fit, 458) == (79, true)   // exp(-0.2232)
}

test "without wear, no bearing is replaced, however poor its chance" {
  fit = each(
    fit_with(0.5, 0.3, 0.8, 50.0),
    fit_with(1.0, 0.8, 1.2, 50.0),
    fit_with(3.0, 0.9, 6.0, 50.0),
  )
  (chance, should_replace) = advise(fit, each(0, 10, 1000))
  expect chance < 80 and not should_replace
}

test "a bearing that's as good as new stays, even below the target" {
  fit = fit_with(2.0, 1.5, 2.5, 200.0)
  expect advise(fit, each(0, 1)) == (36, false)
  expect advise(fit, 100) == (13, true)
}

expect advise(fit_with(900.0, 2.0, 9999.0), 0) == (99, false)

test "the points agree with the lives unless their slope is outside the range" {
  (points_slope, agrees) = each((1.49, false), (1.5, true), (3.0, true), (3.01, false))
  expect Fit { ..fit_with(2.0, 1.5, 3.0), points_slope }.points_agree() == agrees
}
