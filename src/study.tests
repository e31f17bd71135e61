import ./advice { Trend }
import ./bearings { Removal }
import ./calendar { Run }
import ./lives { Outcome }
import ./samples { Ending, Kind, Limit, life, single_fit }

type Age = Int where 0 <= it <= 400
type Pause = Int where 0 <= it <= 500

test "the next season is like the last year" {
  runs = [Run { first: 100, last: 299 }, Run { first: 465, last: each(500, 664) }]
  expect usual_season(Calendar(runs)) == 200
  expect usual_season(Calendar([Run { first: 0, last: 9999 }])) == 365
}

test "wear is seldom seen where age makes no difference" {
  (slope, count) = (each(0.7, 1.0), each(8, 40))
  false_alarms = List.filled_by(300, seed => seed).count(seed => {
    single_fit(samples.study_of(samples.drawn_lives(slope, count, seed)))?.trend() == :wear
  })

  expect false_alarms <= 15
}

test "plain wear and plain early failures are told apart" {
  seed = each(0..20)
  expect single_fit(samples.study_of(samples.drawn_lives(3.0, 60, seed)))?.trend() == :wear

  // One draw happens to have few very short lives. Its slopes run from 0.60 to 1.01.
  expected: Trend = if seed == 5 { :unclear } else { :early_failures }
  expect single_fit(samples.study_of(samples.drawn_lives(0.5, 60, seed)))?.trend() == expected
}

test "a bad batch doesn't condemn the bearings that outlived it" {
  batch = [50, 51, 52].map(days => life(days, :failed))
  study = samples.study_of(batch + List.filled(30, life(1000, :running)))
  expect single_fit(study)?.trend() == :early_failures
  expect study.forecasts.size == 30 and study.forecasts.all(forecast => forecast.chance > 95)
  expect not study.forecasts.any(forecast => forecast.should_replace)
}

// By a Weibull line, a bearing of some age adds (age / η)^β to the number of failures to expect.
fn check_failures_are_accounted_for(study: Study) {
  line = single_fit(study)?.line else return
  expected = study.lives.sum(each => (F64(each.days) / line.scale).pow(line.slope))
  expect (expected / F64(study.points.size)).is_near(1.0, 1e-6)
}

test "the line accounts for the failures, whatever the lives" (
  drawn: List<(samples.Age, Outcome)>,
) {
  check_failures_are_accounted_for(samples.named_study(drawn))
}

test "the line accounts for the failures in each kind of study" {
  check_failures_are_accounted_for(samples.study_like(each(Kind.all)))
}

test "the flattest and the steepest lines account for the failures" {
  failures = each([1, 2], [1, 10_000], [9999, 10_000]).map(days => life(days, :failed))
  others = List.filled(each(0, 1, 2000), life(each(1, 9999, 10_000), :running))
  check_failures_are_accounted_for(samples.study_of(failures + others))
}

test "a stop of any length changes no result" (
  drawn: List<(Age, Outcome)>,
  ago: Age,
  pause: Pause,
) {
  at = samples.last_day - 1 - ago
  steady = samples.study_of(drawn.map(((days, outcome)) => life(days, outcome)))
  paused = Study(
    steady.lives.map(each => delayed(each.bearing, at, pause)),
    Calendar([
      Run { first: -1, last: at },
      Run { first: at + pause + 1, last: samples.last_day + pause },
    ]),
    steady.goal,
    steady.today + pause,
  )

  expect paused.lives.map(each => each.days) == drawn.map(((days, _)) => days)
  expect paused.fitting == steady.fitting
  expect paused.forecasts.map(each => (each.chance, each.should_replace))
    == steady.forecasts.map(each => (each.chance, each.should_replace))
}

// The same bearing, had the mill stood for `pause` days after day `at`.
fn delayed(bearing: Bearing, at: Int, pause: Int) -> Bearing {
  Bearing {
    ..bearing,
    installed: bearing.installed + if bearing.installed > at { pause } else { 0 },
    removal: bearing.removal.map(removal => {
      Removal { ..removal, day: removal.day + if removal.day > at { pause } else { 0 } }
    }),
  }
}

test "the age limit only adds marks, in each kind of study" (limit: Limit) {
  check_limit(samples.study_like(each(:wear, :early_failures, :unclear, :no_fit)), limit)
}

test "the age limit only adds marks, whatever the causes" (
  drawn: List<(samples.Age, Ending)>,
  limit: Limit,
) {
  check_limit(samples.by_cause(samples.worn_and_seized() + samples.lives_of(drawn)), limit)
}

fn check_limit(plain: Study, limit: Limit) {
  limited = samples.with_limit(plain, limit)
  expect limited.points == plain.points and limited.fitting == plain.fitting
  expect limited.forecasts == plain.forecasts.map(forecast => {
    is_too_old = forecast.life.days > limit - plain.goal.season
    may_replace = plain.shows(:wear) and plain.chance(0) > forecast.chance
    Forecast { ..forecast, should_replace: forecast.should_replace or (is_too_old and may_replace) }
  })
}
