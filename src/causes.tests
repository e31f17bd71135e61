import ./lives { Outcome }
import ./samples { Age, Ending, by_cause, causes_of, failure, life, lives_of, study_of }
import ./study { Study }

fn counts(lives: [Life], names: Names = Names()) -> List<(Text, Int)> {
  split(lives, names).map(cause => (cause.name, cause.points.size))
}

test "a cause is spelled as in its first dot, whatever the case and accents of the others" {
  lives = [failure(0, "RUIDO"), failure(90, "Ruído"), failure(5, "ruido")]
  expect counts(lives) == [("Ruído", 2)]
}

test "causes come in order of most dots, and then of their first dot in the file" {
  lives = [(0, "a"), (0, "none"), (9, "b"), (5, "a"), (7, "c"), (8, "c")]
  expect counts(lives.map(((days, reason)) => failure(days, reason)))
    == [("c", 2), ("b", 1), ("a", 1)]
}

fn named(pairs: [Str]) -> Names {
  var names = Names()
  for typed in pairs { names.add(typed, Reasons([], [])) }
  names
}

test "a cause is spelled as in its first name, even if that reason has no dot" {
  names = named([" fatigue = WEAR ", "spalling=Wear", "broken=unused"])
  expect counts([failure(5, "wear"), failure(7, "Spalling")], names) == [("WEAR", 2)]
}

test "two reasons can swap names" {
  lives = [failure(5, "wear"), failure(7, "seized"), failure(9, "seized")]
  expect counts(lives, named(["wear=seized", "seized=wear"])) == [("wear", 2), ("seized", 1)]
}

test "spaces aren't a name" {
  expect named([each("wear= ", "wear=\u{a0}", " =wear")]) fails BadName { .. }
}

test "a cause without dots at two ages has a constant risk" {
  lives = [failure(100, "a"), failure(100, "a"), failure(300, "b"), life(500, :running)]
  constant = Fit { line: Line { slope: 1.0, scale: 500.0 }, slopes: none, points_slope: none }
  expect split(lives, Names()).map(cause => cause.fit)
    == [constant, Fit { ..constant, line: Line { slope: 1.0, scale: 1000.0 } }]
  expect constant.trend() == :unclear and constant.points_agree()
}

test "the wear that one line hides is found" {
  (together, apart) = (study_of(samples.worn_and_seized()), by_cause(samples.worn_and_seized()))
  expect not together.forecasts.any(forecast => forecast.should_replace)
  expect causes_of(apart).map(cause => cause.fit.trend()) == [:wear, :early_failures]
  expect apart.forecasts.any(forecast => forecast.should_replace)
}

test "every failure that ran is one dot, under its own cause" (drawn: List<(Age, Ending)>) {
  study = by_cause(lives_of(drawn))
  expect (study.fitting is :no_fit) == (study_of(lives_of(drawn)).fitting is :no_fit)
  if study.fitting is :no_fit { return }

  dots = causes_of(study).flat_map(cause => {
    cause.points.map(point => "{point.life.bearing.position} {cause.name}")
  })

  failures = study.lives.filter(each => each.outcome is :failed and each.days > 0)
  expect dots.sorted() == failures.map(each => "{each.bearing.position} {each.reason()}").sorted()
}

test "a cause is fitted as if the other failures were healthy" (drawn: List<(Age, Ending)>) {
  study = by_cause(lives_of(drawn))
  for cause in causes_of(study) {
    alone = study_of(lives_of(drawn.map(((days, ending)) => {
      (days, if ending is :running or ending.name == cause.name { ending } else { Ending.healthy })
    })))

    expect places(cause.points) == places(alone.points)
    if alone.fitting is :one_line(same) { expect cause.fit == same }
    expect (cause.fit.slopes is none) == (alone.fitting is :no_fit)

    line = cause.fit.line
    expected = study.lives.sum(each => (F64(each.days) / line.scale).pow(line.slope))
    expect (expected / F64(cause.points.size)).is_near(1.0, 1e-6)
  }
}

fn places(points: [Point]) -> List<(Size, F64, F64)> {
  points.map(point => (point.life.days, point.rank, point.share))
}

test "every cause counts in a bearing's chance" (drawn: List<(Age, Ending)>) {
  study = by_cause(lives_of(drawn) + if each(true, false) { samples.worn_and_seized() } else { [] })
  for forecast in study.forecasts {
    var percent = 100.0
    for cause in causes_of(study) {
      against_one = cause.fit.line.chance(forecast.life.days, study.goal.season)
      expect F64(forecast.chance) <= 100.0 * against_one
      percent *= against_one
    }

    expect F64(forecast.chance) >= percent - 1.000001
    expect F64(forecast.chance) <= percent + 0.000001
  }
}

// A failure that never ran isn't a dot, so its reason doesn't make a second cause.
test "with just one cause, the ranks, chances and marks don't change" (
  drawn: List<(Age, Outcome)>,
) {
  lives = drawn.map(((days, outcome)) => life(days, outcome)) + [failure(0, "broken")]
  check_same_results(study_of(lives, Names()), study_of(lives))
}

test "giving every reason one name gives the same results as one line" (
  drawn: List<(Age, Ending)>,
) {
  lives = lives_of(drawn)
  check_same_results(study_of(lives, named(["seized=Wear", "broken=wear"])), study_of(lives))
}

fn check_same_results(apart: Study, together: Study) {
  expect causes_of(apart).map(cause => (cause.points, cause.fit))
    == together.fitting.fits().map(fit => (together.points, fit))
  expect apart.forecasts == together.forecasts
}
