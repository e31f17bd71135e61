import ./samples { life }

fn slope_range(lives: [Life]) -> SlopeRange { estimate(lives).slopes }

// The expected ends come from integrating the plain Weibull likelihood numerically.
test "the handbook's example" {
  range = slope_range(samples.handbook())
  expect range.low.is_near(0.99, 0.01)
  expect range.high.is_near(5.26, 0.01)
}

// The expected figures come from a search of the likelihood that was made apart from the program.
test "the likeliest line for the handbook's lives" {
  line = estimate(samples.handbook()).line
  expect (line.slope.to_fixed(2), line.scale.to_fixed(0)) == ("2.58", "88")
}

test "the range holds the true slope about 95 times in 100" {
  (slope, count) = (each(1.0, 3.0), each(12, 40))
  var held = 0
  for seed in 0..300 {
    range = slope_range(samples.drawn_lives(slope, count, seed))
    if range.low <= slope <= range.high { held += 1 }
  }

  expect 273 <= held <= 296
}

test "the likeliest line is near the curve that the lives were drawn from" {
  slope = each(0.8, 1.0, 3.0)
  line = estimate(samples.drawn_lives(slope, 4000, 1)).line
  expect line.slope.is_near(slope, 0.05 * slope)
  expect line.scale.is_near(500.0, 25.0)
}

test "old survivors rule out a steep slope" {
  failures = [50, 51, 52].map(days => life(days, :failed))
  expect slope_range(failures).low > 10.0
  expect slope_range(failures + List.filled(30, life(1000, :running))).high < 1.0
}

test "the closest and the farthest ages are within the search" {
  range = slope_range([life(each(1, 2_899_999), :failed), life(2_900_000, :failed)])
  expect flattest * 100.0 < range.low < range.high < steepest / 100.0
}

test "the likeliest line expects as many failures as there were" {
  lives = samples.handbook()
  line = estimate(lives).line
  expect lives.sum(each => (F64(each.days) / line.scale).pow(line.slope)).is_near(5.0, 1e-9)
}
