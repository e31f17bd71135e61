import ./lives { Life }
import ./samples { life }

type Age = Int where 0 <= it <= 5000

fn slope_of(lives: [Life]) -> F64 {
  slope_through(ranks.rank(lives)) else panic("expected a slope")
}

test "the handbook's example" { expect slope_of(samples.handbook()).to_fixed(2) == "2.02" }

test "the slope leads from one of two failures to the other" {
  slope = slope_of([life(100, :failed), life(300, :failed)])
  line = Line { slope, scale: 100.0 / (height(0.7 / 2.4) / slope).exp() }
  expect line.age_at(0.7 / 2.4).is_near(100.0, 1e-9)
  expect line.age_at(1.7 / 2.4).is_near(300.0, 1e-9)
}

test "there's no slope without failures at two ages" {
  failures = List.filled(each(0, 1, 3), life(40, :failed))
  expect slope_through(ranks.rank(failures + [life(9, :running), life(90, :removed_healthy)]))
    is none
}

test "the points have the slope of the curve that the lives were drawn from" {
  slope = each(0.8, 1.0, 3.0)
  expect slope_of(samples.drawn_lives(slope, 4000, 1)).is_near(slope, 0.1 * slope)
}

test "a chance is the share of today's survivors that's left later" (age: Age, more: Age) {
  if more == 0 { return }
  line = Line { slope: each(0.5, 1.0, 2.5), scale: 900.0 }
  left_now = (-(F64(age) / 900.0).pow(line.slope)).exp()
  left_later = (-(F64(age + more) / 900.0).pow(line.slope)).exp()
  expect line.chance(age, more).is_near(left_later / left_now, 1e-9)
}

test "a very steep line still gives chances" {
  line = Line { slope: 5000.0, scale: 100.0 }
  expect line.chance(each(0, 10), 50) == 1.0
  expect line.chance(each(60, 3_000_000), 50) == 0.0
}
