// These tests read the ages and shares back off the finished page, by the labels on its axes.
import ./picture { Axis, Picture, Shape, is_at, level }
import ./plot
import ./samples { Age, Kind, life }

test "each kind of study is charted truly" { check_chart(samples.study_like(each(Kind.all))) }

test "any lives are charted truly" (drawn: List<(Age, Outcome)>) {
  check_chart(samples.named_study(drawn))
}

test "the widest span of ages is charted truly" {
  check_chart(samples.study_of([1, 2, 9999].map(days => life(days, :failed))))
}

test "a steep fit that starts far below the frame still has its line of constant risk" {
  failures = [1392, 2805, 2810, 2815, 2815, 2822, 2824, 2826, 2826, 2829, 2829]
  lives = failures.map(days => life(days, :failed)) + List.filled(3, life(2658, :running))
  check_chart(samples.study_of(lives))
}

test "a fit that's below the frame at every failure is only dashed" {
  lives = [life(100, :failed), life(101, :failed), life(200, :running)]
  study = samples.study_of(lives + List.filled(400, life(99, :running)))
  check_chart(study)
  expect Picture(plot.draw(study)).on_chart("line", "fit").is_empty()
}

data Reading { picture: Picture, ages: Axis, shares: Axis }

fn check_chart(study: Study) {
  picture = Picture(plot.draw(study))
  chart = Reading {
    picture,
    ages: Axis(picture.age_labels()),
    shares: Axis(picture.share_labels()),
  }

  chart.check_axes()
  chart.check_dots(study.points)
  chart.check_strip(study.lives, :running, "Installed")
  chart.check_strip(study.lives, :removed_healthy, "Removed healthy")
  if study.single_fit() is some(fit) {
    ages = study.points.map(point => F64(point.life.days))
    chart.check_lines(fit.line, ages[0], ages[ages.size - 1])
  } else {
    for class in ["fit", "beyond", "steady"] { expect picture.find("line", class).is_empty() }
  }
}

fn Reading.x(self, days: F64) -> F64 { @ages.pixel(days.ln()) }

// Ages rise to the right and shares rise upward, on Weibull's scales, with a rule at each label.
fn Reading.check_axes(self) {
  expect @ages.pixels_per_unit > 0.0 and @shares.pixels_per_unit < 0.0
  rules = @picture.on_chart("line", "major")
  for label in @picture.age_labels() {
    expect is_at(label.pixel, @ages.pixel(label.value))
    expect rules.any(rule => is_at(rule.x, label.pixel) and is_at(rule.x2, label.pixel))
  }

  for label in @picture.share_labels() {
    expect is_at(label.pixel, @shares.pixel(label.value))
    expect rules.any(rule => is_at(rule.y, label.pixel) and is_at(rule.y2, label.pixel))
  }

  frame = @picture.frame()
  [across, upright] = @picture.on_chart("text", "middle").last_items(2) else panic("two titles")
  expect across.words == "Age in running days" and across.y > frame.y2
  expect upright.words == "Share failed by that age" and upright.x < frame.x
}

fn Reading.check_dots(self, points: [Point]) {
  dots = @picture.on_chart("circle", "failure")
  expect dots.size == points.size
  for at, dot in dots {
    point = points[at]
    expect dot.tip.starts_with("{point.life.bearing.position}: {point.life.days} day")
    expect is_at(dot.x, @x(F64(point.life.days)))
    expect is_at(dot.y, @shares.pixel(level(point.share)))
    expect @is_in_frame(dot.x, dot.y)
  }
}

// Each mark is at its bearing's age, below the paper, and level with the label for its outcome.
fn Reading.check_strip(self, lives: [Life], outcome: Outcome, label: Str) {
  [title] = @picture.on_chart("text", "small").filter(text => text.words == label)
    else panic("the strip has one label")
  marks = @picture.on_chart("line", outcome.name)
  marked = lives.filter(life => life.outcome == outcome and life.days > 0)
  expect marks.size == marked.size
  frame = @picture.frame()
  for at, mark in marks {
    life = marked[at]
    expect mark.tip.starts_with("{life.bearing.position}: {life.days} day")
    expect is_at(mark.x, @x(F64(life.days))) and mark.x2 == mark.x
    expect frame.x <= mark.x <= frame.x2 and frame.y2 < mark.y < title.y < mark.y2
  }
}

// `first` and `last` are the ages of the youngest and oldest failures.
fn Reading.check_lines(self, fit: Line, first: F64, last: F64) {
  // The solid line spans the failures, as far as the fit is inside the frame at their ages.
  frame = @picture.frame()
  dashed = @line_on("beyond", fit)
  var crossed = dashed
  if @x(last) < dashed.x {
    expect @picture.on_chart("line", "fit").is_empty()
  } else {
    crossed = @line_on("fit", fit)
    expect is_at(crossed.x, max(@x(first), dashed.x))
    expect is_at(crossed.x2, min(@x(last), dashed.x2))
  }

  // The line of constant risk has a slope of 1, and crosses the fit in the middle.
  age = @ages.value((crossed.x + crossed.x2) / 2.0)
  height = @shares.value((crossed.y + crossed.y2) / 2.0)
  steady = @line_on("steady", Line { slope: 1.0, scale: (age - height).exp() })
  for whole in [dashed, steady] {
    expect is_at(whole.x, frame.x) or is_at(whole.y, frame.y2)
    expect is_at(whole.x2, frame.x2) or is_at(whole.y2, frame.y)
  }
}

// Finds the one line of this class, and expects both of its ends to lie on the curve.
fn Reading.line_on(self, class: Str, curve: Line) -> Shape {
  [drawn] = @picture.on_chart("line", class) else panic("expected one such line")
  for (x, y) in [(drawn.x, drawn.y), (drawn.x2, drawn.y2)] {
    // The distance is taken across the line, since one can be nearly upright.
    miss = @shares.value(y) - curve.slope * (@ages.value(x) - curve.scale.ln())
    per_pixel = (1.0 / @shares.pixels_per_unit).hypot(curve.slope / @ages.pixels_per_unit)
    expect is_at(miss / per_pixel, 0.0)
    expect @is_in_frame(x, y)
  }

  drawn
}

fn Reading.is_in_frame(self, x: F64, y: F64) -> Bool {
  frame = @picture.frame()
  frame.x <= x <= frame.x2 and frame.y <= y <= frame.y2
}
