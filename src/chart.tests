// These tests read the ages and shares back off the finished page, by the labels on its axes.
import ./picture { Axis, Picture, Shape, is_at, level }
import ./plot
import ./samples { Age, Ending, Kind, by_cause, failure, life }

test "each kind of study is charted truly" { check_chart(samples.study_like(each(Kind.all))) }

test "any lives are charted truly" (drawn: List<(Age, Outcome)>) {
  check_chart(samples.named_study(drawn))
}

test "the widest span of ages is charted truly" {
  check_chart(samples.study_of([1, 2, 9999].map(days => life(days, :failed))))
}

test "a steep fit that starts far below the frame still has its line of constant risk" {
  failures = [1392, 2805, 2810, 2815, 2815, 2822, 2824, 2826, 2826, 2829, 2829]
  lives = failures.map(days => life(days, :failed)) + List.filled(3, life(2658, :running))
  check_chart(samples.study_of(lives))
}

test "a fit that's below the frame at every failure is only dashed" {
  lives = [life(100, :failed), life(101, :failed), life(200, :running)]
  study = samples.study_of(lives + List.filled(400, life(99, :running)))
  check_chart(study)
  expect Picture(plot.draw(study)).on_chart("line", "fit").is_empty()
}

test "each cause is charted truly, in its own color" {
  check_chart(by_cause(samples.worn_and_seized()))
  check_chart(samples.with_causes(samples.twelve_causes))
}

test "any causes are charted truly" (drawn: List<(Age, Ending)>) {
  check_chart(by_cause(samples.lives_of(drawn)))
}

test "a cause's line is on the paper, even if it's far below its dot" {
  study = by_cause([failure(100, "a"), failure(101, "b")] + List.filled(900, life(99, :running)))
  check_chart(study)
  expect Picture(plot.draw(study)).on_chart("line", "beyond").size == 2
}

test "a dot isn't hidden by another cause's in the same place" {
  study = by_cause([failure(400, "a"), failure(400, "b"), failure(150, "c")])
  [_, under, over] = Picture(plot.draw(study)).on_chart("circle", "failure") else panic("3 dots")
  expect (under.x, under.y) == (over.x, over.y) and under.radius >= over.radius + 2.0
}

const colors: List<Text> = ["cause0", "cause1", "cause2", "cause3", "cause4", "other"]

test "a cause's line has the color of its dots" {
  page = plot.draw(samples.with_causes(samples.twelve_causes))
  for class in colors { expect page.contains("\n.{class} \{ color: #") }
  for painted in ["circle \{ fill", ".fit \{ stroke", ".beyond \{ stroke"] {
    expect page.contains("\n{painted}: currentColor;")
  }
}

data Reading { picture: Picture, ages: Axis, shares: Axis }

fn check_chart(study: Study) {
  picture = Picture(plot.draw(study))
  chart = Reading {
    picture,
    ages: Axis(picture.age_labels()),
    shares: Axis(picture.share_labels()),
  }

  chart.check_axes()
  chart.check_strip(study.lives, :running, "Installed")
  chart.check_strip(study.lives, :removed_healthy, "Removed healthy")
  dots = picture.on_chart("circle", "failure")
  match study.fitting {
    :no_fit => {
      chart.check_dots(dots, study.points)
      for class in ["fit", "beyond", "steady"] { expect picture.find("line", class).is_empty() }
    }
    :one_line(fit) => {
      chart.check_dots(dots, study.points)
      (beyond, solid) = (picture.on_chart("line", "beyond"), picture.on_chart("line", "fit"))
      chart.check_steady(chart.check_fit(fit.line, study.points, beyond, solid))
    }
    :by_cause(causes) => chart.check_causes(causes)
  }
}

fn Reading.x(self, days: F64) -> F64 { @ages.pixel(days.ln()) }

// Ages rise to the right and shares rise upward, on Weibull's scales, with a rule at each label.
fn Reading.check_axes(self) {
  expect @ages.pixels_per_unit > 0.0 and @shares.pixels_per_unit < 0.0
  rules = @picture.on_chart("line", "major")
  for label in @picture.age_labels() {
    expect is_at(label.pixel, @ages.pixel(label.value))
    expect rules.any(rule => is_at(rule.x, label.pixel) and is_at(rule.x2, label.pixel))
  }

  for label in @picture.share_labels() {
    expect is_at(label.pixel, @shares.pixel(label.value))
    expect rules.any(rule => is_at(rule.y, label.pixel) and is_at(rule.y2, label.pixel))
  }

  frame = @picture.frame()
  [across, upright] = @picture.on_chart("text", "middle").last_items(2) else panic("two titles")
  expect across.words == "Age in running days" and across.y > frame.y2
  expect upright.words == "Share failed by that age" and upright.x < frame.x
}

// The causes are drawn from the last to the first, and the gray ones only differ by that order.
fn Reading.check_causes(self, causes: [Cause]) {
  var dots = @picture.on_chart("circle", "failure").reversed()
  var lines = @picture.shapes
    .filter(
      shape => shape.group == @picture.frame().group and shape.class.cut(' ').0 is "fit" | "beyond"
    )
    .reversed()
  for at, cause in causes {
    rest = dots.split_off(cause.points.size)
    @check_dots(dots, cause.points)
    dashed = lines.find_where(line => line.class.starts_with("beyond")) else panic("it has a line")
    for shape in dots + lines[..=dashed] { expect shape.class.cut(' ').1 == colors[min(at, 5)] }
    crossed = @check_fit(cause.fit.line, cause.points, [lines[dashed]], lines[..dashed])
    if at == 0 { @check_steady(crossed) }
    dots = rest
    lines.remove_range(0, dashed + 1)
  }

  expect dots.is_empty() and lines.is_empty()
}

fn Reading.check_dots(self, dots: [Shape], points: [Point]) {
  expect dots.size == points.size
  for at, dot in dots {
    point = points[at]
    expect dot.tip.starts_with("{point.life.bearing.position}: {point.life.days} day")
    expect is_at(dot.x, @x(F64(point.life.days)))
    expect is_at(dot.y, @shares.pixel(level(point.share)))
    expect @is_in_frame(dot.x, dot.y)
  }
}

// Each mark is at its bearing's age, below the paper, and level with the label for its outcome.
fn Reading.check_strip(self, lives: [Life], outcome: Outcome, label: Str) {
  [title] = @picture.on_chart("text", "small").filter(text => text.words == label)
    else panic("the strip has one label")
  marks = @picture.on_chart("line", outcome.name)
  marked = lives.filter(life => life.outcome == outcome and life.days > 0)
  expect marks.size == marked.size
  frame = @picture.frame()
  for at, mark in marks {
    life = marked[at]
    expect mark.tip.starts_with("{life.bearing.position}: {life.days} day")
    expect is_at(mark.x, @x(F64(life.days))) and mark.x2 == mark.x
    expect frame.x <= mark.x <= frame.x2 and frame.y2 < mark.y < title.y < mark.y2
  }
}

// Returns the solid line, or else the dashed one.
fn Reading.check_fit(self, curve: Line, points: [Point], beyond: [Shape], solid: [Shape]) -> Shape {
  dashed = @line_on(beyond, curve)
  @check_whole(dashed)

  // The solid line spans the failures, as far as the fit is inside the frame at their ages.
  ages = points.map(point => F64(point.life.days))
  (first, last) = (ages[0], ages[ages.size - 1])
  if first == last or @x(last) < dashed.x {
    expect solid.is_empty()
    return dashed
  }

  drawn = @line_on(solid, curve)
  expect is_at(drawn.x, max(@x(first), dashed.x))
  expect is_at(drawn.x2, min(@x(last), dashed.x2))
  drawn
}

// The line of constant risk has a slope of 1, and crosses the fit in the middle.
fn Reading.check_steady(self, crossed: Shape) {
  age = @ages.value((crossed.x + crossed.x2) / 2.0)
  height = @shares.value((crossed.y + crossed.y2) / 2.0)
  curve = Line { slope: 1.0, scale: (age - height).exp() }
  @check_whole(@line_on(@picture.on_chart("line", "steady"), curve))
}

// The line runs from edge to edge.
fn Reading.check_whole(self, line: Shape) {
  frame = @picture.frame()
  expect is_at(line.x, frame.x) or is_at(line.y, frame.y2)
  expect is_at(line.x2, frame.x2) or is_at(line.y2, frame.y)
}

// Expects just one line, with both of its ends on the curve.
fn Reading.line_on(self, lines: [Shape], curve: Line) -> Shape {
  [drawn] = lines else panic("expected one such line")
  for (x, y) in [(drawn.x, drawn.y), (drawn.x2, drawn.y2)] {
    // The distance is taken across the line, since one can be nearly upright.
    miss = @shares.value(y) - curve.slope * (@ages.value(x) - curve.scale.ln())
    per_pixel = (1.0 / @shares.pixels_per_unit).hypot(curve.slope / @ages.pixels_per_unit)
    expect is_at(miss / per_pixel, 0.0)
    expect @is_in_frame(x, y)
  }

  drawn
}

fn Reading.is_in_frame(self, x: F64, y: F64) -> Bool {
  frame = @picture.frame()
  frame.x <= x <= frame.x2 and frame.y <= y <= frame.y2
}
