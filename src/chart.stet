// Draws the failures and the fitted lines on Weibull paper.
import markup
import ./causes { Cause }
import ./lives { Life, Outcome }
import ./palette { cause_colors, color, common_reasons }
import ./paper { Paper }
import ./ranks { Point }
import ./sheet
import ./study { Study }
import ./svg
import ./weibull { Line }
import ./wording

// From the top of the frame to below the strips of bearings that haven't failed.
pub const height = paper.height + 100.0

// The frame's top left corner is at the origin, and the labels lie outside it.
pub fn draw(study: Study) -> List<Html> {
  ages = study.lives.map(life => life.days).filter(days => days > 0)
  frame = Paper(ages, shares_to_show(study))
  failures = match study.fitting {
    :no_fit => dots_by_reason(frame, study.points)
    :one_line(fit) => one_line(frame, fit.line, study.points)
    :by_cause(causes) => each_cause(frame, causes)
  }

  grid(frame)
    + failures
    + strip(frame, study.lives, :running, "Installed", paper.height + 56.0)
    + strip(frame, study.lives, :removed_healthy, "Removed healthy", paper.height + 76.0)
}

fn shares_to_show(study: Study) -> List<F64> {
  :by_cause(causes) = study.fitting else return study.points.map(point => point.share)

  // A rare cause's line can lie far below its dots, so the paper reaches down to where it ends.
  oldest = study.lives.map(life => life.days).max() else panic("there are failures")
  causes.flat_map(cause => {
    cause.points.map(point => point.share) + [min(1.0 - cause.fit.line.chance(0, oldest), 0.5)]
  })
}

fn dots_by_reason(frame: Paper, points: [Point]) -> List<Html> {
  reasons = common_reasons(points)
  points.map(point => failure_dot(frame, point, reasons.find(sheet.key(point.life.reason()))))
}

fn one_line(frame: Paper, line: Line, points: [Point]) -> List<Html> {
  steady_line(frame, line, points)
    + fitted_line(frame, line, points, "")
    + dots_by_reason(frame, points)
}

// The commonest cause is drawn last, so that it's on top.
fn each_cause(frame: Paper, causes: [Cause]) -> List<Html> {
  var lines = List<Html>(), dots = List<Html>(), taken = Map<(Size, u64), Int>()
  for at, cause in reverse causes {
    lines += fitted_line(frame, cause.fit.line, cause.points, " {color(at)}")
  }

  for at, cause in causes {
    for point in cause.points {
      // Dots of two causes can be in the very same place, where the later one rings the earlier.
      edit earlier = taken.get_or_insert((point.life.days, point.share.bits()), 0)
      dots.push(failure_dot(frame, point, at, rings: min(earlier, cause_colors)))
      earlier += 1
    }
  }

  steady = steady_line(frame, causes[0].fit.line, causes[0].points)
  steady + lines + dots.reversed()
}

fn grid(frame: Paper) -> List<Html> {
  var parts: List<Html> = [svg.box("paper", 0.0, 0.0, paper.width, paper.height)]
  for rule in frame.age_rules() {
    parts.push(svg.line(weight(rule), rule.at, 0.0, rule.at, paper.height))
    if rule.label is some(label) {
      parts.push(svg.text("quiet middle", rule.at, paper.height + 18.0, label))
    }
  }

  for rule in frame.share_rules() {
    parts.push(svg.line(weight(rule), 0.0, rule.at, paper.width, rule.at))
    if rule.label is some(label) {
      parts.push(svg.text("quiet end", -8.0, rule.at + 4.0, label))
    }
  }

  parts.push(svg.text("middle", paper.width / 2.0, paper.height + 40.0, "Age in running days"))
  parts.push(svg.upright_text("middle", -76.0, paper.height / 2.0, "Share failed by that age"))
  parts
}

fn weight(rule: paper.Rule) -> Str {
  if rule.label is none { "minor" } else { "major" }
}

// The ages of the youngest and the oldest failure.
fn span(points: [Point]) -> (Size, Size) {
  (points[0].life.days, points[points.size - 1].life.days)
}

// The fit is solid only where there are failures to support it. `tint` is added to its classes.
fn fitted_line(frame: Paper, line: Line, points: [Point], tint: Str) -> List<Html> {
  (first, last) = span(points)
  stroke("beyond{tint}", frame.segment(line, frame.youngest, frame.oldest))
    + stroke("fit{tint}", frame.segment(line, first, last))
}

// A line of slope 1 crosses the fit midway along what's seen of its solid part, or else of the
// rest, for the eye to compare it with.
fn steady_line(frame: Paper, line: Line, points: [Point]) -> List<Html> {
  (first, last) = span(points)
  crossing =
    frame.middle_age(line, first, last) else frame.middle_age(line, frame.youngest, frame.oldest)
  middle = crossing else return []
  steady = Line { slope: 1.0, scale: middle / line.height_at(middle).exp() }
  stroke("steady", frame.segment(steady, frame.youngest, frame.oldest))
}

fn stroke(class: Str, segment: paper.Segment?) -> List<Html> {
  ends = segment else return []
  [svg.line(class, ends.x1, ends.y1, ends.x2, ends.y2)]
}

fn failure_dot(frame: Paper, point: Point, place: Int?, rings: Int = 0) -> Html {
  (x, y) = (frame.x(F64(point.life.days)), frame.y(point.share))
  svg.with_tip(
    "{tip(point.life)}, {point.life.reason()}",
    svg.dot("failure {color(place)}", x, y, svg.dot_radius + 3.0 * F64(rings)),
  )
}

// Marks ages below the frame, since a bearing that hasn't failed has no place on it.
fn strip(frame: Paper, lives: [Life], outcome: Outcome, label: Str, top: F64) -> List<Html> {
  var parts: List<Html> = [
    svg.text("quiet small end", -8.0, top + 10.0, label),
    svg.line("minor", 0.0, top + 6.0, paper.width, top + 6.0),
  ]

  for life in lives {
    if life.outcome != outcome or life.days == 0 { continue }
    x = frame.x(F64(life.days))
    parts.push(svg.with_tip(tip(life), svg.line(outcome.name, x, top, x, top + 12.0)))
  }

  parts
}

fn tip(life: Life) -> Text {
  "{life.bearing.position}: {wording.counted(life.days, "day")}"
}
