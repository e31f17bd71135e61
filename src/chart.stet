// Draws the failures and the fitted line on Weibull paper, and a key to them.
import markup
import ./lives { Life, Outcome }
import ./paper { Paper }
import ./ranks { Point }
import ./sheet
import ./study { Study }
import ./svg
import ./weibull { Line }
import ./wording

// From the top of the frame to below the strips of bearings that haven't failed.
pub const height = paper.height + 100.0

// style.html has this many colors for causes of failure. Rarer causes share a gray.
const cause_colors = 5

// The frame's top left corner is at the origin, and the labels lie outside it.
pub fn draw(study: Study) -> List<Html> {
  ages = study.lives.map(life => life.days).filter(days => days > 0)
  frame = Paper(ages, study.points.map(point => point.share))
  var parts = grid(frame)
  if study.single_fit() is some(fit) { parts += fitted_lines(frame, fit.line, study.points) }
  causes = common_causes(study.points)
  for point in study.points { parts.push(failure_dot(frame, point, causes)) }
  parts
    + strip(frame, study.lives, :running, "Installed", paper.height + 56.0)
    + strip(frame, study.lives, :removed_healthy, "Removed healthy", paper.height + 76.0)
}

fn grid(frame: Paper) -> List<Html> {
  var parts: List<Html> = [svg.box("paper", 0.0, 0.0, paper.width, paper.height)]
  for rule in frame.age_rules() {
    parts.push(svg.line(weight(rule), rule.at, 0.0, rule.at, paper.height))
    if rule.label is some(label) {
      parts.push(svg.text("quiet middle", rule.at, paper.height + 18.0, label))
    }
  }

  for rule in frame.share_rules() {
    parts.push(svg.line(weight(rule), 0.0, rule.at, paper.width, rule.at))
    if rule.label is some(label) {
      parts.push(svg.text("quiet end", -8.0, rule.at + 4.0, label))
    }
  }

  parts.push(svg.text("middle", paper.width / 2.0, paper.height + 40.0, "Age in running days"))
  parts.push(svg.upright_text("middle", -76.0, paper.height / 2.0, "Share failed by that age"))
  parts
}

fn weight(rule: paper.Rule) -> Str {
  if rule.label is none { "minor" } else { "major" }
}

// The fit is solid only where there are failures to support it. A line of slope 1 crosses it midway
// along what's seen of that part, or else of the rest, for the eye to compare it with.
fn fitted_lines(frame: Paper, line: Line, points: [Point]) -> List<Html> {
  (first, last) = (points[0].life.days, points[points.size - 1].life.days)
  crossing =
    frame.middle_age(line, first, last) else frame.middle_age(line, frame.youngest, frame.oldest)
  middle = crossing else return []
  steady = Line { slope: 1.0, scale: middle / line.height_at(middle).exp() }
  stroke("steady", frame.segment(steady, frame.youngest, frame.oldest))
    + stroke("beyond", frame.segment(line, frame.youngest, frame.oldest))
    + stroke("fit", frame.segment(line, first, last))
}

fn stroke(class: Str, segment: paper.Segment?) -> List<Html> {
  ends = segment else return []
  [svg.line(class, ends.x1, ends.y1, ends.x2, ends.y2)]
}

fn failure_dot(frame: Paper, point: Point, causes: [Text]) -> Html {
  class = "failure {color(causes.find(sheet.key(point.life.reason())))}"
  svg.with_tip(
    "{tip(point.life)}, {point.life.reason()}",
    svg.dot(class, frame.x(F64(point.life.days)), frame.y(point.share)),
  )
}

// Marks ages below the frame, since a bearing that hasn't failed has no place on it.
fn strip(frame: Paper, lives: [Life], outcome: Outcome, label: Str, top: F64) -> List<Html> {
  var parts: List<Html> = [
    svg.text("quiet small end", -8.0, top + 10.0, label),
    svg.line("minor", 0.0, top + 6.0, paper.width, top + 6.0),
  ]

  for life in lives {
    if life.outcome != outcome or life.days == 0 { continue }
    x = frame.x(F64(life.days))
    parts.push(svg.with_tip(tip(life), svg.line(outcome.name, x, top, x, top + 12.0)))
  }

  parts
}

fn tip(life: Life) -> Text {
  "{life.bearing.position}: {wording.counted(life.days, "day")}"
}

// The keys of the causes that get a color, commonest first.
fn common_causes(points: [Point]) -> List<Text> {
  var counts = Map<Text, Int>()
  for point in points { counts.increment(sheet.key(point.life.reason())) }
  counts.entry_list()
    .sorted_by(entry => -entry.value)
    .first_items(cause_colors)
    .map(entry => entry.key)
}

fn color(place: Int?) -> Text {
  if place is some(at) { "cause{at}" } else { "other" }
}

// Explains the dots and lines, in a column this wide.
pub fn key(study: Study, width: F64) -> List<Html> {
  var entries = List<(Html, Text)>(), others = study.points.size
  for at, name in common_causes(study.points) {
    alike = study.points.filter(point => sheet.key(point.life.reason()) == name)
    entries.push(
      (svg.dot(color(at), 12.0, -4.0), "Failed: {alike[0].life.reason()} ({alike.size})")
    )
    others -= alike.size
  }

  if others > 0 {
    entries.push((svg.dot(color(none), 12.0, -4.0), "Failed otherwise ({others})"))
  }

  if not study.causes.is_empty() {
    for (class, label) in [
      ("fit", "Fitted line"),
      ("beyond", "The fit, beyond the failures"),
      ("steady", "Slope 1: constant risk"),
    ] {
      entries.push((svg.line(class, 0.0, -4.0, 24.0, -4.0), label))
    }
  }

  List.filled_by(entries.size, at => {
    (mark, label) = entries[at]
    svg.group(0.0, 21.0 * F64(at), [mark, svg.fitted_text(34.0, 0.0, width - 34.0, label)])
  })
}
