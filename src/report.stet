// The text that the command prints.
import time
import unicode
import ./calendar { Day }
import ./lives { Life }
import ./ranks { Point }

pub fn text(lives: [Life], points: [Point]) -> Text {
  var sections = List<Text>()
  if not points.is_empty() { sections.push(failure_table(points)) }
  sections.push(life_table(lives))
  sections.join("\n")
}

fn failure_table(points: [Point]) -> Text {
  var rows: List<List<Text>> = [["Position", "Days", "Adjusted rank", "Failed by then"]]
  for point in points {
    rows.push([
      point.life.bearing.position,
      "{point.life.days}",
      point.rank.to_fixed(2),
      "{(point.share * 100.0).to_fixed(1)}%",
    ])
  }

  "Failures, as plotted\n" + unicode.format_table(rows, [:left, :right, :right, :right])
}

fn life_table(lives: [Life]) -> Text {
  var rows: List<List<Text>> = [["Position", "Installed", "Removed", "Outcome", "Days"]]
  for life in lives.sorted_by(each => each.days) {
    rows.push([
      life.bearing.position,
      date(life.bearing.installed),
      life.bearing.removal.map(removal => date(removal.day)) else "",
      outcome(life),
      "{life.days}",
    ])
  }

  "Service lives, in running days\n"
    + unicode.format_table(rows, [:left, :left, :left, :left, :right])
}

fn date(day: Day) -> Text { "{time.Date.from_day_number(day)}" }

fn outcome(life: Life) -> Text {
  reason = life.bearing.removal?.reason else ""
  match life.outcome {
    :failed => "failed ({reason})"
    :removed_healthy => "healthy ({reason})"
    :running => "still running"
  }
}
