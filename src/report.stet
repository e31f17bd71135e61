// The text that the command prints.
import time
import unicode
import ./calendar { Day }
import ./lives { Life }

pub fn text(lives: [Life]) -> Text {
  var rows: List<List<Text>> = [["Position", "Installed", "Removed", "Outcome", "Days"]]
  for life in lives.sorted_by(each => each.days) {
    rows.push([
      life.bearing.position,
      date(life.bearing.installed),
      life.bearing.removal.map(removal => date(removal.day)) else "",
      outcome(life),
      "{life.days}",
    ])
  }

  "Service lives, in running days\n"
    + unicode.format_table(rows, [:left, :left, :left, :left, :right])
}

fn date(day: Day) -> Text { "{time.Date.from_day_number(day)}" }

fn outcome(life: Life) -> Text {
  reason = life.bearing.removal?.reason else ""
  match life.outcome {
    :failed => "failed ({reason})"
    :removed_healthy => "healthy ({reason})"
    :running => "still running"
  }
}
