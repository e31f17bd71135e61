// The text that the command prints.
import unicode
import ./advice { Forecast }
import ./cautions
import ./causes { Cause }
import ./lives { Life }
import ./ranks { Point }
import ./study { Study }
import ./wording { date }

pub fn text(study: Study) -> Text {
  verdict: List<Text> = [wording.headline(study), wording.recommendation(study)]
  var sections: List<Text> = [
    (verdict + cautions.lines(study)).join("\n") + "\n",
    unicode.format_table(wording.figures(study).map(((label, value)) => [label, value]), []),
  ]

  if study.fitting is :by_cause(causes) { sections.push(cause_table(causes)) }
  if not study.forecasts.is_empty() { sections.push(forecast_table(study.forecasts)) }
  sections += failure_tables(study)
  sections.push(life_table(study.lives))
  sections.join("\n")
}

fn cause_table(causes: [Cause]) -> Text {
  "Causes of failure\n" + unicode.format_table(wording.cause_table(causes), [
    :left,
    :right,
    :right,
    :right,
    :right,
    :right,
  ])
}

fn forecast_table(forecasts: [Forecast]) -> Text {
  var rows: List<List<Text>> = [["Position", "Days", "Chance"]]
  for forecast in forecasts {
    var row: List<Text> = [
      forecast.life.bearing.position,
      "{forecast.life.days}",
      wording.chance(forecast.chance),
    ]

    if forecast.should_replace { row.push("replace") }
    rows.push(row)
  }

  "Chance of lasting the next season\n" + unicode.format_table(rows, [:left, :right, :right])
}

fn failure_tables(study: Study) -> List<Text> {
  title = "Failures, as plotted"
  match study.fitting {
    :no_fit if study.points.is_empty() => []
    :no_fit | :one_line(_) => [failure_table(title, study.points)]
    :by_cause(causes) => causes.map(cause => failure_table("{title}: {cause.name}", cause.points))
  }
}

fn failure_table(title: Str, points: [Point]) -> Text {
  var rows: List<List<Text>> = [["Position", "Days", "Adjusted rank", "Failed by then"]]
  for point in points {
    rows.push([
      point.life.bearing.position,
      "{point.life.days}",
      point.rank.to_fixed(2),
      "{(point.share * 100.0).to_fixed(1)}%",
    ])
  }

  "{title}\n" + unicode.format_table(rows, [:left, :right, :right, :right])
}

fn life_table(lives: [Life]) -> Text {
  var rows: List<List<Text>> = [["Position", "Installed", "Removed", "Outcome", "Days"]]
  for life in lives.sorted_by(each => each.days) {
    rows.push([
      life.bearing.position,
      date(life.bearing.installed),
      life.bearing.removal.map(removal => date(removal.day)) else "",
      outcome(life),
      "{life.days}",
    ])
  }

  "Service lives, in running days\n"
    + unicode.format_table(rows, [:left, :left, :left, :left, :right])
}

fn outcome(life: Life) -> Text {
  match life.outcome {
    :failed => "failed ({life.reason()})"
    :removed_healthy => "healthy ({life.reason()})"
    :running => "still running"
  }
}
