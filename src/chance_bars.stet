// Draws a bar for each installed bearing's chance of lasting the season.
import markup
import ./advice { Forecast, Target }
import ./study { Study }
import ./svg { Panel, row_height }
import ./wording { counted }

const column_gap = 32.0
const bar_width = 150.0

// The room that a row needs after its name: for the age, the bar, the chance and the advice.
const age_width = 80.0
const details_width = age_width + bar_width + 96.0

// There are two columns if the names leave room for them.
pub fn draw(study: Study, width: F64) -> Panel {
  var longest = 0.0
  for forecast in study.forecasts {
    longest = max(longest, svg.widest(forecast.life.bearing.position))
  }

  room_in_half = (width - column_gap) / 2.0 - details_width
  columns = if longest <= room_in_half { 2 } else { 1 }
  name_width = min(longest, width - details_width)
  rows = study.forecasts.size.ceil_div(columns)
  target = shown_target(study)
  var parts: List<Html> = [svg.text("heading", 0.0, 0.0, heading(study))]
  for at, forecast in study.forecasts {
    x = F64(at / rows) * (width + column_gap) / 2.0
    parts.push(svg.group(x, 28.0 + F64(at % rows) * row_height, row(forecast, target, name_width)))
  }

  Panel { parts, height: 6.0 + F64(rows) * row_height }
}

// The target only decides anything under wear.
fn shown_target(study: Study) -> Target? {
  if study.shows(:wear) { study.goal.target } else { none }
}

fn heading(study: Study) -> Text {
  season = counted(study.goal.season, "running day")
  note: Text = shown_target(study).map(target => " (the mark is the {target}% target)") else ""
  "Each installed bearing's chance of lasting another season of {season}{note}"
}

fn row(forecast: Forecast, target: Target?, name_width: F64) -> List<Html> {
  class = if forecast.should_replace { "replace" } else { "keep" }
  bar_left = name_width + age_width
  var parts: List<Html> = [
    svg.squeezed_text(0.0, 0.0, name_width, forecast.life.bearing.position),
    svg.text("quiet end", bar_left - 10.0, 0.0, counted(forecast.life.days, "day")),
    svg.box("track", bar_left, -11.0, bar_width, 13.0),
    svg.box(class, bar_left, -11.0, bar_length(forecast.chance), 13.0),
    svg.text("strong end", bar_left + bar_width + 38.0, 0.0, wording.chance(forecast.chance)),
  ]

  if target is some(percent) {
    x = bar_left + bar_length(percent)
    parts.push(svg.line("target", x, -14.0, x, 5.0))
  }

  if forecast.should_replace {
    parts.push(svg.text("replace strong end", name_width + details_width, 0.0, "replace"))
  }

  parts
}

fn bar_length(percent: Int) -> F64 { bar_width * F64(percent) / 100.0 }
