// Draws a bar for each installed bearing's chance of lasting the season.
import markup
import ./advice { Forecast }
import ./study { Study }
import ./svg
import ./wording { counted }

const row_height = 22.0
const column_gap = 32.0
const bar_width = 150.0

// The room that a row needs after its name: for the age, the bar, the chance and the advice.
const age_width = 80.0
const details_width = age_width + bar_width + 96.0

// Returns the drawing and its height. It has two columns if the names leave room for them.
pub fn draw(study: Study, width: F64) -> (List<Html>, F64) {
  var longest = 0.0
  for forecast in study.forecasts {
    longest = max(longest, svg.widest(forecast.life.bearing.position))
  }

  room_in_half = (width - column_gap) / 2.0 - details_width
  columns = if longest <= room_in_half { 2 } else { 1 }
  name_width = min(longest, width - details_width)
  rows = study.forecasts.size.ceil_div(columns)
  var parts: List<Html> = [svg.text("heading", 0.0, 0.0, heading(study))]
  for at, forecast in study.forecasts {
    x = F64(at / rows) * (width + column_gap) / 2.0
    parts.push(svg.group(x, 28.0 + F64(at % rows) * row_height, row(forecast, study, name_width)))
  }

  (parts, 6.0 + F64(rows) * row_height)
}

// The target only decides anything under wear.
fn shows_target(study: Study) -> Bool { study.shows(:wear) }

fn heading(study: Study) -> Text {
  season = counted(study.goal.season, "running day")
  note = if shows_target(study) { " (the mark is the {study.goal.target}% target)" } else { "" }
  "Each installed bearing's chance of lasting another season of {season}{note}"
}

fn row(forecast: Forecast, study: Study, name_width: F64) -> List<Html> {
  class = if forecast.should_replace { "replace" } else { "keep" }
  bar_left = name_width + age_width
  var parts: List<Html> = [
    svg.squeezed_text(0.0, 0.0, name_width, forecast.life.bearing.position),
    svg.text("quiet end", bar_left - 10.0, 0.0, counted(forecast.life.days, "day")),
    svg.box("track", bar_left, -11.0, bar_width, 13.0),
    svg.box(class, bar_left, -11.0, bar_length(forecast.chance), 13.0),
    svg.text("strong end", bar_left + bar_width + 38.0, 0.0, wording.chance(forecast.chance)),
  ]

  if shows_target(study) {
    x = bar_left + bar_length(study.goal.target)
    parts.push(svg.line("target", x, -14.0, x, 5.0))
  }

  if forecast.should_replace {
    parts.push(svg.text("replace strong end", name_width + details_width, 0.0, "replace"))
  }

  parts
}

fn bar_length(percent: Int) -> F64 { bar_width * F64(percent) / 100.0 }
