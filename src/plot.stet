// Lays out the SVG page.
import markup
import ./advice { Forecast }
import ./cautions
import ./chart
import ./paper
import ./study { Study }
import ./svg
import ./wording

const width = 1120.0
const margin = 32.0
const chart_left = margin + 96.0
const side_left = chart_left + paper.width + 44.0
const side_width = width - margin - side_left
const row_height = 22.0

// The installed bearings are listed in two columns.
const column_gap = 40.0
const column_width = (width - 2.0 * margin - column_gap) / 2.0
const bar_left = 250.0
const bar_width = 160.0

pub fn draw(study: Study) -> Text {
  title = "Bearing life on Weibull paper"
  var parts: List<Html> = [
    svg.text("quiet", margin, 38.0, title),
    svg.text("headline", margin, 70.0, wording.headline(study)),
    svg.text("lead", margin, 96.0, wording.recommendation(study)),
  ]

  var y = 120.0
  for caution in cautions.list(study) {
    parts.push(svg.text("caution", margin, y, "Caution: {caution}"))
    y += 19.0
  }

  y += 8.0
  parts.push(svg.group(chart_left, y, chart.draw(study)))
  parts.push(svg.group(side_left, y + 10.0, side_panel(study)))
  y += chart.height
  if not study.forecasts.is_empty() {
    y += 32.0
    parts.push(svg.text("heading", margin, y, forecast_heading(study)))
    rows = study.forecasts.size.ceil_div(2)
    for at, forecast in study.forecasts {
      x = margin + F64(at / rows) * (column_width + column_gap)
      parts.push(
        svg.group(x, y + 28.0 + F64(at % rows) * row_height, forecast_row(forecast, study))
      )
    }

    y += 6.0 + F64(rows) * row_height
  }

  svg.document(width, y + margin, title, parts)
}

fn side_panel(study: Study) -> List<Html> {
  var parts = List<Html>(), y = 0.0
  for (label, value) in wording.figures(study) {
    parts.push(svg.text("quiet", 0.0, y, label))
    parts.push(svg.text("strong end", side_width, y, value))
    parts.push(svg.line("minor", 0.0, y + 7.0, side_width, y + 7.0))
    y += row_height
  }

  parts.push(svg.group(0.0, y + row_height, chart.key(study, side_width)))
  parts
}

fn forecast_heading(study: Study) -> Text {
  "Each installed bearing's chance of lasting another season of "
    + study.goal.season.with_noun("running day", "running days")
    + if study.fit?.trend() == :wear {
      " (the mark is the {study.goal.target}% target)"
    } else {
      ""
    }
}

fn forecast_row(forecast: Forecast, study: Study) -> List<Html> {
  class = if forecast.should_replace { "replace" } else { "keep" }
  var parts: List<Html> = [
    svg.fitted_text(0.0, 0.0, bar_left - 80.0, forecast.life.bearing.position),
    svg.text("quiet end", bar_left - 10.0, 0.0, forecast.life.days.with_noun("day", "days")),
    svg.box("track", bar_left, -11.0, bar_width, 13.0),
    svg.box(class, bar_left, -11.0, bar_length(forecast.chance), 13.0),
    svg.text("strong end", bar_left + bar_width + 38.0, 0.0, wording.chance(forecast.chance)),
  ]

  // The target only decides anything under wear.
  if study.fit?.trend() == :wear {
    x = bar_left + bar_length(study.goal.target)
    parts.push(svg.line("target", x, -14.0, x, 5.0))
  }

  if forecast.should_replace {
    parts.push(svg.text("replace strong end", column_width, 0.0, "replace"))
  }

  parts
}

fn bar_length(percent: Int) -> F64 { bar_width * F64(percent) / 100.0 }
