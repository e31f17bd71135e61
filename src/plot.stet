// Lays out the SVG page.
import markup
import ./cause_table
import ./cautions
import ./chance_bars
import ./chart
import ./key
import ./paper
import ./study { Study }
import ./svg { Panel, row_height }
import ./wording

const width = 1120.0
const margin = 32.0
const inner_width = width - 2.0 * margin
const chart_left = margin + 96.0
const side_left = chart_left + paper.width + 44.0
const side_width = width - margin - side_left
const panel_gap = 32.0

pub fn draw(study: Study) -> Text {
  title = "Bearing life on Weibull paper"
  var parts: List<Html> = [
    svg.text("quiet", margin, 38.0, title),
    svg.text("headline", margin, 70.0, wording.headline(study)),
    svg.text("lead", margin, 96.0, wording.recommendation(study)),
  ]

  var y = 120.0
  for caution in cautions.lines(study) {
    lines = svg.wrap(caution, inner_width)
    parts += svg.lines("caution", margin, y, lines)
    y += 19.0 + svg.line_height * F64(lines.size - 1)
  }

  y += 8.0
  parts.push(svg.group(chart_left, y, chart.draw(study)))
  side = side_panel(study)
  parts.push(svg.group(side_left, y + 10.0, side.parts))
  y += max(chart.height, side.height)
  for panel in lower_panels(study) {
    parts.push(svg.group(margin, y + panel_gap, panel.parts))
    y += panel_gap + panel.height
  }

  svg.document(width, y + margin, title, parts)
}

// These go below the chart, across the whole page.
fn lower_panels(study: Study) -> List<Panel> {
  var panels = List<Panel>()
  if study.fitting is :by_cause(causes) { panels.push(cause_table.draw(causes, inner_width)) }
  if not study.forecasts.is_empty() { panels.push(chance_bars.draw(study, inner_width)) }
  panels
}

// The figures, and the key below them.
fn side_panel(study: Study) -> Panel {
  var parts = List<Html>(), y = 0.0
  for (label, value) in wording.figures(study) {
    parts.push(svg.text("quiet", 0.0, y, label))
    parts.push(svg.text("strong end", side_width, y, value))
    parts.push(svg.line("minor", 0.0, y + 7.0, side_width, y + 7.0))
    y += row_height
  }

  entries = key.draw(study, side_width)
  parts.push(svg.group(0.0, y + row_height, entries.parts))
  Panel { parts, height: y + row_height + entries.height }
}
