// Draws the key, which explains the chart's dots and lines.
import markup
import ./palette { cause_colors, color, common_reasons }
import ./sheet
import ./study { Study }
import ./svg { Panel }

pub fn draw(study: Study, width: F64) -> Panel {
  var entries = List<(Html, Text)>(), others = study.points.size
  for at, (name, count) in colored_dots(study) {
    entries.push((svg.dot(color(at), 12.0, -4.0), "Failed: {name} ({count})"))
    others -= count
  }

  if others > 0 {
    entries.push((svg.dot(color(none), 12.0, -4.0), "Failed otherwise ({others})"))
  }

  if study.fitting is not :no_fit {
    for (class, label) in [
      ("fit", "Fitted line"),
      ("beyond", "The fit, beyond the failures"),
      ("steady", "Slope 1: constant risk"),
    ] {
      entries.push((svg.line(class, 0.0, -4.0, 24.0, -4.0), label))
    }
  }

  var parts = List<Html>(), y = 0.0
  for (mark, label) in entries {
    // A cause's name can be any length, so it's wrapped and not squeezed.
    lines: List<Html> = if study.fitting is :by_cause(_) {
      svg.lines("name", 34.0, 0.0, svg.wrap(label, width - 34.0))
    } else {
      [svg.squeezed_text(34.0, 0.0, width - 34.0, label)]
    }

    parts.push(svg.group(0.0, y, [mark] + lines))
    y += 21.0 + svg.line_height * F64(lines.size - 1)
  }

  Panel { parts, height: y }
}

// The name of each color that the dots have, but for gray, and how many have it.
fn colored_dots(study: Study) -> List<(Text, Int)> {
  if study.fitting is :by_cause(causes) {
    return causes.first_items(cause_colors).map(cause => (cause.name, cause.points.size))
  }

  common_reasons(study.points).map(reason => {
    alike = study.points.filter(point => sheet.key(point.life.reason()) == reason)
    (copy alike[0].life.reason(), alike.size)
  })
}
