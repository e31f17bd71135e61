// Draws the table of causes, with the color that each has on the paper.
import markup
import ./causes { Cause }
import ./palette
import ./svg { Panel, row_height }
import ./wording

const column_gap = 32.0
const name_left = 24.0

// The names wrap in the room that the other columns leave.
pub fn draw(causes: [Cause], width: F64) -> Panel {
  rows = wording.cause_table(causes)
  var widths = List.filled(rows[0].size, 0.0)
  for row in rows {
    for column, cell in row { widths[column] = max(widths[column], svg.widest(cell)) }
  }

  name_room = width - name_left - widths[1..].sum(each => column_gap + each)
  widths[0] = min(widths[0], name_room)
  table_width = width - name_room + widths[0]

  var parts: List<Html> = [svg.text("heading", 0.0, 0.0, "Causes of failure")], y = 6.0
  for at, row in rows {
    names = svg.wrap(row[0], name_room)
    var shapes = cells(if at == 0 { "quiet" } else { "cell" }, names, row, widths)
    if at > 0 { shapes.push(svg.dot(palette.color(at - 1), 8.0, -4.0)) }

    below = svg.line_height * F64(names.size - 1)
    shapes.push(svg.line("minor", 0.0, below + 7.0, table_width, below + 7.0))
    parts.push(svg.group(0.0, y + row_height, shapes))
    y += row_height + below
  }

  Panel { parts, height: y + 7.0 }
}

// As in the report, the figures are aligned on the right, and the words on the left.
fn cells(class: Str, names: [Text], row: [Text], widths: [F64]) -> List<Html> {
  var shapes = svg.lines(class, name_left, 0.0, names), right = name_left + widths[0]
  last = row.size - 1
  for column in 1..last {
    right += column_gap + widths[column]
    shapes.push(svg.text("{class} end", right, 0.0, row[column]))
  }

  shapes + [svg.text(class, right + column_gap, 0.0, row[last])]
}
