// These tests read the table back off the finished page.
import ./picture { Picture, Shape }
import ./plot
import ./samples
import ./study { Study }

// The shapes of the headings, and then of each cause.
fn rows_of(study: Study) -> List<List<Shape>> {
  picture = Picture(plot.draw(study))
  [title, next] = picture.find("text", "heading") else panic("the table is above the chances")
  expect title.words == "Causes of failure" and title.y > picture.frame().y2
  picture.shapes.filter(shape => title.y < shape.y < next.y).group_by(shape => shape.group).values()
}

fn texts(row: [Shape]) -> List<Shape> { row.filter(shape => shape.tag == "text") }

test "the table says what the report's does, with each cell under its heading" {
  study = samples.with_causes(samples.twelve_causes[..each(1, 12)])
  rows = rows_of(study).map(row => texts(row))
  expect rows.map(row => row.map(cell => cell.words))
    == wording.cause_table(samples.causes_of(study))
  for row in rows {
    expect row.map(cell => cell.x) == rows[0].map(heading => heading.x)
  }
}

test "each cause has its color, and those after the fifth are gray" {
  rows = rows_of(samples.with_causes(samples.twelve_causes))
  colors =
    rows.map(row => row.filter(shape => shape.tag == "circle").map(dot => dot.class).join(""))
  expect colors.join(" ") == " cause0 cause1 cause2 cause3 cause4" + " other".repeat(7)
}

test "a long name takes several lines, and loses no word" {
  name = "falha de lubrificação por contaminação com caldo, ".repeat(4) + "no terno 4"
  cells = texts(rows_of(samples.with_causes([name]))[1])
  lines = cells.filter(cell => cell.x == cells[0].x).map(cell => cell.words)
  expect lines.size > 1 and lines.join(" ") == name
}

test "there's no table unless the causes are fitted apart" {
  expect not plot.draw(samples.study_of(samples.worn_and_seized())).contains("Causes of failure")
}
