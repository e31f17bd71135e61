import ./advice { Goal }
import ./calendar { Calendar, Run }
import ./causes
import ./lives { Outcome }
import ./picture { Extent, Picture, Shape }
import ./samples { Age, Ending, Kind, life, study_of }

const style: [u8] = embed "style.html"

test "only failures are dots, and the others are marks below" (drawn: List<(Age, Outcome)>) {
  page = draw(study_of(drawn.map(((days, outcome)) => life(days, outcome))))
  ran = drawn.filter(((days, _)) => days > 0).map(((_, outcome)) => outcome)
  expect page.count("<circle class='failure") == ran.count(outcome => outcome is :failed)
  expect page.count("class='running'") == ran.count(outcome => outcome is :running)
  expect page.count("class='removed_healthy'") == ran.count(outcome => outcome is :removed_healthy)
  expect not page.contains("NaN") and not page.contains("inf")
}

test "a dot is where its age and its rank put it" {
  // The paper runs from 5 to 200 days and from 1% to 99%. The first failure is at 30 days and
  // 9.82%.
  expect draw(study_of(samples.handbook())).contains("cx='320.6' cy='278.8'")
}

test "a name can't add markup" {
  page = draw(study_of([life(5, :failed, "<script>&\u{1}")]))
  expect page.contains("&lt;script&gt;&amp;\u{fffd}: 5 days") and not page.contains("<script")
}

test "causes beyond the commonest five share a color" {
  failures = ["a", "b", "c", "d", "e", "f", "g", "G"].map(reason => samples.failure(10, reason))
  page = draw(study_of(failures))
  expect page.count("failure cause0") == 2 and page.contains("Failed: g (2)")
  expect page.count("failure other") == 2 and page.contains("Failed otherwise (2)")
}

test "long names get a single column, and aren't squeezed" {
  name = "Mancal do rolo superior do terno 4, lado do acionamento"
  page = draw(study_of(samples.handbook() + [life(1200, :running, name)]))
  expect page.contains(name) and page.contains(">1200 days<") and not page.contains("textLength")
}

test "each kind of study has all its words on the page" {
  check_page(samples.study_like(each(Kind.all)))
}

test "any lives have all their words on the page" (drawn: List<(Age, Outcome)>) {
  check_page(samples.named_study(drawn))
}

type Few = Int where 1 <= it <= 40

test "the flattest and the steepest lines have all their words on the page" (
  gap: Few,
  others: Few,
) {
  (age, outcome, others_age) = each((1, Outcome.running, 3000), (2900, Outcome.failed, 2900))
  failures = [life(age, :failed), life(age + each(1, gap), :failed)]
  check_page(study_of(failures + List.filled(others, life(others_age, outcome))))
}

test "every caution is on the page" {
  study = samples.study_like(:bad_batch)
  shown = Picture(draw(study)).find("text", "caution").map(text => text.words)
  expect shown.size == 3
  expect shown[0] == "Caution: 1 bearing failed with no running days, and can't be plotted."
}

test "each cause has all its words on the page" {
  check_page(samples.by_cause(samples.worn_and_seized()))
  check_page(samples.with_causes(samples.twelve_causes))
}

test "any causes have all their words on the page" (drawn: List<(Age, Ending)>) {
  check_page(samples.by_cause(samples.lives_of(drawn)))
}

test "with an age limit, each kind of study has all its words on the page" {
  limit = each(1, 400, 99_999)
  check_page(samples.with_limit(samples.study_like(each(Kind.all)), limit))
  check_page(samples.with_limit(samples.with_causes(samples.twelve_causes), limit))
}

test "the longest advice fits the page, even for millions of bearings" {
  study = samples.with_limit(samples.by_cause(samples.worn_and_seized()), 300)
  check_page(study)

  picture = Picture(draw(study))
  [lead] = picture.find("text", "lead") else panic("the advice is one line")
  expect lead.words.contains(" more that would pass 300 days. Also look at mounting")

  // Each number is given seven digits, which are all as wide as each other.
  words = lead.words.words().map(word => if word.to_int() is none { word } else { "9999999" })
  expect Shape { ..lead, words: words.join(" ") }.extent().right <= picture.shapes[0].x2
}

test "twelve long names neither overlap nor are cut off" {
  word = each("montagem incorreta ", "LUBRIFICAÇÃO ", "W", "m@%", "il.", "摩耗")
  length = each(3, 30)
  study = samples.with_causes(samples.twelve_causes.map(name => "{word.repeat(length)}{name}"))
  picture = Picture(draw(study))
  check_nothing_is_hidden(picture)
  check_nothing_overlaps(picture)

  expect run_together(picture.find("text", "caution"))
    == cautions.list(study).map(words => "Caution: {words}").join("").replace(" ", "")
  names = run_together(picture.find("text", "name"))
  for cause in samples.causes_of(study)[..5] {
    expect names.contains("Failed: {cause.name} ({cause.points.size})".replace(" ", ""))
  }
}

test "the cautions for slips are whole, however many and long their names" {
  word = each("Mancal ", "LUBRIFICAÇÃO ", "W", "m@%", "摩耗")
  name = word.repeat(each(1, 120))
  var records = List.filled_by(20, at => life(500 + at, :running, "{name}{at}").bearing)
  var late = life(500, :failed, name).bearing
  if edit late.removal is some(removal) { removal.day -= 50 }
  records.push(late)

  mill = Calendar([Run { first: 1, last: 9900 }, Run { first: 9990, last: samples.last_day }])
  goal = Goal { season: 200, target: 80, max_age: 400 }
  study = Study(records, mill, goal, samples.last_day, overrules: [name])
  doubts = cautions.list(study)
  expect doubts.size == 4

  picture = Picture(draw(study))
  check_nothing_overlaps(picture)
  expect run_together(picture.find("text", "caution"))
    == doubts.map(words => "Caution: {words}").join("").replace(" ", "")
}

test "a long position doesn't run into its age, by cause or not" {
  name = each(
    "MOENDA 4º TERNO MANCAL ACOPLAMENTO nº 2",
    "MANCAL DO ROLO SUPERIOR DO TERNO nº 4, LADO DA COROA",
    "Wm".repeat(70),
  )

  names: causes.Names? = each(none, causes.Names())
  study = study_of(samples.worn_and_seized() + [life(1450, :running, name)], names)
  check_nothing_overlaps(Picture(draw(study)))
}

test "a control character or a wide reason gets its room too" {
  named = each(life(0, :running, "\0\0\0\0"), samples.failure(5, "W".repeat(20)))
  names: causes.Names? = each(none, causes.Names())
  check_nothing_overlaps(Picture(draw(study_of(samples.handbook() + [named], names))))
}

type Name = List<(Char, Few)> where 1 <= it.size <= 4

test "no position or reason runs into other text or off the page" (name: Name, age: Age) {
  typed = name.map(((char, times)) => "{char}".repeat(times)).join("")
  named = each(life(age, :running, typed), samples.failure(age + 1, typed))
  names: causes.Names? = each(none, causes.Names())
  check_nothing_overlaps(Picture(draw(study_of(samples.handbook() + [named], names))))
}

// Leaves out the spaces, since a line can end at one or inside a word.
fn run_together(texts: [Shape]) -> Text { texts.map(text => text.words).join("").replace(" ", "") }

// No text leaves the page, or runs into the paper or into other text.
fn check_nothing_overlaps(picture: Picture) {
  (page, frame) = (picture.shapes[0], picture.frame())
  var taken: List<Extent> = [
    Extent { left: frame.x, right: frame.x2, top: frame.y, bottom: frame.y2 },
  ]
  for text in picture.shapes {
    if text.tag != "text" or text.words == "Share failed by that age" { continue }  // It's upright.
    room = text.extent()
    expect 0.0 <= room.left and room.right <= page.x2 and 0.0 <= room.top and room.bottom <= page.y2
    expect not taken.any(other => other.overlaps(room))
    taken.push(room)
  }
}

fn check_page(study: Study) {
  picture = Picture(draw(study))
  check_verdict(picture, study)
  check_figures(picture, study)
  check_key(picture, study)
  check_nothing_is_hidden(picture)
  check_nothing_overlaps(picture)
}

// The headline and the advice each have a line of their own, above the paper. So does each caution,
// but a long one goes on to more lines.
fn check_verdict(picture: Picture, study: Study) {
  lines = picture.find("text", "headline")
    + picture.find("text", "lead")
    + picture.find("text", "caution")
  verdict: List<Text> = [wording.headline(study), wording.recommendation(study)]
  var shown = lines[..2].map(line => line.words)
  for line in lines[2..] {
    if line.words.starts_with("Caution: ") {
      shown.push(line.words)
    } else {
      shown[shown.size - 1].add(" {line.words}")
    }
  }

  expect shown == verdict + cautions.list(study).map(words => "Caution: {words}")
  for at in 1..lines.size { expect lines[at].y >= lines[at - 1].y + 15.0 }
  expect lines[lines.size - 1].y < picture.frame().y
}

// Each figure is level with its label, beside the paper, and clear of it. In the page's font, a
// label's letters average under 6.3 pixels, and a bold digit is under 7.3.
fn check_figures(picture: Picture, study: Study) {
  beside = picture.shapes.filter(shape => shape.tag == "text" and shape.x > picture.frame().x2)
  for (label, value) in wording.figures(study) {
    found = beside.first_where(text => text.words == label) else panic("the label is shown")
    level = beside.filter(text => text.y == found.y)
    expect level.map(text => text.words) == [label, value]
    expect found.x + 6.3 * F64(label.char_count()) < level[1].x - 7.3 * F64(value.char_count())
  }
}

// The key counts the dots of each color, and has the lines' samples beside the right words.
fn check_key(picture: Picture, study: Study) {
  var counted = 0, lines = List<(Text, Text)>()
  for at, sample in picture.shapes {
    if sample.tag == "text" or sample.x < picture.frame().x2 + 20.0 { continue }
    label = picture.shapes.get(at + 1) else continue
    if label.class != "name" or label.group != sample.group { continue }
    if sample.tag == "line" {
      lines.push((sample.class, label.words))
    } else {
      dots = picture.on_chart("circle", sample.class).size
      expect label.words.ends_with(" ({dots})")
      counted += dots
    }
  }

  expect counted == study.points.size
  expected: List<(Text, Text)> = [
    ("fit", "Fitted line"),
    ("beyond", "The fit, beyond the failures"),
    ("steady", "Slope 1: constant risk"),
  ]

  expect lines == if study.fitting is :no_fit { [] } else { expected }
}

// A shape is lost if it's off the page or under the background, and a line if it has no color.
fn check_nothing_is_hidden(picture: Picture) {
  page = picture.shapes[0]
  expect page.class == "page"
  for shape in picture.shapes {
    expect 0.0 <= min(shape.x, shape.x2) and max(shape.x, shape.x2) <= page.x2
    expect 0.0 <= min(shape.y, shape.y2) and max(shape.y, shape.y2) <= page.y2
    class = shape.class.trim_prefix("failure ").cut(' ').0
    match shape.tag {
      "line" if class is "fit" | "beyond" => expect style.contains(
        ".{class} \{ stroke: currentColor;"
      ) and style.contains("line \{ color: #")
      "line" => expect style.contains(".{class} \{ stroke: #")
      "rect" => expect style.contains(".{class} \{ fill: #")
      "circle" => expect style.contains("circle \{ fill: currentColor;")
        and style.contains(".{class} \{ color: #")
      else => {}
    }
  }

  chart = picture.frame().group
  expect picture.shapes.first_where(shape => shape.group == chart)?.class == "paper"
}
