// Reads a finished plot as a person would, by its shapes and the labels on its axes. It shares no
// code with the drawing, so a slip there can't hide itself.

// Places are on the page, in pixels. A line or a box runs from (x, y) to (x2, y2). `group` numbers
// the innermost group that was moved into place, such as one bearing's row.
pub data Shape {
  tag: Text,
  class: Text,
  x: F64,
  y: F64,
  x2: F64,
  y2: F64,
  radius: F64,
  squeezed_to: F64?,
  words: Text,
  tip: Text,
  group: Int,
}

data Group { x: F64, y: F64, number: Int, tip: Text = "" }

pub type Picture { pub readonly shapes: List<Shape> }

pub fn Picture.new(page: Str) -> Picture {
  var open: List<Group> = [Group { x: 0.0, y: 0.0, number: 0 }], shapes = List<Shape>(), count = 0
  for piece in page.split('<') {
    (element, some(words)) = piece.cut('>') else continue
    inside = open[open.size - 1]
    match element.cut(' ').0 {
      "g" => if attribute(element, "transform") is none {
        open.push(inside)
      } else {
        count += 1
        (x, y) = shift(element)
        open.push(Group { x: inside.x + x, y: inside.y + y, number: count })
      }
      "/g" => _ = open.pop()
      "title" => if open.size > 1 { open[open.size - 1].tip = unescaped(words) }
      "line" | "rect" | "circle" | "text" => shapes.push(shape_of(element, words, inside))
      else => {}
    }
  }

  if open.size != 1 { panic("a group isn't closed") }
  Picture { shapes }
}

fn shape_of(element: Str, words: Str, inside: Group) -> Shape {
  tag = element.cut(' ').0
  (x, y) = match tag {
    "line" => pair(element, "x1", "y1")
    "circle" => pair(element, "cx", "cy")
    else => if attribute(element, "x") is none { shift(element) } else { pair(element, "x", "y") }
  }

  (x2, y2) = match tag {
    "line" => pair(element, "x2", "y2")
    "rect" => {
      (width, height) = pair(element, "width", "height")
      (x + width, y + height)
    }
    else => (x, y)
  }

  Shape {
    tag,
    class: attribute(element, "class") else panic("a shape has no class"),
    x: inside.x + x,
    y: inside.y + y,
    x2: inside.x + x2,
    y2: inside.y + y2,
    radius: number(attribute(element, "r") else "0"),
    squeezed_to: attribute(element, "textLength").map(digits => number(digits)),
    words: unescaped(words.trim()),
    tip: inside.tip,
    group: inside.number,
  }
}

fn attribute(element: Str, name: Str) -> Text? {
  copy (try element.cut_text(" {name}='").1).cut('\'').0
}

pub fn number(digits: Str) -> F64 { digits.to_float() else panic("expected a number") }

fn pair(element: Str, first: Str, second: Str) -> (F64, F64) {
  (number(attribute(element, first) else ""), number(attribute(element, second) else ""))
}

fn shift(element: Str) -> (F64, F64) {
  (x, y) = (element.cut_text("translate(").1 else "").cut(')').0.cut(' ')
  (number(x), number(y else ""))
}

fn unescaped(words: Str) -> Text {
  words
    .replace("&lt;", "<")
    .replace("&gt;", ">")
    .replace("&#13;", "\r")
    .replace("&#39;", "'")
    .replace("&quot;", "\"")
    .replace("&amp;", "&")
}

pub fn Picture.find(self, tag: Str, class: Str) -> List<Shape> {
  @shapes.filter(shape => shape.tag == tag and shape.class.words().has(class))
}

pub fn Picture.frame(self) -> Shape {
  [frame] = @find("rect", "paper") else panic("expected one frame")
  frame
}

// The shapes on the paper and around it, which leaves out the samples in the key.
pub fn Picture.on_chart(self, tag: Str, class: Str) -> List<Shape> {
  chart = @frame().group
  @find(tag, class).filter(shape => shape.group == chart)
}

// A number that's printed on an axis, and the pixel that it stands for.
pub data Label { value: F64, pixel: F64 }

// Each value is ln(days).
pub fn Picture.age_labels(self) -> List<Label> {
  @on_chart("text", "middle").filter_map(text => {
    Label { value: (try text.words.to_float()).ln(), pixel: text.x }
  })
}

// Each value is a `level`. A label's baseline is 4 pixels below its rule.
pub fn Picture.share_labels(self) -> List<Label> {
  @on_chart("text", "end").filter_map(text => {
    Label { value: level(number(try text.words.strip_suffix("%")) / 100.0), pixel: text.y - 4.0 }
  })
}

// Weibull paper spaces the shares evenly by this.
pub fn level(share: F64) -> F64 { (1.0 / (1.0 - share)).ln().ln() }

// An even scale through the first and last of an axis's labels.
pub data Axis { start: Label, pixels_per_unit: F64 }

pub fn Axis.new(labels: [Label]) -> Axis {
  sorted = labels.sorted_by(label => label.value)
  (start, end) = (sorted[0], sorted[sorted.size - 1])
  Axis { start, pixels_per_unit: (end.pixel - start.pixel) / (end.value - start.value) }
}

pub fn Axis.pixel(self, value: F64) -> F64 {
  @start.pixel + (value - @start.value) * @pixels_per_unit
}

pub fn Axis.value(self, pixel: F64) -> F64 {
  @start.value + (pixel - @start.pixel) / @pixels_per_unit
}

// Places are written to a tenth of a pixel, and the labels that they're read against are too.
pub fn is_at(found: F64, expected: F64) -> Bool { (found - expected).abs() <= 0.25 }

// Helvetica's widths for the characters from space to tilde, in thousandths of the font's size.
const char_widths: List<Int> = [
  278, 278, 355, 556, 556, 889, 667, 191, 333, 333, 389, 584, 278, 333, 278, 278, 556, 556, 556,
  556, 556, 556, 556, 556, 556, 556, 278, 278, 584, 584, 584, 556, 1015, 667, 667, 722, 722, 667,
  611, 778, 722, 278, 500, 667, 556, 833, 722, 778, 667, 778, 722, 667, 611, 722, 667, 944, 667,
  667, 611, 278, 278, 278, 469, 556, 333, 556, 556, 500, 556, 556, 278, 556, 556, 222, 222, 500,
  222, 833, 556, 556, 556, 556, 333, 500, 278, 556, 500, 722, 500, 500, 500, 334, 260, 334, 584,
]

pub data Extent { left: F64, right: F64, top: F64, bottom: F64 }

// The room that a line of text takes. Any other character is taken to be as wide as it's high, and
// bold to be a tenth wider.
pub fn Shape.extent(self) -> Extent {
  classes = @class.words().list()
  size = match classes {
    ["headline"] => 26.0
    ["heading"] | ["lead"] => 15.0
    else => if classes.has("small") { 11.0 } else { 13.0 }
  }

  is_bold = classes.any(class => class is "headline" | "heading" | "strong")
  thousandths = @words.char_list().sum(char => char_widths.get(Int(char) - 32) else 1000)
  width = @squeezed_to else (F64(thousandths) * size / 1000.0 * if is_bold { 1.1 } else { 1.0 })
  left = @x
    - if classes.has("end") { width } else if classes.has("middle") { width / 2.0 } else { 0.0 }
  Extent { left, right: left + width, top: @y - 0.75 * size, bottom: @y + 0.2 * size }
}

pub fn Extent.overlaps(self, other: Extent) -> Bool {
  @left < other.right and other.left < @right and @top < other.bottom and other.top < @bottom
}
