// The few shapes that the plot is made of. Their looks are in style.html, by class.
import markup
import unicode
import unicode/wrapping

const style: Html = embed "style.html"

pub fn document(width: F64, height: F64, title: Str, parts: [Html]) -> Text {
  page: Html = """
    <svg xmlns="http://www.w3.org/2000/svg" width="{px(width)}" height="{px(height)}" viewBox="0 0 {px(width)} {px(height)}">
    <title>{title}</title>
    {style}{box("page", 0.0, 0.0, width, height)}{parts}</svg>

    """

  page.xml()
}

fn px(length: F64) -> Text { "{length.round_to(1)}" }

pub fn group(x: F64, y: F64, parts: [Html]) -> Html {
  "<g transform='translate({px(x)} {px(y)})'>\n{parts}</g>\n"
}

// A part of the page that's drawn from the origin down, for its caller to move into place.
pub data Panel { parts: List<Html>, height: F64 }

// From one row of a panel's table to the next.
pub const row_height = 22.0

// A browser shows the tip when the pointer rests on the shape.
pub fn with_tip(tip: Str, shape: Html) -> Html { "<g><title>{tip}</title>{shape}</g>\n" }

pub fn line(class: Str, x1: F64, y1: F64, x2: F64, y2: F64) -> Html {
  "<line class='{class}' x1='{px(x1)}' y1='{px(y1)}' x2='{px(x2)}' y2='{px(y2)}'/>\n"
}

pub fn box(class: Str, x: F64, y: F64, width: F64, height: F64) -> Html {
  "<rect class='{class}' x='{px(x)}' y='{px(y)}' width='{px(width)}' height='{px(height)}'/>\n"
}

pub const dot_radius = 4.5

pub fn dot(class: Str, x: F64, y: F64, radius: F64 = dot_radius) -> Html {
  "<circle class='{class}' cx='{px(x)}' cy='{px(y)}' r='{px(radius)}'/>\n"
}

pub fn text(class: Str, x: F64, y: F64, words: Str) -> Html {
  "<text class='{class}' x='{px(x)}' y='{px(y)}'>{words}</text>\n"
}

pub const line_height = 16.0

pub fn lines(class: Str, x: F64, y: F64, rows: [Text]) -> List<Html> {
  List.filled_by(rows.size, at => text(class, x, y + line_height * F64(at), rows[at]))
}

// Reads upward.
pub fn upright_text(class: Str, x: F64, y: F64, words: Str) -> Html {
  "<text class='{class}' transform='translate({px(x)} {px(y)}) rotate(-90)'>{words}</text>\n"
}

// Squeezes a name that looks too long for its room. If it were cut, two names might read the same.
pub fn squeezed_text(x: F64, y: F64, room: F64, words: Str) -> Html {
  if widest(words) <= room { return text("name", x, y, words) }
  """
    <text class='name' x='{px(x)}' y='{px(y)}' textLength='{px(room)}' lengthAdjust='spacingAndGlyphs'>{words}</text>

    """
}

// Breaks text into lines that fit the room, at its spaces unless a word is too long by itself.
pub fn wrap(words: Str, room: F64) -> List<Text> {
  var pieces = ""
  for word in words.words() {
    var used = 0.0
    for char in word.chars {
      if used + widest_char(char) > room {
        pieces.push(' ')
        used = 0.0
      }

      pieces.push_char(char)
      used += widest_char(char)
    }

    pieces.push(' ')
  }

  wrapping.at_spaces(pieces, room, widest)
}

// The viewer chooses the font, so this errs on the wide side, and any name stays within its room.
pub fn widest(words: Str) -> F64 { words.char_list().sum(char => widest_char(char)) }

fn widest_char(char: Char) -> F64 {
  match char {
    ' ' | 'f' | 'i' | 'j' | 'l' | 'r' | 't' | '.' | ',' | ':' | '(' | ')' => 4.5
    'm' | 'w' | 'M' | 'W' | '@' | '%' => 13.5
    'A'..='Z' | '&' => 10.5
    '!'..='~' => 7.75
    // A control character has no width in a terminal, but here it's drawn as a space or U+FFFD.
    else => 13.5 * F64(max(unicode.display_width("{char}"), 1))
  }
}

test "text is wrapped at its spaces, and a word is only split if it has to be" {
  expect wrap("no room  on one", 60.0) == ["no room", "on one"]
  expect wrap("a WWWWWW b", 60.0) == ["a", "WWWW", "WW b"]
}

test "only a long name is squeezed" {
  expect squeezed_text(1.0, 2.25, 100.0, "A & B").text()
    == "<text class='name' x='1' y='2.3'>A &amp; B</text>\n"
  expect squeezed_text(1.0, 2.0, 100.0, "a".repeat(20)).text().contains("textLength='100'")
}
