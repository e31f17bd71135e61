// Reads a CSV file as a spreadsheet in Brazil or elsewhere would have saved it.
import csv
import text_search
import time
import unicode
import ./calendar { Day }

// What's wrong with a file, in words for whoever keeps it.
pub data Problem { line: Int, message: Text }

// The headings that a column may have. Their case and accents don't matter.
pub data Column { english: Str, portuguese: Str }

// Holds the cells of the columns that were asked for, in that order.
pub data Row { line: Int, cells: List<Text> }

// Returns the rows that aren't blank. Other columns are ignored.
pub fn rows(bytes: [u8], columns: [Column]) -> List<Row> {
  // Excel on a Brazilian computer doesn't save UTF-8 unless it's asked to.
  text: Text = if bytes.utf8() is some(utf8) { utf8 } else { from_windows_1252(bytes) }
  rows_of_text(text, columns) catch csv.ParseError(e) {
    fail Problem { line: e.line, message: "{e.kind.message()}" }
  }
}

// Windows-1252 is Latin-1, but for the bytes from 0x80 to 0x9f. Five of those stand for nothing.
const windows_signs: List<Char> =
  "€\u{fffd}‚ƒ„…†‡ˆ‰Š‹Œ\u{fffd}Ž\u{fffd}\u{fffd}‘’“”•–—˜™š›œ\u{fffd}žŸ".char_list()

fn from_windows_1252(bytes: [u8]) -> Text {
  var text = ""
  for byte in bytes {
    text.push_char(if byte is 0x80..=0x9f { windows_signs[Int(byte) - 0x80] } else { Char(byte) })
  }

  text
}

fn rows_of_text(text: Str, columns: [Column]) -> List<Row> {
  separator = choose_separator(text, columns)
  var reader = csv.reader(text, separator), found = List<Row>()
  headings = read_headings(edit reader)
  refuse_caught_rows(headings, reader.line, separator)
  places = columns.map(column => find_column(headings, reader.line, column))
  while reader.next() {
    if reader.row.size != headings.size {
      fail csv.ParseError { line: reader.line, kind: :wrong_cell_count }
    }

    refuse_caught_rows(reader.row, reader.line, separator)
    if is_blank(reader.row) { continue }
    found.push(Row {
      line: reader.line,
      cells: places.map(at => copy unicode.trim(reader.row[at])),
    })
  }

  found
}

const separators: List<csv.Separator> = [',', ';', '\t', '|']

// Commas in another column can mislead the guess, so a separator that gives all the headings wins.
// If none does, reading by the guess says what's wrong.
fn choose_separator(text: Str, columns: [Column]) -> csv.Separator {
  guess = csv.guess_separator(text)
  for separator in [guess] + separators {
    var reader = csv.reader(text, separator)
    headings = read_headings(edit reader) catch csv.ParseError(_) { continue }
    if columns.all(column => headings.any(heading => column.is_headed(heading))) {
      return separator
    }
  }

  guess
}

// The first row that isn't blank.
fn read_headings(edit reader: csv.Reader) -> List<Text> {
  while reader.next() {
    if not is_blank(reader.row) { return reader.row }
  }

  []
}

fn is_blank(cells: [Text]) -> Bool { cells.all(cell => unicode.trim(cell).is_empty()) }

// Two stray quotes in a column, such as ditto marks, are valid CSV for one cell with all that lies
// between them.
fn refuse_caught_rows(cells: [Text], line: Int, separator: csv.Separator) {
  if lines_up_as_rows(cells, separator)
      or cells.any(cell => holds_a_row(cell, separator, cells.size)) {
    fail Problem { line, message: "a quote in this row runs on into the rows below" }
  }
}

// Whether two of a row's lines would each be a whole row, but for the quotes that join them.
fn lines_up_as_rows(cells: [Text], separator: csv.Separator) -> Bool {
  unquoted = cells.map(cell => if cell.has('\n') { cell[..] } else { "" }).join("{Char(separator)}")
  unquoted.lines().count(line => line.split(separator).count() == cells.size) >= 2
}

// Rows with a cell too many don't line up. But unlike a long note, they have a whole row's worth of
// cells, with a date among them.
fn holds_a_row(cell: Str, separator: csv.Separator, width: Int) -> Bool {
  if not cell.has('\n') { return false }
  parts = cell.split(separator).list()
  parts.size >= width
    and parts.any(part => part.lines().any(line => parse_date(line.trim()) is not none))
}

fn find_column(headings: [Text], line: Int, column: Column) -> Int {
  names = "\"{column.english}\" or \"{column.portuguese}\""
  if headings.count(heading => column.is_headed(heading)) > 1 {
    fail Problem { line, message: "more than one column is headed {names}" }
  }

  headings.find_where(heading => column.is_headed(heading))
    else fail Problem { line, message: "no column is headed {names}" }
}

fn Column.is_headed(self, heading: Str) -> Bool {
  [key(@english), key(@portuguese)].has(key(heading))
}

// Words that people typed mean the same if they have the same key.
pub fn key(words: Str) -> Text { text_search.fold(words).words().list().join(" ") }

pub fn Row.problem(self, message: Str) -> Problem { Problem { line: @line, message } }

// Reads a date in this row. One after `today` is a slip or a plan, and would age bearings by days
// that they haven't run.
pub fn Row.past_day(self, cell: Str, today: Day) -> Day {
  claim if succeeds { result <= today }
  claim if fails problem { problem.line == @line }

  date = parse_date(cell)
    else fail @problem("expected a date such as 2026-04-30 or 30/04/2026, but found \"{cell}\"")
  if date.day_number() > today { fail @problem("{date} is in the future") }
  date.day_number()
}

// With slashes the day comes first, as it does in Brazil.
pub fn parse_date(cell: Str) -> time.Date? {
  [day, month, year] = cell.split('/').list() else return time.Date.parse(cell)
  time.Date.parse("{year}-{month.pad_start(2, '0')}-{day.pad_start(2, '0')}")
}
