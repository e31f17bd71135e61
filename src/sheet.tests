fn read_sample(bytes: [u8]) -> List<Row> {
  rows(bytes, [
    Column { english: "position", portuguese: "posição" },
    Column { english: "reason", portuguese: "motivo" },
  ])
}

test "columns are found by heading, and blank rows are passed over" {
  expect read_sample("Reason,cost, Position \n worn ,9,A\n\n,,\n,1,\"B, top\"\n")
    == [Row { line: 2, cells: ["A", "worn"] }, Row { line: 5, cells: ["B, top", ""] }]
}

test "other columns and blank rows don't get a sheet refused" {
  text = each(
    "position;reason;obs;obs\nA;worn;;\n",
    "position;reason;obs (brand, size, lot, cost)\nA;worn;SKF, 6310, 4, high\n",
    ";;\nposition;reason;obs\nA;worn;\n",
  )

  expect read_sample(text).map(row => row.cells) == [["A", "worn"]]
}

table Remark | words: Str {
  blank      | ""
  word       | "obs"
  commas     | "brand, size, lot, cost, shaft"
  bars       | "a|b|c|d|e|f"
  lines      | "\"hot;\nloud\""
}

// The heading and the cell of each column that isn't asked for.
type Others = List<(Remark, Remark)> where it.size <= 3

test "only the columns that are asked for matter" (left: Others, right: Others, gap: Bool) {
  separator = each(";", "\t")
  headings =
    left.map(other => other.0.words) + ["position", "reason"] + right.map(other => other.0.words)
  cells = left.map(other => other.1.words) + ["A", "worn"] + right.map(other => other.1.words)
  blank: Text = if gap { separator.repeat(cells.size - 1) + "\n" } else { "" }
  text = "{blank}{headings.join(separator)}\n{blank}{cells.join(separator)}\n{blank}"
  expect read_sample(text).map(row => row.cells) == [["A", "worn"]]
}

test "a row isn't blank if it has only a note" {
  expect read_sample("position,reason,note\n,,seized in May\n")
    == [Row { line: 2, cells: ["", ""] }]
}

test "a Brazilian spreadsheet is read, in UTF-8 or Latin-1" {
  text = "POSIÇÃO;Motivo\r\nMoenda 1;vibração, ruído\r\n"
  expected = [Row { line: 2, cells: ["Moenda 1", "vibração, ruído"] }]
  expect read_sample("\u{feff}{text}") == expected
  expect read_sample(text.char_list().map(letter => u8(Int(letter)))) == expected
}

test "the dashes and quotation marks that Excel saves are read" {
  saved = concat(["position;motivo\r\nBomba d", [0x92, 0xe1], "gua ", [0x96], " LA;falha\r\n"])
  expect read_sample(saved) == [Row { line: 2, cells: ["Bomba d’água – LA", "falha"] }]
}

expect from_windows_1252([0x7f, 0x80, 0x81, 0x9f, 0xa0, 0xff]) == "\u{7f}€\u{fffd}Ÿ\u{a0}ÿ"

test "a damaged sheet is refused" {
  expect read_sample("") fails Problem { line: 1, .. }
  expect read_sample("position\nA\n") fails Problem {
    line: 1,
    message: `no column is headed "reason" or "motivo"`,
  }

  expect read_sample("position,reason,motivo\n") fails Problem {
    line: 1,
    message: `more than one column is headed "reason" or "motivo"`,
  }

  expect read_sample("position,reason,reason\n") fails Problem { line: 1, .. }
  expect read_sample("position,reason\nA,worn\nB,worn,twice\n") fails Problem { line: 3, .. }
  expect read_sample("position,reason,note\nA,worn\n") fails Problem {
    line: 2,
    message: "a row has a different number of cells than the header",
  }
}

test "the day comes before the month" {
  expect parse_date(each("2026-04-03", "03/04/2026", "3/4/2026")) == time.Date.of(2026, 4, 3)
}

test "an impossible or unclear date isn't read" {
  expect parse_date(each("", "04/30/2026", "29/02/2026", "3/4/26", "//2026", "2026/04/03")) is none
}

test "today is allowed, and tomorrow isn't" {
  row = Row { line: 7, cells: [] }
  expect row.past_day("1970-01-11", 10) == 10
  expect row.past_day("1970-01-12", 10) fails Problem {
    line: 7,
    message: "1970-01-12 is in the future",
  }
}

test "rows that are caught between two stray quotes aren't lost" {
  // Ditto marks, and then inches.
  (first, second) = each((`"`, `"`), (`"6 inch`, `5"`))
  text = each(
    "position,date,reason,note\nA,2026-01-02,worn,{first}\nB,2026-01-03,worn,{second}\n",
    "note;position;date;reason\r\n{first};A;2/1/2026;worn\r\n{second};B;3/1/2026;worn\r\n",
  )

  expect read_sample(text) fails Problem {
    line: 2,
    message: "a quote in this row runs on into the rows below",
  }
}

test "a row between stray quotes isn't lost for having a bad date, or following the headings" {
  (text, line) = each(
    ("position,date,reason,note\nA,2/1/2026,worn,\"\nB,3/1/26,worn,\"\n", 2),
    ("position,date,reason,\"shaft\nA,2/1/2026,worn,5\"\nB,3/1/2026,worn,\n", 1),
  )

  expect read_sample(text) fails Problem {
    line,
    message: "a quote in this row runs on into the rows below",
  }
}

table Filling | words: Str {
  blank       | ""
  name        | "Moenda"
  date        | "2/1/2026"
  bad_date    | "2/1/26"
}

type Fillings = List<[Filling; 4]> where 2 <= it.size <= 5

test "two stray quotes never hide a row, wherever they are" (body: Fillings, one: u8, other: u8) {
  set_time_limit(120s)
  (separator, ending) = each((",", "\n"), (";", "\r\n"))
  var lines: List<List<Text>> = [["before", "position", "reason", "after"]]
  for row in body { lines.push(row.map(cell => copy cell.words)) }

  // One quote begins a cell, and the other ends a cell on a later line.
  first = Int(one) % (lines.size - 1)
  last = first + 1 + Int(other) % (lines.size - 1 - first)
  lines[first][each(0..4)].insert(0, "\"")
  lines[last][each(0..4)].add("\"")
  text = lines.map(cells => cells.join(separator) + ending).join("")

  // Headings that take in every row leave none, which each file's reader refuses.
  found = read_sample(text) catch Problem(_) { return }
  expect found.is_empty() and first == 0 and last == body.size
}

test "a note can have several lines" {
  note = each("hot, loud, dry,\nthen, at last, worn", "since\n2026-01-02", "a, b, c, 2026-01-02")
  expect read_sample("position,reason,note\nA,worn,\"{note}\"\nB,,\n").map(row => row.cells[0])
    == ["A", "B"]
}

test "a mistake in the headings is reported on their line" {
  expect read_sample("\n\nposition\nA\n") fails Problem { line: 3, .. }
  expect read_sample("\nposition,reason,motivo\n") fails Problem { line: 2, .. }
}
