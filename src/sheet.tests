fn read_sample(bytes: [u8]) -> List<Row> {
  rows(bytes, [
    Column { english: "position", portuguese: "posição" },
    Column { english: "reason", portuguese: "motivo" },
  ])
}

test "columns are found by heading, and blank rows are passed over" {
  expect read_sample("Reason,cost, Position \n worn ,9,A\n\n,,\n,1,\"B, top\"\n")
    == [Row { line: 2, cells: ["A", "worn"] }, Row { line: 5, cells: ["B, top", ""] }]
}

test "a Brazilian spreadsheet is read, in UTF-8 or Latin-1" {
  text = "POSIÇÃO;Motivo\r\nMoenda 1;vibração, ruído\r\n"
  expected = [Row { line: 2, cells: ["Moenda 1", "vibração, ruído"] }]
  expect read_sample("\u{feff}{text}") == expected
  expect read_sample(text.char_list().map(letter => u8(Int(letter)))) == expected
}

test "a damaged sheet is refused" {
  expect read_sample("") fails Problem { line: 1, .. }
  expect read_sample("position\nA\n") fails Problem {
    line: 1,
    message: `no column is headed "reason" or "motivo"`,
  }

  expect read_sample("position,reason,motivo\n") fails Problem {
    line: 1,
    message: `more than one column is headed "reason" or "motivo"`,
  }

  expect read_sample("position,reason\nA,worn\nB,worn,twice\n") fails Problem { line: 3, .. }
}

test "the day comes before the month" {
  expect parse_date(each("2026-04-03", "03/04/2026", "3/4/2026")) == time.Date.of(2026, 4, 3)
}

test "an impossible or unclear date isn't read" {
  expect parse_date(each("", "04/30/2026", "29/02/2026", "3/4/26", "//2026", "2026/04/03")) is none
}

test "today is allowed, and tomorrow isn't" {
  row = Row { line: 7, cells: [] }
  expect row.past_day("1970-01-11", 10) == 10
  expect row.past_day("1970-01-12", 10) fails Problem {
    line: 7,
    message: "1970-01-12 is in the future",
  }
}
