// Reads the file that says when the mill ran.
import ./calendar { Calendar, Day, Run }
import ./sheet { Column, Problem, Row }

// A longer run is likelier to have a mistyped year, which would count off-seasons as running days.
const longest_run = 365

pub fn read(bytes: [u8], today: Day) -> Calendar {
  // No run is longer than 365 days, counting both of its dates.
  claim if succeeds {
    every run in result.runs { run.last - run.first + 1 <= 365 }
  }

  rows = sheet.rows(bytes, [
    Column { english: "from", portuguese: "início" },
    Column { english: "to", portuguese: "fim" },
  ])

  from_rows(rows, today)
}

fn from_rows(rows: [Row], today: Day) -> Calendar {
  // No row is skipped, and no day that's still to come can age a bearing.
  claim if succeeds {
    result.runs.size == rows.size and every run in result.runs { run.last <= today }
  }

  if rows.is_empty() {
    fail Problem { line: 1, message: "no running days are listed" }
  }

  Calendar(rows.map(row => {
    first = row.past_day(row.cells[0], today)
    last = row.past_day(row.cells[1], today)
    if last < first { fail row.problem("the run ends before it starts") }
    if last - first + 1 > longest_run {
      fail row.problem(
        "the run lasts more than {longest_run} days."
          + " Check the years, or split the run if the mill really never stopped"
      )
    }

    Run { first, last }
  }))
}

test "each row is a run" {
  expect read("from,to\n1970-01-01,1970-01-03\n1970-01-06,1970-01-06\n", 99).runs
    == [Run { first: 0, last: 2 }, Run { first: 5, last: 5 }]
  expect read("inicio;fim\n01/02/1970;02/02/1970\n", 99).runs == [Run { first: 31, last: 32 }]
}

test "a run that's backward, unfinished or only planned is refused" {
  row = each("1970-01-05,1970-01-04", "1970-01-05,", "1970-01-05,1971-01-01")
  expect read("from,to\n{row}\n", 99) fails Problem { line: 2, .. }
}

expect read("from,to\n", 99) fails Problem { message: "no running days are listed", .. }
