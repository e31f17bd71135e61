// The shop's records, which have a row for each bearing that was ever installed.
import ./calendar { Day }
import ./reasons { Meaning, Reasons }
import ./sheet { Column, Problem, Row }

pub data Removal { day: Day, reason: Text, meaning: Meaning }

// A bearing with no removal is still installed.
pub data Bearing { line: Int, position: Text, installed: Day, removal: Removal? }

pub fn read(bytes: [u8], reasons: Reasons, today: Day) -> List<Bearing> {
  rows = sheet.rows(bytes, [
    Column { english: "position", portuguese: "posição" },
    Column { english: "installed", portuguese: "instalação" },
    Column { english: "removed", portuguese: "remoção" },
    Column { english: "reason", portuguese: "motivo" },
  ])

  from_rows(rows, reasons, today)
}

// The bearing says what the row says. It's only taken to be installed if the row has neither a date
// of removal nor a reason, and only to have failed or not if its reason has that meaning.
spec fn is_read_from(bearing: Bearing, row: Row, reasons: Reasons, today: Day) -> Bool {
  [position, _, removed, reason] = row.cells else return false
  bearing.line == row.line
    and bearing.position == position
    and bearing.installed <= today
    and if bearing.removal is some(removal) {
      bearing.installed <= removal.day <= today
        and removal.reason == reason
        and reasons.meaning(reason) == removal.meaning
    } else {
      removed.is_empty() and reason.is_empty()
    }
}

fn from_rows(rows: [Row], reasons: Reasons, today: Day) -> List<Bearing> {
  claim if succeeds {
    result.size == rows.size
      and every at, row in rows { is_read_from(result[at], row, reasons, today) }
  }

  if rows.is_empty() { fail Problem { line: 1, message: "no bearings are listed" } }
  bearings = rows.map(row => read_bearing(row, reasons, today))
  refuse_overlaps(bearings)
  bearings
}

fn read_bearing(row: Row, reasons: Reasons, today: Day) -> Bearing {
  claim if succeeds { is_read_from(result, row, reasons, today) }
  claim if fails problem { problem.line == row.line }

  [position, installed_cell, removed_cell, reason] = row.cells else panic("there are four columns")
  if position.is_empty() { fail row.problem("the position is blank") }
  installed = row.past_day(installed_cell, today)
  if removed_cell.is_empty() {
    if not reason.is_empty() {
      fail row.problem("there's a reason for removal, but no date")
    }

    return Bearing { line: row.line, position, installed, removal: none }
  }

  day = row.past_day(removed_cell, today)
  if day < installed {
    fail row.problem("the bearing was removed before it was installed")
  }

  if reason.is_empty() { fail row.problem("there's a date of removal, but no reason") }
  meaning = reasons.meaning(reason)
    else fail row.problem("is \"{reason}\" a failure? Name it with --failure or --healthy")
  Bearing { line: row.line, position, installed, removal: Removal { day, reason, meaning } }
}

// Two bearings can't be in one position at once. That's a row that was typed twice, or a removal
// that was never written down and would pass for a long, healthy life.
fn refuse_overlaps(bearings: [Bearing]) {
  var latest = Map<Text, Bearing>()
  for bearing in bearings.sorted_by(each => each.stay()) {
    key = sheet.key(bearing.position)
    if latest.get(key) is some(before) and before.stay_ends() > bearing.installed {
      fail Problem {
        line: bearing.line,
        message: "\"{bearing.position}\" still held the bearing from line {before.line}",
      }
    }

    latest[key] = bearing
  }
}

// Sorting by this puts a position's bearings in the order in which it held them.
pub fn Bearing.stay(self) -> (Day, Int) { (@installed, @stay_ends()) }

fn Bearing.stay_ends(self) -> Int { @removal?.day else Int.max_value() }
