// Makes up a shop's records and types them into its two files, for tests that work out what to
// expect by a plain count. Days are numbered from the start of 2020, so day 1 is 1 January.
import random
import time
import ./advice { Goal }
import ./bearings
import ./calendar { Run }
import ./lives { Outcome }
import ./reasons { Reasons }
import ./runs
import ./study { Study }

pub const today = 300

pub fn date(day: Int) -> time.Date { time.Date.from_day_number(18_261 + day) }

// An installed bearing's stay ends today.
pub data Record { position: Text, installed: Int, ends: Int, outcome: Outcome }

// Position number `place` stood empty for `wait` days, and then held a bearing for `days` more.
pub data Turn { place: Int, wait: Int, days: Int, outcome: Outcome }

// The rows come in any order, and spell a position in either case.
pub fn records_of(history: [Turn], seed: u8) -> List<Record> {
  var rng = random.new(seed), records = List<Record>(), free_from = Map<Int, Int>()
  for Turn { place, wait, days, outcome } in history {
    edit free = free_from.get_or_insert(place, 0)
    if free == today { continue }
    installed = free + wait
    free = if outcome is :running { today } else { installed + days }
    position = if rng.below(2) == 0 { "p{place}" } else { "P{place}" }
    records.push(Record { position, installed, ends: free, outcome })
  }

  rng.shuffle(edit records)
  records
}

// The days from `from` through `through` on which the mill ran, found one by one.
pub fn days_run(ran: [Run], from: Int, through: Int) -> List<Int> {
  var days = List<Int>()
  for day in from..=through {
    if ran.any(run => run.first <= day <= run.last) { days.push(day) }
  }

  days
}

// How the files are typed.
pub table Dialect | separator: Str | failed: Str | healthy: Str {
  english         | ","            | "wear"      | "overhaul"
  brazilian       | ";"            | "quebra"    | "preventiva"
}

fn Dialect.typed(self, day: Int) -> Text {
  on = date(day)
  match self {
    :english => "{on}"
    :brazilian => "{on.day}/{on.month}/{on.year}"
  }
}

fn Dialect.row(self, cells: [Text]) -> Text { cells.join(@separator) + "\n" }

// Types the two files, and reads them as the command does.
pub fn study_of(records: [Record], ran: [Run], dialect: Dialect) -> Study {
  headings = match dialect {
    :english => ("position,installed,removed,reason", "from,to")
    :brazilian => ("posição;instalação;remoção;motivo", "início;fim")
  }

  var shop = "{headings.0}\n", mill = "{headings.1}\n"
  for record in records {
    removal: List<Text> = match record.outcome {
      :failed => [dialect.typed(record.ends), dialect.failed]
      :removed_healthy => [dialect.typed(record.ends), dialect.healthy]
      :running => ["", ""]
    }

    shop.add(dialect.row([record.position, dialect.typed(record.installed)] + removal))
  }

  for run in ran {
    mill.add(dialect.row([dialect.typed(run.first), dialect.typed(run.last)]))
  }

  now = date(today).day_number()
  goal = Goal { season: 5, target: 80 }
  Study(bearings.read(shop, Reasons([], []), now), runs.read(mill, now), goal, now)
}
