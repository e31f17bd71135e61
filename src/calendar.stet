// The days on which the mill ran, which are the only ones that age a bearing.
import time

// A date, as a count of days from 1970.
pub type Day = time.DayNumber

// A stretch of running days, including both of its ends.
pub data Run { first: Day, last: Day } where first <= last

// How many of the days from `first` up to, but not including, `end` are in at least one run.
pub spec fn days_in_runs(runs: [Run], first: Int, end: Int) -> Int {
  decreases max(end - first, 0)
  claim 0 <= result <= max(end - first, 0)

  if end <= first { return 0 }
  ran = any run in runs { run.first <= end - 1 <= run.last }
  days_in_runs(runs, first, end - 1) + if ran { 1 } else { 0 }
}

// Whether two of the runs share both this day and the next. Sharing one day isn't an overlap.
pub spec fn overlap_on(runs: [Run], day: Int) -> Bool {
  runs.count(run => run.first <= day and day + 1 <= run.last) >= 2
}

// `totals[n]` is the number of running days among the n days that begin with `first`.
pub type Calendar {
  pub readonly runs: List<Run>,
  pub readonly first: Day,
  pub readonly last: Day,
  totals: List<Size>,
}
  claim @first <= @last and @totals.size == @last - @first + 2
  claim every run in @runs { @first <= run.first and run.last <= @last }
  claim every n in 0..@totals.size { @totals[n] == days_in_runs(@runs, @first, @first + n) }

// The runs may come in any order, and may overlap.
pub fn Calendar.new(runs: [Run]) -> Calendar {
  require not runs.is_empty()

  claim result.runs == runs

  first = (runs.min_by(run => run.first) else panic("there's a run")).first
  last = (runs.max_by(run => run.last) else panic("there's a run")).last
  var totals: List<Size> = [0]
  for n, ran in mark_days(runs, first, last) {
    totals.push(totals[n] + if ran { 1 } else { 0 })
  }

  Calendar { runs, first, last, totals }
}

// Says for each day from `first` through `last` whether it's in a run.
fn mark_days(runs: [Run], first: Day, last: Day) -> List<Bool> {
  proved require first <= last, every run in runs { first <= run.first and run.last <= last }

  claim result.size == last - first + 1
  claim every n in 0..result.size {
    result[n] == any run in runs { run.first <= first + n <= run.last }
  }

  var marks = List.filled(last - first + 1, false)
  for run in runs { marks[run.first - first..run.last - first + 1].fill(true) }

  marks
}

// The number of running days from `first` through `last`.
pub fn Calendar.running_days(self, first: Int, last: Day) -> Size {
  claim result == days_in_runs(@runs, first, last + 1)

  if last < first { return 0 }
  @total_before(last + 1) - @total_before(first)
}

fn Calendar.total_before(self, day: Int) -> Size {
  claim result == days_in_runs(@runs, @first, day)

  if day <= @first { return 0 }
  if day <= @last { return @totals[day - @first] }
  @totals[@totals.size - 1]
}

// The earliest day on which an overlap begins, if any two runs overlap.
pub fn Calendar.first_overlap(self) -> Day? {
  claim if result is some(found) { overlap_on(@runs, found) }
  claim every day: Day {
    if overlap_on(@runs, day) { result is some(found) and found <= day }
  }

  ordered = @runs.sorted_by(run => run.first)
  var reached = @first
  for at, run in ordered {
    invariant every earlier in ordered[..at] { earlier.last <= reached }
    invariant reached == @first or any earlier in ordered[..at] { earlier.last == reached }
    invariant every day: Day { not overlap_on(ordered[..at], day) }

    if run.first < min(run.last, reached) { return run.first }
    reached = max(reached, run.last)
  }

  none
}

// However long the mill stands idle, nothing gets older.
pub proof fn idle_days_add_nothing(runs: [Run], first: Int, stop: Int, restart: Int) {
  require stop <= restart, every run in runs { run.last < stop or restart <= run.first }
  decreases restart - stop

  claim days_in_runs(runs, first, restart) == days_in_runs(runs, first, stop)

  if stop < restart { idle_days_add_nothing(runs, first, stop, restart - 1) }
}
