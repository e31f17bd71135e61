// Takes generated records from the text of the two files to the text of the report, and compares
// its tables with a plain count of days and bearings.
import ./calendar { Run }
import ./lives { Outcome }
import ./picture { number }
import ./samples { Age, Ending, Kind, Limit }
import ./shop { Record, Turn, days_run }

// A day of January 2020.
type Date = Int where 1 <= it <= 31
type Runs = List<(Date, Date)> where 1 <= it.size <= 4
type Stays = List<(Date, Date, Outcome)> where it.size >= 1

// A record, and the days that its bearing ran.
data Counted { record: Record, days: Int }

fn printed(day: Int) -> Text { "2020-01-{day.zero_pad(2)}" }

// The rows below this title and its headings, with single spaces between their words.
fn table(report: Str, title: Str) -> List<Text> {
  rest = report.cut_text("\n{title}\n").1 else return []
  rest.cut_text("\n\n").0.lines()[1..].map(line => line.words().list().join(" "))
}

test "the report agrees with a plain count" (stays: Stays, drawn_runs: Runs, seed: u8) {
  // Each bearing has a position of its own, which waits for it until the earlier of its dates.
  history = List.filled_by(stays.size, at => {
    (one, other, outcome) = stays[at]
    Turn { place: at, wait: min(one, other), days: (one - other).abs(), outcome }
  })

  records = shop.records_of(history, seed)
  runs = drawn_runs.map(((one, other)) => Run { first: min(one, other), last: max(one, other) })
  report = text(shop.study_of(records, runs, :brazilian))
  lives = records
    .map(record => Counted { record, days: days_run(runs, record.installed, record.ends).size })
    .sorted_by(life => life.days)
  expect table(report, "Service lives, in running days") == lives.map(life_row)

  failures = lives.filter(life => life.record.outcome is :failed and life.days > 0)
  check_failures(table(report, "Failures, as plotted"), failures, lives)

  has_line = failures.any(failure => failure.days != failures[0].days)
  installed = lives.filter(life => has_line and life.record.outcome is :running)
  chances = table(report, "Chance of lasting the next season")
  expect chances.map(row => row.words().list()[..2].join(" ")).sorted()
    == installed.map(life => "{life.record.position} {life.days}").sorted()
}

fn life_row(life: Counted) -> Text {
  record = life.record
  ending: Text = match record.outcome {
    :failed => "{printed(record.ends)} failed (quebra)"
    :removed_healthy => "{printed(record.ends)} healthy (preventiva)"
    :running => "still running"
  }

  "{record.position} {printed(record.installed)} {ending} {life.days}"
}

// Uses Herd's product, which gives the same ranks as Johnson's sum by another route.
fn check_failures(rows: [Text], failures: [Counted], lives: [Counted]) {
  expect rows.size == failures.size
  total = F64(lives.count(life => life.days > 0))
  var surviving = 1.0
  for at, failure in failures {
    unfailed = lives.count(life => life.record.outcome is not :failed and life.days >= failure.days)
    at_risk = F64(failures.size - at + unfailed)
    surviving *= at_risk / (at_risk + 1.0)
    rank = (1.0 - surviving) * (total + 1.0)

    [position, days, shown_rank, percent] = rows[at].words().list() else panic("four columns")
    expect position == failure.record.position and days == "{failure.days}"
    expect number(shown_rank).is_near(rank, 0.00501)
    expect number(percent.trim_suffix("%")).is_near(100.0 * (rank - 0.3) / (total + 0.4), 0.0501)
  }
}

test "each kind of study begins with its verdict and every caution" {
  study = samples.study_like(each(Kind.all))
  verdict: List<Text> = [wording.headline(study), wording.recommendation(study)]
  expect text(study).cut_text("\n\n").0.lines().map(line => copy line)
    == verdict + cautions.list(study).map(caution => "Caution: {caution}")
}

test "each bearing's row has its own chance, and only says to replace it under wear" {
  kind = each(Kind.all)
  study = samples.study_like(kind)
  rows = table(text(study), "Chance of lasting the next season")
  expect rows.any(row => row.ends_with("replace")) == (kind is :wear | :many)
  expect rows == study.forecasts.map(forecast => {
    advice = if forecast.should_replace { " replace" } else { "" }
    "{forecast.life.bearing.position} {forecast.life.days} {wording.chance(forecast.chance)}{advice}"
  })
}

test "a line break in a reason doesn't break the lines that name its cause" {
  report = text(samples.by_cause([5, 9].map(days => samples.failure(days, "worn\nout"))))
  expect report.contains("\nCaution: The line for worn\u{fffd}out rests on only 2 failures")
  expect report.contains("\nFailures, as plotted: worn\u{fffd}out\n")
  expect not report.contains("worn\n")
}

test "in each kind of study, a bearing that would pass the limit is marked or named" (
  limit: Limit,
) {
  check_marked_or_named(samples.study_like(each(Kind.all)), limit)
}

test "whatever the causes, a bearing that would pass the limit is marked or named" (
  drawn: List<(Age, Ending)>,
  limit: Limit,
) {
  others: List<Life> = each([], samples.worn_and_seized())
  check_marked_or_named(samples.by_cause(others + samples.lives_of(drawn)), limit)
}

// The caution names just those that would pass the limit and have no "replace" in their rows.
fn check_marked_or_named(plain: Study, limit: Limit) {
  report = text(samples.with_limit(plain, limit))
  rows = table(report, "Chance of lasting the next season")
  marked = rows.filter(row => row.ends_with(" replace")).map(row => row.cut(' ').0)
  unmarked = plain.lives
    .filter(life => life.outcome is :running and life.days > limit - plain.goal.season)
    .sorted_by(life => -life.days)
    .map(life => life.bearing.position)
    .filter(position => not marked.has(position))

  caution = "Caution: Not marked, but would pass {wording.counted(limit, "day")}:"
    + " {unmarked.join(", ")}. The records don't show that a new bearing is better."
  expect report.lines().filter(line => line.contains("Not marked")).join("\n")
    == if unmarked.is_empty() { "" } else { caution }
}
