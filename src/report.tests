// Takes generated records from the text of the two files to the text of the report, and compares
// its tables with a plain count of days and bearings.
import ./advice { Goal }
import ./bearings
import ./lives { Outcome }
import ./reasons { Reasons }
import ./runs
import ./samples { Age, Ending, Kind }

// A day of January 2020.
type Date = Int where 1 <= it <= 31
type Runs = List<(Date, Date)> where 1 <= it.size <= 4

data Record { position: Text, installed: Int, last: Int, outcome: Outcome, days: Int }

fn records_of(stays: [(Date, Date, Outcome)], ran: Runs) -> List<Record> {
  List.filled_by(stays.size, at => {
    (one, other, outcome) = stays[at]
    (installed, last) = (min(one, other), if outcome is :running { 31 } else { max(one, other) })
    var days = 0
    for day in installed..=last {
      if ran.any(((from, to)) => min(from, to) <= day <= max(from, to)) { days += 1 }
    }

    Record { position: "P{at}", installed, last, outcome, days }
  })
}

fn typed(day: Int) -> Text { "{day}/1/2020" }
fn printed(day: Int) -> Text { "2020-01-{day.zero_pad(2)}" }

fn study_of(records: [Record], ran: Runs) -> Study {
  var shop = "posição;instalação;remoção;motivo\n", mill = "início;fim\n"
  for record in records {
    removal: Text = match record.outcome {
      :failed => "{typed(record.last)};quebra"
      :removed_healthy => "{typed(record.last)};preventiva"
      :running => ";"
    }

    shop.add("{record.position};{typed(record.installed)};{removal}\n")
  }

  for (from, to) in ran { mill.add("{typed(min(from, to))};{typed(max(from, to))}\n") }
  today = 20_000
  goal = Goal { season: 5, target: 80 }
  Study(bearings.read(shop, Reasons([], []), today), runs.read(mill, today), goal, today)
}

// The rows below this title and its headings, with single spaces between their words.
fn table(report: Str, title: Str) -> List<Text> {
  rest = report.cut_text("\n{title}\n").1 else return []
  rest.cut_text("\n\n").0.lines()[1..].map(line => line.words().list().join(" "))
}

type Stays = List<(Date, Date, Outcome)> where it.size >= 1

test "the report agrees with a plain count" (stays: Stays, ran: Runs) {
  records = records_of(stays, ran)
  study = study_of(records, ran)
  report = text(study)
  youngest_first = records.sorted_by(record => record.days)
  expect table(report, "Service lives, in running days") == youngest_first.map(life_row)

  failures = youngest_first.filter(record => record.outcome is :failed and record.days > 0)
  check_failures(table(report, "Failures, as plotted"), failures, records)

  has_line = failures.any(failure => failure.days != failures[0].days)
  installed = records.filter(record => has_line and record.outcome is :running)
  chances = table(report, "Chance of lasting the next season")
  expect chances.map(row => row.words().list()[..2].join(" ")).sorted()
    == installed.map(record => "{record.position} {record.days}").sorted()
}

fn life_row(record: Record) -> Text {
  ending: Text = match record.outcome {
    :failed => "{printed(record.last)} failed (quebra)"
    :removed_healthy => "{printed(record.last)} healthy (preventiva)"
    :running => "still running"
  }

  "{record.position} {printed(record.installed)} {ending} {record.days}"
}

// Uses Herd's product, which gives the same ranks as Johnson's sum by another route.
fn check_failures(rows: [Text], failures: [Record], records: [Record]) {
  expect rows.size == failures.size
  total = F64(records.count(record => record.days > 0))
  var surviving = 1.0
  for at, failure in failures {
    unfailed = records.count(other => other.outcome is not :failed and other.days >= failure.days)
    at_risk = F64(failures.size - at + unfailed)
    surviving *= at_risk / (at_risk + 1.0)
    rank = (1.0 - surviving) * (total + 1.0)

    [position, days, shown_rank, percent] = rows[at].words().list() else panic("four columns")
    expect position == failure.position and days == "{failure.days}"
    expect number(shown_rank).is_near(rank, 0.00501)
    expect number(percent.trim_suffix("%")).is_near(100.0 * (rank - 0.3) / (total + 0.4), 0.0501)
  }
}

fn number(digits: Str) -> F64 { digits.to_float() else panic("expected a number") }

test "each kind of study begins with its verdict and every caution" {
  study = samples.study_like(each(Kind.all))
  verdict: List<Text> = [wording.headline(study), wording.recommendation(study)]
  expect text(study).cut_text("\n\n").0.lines().map(line => copy line)
    == verdict + cautions.list(study).map(caution => "Caution: {caution}")
}

test "each bearing's row has its own chance, and only says to replace it under wear" {
  kind = each(Kind.all)
  study = samples.study_like(kind)
  rows = table(text(study), "Chance of lasting the next season")
  expect rows.any(row => row.ends_with("replace")) == (kind is :wear | :many)
  expect rows == study.forecasts.map(forecast => {
    advice = if forecast.should_replace { " replace" } else { "" }
    "{forecast.life.bearing.position} {forecast.life.days} {wording.chance(forecast.chance)}{advice}"
  })
}

test "a line break in a reason doesn't break the lines that name its cause" {
  report = text(samples.by_cause([5, 9].map(days => samples.failure(days, "worn\nout"))))
  expect report.contains("\nCaution: The line for worn\u{fffd}out rests on only 2 failures")
  expect report.contains("\nFailures, as plotted: worn\u{fffd}out\n")
  expect not report.contains("worn\n")
}

type Limit = Int where 1 <= it <= 1300

test "in each kind of study, a bearing that would pass the limit is marked or named" (
  limit: Limit,
) {
  check_marked_or_named(samples.study_like(each(Kind.all)), limit)
}

test "whatever the causes, a bearing that would pass the limit is marked or named" (
  drawn: List<(Age, Ending)>,
  limit: Limit,
) {
  others: List<Life> = each([], samples.worn_and_seized())
  check_marked_or_named(samples.by_cause(others + samples.lives_of(drawn)), limit)
}

// The caution names just those that would pass the limit and have no "replace" in their rows.
fn check_marked_or_named(plain: Study, limit: Limit) {
  report = text(samples.with_limit(plain, limit))
  rows = table(report, "Chance of lasting the next season")
  marked = rows.filter(row => row.ends_with(" replace")).map(row => row.cut(' ').0)
  unmarked = plain.lives
    .filter(life => life.outcome is :running and life.days > limit - plain.goal.season)
    .sorted_by(life => -life.days)
    .map(life => life.bearing.position)
    .filter(position => not marked.has(position))

  caution = "Caution: Not marked, but would pass {wording.counted(limit, "day")}:"
    + " {unmarked.join(", ")}. The records don't show that a new bearing is better."
  expect report.lines().filter(line => line.contains("Not marked")).join("\n")
    == if unmarked.is_empty() { "" } else { caution }
}
