// The words that the report and the plot share.
import time
import ./advice { Fit, Percent, shows_early_failures, shows_wear }
import ./calendar { Day }
import ./causes { Cause }
import ./study { Study }

pub fn date(day: Day) -> Text { "{time.Date.from_day_number(day)}" }

pub fn chance(percent: Percent) -> Text {
  if percent == 0 { "<1%" } else { "{percent}%" }
}

pub fn headline(study: Study) -> Str {
  spec fits = study.fitting.fits()
  claim result.starts_with("Wear") == shows_wear(fits)
  claim (result == "Wear and early failures") == (shows_wear(fits) and shows_early_failures(fits))
  claim result.starts_with("Early failures")
    == (shows_early_failures(fits) and not shows_wear(fits))

  if study.fitting is :no_fit { return "Too few failures to fit a line" }
  match (study.shows(:wear), study.shows(:early_failures)) {
    (true, true) => "Wear and early failures"
    (true, false) => "Wear: risk rises with age"
    (false, true) => "Early failures: risk falls with age"
    (false, false) => "No clear link between age and risk"
  }
}

pub fn recommendation(study: Study) -> Text {
  claim result.starts_with("Replace") == study.forecasts.any(forecast => forecast.should_replace)

  // When the shop is told to replace some number of bearings, just that many are marked.
  claim if result.starts_with("Replace") {
    result.starts_with(
      "Replace {study.forecasts.count(forecast => forecast.should_replace)} bearing"
    )
  }

  // The shop is never told to throw away bearings that age does no harm.
  claim if result.starts_with("Replace") { shows_wear(study.fitting.fits()) }

  // Nor is it told that nothing is due while a bearing's chance is below the target.
  claim if result.starts_with("No installed bearing is due") {
    every forecast in study.forecasts { forecast.chance >= study.goal.target }
  }

  if study.fitting is :no_fit {
    return "A line needs failures at two different ages, so no chances are given."
  }

  match (study.shows(:wear), study.shows(:early_failures)) {
    (true, true) => "{replacements(study)} Also look at mounting, alignment and lubrication."
    (true, false) => replacements(study)
    (false, true) =>
      "Don't replace bearings for their age. Look at mounting, alignment and lubrication."
    (false, false) => "These records give no reason to replace a bearing for its age."
  }
}

fn replacements(study: Study) -> Text {
  count = study.forecasts.count(forecast => forecast.should_replace)
  for_limit = study.forecasts.count(forecast => {
    forecast.should_replace and forecast.chance >= study.goal.target
  })

  if study.goal.max_age is some(limit) and for_limit > 0 {
    reason = "that would pass {counted(limit, "day")}"
    if for_limit == count { return "Replace {counted(count, "bearing")} {reason}." }
    return "Replace {counted(count, "bearing")}: {count - for_limit} below the"
      + " {study.goal.target}% target, and {for_limit} more {reason}."
  }

  if count > 0 {
    return "Replace {counted(count, "bearing")} whose chance of lasting the next season"
      + " is below {study.goal.target}%."
  }

  below = study.forecasts.count(forecast => forecast.chance < study.goal.target)
  if below > 0 {
    return "The {study.goal.target}% target is missed by {counted(below, "bearing")},"
      + " but a new bearing's chance is no better."
  }

  "No installed bearing is due for replacement before the next season."
}

// Labels and their values.
pub fn figures(study: Study) -> List<(Text, Text)> {
  var found: List<(Text, Text)> = [
    ("Failed", "{study.lives.count(life => life.outcome is :failed)}"),
    ("Removed healthy", "{study.lives.count(life => life.outcome is :removed_healthy)}"),
    ("Still installed", "{study.lives.count(life => life.outcome is :running)}"),
    ("Last running day", date(study.mill.last)),
  ]

  if study.fitting is :one_line(fit) {
    found += [
      ("Slope (β)", slope(fit.line.slope)),
      ("95% range of the slope", slope_range(fit)),
      ("10% fail by (B10)", days(fit.line.age_at(0.1))),
      ("63.2% fail by (η)", days(fit.line.scale)),
    ]
  }

  if study.fitting is not :no_fit {
    found += [
      ("Next season", counted(study.goal.season, "day")),
      ("A new bearing's chance", chance(study.chance(0))),
    ]
  }

  if study.goal.max_age is some(limit) { found.push(("Age limit", counted(limit, "day"))) }
  found
}

// A row of headings, and then a row for each cause.
pub fn cause_table(causes: [Cause]) -> List<List<Text>> {
  var rows: List<List<Text>> = [
    ["Cause", "Failures", "Slope (β)", "95% range", "B10", "η", "Shows"],
  ]
  for cause in causes {
    line = cause.fit.line
    rows.push([
      cause.name,
      "{cause.points.size}",
      slope(line.slope),
      slope_range(cause.fit),
      days(line.age_at(0.1)),
      days(line.scale),
      finding(cause.fit),
    ])
  }

  rows
}

fn finding(fit: Fit) -> Str {
  if fit.slopes is none { return "too few to tell" }
  match fit.trend() {
    :wear => "wear"
    :early_failures => "early failures"
    :unclear => "unclear"
  }
}

// Has no comma between thousands, which a Brazilian would read as a decimal mark.
pub fn counted(count: Int, noun: Str) -> Text {
  if count == 1 { "1 {noun}" } else { "{count} {noun}s" }
}

fn slope(value: F64) -> Text {
  value.to_fixed(if value < 100.0 { 2 } else { 0 })
}

fn slope_range(fit: Fit) -> Text {
  slopes = fit.slopes else return ""
  "{slope(slopes.low)} to {slope(slopes.high)}"
}

// A flat line can put an age dozens of digits out, which means nothing and wouldn't fit the plot.
fn days(age: F64) -> Text {
  if age > 99_999.0 { return "over 99999 days" }
  "{age.to_fixed(if age < 10.0 { 1 } else { 0 })} days"
}
