// Reasons to doubt a study, although its records could be read.
import printf
import ./advice { Fit, Goal }
import ./bearings { Bearing }
import ./calendar { Calendar, Day, overlap_on }
import ./causes { Names }
import ./lives { Life }
import ./sheet
import ./study { Study }
import ./wording { counted, date }

// The cautions as the report and the plot show them. A quoted cell or an option can hold a line
// break, which mustn't break the caution that names it.
pub fn lines(study: Study) -> List<Text> {
  list(study).map(caution => "Caution: {printf.replace_control_chars(caution)}")
}

// Each function below finds and words one kind of caution, and they come in this order.
pub fn list(study: Study) -> List<Text> {
  // Runs that overlap never pass without a caution, and it comes first.
  claim every day: Day {
    if overlap_on(study.mill.runs, day) {
      result.size > 0 and result[0].starts_with("Two runs overlap from ")
    }
  }

  // The bearings that would pass the age limit unmarked are never left out.
  claim if study.goal.max_age is some(limit) and unmarked_past_limit(study).size > 0 {
    result.has(not_marked(unmarked_past_limit(study), limit))
  }

  overlapping_runs(study.mill)
    + missing_runs(study)
    + repeated_rows(study)
    + unplotted_failures(study)
    + doubtful_lines(study)
    + target_out_of_reach(study)
    + late_failures(study)
    + empty_positions(study)
    + unmarked_bearings(study)
    + unused_overrules(study)
}

fn overlapping_runs(mill: Calendar) -> List<Text> {
  day = mill.first_overlap() else return []
  ["Two runs overlap from {date(day)}. Check their dates."]
}

// An off-season lasts four to six months. A much longer stop is likelier to be a missing season.
const longest_usual_stop = 240

fn missing_runs(study: Study) -> List<Text> {
  long_stops(study).map(((first, last)) => {
    "No running days are listed from {date(first)} to {date(last)}."
      + " If the mill ran then, the lives are too short."
  })
}

// The first and last days of each long stop that the bearings' stays reach into or across. An
// installed bearing's stay reaches today, so a latest season that was never listed is noticed.
fn long_stops(study: Study) -> List<(Day, Day)> {
  var idle_from: Int = study.lives.map(life => life.bearing.installed).min() else return []
  var stops = List<(Day, Day)>()
  for run in study.mill.runs.sorted_by(each => each.first) {
    if run.first - idle_from > longest_usual_stop { stops.push((idle_from, run.first - 1)) }
    idle_from = max(idle_from, run.last + 1)
  }

  last_stay = study.lives.map(life => life.bearing.removal?.day else study.today).max()
  if last_stay is some(latest) and latest + 1 - idle_from > longest_usual_stop {
    stops.push((idle_from, latest))
  }

  stops
}

// Two bearings can go in and come out of one position on the same day, so such rows aren't refused
// as an overlap. But if they're alike, one was probably typed twice.
fn repeated_rows(study: Study) -> List<Text> {
  var seen = Set<(Text, Day, Text)>(), found = List<Text>()
  for life in study.lives {
    bearing = life.bearing
    removal = bearing.removal else continue
    if removal.day != bearing.installed { continue }
    row = (sheet.key(bearing.position), removal.day, sheet.key(removal.reason))
    if seen.has(row) {
      found.push("Line {bearing.line} repeats an earlier row, and is counted as another bearing.")
    } else {
      seen.add(row)
    }
  }

  found
}

fn unplotted_failures(study: Study) -> List<Text> {
  count = study.lives.count(life => life.outcome is :failed and life.days == 0)
  if count == 0 { return [] }
  ["{counted(count, "bearing")} failed with no running days, and can't be plotted."]
}

const enough_failures = 10

fn doubtful_lines(study: Study) -> List<Text> {
  match study.fitting {
    :no_fit => []
    :one_line(fit) => doubts_about(fit, study.points.size, "")
    :by_cause(causes) => causes.flat_map(cause => {
      doubts_about(cause.fit, cause.points.size, " for {cause.name}")
    })
  }
}

// `which` tells the line from the others, if there can be others.
fn doubts_about(fit: Fit, dots: Int, which: Str) -> List<Text> {
  var found = List<Text>()
  if dots < enough_failures {
    found.push(
      "The line{which} rests on only {counted(dots, "failure")}, so the chances are rough."
    )
  }

  if not fit.points_agree() {
    found.push(
      "A line through the points{which} doesn't agree with all the lives."
        + " Look for a bad batch, or a second cause."
    )
  }

  found
}

fn target_out_of_reach(study: Study) -> List<Text> {
  if not study.shows(:wear) or study.chance(0) >= study.goal.target { return [] }
  ["Even a new bearing falls short of the {study.goal.target}% target."]
}

// A failure that's dated later than this after a run may have happened long before.
const longest_usual_delay = 7

fn late_failures(study: Study) -> List<Text> {
  late_lines = study.points.filter_map(point => {
    removed = point.life.bearing.removal?.day else panic("a failure was removed")
    ran_lately = study.mill.running_days(removed - longest_usual_delay, removed) > 0
    if ran_lately { none } else { point.life.bearing.line }
  })

  first = late_lines.min() else return []
  [
    "Failures dated over {longest_usual_delay} days after the mill last ran:"
      + " {late_lines.size} of {study.points.size}, first on line {first}."
      + " Late dates can look like wear, or a run may be missing.",
  ]
}

// A position that's empty for more running days than this probably lacks a row, or has a wrong
// date.
const longest_usual_vacancy = 7

fn empty_positions(study: Study) -> List<Text> {
  long_vacancies(study).map(vacancy => {
    "{vacancy.position} stands empty for {vacancy.days} running days"
      + " after {date(vacancy.removed)}. Check for a missing row or a wrong date."
  })
}

// The running days between the removal on this line and the position's next bearing, or else the
// end of the runs.
data Vacancy { line: Int, position: Text, removed: Day, days: Size }

// In order of their removals, and then as in the file.
fn long_vacancies(study: Study) -> List<Vacancy> {
  var next_installed = Map<Text, Day>(), found = List<Vacancy>()
  for life in reverse study.lives.sorted_by(each => each.bearing.stay()) {
    bearing = life.bearing
    key = sheet.key(bearing.position)
    refilled = next_installed.get(key)
    next_installed[key] = bearing.installed
    removed = bearing.removal?.day else continue

    // A swap leaves nothing empty. It can't be counted as the others are, since one on the earliest
    // date that can be typed has no `day - 1`.
    if refilled == removed { continue }
    days = study.mill.running_days(removed + 1, refilled.map(day => day - 1) else study.mill.last)
    if days > longest_usual_vacancy {
      found.push(Vacancy { line: bearing.line, position: bearing.position, removed, days })
    }
  }

  found.sorted_by(vacancy => (vacancy.removed, vacancy.line))
}

fn unmarked_bearings(study: Study) -> List<Text> {
  limit = study.goal.max_age else return []
  unmarked = unmarked_past_limit(study)
  if unmarked.is_empty() { [] } else { [not_marked(unmarked, limit)] }
}

fn not_marked(lives: [Life], limit: Int) -> Text {
  positions = lives.map(life => life.bearing.position).join(", ")
  "Not marked, but would pass {counted(limit, "day")}: {positions}."
    + " The records don't show that a new bearing is better."
}

// The installed bearings that would pass the age limit but aren't marked, oldest first.
fn unmarked_past_limit(study: Study) -> List<Life> {
  claim every at in 1..result.size { result[at - 1].days >= result[at].days }
  claim every life: Life {
    result.has(life)
      == (study.goal.would_pass_limit(life.days)
        and if study.fitting is :no_fit {
          study.lives.has(life) and life.outcome is :running
        } else {
          study.forecasts.any(each => each.life == life and not each.should_replace)
        })
  }

  // Without a fit there are no forecasts, and so no marks.
  unmarked = if study.fitting is :no_fit {
    study.lives.filter(life => life.outcome is :running)
  } else {
    study.forecasts.filter(forecast => not forecast.should_replace).map(forecast => forecast.life)
  }

  unmarked
    .filter(life => study.goal.would_pass_limit(life.days))
    .sorted_by(life => (-life.days, life.bearing.line))
}

// Every installed bearing that would pass the age limit is either marked or named, and never both.
// No other bearing is named.
pub proof fn is_marked_or_named(
  records: [Bearing],
  mill: Calendar,
  goal: Goal,
  today: Day,
  names: Names?,
  overrules: [Text],
) {
  claim if Study(records, mill, goal, today, names, overrules) returns study {
    (every life in unmarked_past_limit(study) { study.lives.has(life) })
      and every life in study.lives {
        unmarked_past_limit(study).has(life)
          == (life.outcome is :running
            and goal.max_age is some(limit)
            and life.days + goal.season > limit
            and not study.forecasts.any(each => each.life == life and each.should_replace))
      }
  }

  if Study(records, mill, goal, today, names, overrules) returns study
      and study.fitting is not :no_fit {
    advice.forecasts_are_of_the_installed(study.forecasts, study.lives)
  }
}

// The reasons that the shop gave a meaning but no row has, each as it was first spelled.
fn unused_overrules(study: Study) -> List<Text> {
  if study.overrules.is_empty() { return [] }
  var seen = Set.of(study.lives.filter_map(life => sheet.key((try life.bearing.removal).reason)))
  var found = List<Text>()
  for reason in study.overrules {
    if not seen.has(sheet.key(reason)) { found.push("No row has the reason \"{reason}\".") }
    seen.add(sheet.key(reason))
  }

  found
}
