// These tests read each installed bearing's row back off the finished page.
import ./advice { Goal, SeasonDays, Target }
import ./lives { Life, Outcome }
import ./picture { Picture, Shape, is_at }
import ./plot
import ./samples { Age, Kind, Limit }

test "each kind of study has a true row for each installed bearing" {
  check_rows(samples.study_like(each(Kind.all)))
}

test "each installed bearing has a row, with its own chance and advice" {
  slope = each(0.5, 1.0, 3.0)
  study = samples.named_study(samples.drawn_lives(slope, 61, 2)
    .map(life => { (Age(life.days), life.outcome) }))

  check_rows(study)
  expect not study.forecasts.is_empty()
  expect plot.draw(study).contains(">replace<") == (slope > 1.0)
}

test "the rows are true for any goal" (season: SeasonDays, target: Target) {
  check_rows(samples.redo(samples.study_like(:wear), Goal { season, target }))
}

test "the rows are true for any lives" (drawn: List<(Age, Outcome)>) {
  check_rows(samples.named_study(drawn))
}

test "by cause, the rows go by every cause, and show the target if any shows wear" {
  study = samples.by_cause(samples.worn_and_seized() + List.filled(40, samples.failure(9, "a")))
  expect study.fitting.fits().map(fit => fit.trend()) == [:unclear, :wear, :early_failures]
  check_rows(study)
  check_rows(samples.by_cause(samples.worn_and_seized()))
}

test "the rows are true for any age limit" (limit: Limit) {
  check_rows(samples.with_limit(samples.study_like(each(:wear, :early_failures)), limit))
  check_rows(samples.with_limit(samples.by_cause(samples.worn_and_seized()), limit))
}

test "the heading gives the season, and the target only under wear" {
  start = "Each installed bearing's chance of lasting another season of 200 running days"
  expect heading(samples.study_like(:wear)) == "{start} (the mark is the 80% target)"
  expect heading(samples.study_like(each(:early_failures, :unclear))) == start
}

fn check_rows(study: Study) {
  picture = Picture(plot.draw(study))
  tracks = picture.find("rect", "track")
  installed = study.lives.filter(life => life.outcome is :running)
  expect tracks.size == if study.fitting is :no_fit { 0 } else { installed.size }
  if tracks.is_empty() { return }

  titles = picture.find("text", "heading")
  expect titles.size == if study.fitting is :by_cause(_) { 2 } else { 1 }
  title = titles[titles.size - 1]
  expect title.words == heading(study)
  expect picture.on_chart("line", "minor").all(rule => rule.y2 + 15.0 < title.y)

  rows = tracks.map(track => picture.shapes.filter(shape => shape.group == track.group))
  for life in installed {
    [row] = rows.filter(shapes => shapes[0].words == life.bearing.position)
      else panic("a bearing has one row")
    check_row(row, life, study)
  }

  // No row covers the heading or another row.
  for at, track in tracks {
    expect track.y > title.y
    for earlier in tracks[..at] {
      expect earlier.y2 < track.y or earlier.x2 + 96.0 < rows[at][0].x
    }
  }
}

// The chance and the advice are worked out again from the bearing's age and the fits.
fn check_row(row: [Shape], life: Life, study: Study) {
  (chance, when_new) = (study.chance(life.days), study.chance(0))
  is_wear = study.fitting.fits().any(fit => {
    fit.line.slope > 1.0 and fit.slopes is some(slopes) and slopes.low > 1.0
  })

  is_too_old = study.goal.max_age is some(limit) and limit - life.days < study.goal.season
  is_due = is_wear and (chance < study.goal.target or is_too_old) and chance < when_new

  var words: List<Text> = [life.bearing.position, counted(life.days, "day"), wording.chance(chance)]
  if is_due { words.push("replace") }
  expect row.filter(shape => shape.tag == "text").map(text => text.words) == words

  [track, bar] = row.filter(shape => shape.tag == "rect") else panic("a bar lies on its track")
  per_percent = (track.x2 - track.x) / 100.0
  expect bar.class == if is_due { "replace" } else { "keep" }
  expect bar.x == track.x and is_at(bar.x2, track.x + per_percent * F64(chance))
  expect (bar.x2 - bar.x).is_near(1.5 * F64(chance), 1e-6)

  marks = row.filter(shape => shape.class == "target")
  expect marks.size == if is_wear { 1 } else { 0 }
  for mark in marks {
    expect is_at(mark.x, track.x + per_percent * F64(study.goal.target)) and mark.x2 == mark.x
  }
}
