import ./lives { Outcome }
import ./samples { life, study_of }

type Age = Int where 0 <= it <= 3000

test "only failures are dots, and the others are marks below" (drawn: List<(Age, Outcome)>) {
  page = draw(study_of(drawn.map(((days, outcome)) => life(days, outcome))))
  ran = drawn.filter(((days, _)) => days > 0).map(((_, outcome)) => outcome)
  expect page.count("<circle class='failure") == ran.count(outcome => outcome is :failed)
  expect page.count("class='running'") == ran.count(outcome => outcome is :running)
  expect page.count("class='removed_healthy'") == ran.count(outcome => outcome is :removed_healthy)
  expect not page.contains("NaN") and not page.contains("inf")
}

test "a dot is where its age and its rank put it" {
  // The paper runs from 5 to 200 days and from 1% to 99%. The first failure is at 30 days and
  // 9.82%.
  expect draw(study_of(samples.handbook())).contains("cx='320.6' cy='278.8'")
}

test "a name can't add markup" {
  page = draw(study_of([life(5, :failed, "<script>&\u{1}")]))
  expect page.contains("&lt;script&gt;&amp;\u{fffd}: 5 days") and not page.contains("<script")
}

test "causes beyond the commonest five share a color" {
  failures = ["a", "b", "c", "d", "e", "f", "g", "G"].map(reason => {
    var failure = life(10, :failed)
    if edit failure.bearing.removal is some(removal) { removal.reason = reason }
    failure
  })

  page = draw(study_of(failures))
  expect page.count("failure cause0") == 2 and page.contains("Failed: g (2)")
  expect page.count("failure other") == 2 and page.contains("Failed otherwise (2)")
}

test "each installed bearing has a row, with its own chance and advice" {
  slope = each(0.5, 1.0, 3.0)
  drawn = samples.drawn_lives(slope, 61, 2)
  study = study_of(List.filled_by(61, at => life(drawn[at].days, drawn[at].outcome, "P{at}")))
  page = draw(study)
  expect page.count("class='track'") == drawn.count(each => each.outcome is :running)
  expect page.contains(">replace<") == (slope > 1.0)
  for forecast in study.forecasts {
    (_, some(rest)) = page.cut_text(">{forecast.life.bearing.position}</text>") else panic("a row")
    row = rest.cut_text("</g>").0
    expect row.contains(">{wording.chance(forecast.chance)}<")
    expect row.contains("width='{(1.5 * F64(forecast.chance)).round_to(1)}'")
    expect row.contains(">replace<") == forecast.should_replace
  }
}

test "long names get a single column, and aren't squeezed" {
  name = "Mancal do rolo superior do terno 4, lado do acionamento"
  page = draw(study_of(samples.handbook() + [life(1200, :running, name)]))
  expect page.contains(name) and page.contains(">1200 days<") and not page.contains("textLength")
}
