import ./lives { Life }
import ./samples { drawn_lives, life, study_of }

// The claims only go by how these sentences begin, so all of their words are spelled out here.
fn verdict(lives: [Life]) -> (Text, Text) {
  study = study_of(lives)
  (headline(study), recommendation(study))
}

test "under wear, the bearings that are due are counted" {
  worn = [500, 550, 600, 650, 700].map(days => life(days, :failed)) + [life(10, :running)]
  expect verdict(worn)
    == (
      "Wear: risk rises with age",
      "No installed bearing is due for replacement before the next season.",
    )
  expect verdict(worn + [life(450, :running), life(500, :running)])
    == (
      "Wear: risk rises with age",
      "Replace 2 bearings whose chance of lasting the next season is below 80%.",
    )
}

test "there's no all-clear when even a new bearing wouldn't last the season" {
  worn = [100, 110, 120, 130, 140].map(days => life(days, :failed))
  expect verdict(worn + [life(125, :running), life(90, :running)])
    == (
      "Wear: risk rises with age",
      "The 80% target is missed by 2 bearings, but a new bearing's chance is no better.",
    )
}

test "early failures are blamed on the work, and not on age" {
  expect verdict(drawn_lives(0.5, 60, 1))
    == (
      "Early failures: risk falls with age",
      "Don't replace bearings for their age. Look at mounting, alignment and lubrication.",
    )
}

// The handbook's likeliest slope is 2.58, but its range starts at 0.99.
test "a steep line that could be luck isn't called wear" {
  expect verdict(samples.handbook())
    == (
      "No clear link between age and risk",
      "These records give no reason to replace a bearing for its age.",
    )
}

test "without a line, nothing is advised" {
  expect verdict([life(5, :failed), life(9000, :running)])
    == (
      "Too few failures to fit a line",
      "A line needs failures at two different ages, so no chances are given.",
    )
}

test "an age that a flat line puts far beyond any life isn't spelled out" {
  study = study_of([life(1, :failed), life(3, :failed)] + List.filled(100, life(453, :running)))
  expect figures(study).has(("63.2% fail by (η)", "over 99999 days"))
}

test chance {
  0  => "<1%"
  1  => "1%"
  99 => "99%"
}

test days {
  0.26      => "0.3 days"
  9.94      => "9.9 days"
  1130.6    => "1131 days"
  99_999.0  => "99999 days"
  100_000.0 => "over 99999 days"
}

test slope {
  99.99 => "99.99"
  100.4 => "100"
}

test "under wear and early failures, mounting is mentioned even if no bearing is due" {
  worn = [500, 550, 600, 650, 700].map(days => life(days, :failed))
  study = samples.by_cause(worn + [1, 3, 9].map(days => samples.failure(days, "seized")))
  expect headline(study) == "Wear and early failures"
  expect recommendation(study)
    == "No installed bearing is due for replacement before the next season."
      + " Also look at mounting, alignment and lubrication."
}

// Under these failures, a bearing meets the target at 320 days, and is below it at 450.
fn advice_with_limit(ages: [Size], max_age: advice.MaxAge) -> Text {
  worn = [500, 550, 600, 650, 700].map(days => life(days, :failed))
  recommendation(samples.with_limit(study_of(worn + ages.map(age => life(age, :running))), max_age))
}

test "the advice counts the bearings that are only marked for the age limit" {
  expect advice_with_limit([10, 300, 320, 450], 499)
    == "Replace 3 bearings: 1 below the 80% target, and 2 more that would pass 499 days."
  expect advice_with_limit([10, 300, 320], 499) == "Replace 2 bearings that would pass 499 days."
  expect advice_with_limit([10, 300, 320], 500) == "Replace 1 bearing that would pass 500 days."
  expect advice_with_limit([0, 300], 1) == "Replace 1 bearing that would pass 1 day."
}

test "the advice doesn't name an age limit that adds no mark" {
  expect advice_with_limit([300, 450], each(500, 99_999))
    == "Replace 1 bearing whose chance of lasting the next season is below 80%."
  expect advice_with_limit([300], 500)
    == "No installed bearing is due for replacement before the next season."
}
