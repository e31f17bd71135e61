// Builds values for the other tests.
import random
import ./advice { Fit, Goal, MaxAge }
import ./bearings { Bearing, Removal }
import ./calendar { Calendar, Run }
import ./causes { Cause, Names }
import ./lives { Life, Outcome }
import ./study { Study }

// The samples' mill runs without a stop from day 1 through this one.
pub const last_day = 10_000

// No stay ends before the last day, so no position is left empty while the mill runs.
pub fn life(days: Size, outcome: Outcome, position: Str = "A") -> Life {
  ends = if outcome is :running { last_day } else { max(days, last_day) }
  removal: Removal? = match outcome {
    :failed => Removal { day: ends, reason: "wear", meaning: :failure }
    :removed_healthy => Removal { day: ends, reason: "overhaul", meaning: :healthy }
    :running => none
  }

  installed = ends - days + 1
  Life { bearing: Bearing { line: 2, position, installed, removal }, days, outcome }
}

pub fn failure(days: Size, reason: Str) -> Life {
  var failed = life(days, :failed)
  if edit failed.bearing.removal is some(removal) { removal.reason = reason }
  failed
}

pub fn study_of(lives: [Life], names: Names? = none) -> Study {
  mill = Calendar([Run { first: 1, last: last_day }])
  Study(lives.map(each => each.bearing), mill, Goal { season: 200, target: 80 }, last_day, names)
}

// The line that all the failures share, if they do.
pub fn single_fit(study: Study) -> Fit? {
  if study.fitting is :one_line(fit) { fit } else { none }
}

// The causes of a study that was asked to fit them apart.
pub fn causes_of(study: Study) -> List<Cause> {
  match study.fitting {
    :no_fit => []
    :one_line(_) => panic("the causes weren't fitted apart")
    :by_cause(causes) => causes
  }
}

// The same records, studied again with this goal and these overrules.
pub fn redo(study: Study, goal: Goal, overrules: [Text] = []) -> Study {
  names: Names? = if study.fitting is :by_cause(_) { Names() } else { none }
  Study(study.lives.map(each => each.bearing), study.mill, goal, study.today, names, overrules)
}

pub fn with_limit(study: Study, max_age: MaxAge) -> Study {
  redo(study, Goal { ..study.goal, max_age })
}

pub type Age = Int where 0 <= it <= 3000

// An age limit. The highest is more than a drawn life and a season together.
pub type Limit = Int where 1 <= it <= 1300

// Gives each bearing a position of its own, so that its marks and rows can be told apart.
pub fn named_study(drawn: [(Age, Outcome)]) -> Study {
  study_of(List.filled_by(drawn.size, at => life(drawn[at].0, drawn[at].1, "P{at}")))
}

// Gives each bearing a position of its own too.
pub fn by_cause(lives: [Life]) -> Study {
  var named = copy lives
  for at, edit each in named { each.bearing.position = "P{at}" }
  study_of(named, Names())
}

// How a generated bearing's life ended.
pub type Ending = wear | seized | broken | healthy | running

pub fn lives_of(drawn: [(Age, Ending)]) -> List<Life> {
  drawn.map(((days, ending)) => match ending {
    :healthy => life(days, :removed_healthy)
    :running => life(days, :running)
    :wear | :seized | :broken => failure(days, ending.name)
  })
}

// Bearings that wear out, and a few that were mounted badly. One line through both misses the wear.
pub fn worn_and_seized() -> List<Life> {
  drawn_lives(4.0, 60, 1) + [1, 2, 3, 5, 8, 13, 21, 34].map(days => failure(days, "seized"))
}

// A cause for each name, with fewer dots from each to the next, and one dot from the seventh on.
pub fn with_causes(names: [Text]) -> Study {
  var lives = drawn_lives(3.0, 30, 2).filter(each => each.outcome is :running)
  for at, name in names {
    lives += List.filled_by(max(7 - at, 1), dot => failure(600 - 45 * at + 30 * dot, name))
  }

  by_cause(lives + [life(300, :removed_healthy)])
}

pub const twelve_causes: List<Text> = List.filled_by(12, at => "cause {at + 1}")

// Each kind of study that's shown differently.
pub type Kind = wear | early_failures | unclear | bad_batch | many | no_fit

pub fn study_like(kind: Kind) -> Study {
  lives: List<Life> = match kind {
    :wear => drawn_lives(3.0, 61, 2) + [life(0, :running), life(300, :removed_healthy)]
    :early_failures => drawn_lives(0.5, 61, 2)
    :unclear => handbook()
    :bad_batch =>
      [0, 50, 51, 52].map(days => life(days, :failed)) + List.filled(30, life(1000, :running))
    :many => drawn_lives(1.5, 250, 1)
    :no_fit => [life(0, :failed), life(7, :failed), life(9, :running)]
  }

  named_study(lives.map(each => (Age(each.days), each.outcome)))
}

// The worked example of suspensions in chapter 2 of Abernethy's New Weibull Handbook.
pub fn handbook() -> List<Life> {
  [30, 49, 82, 90, 96].map(days => life(days, :failed))
    + [life(10, :removed_healthy), life(45, :running), life(100, :running)]
}

// Draws lives from a Weibull curve with a scale of 500 days. Each bearing is watched for a random
// time of up to 1,000 days, so about half of them are still running.
pub fn drawn_lives(slope: F64, count: Size, seed: Size) -> List<Life> {
  var rng = random.new(u64(seed))
  List.filled_by(count, _ => {
    lasts = 500.0 * (-(1.0 - rng.float()).ln()).pow(1.0 / slope)
    watched = rng.between(1, 1000)
    if lasts >= F64(watched) { return life(watched, :running) }
    life(lasts.ceil().to_int(0, 1000) else panic("it failed while it was watched"), :failed)
  })
}
