// Takes the records through every step, to all that the report and the plot show.
import ./advice { Fit, Forecast, Goal, Percent, SeasonDays, Trend, shows_wear }
import ./bearings { Bearing }
import ./calendar { Calendar, Day }
import ./causes { Cause, Names }
import ./lives { Life }
import ./ranks { Point }
import ./weibull

// The three kinds of study, by what was fitted to the failures.
pub type Fitting =
  | no_fit                 // No two bearings that ran have failed at different ages.
  | one_line(Fit)          // All the failures share a line, whatever their reasons.
  | by_cause(List<Cause>)  // Each cause has its own ranks and line. There's at least one.

// Every line that a bearing's chance has to allow for.
pub fn Fitting.fits(self) -> List<Fit> {
  // The claims on chances and marks go by this list too, so it mustn't lose or add a line.
  claim if self is :no_fit { result.is_empty() }
  claim if self is :one_line(fit) { result is [only] and identical(only, fit) }
  claim if self is :by_cause(apart) {
    result.size == apart.size and every at, cause in apart { identical(result[at], cause.fit) }
  }

  match self {
    :no_fit => []
    :one_line(fit) => [fit]
    :by_cause(apart) => apart.map(cause => cause.fit)
  }
}

// Given a fit, each installed bearing has a forecast, and the poorest chance comes first.
pub type Study {
  pub readonly goal: Goal,
  pub readonly mill: Calendar,
  pub readonly today: Day,
  pub readonly overrules: List<Text>,  // the reasons whose meanings the shop gave, as typed
  pub readonly lives: List<Life>,
  pub readonly points: List<Point>,  // ranked together, whatever their causes
  pub readonly fitting: Fitting,
  pub readonly forecasts: List<Forecast>,
}
  claim every forecast in @forecasts {
    if forecast.should_replace { shows_wear(@fitting.fits()) }
  }

// Given `names`, each cause is fitted apart. Otherwise all the failures share one line.
pub fn Study.new(
  records: [Bearing],
  mill: Calendar,
  goal: Goal,
  today: Day,
  names: Names? = none,
  overrules: [Text] = [],
) -> Study {
  claim result.goal == goal and identical(result.mill, mill) and result.today == today
  claim result.lives.size == records.size
  claim every at in 0..records.size { lives.is_life_of(result.lives[at], records[at], mill) }
  claim ranks.are_the_failures(result.points, result.lives)

  // The failures are ranked among all the bearings, and not just among themselves.
  claim identical(result.points, ranks.rank(result.lives))
  claim is_right_kind(result.fitting, result.lives, names)
  claim one_cause_is_one_line(result.fitting, result.lives, result.points)
  claim advice.are_the_forecasts(result.forecasts, result.lives, result.fitting.fits(), goal)

  measured = records.map(bearing => lives.measure(bearing, mill))
  points = ranks.rank(measured)
  fitting = fit_failures(measured, points, names)
  forecasts = advice.forecast_all(fitting.fits(), measured, goal)
  Study { goal, mill, today, overrules, lives: measured, points, fitting, forecasts }
}

fn fit_failures(measured: [Life], points: [Point], names: Names?) -> Fitting {
  if weibull.slope_through(points) is none { return :no_fit }
  given = names else return :one_line(causes.fit(measured, points))
  :by_cause(causes.split(measured, given))
}

// There's a fit exactly when two bearings that ran have failed at different ages. It's by cause
// exactly when there are `names`, and then every failure is under one cause.
spec fn is_right_kind(fitting: Fitting, measured: [Life], names: Names?) -> Bool {
  has_two_ages = any younger in measured {
    any older in measured {
      younger.outcome is :failed and older.outcome is :failed and 0 < younger.days < older.days
    }
  }

  match fitting {
    :no_fit => not has_two_ages
    :one_line(_) => has_two_ages and names is none
    :by_cause(apart) =>
      has_two_ages and names is not none and causes.share_the_failures(apart, measured)
  }
}

// With just one cause, `names` makes no difference to the ranks or the line.
spec fn one_cause_is_one_line(fitting: Fitting, measured: [Life], points: [Point]) -> Bool {
  match fitting {
    :one_line(fit) => causes.is_likeliest(fit, measured)
    :by_cause([cause]) =>
      identical(cause.points, points) and causes.is_likeliest(cause.fit, measured)
    :no_fit | :by_cause(_) => true
  }
}

// Whether some line has this trend.
pub fn Study.shows(self, trend: Trend) -> Bool { @fitting.fits().any(fit => fit.trend() == trend) }

// The chance, against all causes, that a bearing of this age lasts the season.
pub fn Study.chance(self, age: Size) -> Percent {
  // A new bearing's chance, as it's shown, is the one that the marks go by.
  claim result == advice.chance(@fitting.fits(), age, @goal.season)

  advice.chance(@fitting.fits(), age, @goal.season)
}

// Takes the next season to be like the last year of the record. That holds one season's worth of
// days, whether the record ends in the middle of a season or a season runs over New Year.
pub fn usual_season(mill: Calendar) -> SeasonDays { mill.running_days(mill.last - 364, mill.last) }

// The age limit never changes a rank, a line or a chance, and never takes a mark away.
pub proof fn limit_only_adds_marks(
  records: [Bearing],
  mill: Calendar,
  goal: Goal,
  today: Day,
  names: Names?,
  overrules: [Text],
) {
  claim if Study(
    records,
    mill,
    Goal { ..goal, max_age: none },
    today,
    names,
    overrules,
  ) returns plain {
    if Study(records, mill, goal, today, names, overrules) returns limited {
      identical(limited.points, plain.points)
        and identical(limited.fitting, plain.fitting)
        and every before in plain.forecasts {
          every after in limited.forecasts {
            if after.life == before.life {
              after.chance == before.chance and if before.should_replace { after.should_replace }
            }
          }
        }
    }
  }
}

// The overrules are only kept for a caution, and change no life, rank, line, chance or mark.
pub proof fn overrules_are_only_kept(
  records: [Bearing],
  mill: Calendar,
  goal: Goal,
  today: Day,
  names: Names?,
  overrules: [Text],
) {
  claim if Study(records, mill, goal, today, names) returns plain {
    if Study(records, mill, goal, today, names, overrules) returns kept {
      kept.overrules == overrules
        and identical(kept.lives, plain.lives)
        and identical(kept.points, plain.points)
        and identical(kept.fitting, plain.fitting)
        and identical(kept.forecasts, plain.forecasts)
    }
  }
}
