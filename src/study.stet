// Takes the records through every step, to all that the report and the plot show.
import ./advice { Fit, Forecast, Goal, Percent, SeasonDays, Trend, misses_goal, shows_wear }
import ./bearings { Bearing }
import ./calendar { Calendar, Day }
import ./causes { Cause, Names }
import ./likelihood
import ./lives { Life }
import ./ranks { Point }
import ./weibull

// The three kinds of study, by what was fitted to the failures.
pub type Fitting =
  | no_fit                 // No two bearings that ran have failed at different ages.
  | one_line(Fit)          // All the failures share a line, whatever their reasons.
  | by_cause(List<Cause>)  // Each cause has its own ranks and line. There's at least one.

// Every line that a bearing's chance has to allow for.
pub fn Fitting.fits(self) -> List<Fit> {
  match self {
    :no_fit => []
    :one_line(fit) => [fit]
    :by_cause(apart) => apart.map(cause => cause.fit)
  }
}

// Given a fit, each installed bearing has a forecast, and the poorest chance comes first.
pub type Study {
  pub readonly goal: Goal,
  pub readonly mill: Calendar,
  pub readonly today: Day,
  pub readonly overrules: List<Text>,  // the reasons whose meanings the shop gave, as typed
  pub readonly lives: List<Life>,
  pub readonly points: List<Point>,  // ranked together, whatever their causes
  pub readonly fitting: Fitting,
  pub readonly forecasts: List<Forecast>,
}
  claim every forecast in @forecasts {
    if forecast.should_replace { @fitting.fits().any(fit => shows_wear(fit)) }
  }

// Given `names`, each cause is fitted apart. Otherwise all the failures share one line.
pub fn Study.new(
  records: [Bearing],
  mill: Calendar,
  goal: Goal,
  today: Day,
  names: Names? = none,
  overrules: [Text] = [],
) -> Study {
  claim result.goal == goal and identical(result.mill, mill) and result.today == today
  claim result.lives.size == records.size
  claim every at in 0..records.size { lives.is_life_of(result.lives[at], records[at], mill) }
  claim result.points.size == result.lives.count(life => life.outcome is :failed and life.days > 0)
  claim every point in result.points { result.lives.has(point.life) }
  claim every life in result.lives {
    if life.outcome is :failed and life.days > 0 {
      any point in result.points { point.life == life }
    }
  }

  // The failures are ranked among all the bearings, and not just among themselves.
  claim identical(result.points, ranks.rank(result.lives))

  // There's a fit whenever two bearings that ran have failed at different ages.
  claim (result.fitting is not :no_fit) == any younger in result.lives {
    any older in result.lives {
      younger.outcome is :failed and older.outcome is :failed and 0 < younger.days < older.days
    }
  }

  claim if result.fitting is :by_cause(apart) {
    names is not none and apart.size > 0 and causes.share_the_failures(apart, result.lives)
  }

  // With just one cause, `names` makes no difference to the ranks or the line. The line and its
  // range come from all the lives, whatever the points look like.
  claim if result.fitting is :by_cause([cause]) { identical(cause.points, result.points) }
  claim if result.fitting.fits() is [fit] {
    identical(fit.line, likelihood.estimate(result.lives).line)
      and fit.slopes is some(slopes)
      and identical(slopes, likelihood.estimate(result.lives).slopes)
  }

  // Given a fit, each installed bearing has just one forecast.
  claim if result.fitting is not :no_fit {
    is_permutation(
      result.forecasts.map(forecast => forecast.life),
      result.lives.filter(life => life.outcome is :running),
    )
  }

  claim every at in 1..result.forecasts.size {
    result.forecasts[at - 1].chance <= result.forecasts[at].chance
  }

  claim every life in result.lives {
    if life.outcome is :running and result.fitting is not :no_fit {
      any forecast in result.forecasts { forecast.life == life }
    }
  }

  claim every forecast in result.forecasts {
    result.lives.has(forecast.life)
      and forecast.life.outcome is :running
      and result.fitting is not :no_fit
      and forecast.chance == result.chance(forecast.life.days)
      and forecast.should_replace
        == (result.shows(:wear)
          and forecast.chance < result.chance(0)
          and misses_goal(forecast.life.days, forecast.chance, goal))
  }

  // No bearing's chance is above its chance against any one cause.
  claim every forecast in result.forecasts {
    every fit in result.fitting.fits() {
      F64(forecast.chance) <= fit.line.chance(forecast.life.days, goal.season) * 100.0
    }
  }

  measured = records.map(bearing => lives.measure(bearing, mill))
  points = ranks.rank(measured)
  fitting = fit_failures(measured, points, names)
  forecasts = if fitting is :no_fit { [] } else { forecast_all(measured, fitting.fits(), goal) }
  Study { goal, mill, today, overrules, lives: measured, points, fitting, forecasts }
}

fn fit_failures(measured: [Life], points: [Point], names: Names?) -> Fitting {
  if weibull.slope_through(points) is none { return :no_fit }
  given = names else return :one_line(causes.fit(measured, points))
  :by_cause(causes.split(measured, given))
}

// The age limit never changes a rank, a line or a chance, and never takes a mark away.
pub proof fn limit_only_adds_marks(
  records: [Bearing],
  mill: Calendar,
  goal: Goal,
  today: Day,
  names: Names?,
  overrules: [Text],
) {
  claim if Study(
    records,
    mill,
    Goal { ..goal, max_age: none },
    today,
    names,
    overrules,
  ) returns plain {
    if Study(records, mill, goal, today, names, overrules) returns limited {
      identical(limited.points, plain.points)
        and identical(limited.fitting, plain.fitting)
        and every before in plain.forecasts {
          every after in limited.forecasts {
            if after.life == before.life {
              after.chance == before.chance and if before.should_replace { after.should_replace }
            }
          }
        }
    }
  }
}

// The overrules are only kept for a caution, and change no life, rank, line, chance or mark.
pub proof fn overrules_are_only_kept(
  records: [Bearing],
  mill: Calendar,
  goal: Goal,
  today: Day,
  names: Names?,
  overrules: [Text],
) {
  claim if Study(records, mill, goal, today, names) returns plain {
    if Study(records, mill, goal, today, names, overrules) returns kept {
      kept.overrules == overrules
        and identical(kept.lives, plain.lives)
        and identical(kept.points, plain.points)
        and identical(kept.fitting, plain.fitting)
        and identical(kept.forecasts, plain.forecasts)
    }
  }
}

// Whether some line has this trend.
pub fn Study.shows(self, trend: Trend) -> Bool { @fitting.fits().any(fit => fit.trend() == trend) }

// The chance, against all causes, that a bearing of this age lasts the season.
pub fn Study.chance(self, age: Size) -> Percent {
  advice.chance(@fitting.fits(), age, @goal.season)
}

fn forecast_all(measured: [Life], fits: [Fit], goal: Goal) -> List<Forecast> {
  claim is_permutation(
    result.map(forecast => forecast.life),
    measured.filter(life => life.outcome is :running),
  )

  claim every at in 1..result.size { result[at - 1].chance <= result[at].chance }
  claim every forecast in result {
    measured.has(forecast.life)
      and forecast.life.outcome is :running
      and forecast.chance == advice.chance(fits, forecast.life.days, goal.season)
      and forecast.should_replace
        == (fits.any(fit => shows_wear(fit))
          and forecast.chance < advice.chance(fits, 0, goal.season)
          and misses_goal(forecast.life.days, forecast.chance, goal))
  }

  claim every forecast in result {
    every fit in fits {
      F64(forecast.chance) <= fit.line.chance(forecast.life.days, goal.season) * 100.0
    }
  }

  installed = measured.filter(life => life.outcome is :running)
  forecasts = installed.map(life => advice.forecast(fits, life, goal))
  prove identical(forecasts.map(forecast => forecast.life), installed)
  forecasts.sorted_by(forecast => (forecast.chance, -forecast.life.days))
}

// Takes the next season to be like the last year of the record. That holds one season's worth of
// days, whether the record ends in the middle of a season or a season runs over New Year.
pub fn usual_season(mill: Calendar) -> SeasonDays { mill.running_days(mill.last - 364, mill.last) }
