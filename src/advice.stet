// Decides what the fits say about age, and which bearings to replace.
import ./likelihood { SlopeRange }
import ./lives { Life }
import ./weibull { Line }

pub type Trend = early_failures | unclear | wear

// The likeliest line, the range of slopes that the lives allow, and the least-squares slope through
// the points, which is only there to be checked against that range. Without failures at two
// different ages, the line is one of constant risk, and has neither.
pub data Fit { line: Line, slopes: SlopeRange?, points_slope: F64? }

// A chance, rounded down. The advice goes by the same number that the shop is shown.
pub type Percent = Int where 0 <= it <= 99

pub type Target = Int where 1 <= it <= 99, "has to be from 1 to 99"
pub type SeasonDays = Int where 1 <= it <= 366, "has to be from 1 to 366"
pub type MaxAge = Int where 1 <= it <= 99_999, "has to be from 1 to 99999"

// The shop wants each bearing to have at least `target` chances in 100 of lasting the season, and
// to be no older than `max_age` running days at the end of it.
pub data Goal { season: SeasonDays, target: Target, max_age: MaxAge? = none }

pub fn Goal.would_pass_limit(self, age: Size) -> Bool {
  @max_age is some(limit) and age + @season > limit
}

// What to expect of an installed bearing.
pub data Forecast { life: Life, chance: Percent, should_replace: Bool }

// Three early failures that are days apart lie on a steep line, which is ruled out if other
// bearings have run for years.
pub fn Fit.points_agree(self) -> Bool {
  (some(slopes), some(points_slope)) = (@slopes, @points_slope) else return true
  slopes.low <= points_slope <= slopes.high
}

pub spec fn shows_wear(fit: Fit) -> Bool {
  fit.line.slope > 1.0 and fit.slopes is some(slopes) and slopes.low > 1.0
}

pub spec fn shows_early_failures(fit: Fit) -> Bool {
  fit.line.slope < 1.0 and fit.slopes is some(slopes) and slopes.high < 1.0
}

// Risk rises with age if the slope is above 1, and falls if it's below.
pub fn Fit.trend(self) -> Trend {
  claim (result is :wear) == shows_wear(self)
  claim (result is :early_failures) == shows_early_failures(self)

  slopes = @slopes else return :unclear
  if @line.slope > 1.0 and slopes.low > 1.0 { return :wear }
  if @line.slope < 1.0 and slopes.high < 1.0 { return :early_failures }
  :unclear
}

// The chance that a bearing of this age lasts the season, which it only does if it escapes every
// cause of failure. It's never 100, since nothing is certain.
pub fn chance(fits: [Fit], age: Size, season: SeasonDays) -> Percent {
  // Every cause counts: the chance is never above the chance against any one of them.
  claim every fit in fits { F64(result) <= fit.line.chance(age, season) * 100.0 }

  var product = 1.0
  for at, fit in fits {
    invariant 0.0 <= product <= 1.0
    invariant every done in fits[..at] { product <= done.line.chance(age, season) <= 1.0 }

    against_one = fit.line.chance(age, season)
    if not (0.0 <= against_one <= 1.0) { panic("a chance is from 0 to 1") }
    product *= against_one
  }

  percent = (product * 100.0).floor().to_int(0, 100) else panic("so is their product")
  prove F64(percent) <= product * 100.0
  prove every fit in fits { product * 100.0 <= fit.line.chance(age, season) * 100.0 } by {
    percents_keep_order(product, fit.line.chance(age, season))
  }

  min(percent, 99)
}

proof fn percents_keep_order(smaller: F64, larger: F64) {
  require 0.0 <= smaller <= larger <= 1.0

  claim smaller * 100.0 <= larger * 100.0
}

// A bearing of this age and chance is below the target, or would pass the age limit.
pub spec fn misses_goal(age: Int, percent: Int, goal: Goal) -> Bool {
  percent < goal.target or (goal.max_age is some(limit) and age + goal.season > limit)
}

pub fn forecast(fits: [Fit], life: Life, goal: Goal) -> Forecast {
  claim result.life == life and result.chance == chance(fits, life.days, goal.season)
  claim result.should_replace
    == (fits.any(fit => shows_wear(fit))
      and result.chance < chance(fits, 0, goal.season)
      and misses_goal(life.days, result.chance, goal))

  // A bearing isn't thrown away if age does no harm, or if it's still new.
  claim if result.should_replace { fits.any(fit => shows_wear(fit)) and life.days > 0 }

  percent = chance(fits, life.days, goal.season)
  new_is_better = fits.any(fit => fit.trend() is :wear) and chance(fits, 0, goal.season) > percent
  should_replace = new_is_better and (percent < goal.target or goal.would_pass_limit(life.days))
  Forecast { life, chance: percent, should_replace }
}
