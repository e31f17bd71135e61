// Decides what the fits say about age, and which bearings to replace.
import ./likelihood { SlopeRange }
import ./lives { Life }
import ./weibull { Line }

pub type Trend = early_failures | unclear | wear

// The likeliest line, the range of slopes that the lives allow, and the least-squares slope through
// the points, which is only there to be checked against that range. Without failures at two
// different ages, the line is one of constant risk, and has neither.
pub data Fit { line: Line, slopes: SlopeRange?, points_slope: F64? }

// A chance, rounded down. The advice goes by the same number that the shop is shown.
pub type Percent = Int where 0 <= it <= 99

pub type Target = Int where 1 <= it <= 99, "has to be from 1 to 99"
pub type SeasonDays = Int where 1 <= it <= 366, "has to be from 1 to 366"
pub type MaxAge = Int where 1 <= it <= 99_999, "has to be from 1 to 99999"

// The shop wants each bearing to have at least `target` chances in 100 of lasting the season, and
// to be no older than `max_age` running days at the end of it.
pub data Goal { season: SeasonDays, target: Target, max_age: MaxAge? = none }

pub fn Goal.would_pass_limit(self, age: Size) -> Bool {
  @max_age is some(limit) and age + @season > limit
}

// What to expect of an installed bearing.
pub data Forecast { life: Life, chance: Percent, should_replace: Bool }

// Three early failures that are days apart lie on a steep line, which is ruled out if other
// bearings have run for years.
pub fn Fit.points_agree(self) -> Bool {
  (some(slopes), some(points_slope)) = (@slopes, @points_slope) else return true
  slopes.low <= points_slope <= slopes.high
}

spec fn risk_rises(fit: Fit) -> Bool {
  fit.line.slope > 1.0 and fit.slopes is some(slopes) and slopes.low > 1.0
}

spec fn risk_falls(fit: Fit) -> Bool {
  fit.line.slope < 1.0 and fit.slopes is some(slopes) and slopes.high < 1.0
}

pub spec fn shows_wear(fits: [Fit]) -> Bool { fits.any(fit => risk_rises(fit)) }

pub spec fn shows_early_failures(fits: [Fit]) -> Bool { fits.any(fit => risk_falls(fit)) }

// Risk rises with age if the slope is above 1, and falls if it's below.
pub fn Fit.trend(self) -> Trend {
  claim (result is :wear) == risk_rises(self)
  claim (result is :early_failures) == risk_falls(self)

  slopes = @slopes else return :unclear
  if @line.slope > 1.0 and slopes.low > 1.0 { return :wear }
  if @line.slope < 1.0 and slopes.high < 1.0 { return :early_failures }
  :unclear
}

// A chance is never above the chance against any one cause.
spec fn counts_every_cause(percent: Int, fits: [Fit], age: Size, season: SeasonDays) -> Bool {
  every fit in fits { F64(percent) <= fit.line.chance(age, season) * 100.0 }
}

// The chance that a bearing of this age lasts the season, which it only does if it escapes every
// cause of failure. It's never 100, since nothing is certain.
pub fn chance(fits: [Fit], age: Size, season: SeasonDays) -> Percent {
  claim counts_every_cause(result, fits, age, season)

  var product = 1.0
  for at, fit in fits {
    invariant 0.0 <= product <= 1.0
    invariant every done in fits[..at] { product <= done.line.chance(age, season) <= 1.0 }

    against_one = fit.line.chance(age, season)
    if not (0.0 <= against_one <= 1.0) { panic("a chance is from 0 to 1") }
    product *= against_one
  }

  percent = (product * 100.0).floor().to_int(0, 100) else panic("so is their product")
  prove F64(percent) <= product * 100.0
  prove every fit in fits { product * 100.0 <= fit.line.chance(age, season) * 100.0 } by {
    percents_keep_order(product, fit.line.chance(age, season))
  }

  min(percent, 99)
}

proof fn percents_keep_order(smaller: F64, larger: F64) {
  require 0.0 <= smaller <= larger <= 1.0

  claim smaller * 100.0 <= larger * 100.0
}

// The rule for marking a bearing of this age and chance: some line shows wear, a new bearing's
// chance is better, and this one is below the target or would pass the age limit.
spec fn is_due(age: Int, percent: Int, fits: [Fit], goal: Goal) -> Bool {
  shows_wear(fits)
    and percent < chance(fits, 0, goal.season)
    and (percent < goal.target or (goal.max_age is some(limit) and age + goal.season > limit))
}

// The bearing has the chance for its own age, and is marked exactly if it's due.
spec fn follows_the_fits(found: Forecast, fits: [Fit], goal: Goal) -> Bool {
  found.chance == chance(fits, found.life.days, goal.season)
    and counts_every_cause(found.chance, fits, found.life.days, goal.season)
    and found.should_replace == is_due(found.life.days, found.chance, fits, goal)
}

fn forecast(fits: [Fit], life: Life, goal: Goal) -> Forecast {
  claim result.life == life and follows_the_fits(result, fits, goal)

  // A bearing isn't thrown away if age does no harm, or if it's still new.
  claim if result.should_replace { shows_wear(fits) and life.days > 0 }

  percent = chance(fits, life.days, goal.season)
  new_is_better = fits.any(fit => fit.trend() is :wear) and chance(fits, 0, goal.season) > percent
  should_replace = new_is_better and (percent < goal.target or goal.would_pass_limit(life.days))
  Forecast { life, chance: percent, should_replace }
}

// Given a fit, each installed bearing has just one forecast, and the poorest chance comes first.
pub spec fn are_the_forecasts(found: [Forecast], lives: [Life], fits: [Fit], goal: Goal) -> Bool {
  if fits.is_empty() { return found.is_empty() }
  is_permutation(found.map(each => each.life), lives.filter(life => life.outcome is :running))
    and (every each in found { follows_the_fits(each, fits, goal) })
    and every at in 1..found.size { found[at - 1].chance <= found[at].chance }
}

pub fn forecast_all(fits: [Fit], lives: [Life], goal: Goal) -> List<Forecast> {
  claim are_the_forecasts(result, lives, fits, goal)

  if fits.is_empty() { return [] }
  installed = lives.filter(life => life.outcome is :running)
  found = installed.map(life => forecast(fits, life, goal))
  prove identical(found.map(each => each.life), installed)
  found.sorted_by(each => (each.chance, -each.life.days))
}

// What the permutation in `are_the_forecasts` says of any one bearing.
pub proof fn forecasts_are_of_the_installed(found: [Forecast], lives: [Life]) {
  require is_permutation(
    found.map(each => each.life),
    lives.filter(life => life.outcome is :running),
  )

  claim every each in found { lives.has(each.life) and each.life.outcome is :running }
  claim every life in lives {
    if life.outcome is :running { found.any(each => each.life == life) }
  }
}
