// Ranks and fits the failures, as causes that each have a line.
import ./advice { Fit }
import ./likelihood
import ./lives { Life }
import ./ranks { Point }
import ./weibull

// Failures that share a line.
pub data Cause { points: List<Point>, fit: Fit }

// Takes all the failures for one cause.
pub fn together(lives: [Life], points: [Point]) -> Cause {
  points_slope = weibull.slope_through(points) else panic("there are failures at two ages")
  likeliest = likelihood.estimate(lives)
  Cause { points, fit: Fit { line: likeliest.line, slopes: likeliest.slopes, points_slope } }
}
