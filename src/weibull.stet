// The Weibull curve, by which a share of 1 - exp(-(age / scale) ^ slope) has failed at each age.
// On Weibull paper it's a straight line.
import ./ranks { Point }

// `slope` is often called beta. `scale`, or eta, is the age in days by which 63.2% have failed.
pub data Line { slope: F64, scale: F64 }

// Where a share of failures lies on the paper's upright axis. The other axis is ln(age).
pub fn height(share: F64) -> F64 { (-(-share).log1p()).ln() }

// The least-squares slope, or none unless there are failures at two different ages. It's the ages
// that scatter and not the ranks, so age is regressed on height, as is usual on this paper.
pub fn slope_through(points: [Point]) -> F64? {
  claim (result is not none) == any one in points {
    any other in points { one.life.days < other.life.days }
  }

  if points.all(point => point.life.days == points[0].life.days) { return none }
  places = points.map(point => (F64(point.life.days).ln(), height(point.share)))
  mean_x = places.sum(((x, _)) => x) / F64(places.size)
  mean_y = places.sum(((_, y)) => y) / F64(places.size)
  places.sum(((_, y)) => (y - mean_y).powi(2)) / places.sum(((x, y)) => (x - mean_x) * (y - mean_y))
}

pub fn Line.height_at(self, days: F64) -> F64 { @slope * (days / @scale).ln() }

pub fn Line.age_at_height(self, level: F64) -> F64 { @scale * (level / @slope).exp() }

// The age by which this share of bearings has failed.
pub fn Line.age_at(self, share: F64) -> F64 { @age_at_height(height(share)) }

// The chance, from 0 to 1, that a bearing which has lasted `age` days lasts `more` days beyond
// that.
pub fn Line.chance(self, age: Size, more: Size) -> F64 {
  require more > 0

  // This is exp(-(H(end) - H(age))), where H = exp(height). Both Hs overflow on a steep line, so
  // the difference is taken in logarithms.
  end = F64(age + more)
  part_ahead = -(@slope * (F64(age) / end).ln()).expm1()
  (-(@height_at(end) + part_ahead.ln()).exp()).exp()
}
