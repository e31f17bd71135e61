// Finds the likeliest Weibull line, and which slopes the lives allow. Ranks keep only the order of
// the survivors' ages, but this uses the ages themselves.
import ./lives { Life }
import ./weibull { Line }

pub data SlopeRange { low: F64, high: F64 }

// The likeliest line, and the 95% likelihood-ratio range of its slope.
pub data Estimate { line: Line, slopes: SlopeRange }

// Half of the 95% point of chi-squared with one degree of freedom.
const allowed_drop = 1.920729

// Lives are whole days within 10,000 years, which keeps every answer between these slopes.
const flattest = 1e-6
const steepest = 1e15

// The lists hold logarithms of ages as fractions of the oldest, so that no power of one overflows.
type Sample { oldest: F64, ages: List<F64>, failure_ages: List<F64> }

// The lives have to include failures at two different ages.
pub fn estimate(lives: [Life]) -> Estimate {
  sample = Sample(lives.filter(life => life.days > 0))
  best = boundary(flattest, steepest, slope => sample.is_rising_at(slope))
  least = sample.log_likelihood(best) - allowed_drop
  slopes = SlopeRange {
    low: boundary(flattest, best, slope => sample.log_likelihood(slope) < least),
    high: boundary(best, steepest, slope => sample.log_likelihood(slope) > least),
  }

  Estimate { line: Line { slope: best, scale: sample.scale_for(best) }, slopes }
}

fn Sample.new(lives: [Life]) -> Sample {
  oldest = F64(lives.map(life => life.days).max() else panic("there are failures"))
  failures = lives.filter(life => life.outcome is :failed)
  Sample {
    oldest,
    ages: lives.map(life => (F64(life.days) / oldest).ln()),
    failure_ages: failures.map(life => (F64(life.days) / oldest).ln()),
  }
}

fn Sample.exposure(self, slope: F64) -> F64 { @ages.sum(age => (slope * age).exp()) }

// The scale at which these lives would be expected to have as many failures as they did.
fn Sample.scale_for(self, slope: F64) -> F64 {
  @oldest * (@exposure(slope) / F64(@failure_ages.size)).pow(1.0 / slope)
}

// The scale is integrated out, hence `failures - 1`. Maximizing over it instead would give
// `failures`, and would favor steep slopes when there are few.
fn Sample.log_likelihood(self, slope: F64) -> F64 {
  failures = F64(@failure_ages.size)
  (failures - 1.0) * slope.ln() + slope * @failure_ages.sum() - failures * @exposure(slope).ln()
}

// Whether the derivative of `log_likelihood` is positive. It changes sign just once.
fn Sample.is_rising_at(self, slope: F64) -> Bool {
  failures = F64(@failure_ages.size)
  mean_age = @ages.sum(age => age * (slope * age).exp()) / @exposure(slope)
  (failures - 1.0) / slope + @failure_ages.sum() > failures * mean_age
}

// Bisects for the slope at which `is_below` turns false.
fn boundary(from: F64, to: F64, is_below: fn(F64) -> Bool) -> F64 {
  var low = from, high = to
  while high > low * (1.0 + 1e-9) {
    middle = (low * high).sqrt()
    if is_below(middle) { low = middle } else { high = middle }
  }

  low
}
