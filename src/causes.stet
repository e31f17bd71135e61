// Sorts the failures into causes, and gives each its own ranks and line.
import ./advice { Fit }
import ./likelihood
import ./lives { Life }
import ./ranks { Point }
import ./sheet
import ./weibull { Line }

// Failures that share a line. There's no name when all of them are taken together.
pub data Cause { name: Text?, points: List<Point>, fit: Fit }

// Says which cause each reason is under.
pub type Names {}

pub fn Names.new() -> Names { Names {} }

// The key of the cause that this bearing is a dot of, if it's a dot.
fn Names.cause_of(self, life: Life) -> Text? {
  if life.outcome is not :failed or life.days == 0 { return none }
  sheet.key(life.reason())
}

// Gives each cause that has a dot, in order of most dots, and then of the first dot in `lives`.
pub fn split(lives: [Life], names: Names) -> List<Cause> {
  keys = Set.of(lives.filter_map(life => names.cause_of(life))).keys()
  keys.map(key => fit_apart(lives, names, key)).sorted_by(cause => -cause.points.size)
}

fn fit_apart(lives: [Life], names: Names, key: Str) -> Cause {
  first = lives.first_where(life => names.cause_of(life) == key) else panic("a cause has a dot")

  // A bearing that failed some other way had escaped this cause until it was removed.
  seen = lives.map(life => {
    is_rival = names.cause_of(life) is some(other) and other != key
    Life { ..life, outcome: if is_rival { :removed_healthy } else { life.outcome } }
  })

  points = ranks.rank(seen)
  Cause { name: first.reason(), points, fit: fit(seen, points) }
}

// `points` are the failures among these lives, and there has to be one.
pub fn fit(lives: [Life], points: [Point]) -> Fit {
  points_slope = weibull.slope_through(points) else {
    scale = F64(lives.sum(life => Int(life.days))) / F64(points.size)
    return Fit { line: Line { slope: 1.0, scale }, slopes: none, points_slope: none }
  }

  likeliest = likelihood.estimate(lives)
  Fit { line: likeliest.line, slopes: likeliest.slopes, points_slope }
}
