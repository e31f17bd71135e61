// Sorts the failures into causes, and gives each its own ranks and line.
import unicode
import ./advice { Fit }
import ./likelihood
import ./lives { Life }
import ./ranks { Point }
import ./reasons { Reasons }
import ./sheet
import ./weibull { Line }

// Failures that share a line. There's no name when all of them are taken together.
pub data Cause { name: Text?, points: List<Point>, fit: Fit }

// Says which cause each reason is under. One that the shop hasn't named is a cause of its own.
pub type Names {
  causes: Map<Text, Text> = Map(),     // from the key of a reason to the key of its cause
  spellings: Map<Text, Text> = Map(),  // from the key of a cause to its first name
}

// What's wrong with a REASON=NAME.
pub data BadName { message: Text }

pub fn Names.new() -> Names { Names {} }

// Reads a REASON=NAME, which puts that reason under that cause.
pub fn Names.add(edit self, typed: Str, reasons: Reasons) {
  sides = typed.split('=').map(side => unicode.trim(side))
  if sides.size != 2 or sides.any(side => sheet.key(side).is_empty()) {
    fail BadName { message: "expected REASON=NAME, but found \"{typed}\"" }
  }

  (reason, name) = (sides[0], sides[1])
  if reasons.meaning(reason) != :failure {
    fail BadName { message: "\"{reason}\" isn't a reason that means failure" }
  }

  cause = sheet.key(name)
  if @causes.get_or_insert(sheet.key(reason), cause) != cause {
    fail BadName { message: "\"{reason}\" is given two different names" }
  }

  if not @spellings.has(cause) { @spellings[cause] = name }
}

// The key of the cause that this bearing is a dot of, if it's a dot.
fn Names.cause_of(self, life: Life) -> Text? {
  if life.outcome is not :failed or life.days == 0 { return none }
  reason = sheet.key(life.reason())
  @causes.get(reason) else reason
}

// Gives each cause that has a dot, in order of most dots, and then of the first dot in `lives`.
pub fn split(lives: [Life], names: Names) -> List<Cause> {
  keys = Set.of(lives.filter_map(life => names.cause_of(life))).keys()
  keys.map(key => fit_apart(lives, names, key)).sorted_by(cause => -cause.points.size)
}

fn fit_apart(lives: [Life], names: Names, key: Str) -> Cause {
  first = lives.first_where(life => names.cause_of(life) == key) else panic("a cause has a dot")

  // A bearing that failed some other way had escaped this cause until it was removed.
  seen = lives.map(life => {
    is_rival = names.cause_of(life) is some(other) and other != key
    Life { ..life, outcome: if is_rival { :removed_healthy } else { life.outcome } }
  })

  points = ranks.rank(seen)
  name: Text = names.spellings.get(key) else first.reason()
  Cause { name, points, fit: fit(seen, points) }
}

// `points` are the failures among these lives, and there has to be one.
pub fn fit(lives: [Life], points: [Point]) -> Fit {
  points_slope = weibull.slope_through(points) else {
    scale = F64(lives.sum(life => Int(life.days))) / F64(points.size)
    return Fit { line: Line { slope: 1.0, scale }, slopes: none, points_slope: none }
  }

  likeliest = likelihood.estimate(lives)
  Fit { line: likeliest.line, slopes: likeliest.slopes, points_slope }
}
