// Sorts the failures into causes, and gives each its own ranks and line.
import printf
import unicode
import ./advice { Fit }
import ./likelihood
import ./lives { Life }
import ./ranks { Point }
import ./reasons { Reasons }
import ./sheet
import ./weibull { Line }

// Failures that have their own ranks and line.
pub data Cause { name: Text, points: List<Point>, fit: Fit }

// Says which cause each reason is under. One that the shop hasn't named is a cause of its own.
pub type Names {
  causes: Map<Text, Text> = Map(),     // from the key of a reason to the key of its cause
  spellings: Map<Text, Text> = Map(),  // from the key of a cause to its first name
}

// What's wrong with a REASON=NAME.
pub data BadName { message: Text }

pub fn Names.new() -> Names { Names {} }

// Reads a REASON=NAME, which puts that reason under that cause.
pub fn Names.add(edit self, typed: Str, reasons: Reasons) {
  sides = typed.split('=').map(side => unicode.trim(side))
  if sides.size != 2 or sides.any(side => sheet.key(side).is_empty()) {
    fail BadName { message: "expected REASON=NAME, but found \"{typed}\"" }
  }

  (reason, name) = (sides[0], sides[1])
  if reasons.meaning(reason) != :failure {
    fail BadName { message: "\"{reason}\" isn't a reason that means failure" }
  }

  cause = sheet.key(name)
  if @causes.get_or_insert(sheet.key(reason), cause) != cause {
    fail BadName { message: "\"{reason}\" is given two different names" }
  }

  if not @spellings.has(cause) { @spellings[cause] = name }
}

// The key of the cause that this bearing is a dot of, if it's a dot.
fn Names.cause_of(self, life: Life) -> Text? {
  if life.outcome is not :failed or life.days == 0 { return none }
  reason = sheet.key(life.reason())
  @causes.get(reason) else reason
}

// Every failure that ran is one dot, under exactly one cause, and there are no other dots.
pub spec fn share_the_failures(causes: [Cause], lives: [Life]) -> Bool {
  causes.sum(cause => cause.points.size)
      == lives.count(life => life.outcome is :failed and life.days > 0)
    and (every cause in causes {
      every point in cause.points { lives.has(point.life) }
    })
    and every life in lives {
      if life.outcome is :failed and life.days > 0 {
        causes.count(cause => cause.points.any(point => point.life == life)) == 1
      }
    }
}

// Gives each cause that has a dot, in order of most dots, and then of the first dot in `lives`.
pub fn split(lives: [Life], names: Names) -> List<Cause> {
  claim share_the_failures(result, lives)
  claim every cause in result { cause.points.size > 0 }
  claim every at in 1..result.size { result[at - 1].points.size >= result[at].points.size }

  // A lone cause is ranked and fitted just as all the failures together are.
  claim if result is [cause] {
    identical(cause.points, ranks.rank(lives))
      and (cause.fit.slopes is not none) == have_two_ages(cause.points)
      and if cause.fit.slopes is not none { is_likeliest(cause.fit, lives) }
  }

  keys = Set.of(lives.filter_map(life => names.cause_of(life))).keys()
  causes = keys.map(key => fit_apart(lives, names, key))
  proof each_counts_once(causes, keys, lives, names)
  prove every life in lives {
    is_under(life, keys, names) == (life.outcome is :failed and life.days > 0)
  }

  prove lives.count(life => is_under(life, keys, names))
    == lives.count(life => life.outcome is :failed and life.days > 0)
  prove share_the_failures(causes, lives)
  prove if keys is [key] {
    lives.all(life => names.cause_of(life) is none or names.cause_of(life) == key)
  }

  causes.sorted_by(cause => -cause.points.size)
}

// The cause's dots are just the failures that are under this key.
spec fn has_dots_of(cause: Cause, key: Str, lives: [Life], names: Names) -> Bool {
  cause.points.size == lives.count(life => names.cause_of(life) == key)
    and (every point in cause.points {
      lives.has(point.life) and names.cause_of(point.life) == key
    })
    and every life in lives {
      if names.cause_of(life) == key { cause.points.any(point => point.life == life) }
    }
}

fn fit_apart(lives: [Life], names: Names, key: Str) -> Cause {
  claim has_dots_of(result, key, lives, names) and result.points.size > 0
  claim if lives.all(life => names.cause_of(life) is none or names.cause_of(life) == key) {
    identical(result.points, ranks.rank(lives)) and identical(result.fit, fit(lives, result.points))
  }

  first = lives.first_where(life => names.cause_of(life) == key) else panic("a cause has a dot")

  // A bearing that failed some other way had escaped this cause until it was removed.
  seen = lives.map(life => {
    is_rival = names.cause_of(life) is some(other) and other != key
    Life { ..life, outcome: if is_rival { :removed_healthy } else { life.outcome } }
  })

  points = ranks.rank(seen)

  // A quoted reason can hold a line break, which mustn't break the lines that name its cause.
  spelled: Text = names.spellings.get(key) else first.reason()
  Cause { name: printf.replace_control_chars(spelled), points, fit: fit(seen, points) }
}

spec fn have_two_ages(points: [Point]) -> Bool {
  any one in points {
    any other in points { one.life.days < other.life.days }
  }
}

// The line and its range come from all the lives, whatever the points look like.
pub spec fn is_likeliest(found: Fit, lives: [Life]) -> Bool {
  identical(found.line, likelihood.estimate(lives).line)
    and found.slopes is some(slopes)
    and identical(slopes, likelihood.estimate(lives).slopes)
}

// `points` are the failures among these lives, and there has to be one.
pub fn fit(lives: [Life], points: [Point]) -> Fit {
  claim (result.slopes is not none) == have_two_ages(points)
  claim if result.slopes is not none { is_likeliest(result, lives) }

  points_slope = weibull.slope_through(points) else {
    scale = F64(lives.sum(life => Int(life.days))) / F64(points.size)
    return Fit { line: Line { slope: 1.0, scale }, slopes: none, points_slope: none }
  }

  likeliest = likelihood.estimate(lives)
  Fit { line: likeliest.line, slopes: likeliest.slopes, points_slope }
}

spec fn is_under(life: Life, keys: [Text], names: Names) -> Bool {
  names.cause_of(life) is some(key) and keys.has(key)
}

proof fn each_counts_once(causes: [Cause], keys: [Text], lives: [Life], names: Names) {
  require causes.size == keys.size
  require every at in 0..keys.size { not keys[..at].has(keys[at]) }
  require every at in 0..keys.size { has_dots_of(causes[at], keys[at], lives, names) }

  claim causes.sum(cause => cause.points.size) == lives.count(life => is_under(life, keys, names))
  claim every life in lives {
    causes.count(cause => cause.points.any(point => point.life == life))
      == if is_under(life, keys, names) { 1 } else { 0 }
  }

  if keys.size > 0 {
    last = keys.size - 1
    each_counts_once(causes[..last], keys[..last], lives, names)
    prove has_dots_of(causes[last], keys[last], lives, names)
  }
}
