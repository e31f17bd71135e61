// Weibull paper: where an age and a share of failures fall in the plot's frame, in pixels.
import ./weibull { Line }

pub const width = 660.0
pub const height = 450.0

// The ages at the frame's sides, and the shares at its bottom and top.
pub data Paper { youngest: Int, oldest: Int, lowest: F64, highest: F64 }

// A grid line, at this x or y.
pub data Rule { at: F64, label: Text? }

pub data Segment { x1: F64, y1: F64, x2: F64, y2: F64 }

// Chooses round limits that leave room around all of these ages and shares.
pub fn Paper.new(ages: [Size], shares: [F64]) -> Paper {
  require ages.all(age => age > 0), shares.all(share => 0.0 < share < 1.0)

  // With nothing to show, the paper spans a few seasons.
  (least, most) = (ages.min() else 100, ages.max() else 1000)
  round_ages = ruled_ages(most * 10).filter(age => is_round(age))
  Paper {
    youngest: round_ages.last_where(age => age < least) else 1,
    oldest: round_ages.first_where(age => age > most) else panic("each decade has a round age"),
    lowest: margin_for(shares.min() else 0.5),
    highest: 1.0 - margin_for(1.0 - (shares.max() else 0.5)),
  }
}

// The largest of 1%, 0.1% and so on that's below this share.
fn margin_for(share: F64) -> F64 {
  var margin = 0.01
  while margin >= share { margin /= 10.0 }
  margin
}

// 1 to 9, 10 to 90 and so on, up to a limit.
fn ruled_ages(limit: Int) -> List<Int> {
  var ages = List<Int>(), age = 1, step = 1
  while age <= limit {
    ages.push(age)
    if age == step * 10 { step = age }
    age += step
  }

  ages
}

fn is_round(age: Int) -> Bool { "{age}"[0] is '1' | '2' | '5' }

pub fn Paper.x(self, days: F64) -> F64 {
  width * (days / F64(@youngest)).ln() / (F64(@oldest) / F64(@youngest)).ln()
}

pub fn Paper.y(self, share: F64) -> F64 { @y_of_height(weibull.height(share)) }

fn Paper.y_of_height(self, level: F64) -> F64 {
  top = weibull.height(@highest)
  height * (top - level) / (top - weibull.height(@lowest))
}

pub fn Paper.age_rules(self) -> List<Rule> {
  is_crowded = @oldest > @youngest * 5000
  ruled_ages(@oldest).filter(age => age >= @youngest).map(age => {
    has_label = if is_crowded { "{age}"[0] == '1' } else { is_round(age) }
    Rule { at: @x(F64(age)), label: if has_label { "{age}" } else { none } }
  })
}

pub fn Paper.share_rules(self) -> List<Rule> {
  var shares: List<F64> = [0.1, 0.2, 0.3, 0.5, 0.7, 0.9, 0.99]
  if @highest > 0.995 { shares.push(@highest) }
  var rules = shares.map(share => Rule { at: @y(share), label: percent(share) })
  for share in [0.4, 0.6, 0.8, 0.95] { rules.push(Rule { at: @y(share), label: none }) }
  var decade = 0.01
  while decade > @lowest / 2.0 {
    for digit in 1..10 {
      share = decade * F64(digit)
      rules.push(Rule { at: @y(share), label: if is_round(digit) { percent(share) } else { none } })
    }

    decade /= 10.0
  }

  rules
}

fn percent(share: F64) -> Text { "{(share * 100.0).round_to(10).without_exponent()}%" }

// The part of the line between two ages that's inside the frame, if any is.
pub fn Paper.segment(self, line: Line, from: Int, to: Int) -> Segment? {
  (low, high) = try @heights_shown(line, from, to)
  Segment {
    x1: @x(line.age_at_height(low)),
    y1: @y_of_height(low),
    x2: @x(line.age_at_height(high)),
    y2: @y_of_height(high),
  }
}

// The age midway along that segment.
pub fn Paper.middle_age(self, line: Line, from: Int, to: Int) -> F64? {
  (low, high) = try @heights_shown(line, from, to)
  line.age_at_height((low + high) / 2.0)
}

fn Paper.heights_shown(self, line: Line, from: Int, to: Int) -> (F64, F64)? {
  low = max(line.height_at(F64(from)), weibull.height(@lowest))
  high = min(line.height_at(F64(to)), weibull.height(@highest))
  if low >= high { none } else { (low, high) }
}
