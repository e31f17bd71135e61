// Ranks the failures among all the bearings that ran, by Johnson's method.
import ./lives { Life }

// A failure's place on the plot. `rank` is the place it would be expected to take if every bearing
// had been run until it failed, and `share` estimates how many have failed by its age, from 0 to 1.
pub type Point { pub readonly life: Life, pub readonly rank: F64, pub readonly share: F64 }
  // Only a failure can be plotted, and only at an age that a logarithmic axis has.
  claim @life.outcome is :failed and @life.days > 0

// Rounding builds up from rank to rank, so the claims on their size stop at this many bearings.
// It's about twice the rows that a spreadsheet can hold.
pub const most_proved = 2_000_000

// How many bearings were at risk when one failed at this age, after `earlier` others had. They're
// the failures from that one on, and every bearing that reached the age and hasn't failed.
pub spec fn at_risk(lives: [Life], age: Int, earlier: Int) -> Int {
  lives.count(life => life.outcome is :failed and life.days > 0)
    - earlier
    + lives.count(life => life.outcome is not :failed and life.days >= age)
}

pub spec fn rank_before(points: [Point], at: Int) -> F64 {
  require 0 <= at <= points.size

  if at == 0 { 0.0 } else { points[at - 1].rank }
}

// Johnson's rule for the rank of one point, and Benard's for its share.
pub spec fn is_ranked(points: [Point], at: Int, lives: [Life]) -> Bool {
  require 0 <= at < points.size <= lives.size <= Size.max_items()

  point = points[at]
  total = F64(lives.count(life => life.days > 0))
  before = rank_before(points, at)
  step = (total + 1.0 - before) / F64(at_risk(lives, point.life.days, at) + 1)
  identical(point.rank, before + step)
    and identical(point.share, (point.rank - 0.3) / (total + 0.4))
}

// Each rank is at least 1 above the last, and none is above the number of bearings, give or take
// 0.01 for rounding. Each share has a place on the paper.
pub spec fn rise_within(points: [Point], bearings: Size) -> Bool {
  every at, point in points {
    rank_before(points, at) + 0.99 <= point.rank <= F64(bearings) + 0.01 and 0.0 < point.share < 1.0
  }
}

// Every failure that ran is one point, and there are no other points.
pub spec fn are_the_failures(points: [Point], lives: [Life]) -> Bool {
  points.size == lives.count(life => life.outcome is :failed and life.days > 0)
    and (every point in points { lives.has(point.life) })
    and every life in lives {
      if life.outcome is :failed and life.days > 0 {
        any point in points { point.life == life }
      }
    }
}

// Returns a point for each failure, youngest first. A bearing that never ran says nothing about
// life, so it's left out altogether.
pub fn rank(lives: [Life]) -> List<Point> {
  claim are_the_failures(result, lives)
  claim every at in 1..result.size { result[at - 1].life.days <= result[at].life.days }
  claim every at in 0..result.size { is_ranked(result, at, lives) }
  claim if lives.size <= most_proved { rise_within(result, lives.count(life => life.days > 0)) }

  // A bearing that was healthy at some age outlived one that failed at that age.
  ordered =
    lives.filter(life => life.days > 0).sorted_by(life => (life.days, life.outcome is not :failed))

  var points = List<Point>(), adjusted = 0.0
  for at, life in ordered {
    invariant points.map(point => point.life)
      == ordered[..at].filter(each => each.outcome is :failed)
    invariant identical(adjusted, rank_before(points, points.size))
    invariant every done in 0..points.size { is_ranked(points, done, lives) }
    invariant if lives.size <= most_proved { 0.0 <= adjusted <= F64(at) * (1.0 + 4e-9) }
    invariant if lives.size <= most_proved { rise_within(points, ordered.size) }

    if life.outcome is not :failed { continue }
    prove points.size == ordered[..at].count(each => each.outcome is :failed)
    prove ordered.size == lives.count(each => each.days > 0)
    prove ordered.size - at == at_risk(ordered, life.days, points.size) by {
      the_rest_are_at_risk(ordered, at)
    }

    prove at_risk(ordered, life.days, points.size) == at_risk(lives, life.days, points.size)

    adjusted = next_rank(adjusted, at, ordered.size)
    point = Point { life, rank: adjusted, share: median_rank(adjusted, ordered.size) }
    prove if lives.size <= most_proved { rise_within(points + [point], ordered.size) } by {
      one_more_rises(points, point, ordered.size)
    }

    points.push(point)
  }

  points
}

// The ranks that are left are shared evenly among the bearings that reached this age, which are all
// but the `younger` ones.
fn next_rank(before: F64, younger: Size, total: Size) -> F64 {
  require younger < total

  // A rank never passes the bearing's place among all of them, but for 4e-9 of rounding for each.
  claim if total <= most_proved and 0.0 <= before <= F64(younger) * (1.0 + 4e-9) {
    before + 0.99 <= result <= F64(younger + 1) * (1.0 + 4e-9)
      and 0.99 <= result <= F64(total) + 0.01
  }

  before + (F64(total) + 1.0 - before) / F64(total - younger + 1)
}

// Benard's approximation.
fn median_rank(adjusted: F64, total: Size) -> F64 {
  claim if total <= most_proved and 0.99 <= adjusted <= F64(total) + 0.01 { 0.0 < result < 1.0 }

  (adjusted - 0.3) / (F64(total) + 0.4)
}

proof fn the_rest_are_at_risk(ordered: [Life], at: Int) {
  require 0 <= at < ordered.size, ordered[at].outcome is :failed
  require every life in ordered { life.days > 0 }
  require every life in ordered[..at] { life.outcome is :failed or life.days < ordered[at].days }
  require every life in ordered[at..] { life.days >= ordered[at].days }

  claim ordered.size - at
    == at_risk(ordered, ordered[at].days, ordered[..at].count(life => life.outcome is :failed))
}

proof fn one_more_rises(points: [Point], next: Point, bearings: Size) {
  require rise_within(points, bearings), 0.0 < next.share < 1.0
  require rank_before(points, points.size) + 0.99 <= next.rank <= F64(bearings) + 0.01

  claim rise_within(points + [next], bearings)
}
