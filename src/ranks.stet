// Ranks the failures among all the bearings that ran, by Johnson's method.
import ./lives { Life }

// A failure's place on the plot. `rank` is the place it would be expected to take if every bearing
// had been run until it failed, and `share` estimates how many have failed by its age, from 0 to 1.
pub type Point { pub readonly life: Life, pub readonly rank: F64, pub readonly share: F64 }
  // Only a failure can be plotted, and only at an age that a logarithmic axis has.
  claim @life.outcome is :failed and @life.days > 0

// How many bearings were at risk when one failed at this age, after `earlier` others had. They're
// the failures from that one on, and every bearing that reached the age and hasn't failed.
pub spec fn at_risk(lives: [Life], age: Int, earlier: Int) -> Int {
  lives.count(life => life.outcome is :failed and life.days > 0)
    - earlier
    + lives.count(life => life.outcome is not :failed and life.days >= age)
}

// Johnson's rule for the rank of one point, and Benard's for its share.
pub spec fn is_ranked(points: [Point], at: Int, lives: [Life]) -> Bool {
  require 0 <= at < points.size

  point = points[at]
  total = F64(lives.count(life => life.days > 0))
  before = if at == 0 { 0.0 } else { points[at - 1].rank }
  step = (total + 1.0 - before) / F64(at_risk(lives, point.life.days, at) + 1)
  identical(point.rank, before + step)
    and identical(point.share, (point.rank - 0.3) / (total + 0.4))
}

// Returns a point for each failure, youngest first. A bearing that never ran says nothing about
// life, so it's left out altogether.
pub fn rank(lives: [Life]) -> List<Point> {
  claim result.size == lives.count(life => life.outcome is :failed and life.days > 0)
  claim every point in result { lives.has(point.life) }
  claim every life in lives {
    if life.outcome is :failed and life.days > 0 {
      any point in result { point.life == life }
    }
  }

  claim every at in 1..result.size { result[at - 1].life.days <= result[at].life.days }
  claim every at in 0..result.size { is_ranked(result, at, lives) }

  // A bearing that was healthy at some age outlived one that failed at that age.
  ordered =
    lives.filter(life => life.days > 0).sorted_by(life => (life.days, life.outcome is not :failed))

  total = F64(ordered.size)
  var points = List<Point>(), adjusted = 0.0
  for at, life in ordered {
    invariant points.map(point => point.life)
      == ordered[..at].filter(each => each.outcome is :failed)
    invariant identical(
      adjusted,
      if points.is_empty() { 0.0 } else { points[points.size - 1].rank },
    )
    invariant every done in 0..points.size { is_ranked(points, done, lives) }

    if life.outcome is not :failed { continue }
    prove points.size == ordered[..at].count(each => each.outcome is :failed)
    prove ordered.size == lives.count(each => each.days > 0)
    prove ordered.size - at == at_risk(ordered, life.days, points.size) by {
      the_rest_are_at_risk(ordered, at)
    }

    prove at_risk(ordered, life.days, points.size) == at_risk(lives, life.days, points.size)

    // The ranks that are left are shared evenly among the bearings that reached this age.
    adjusted += (total + 1.0 - adjusted) / F64(ordered.size - at + 1)
    points.push(Point { life, rank: adjusted, share: median_rank(adjusted, total) })
  }

  points
}

// Benard's approximation.
fn median_rank(adjusted: F64, total: F64) -> F64 { (adjusted - 0.3) / (total + 0.4) }

proof fn the_rest_are_at_risk(ordered: [Life], at: Int) {
  require 0 <= at < ordered.size, ordered[at].outcome is :failed
  require every life in ordered { life.days > 0 }
  require every life in ordered[..at] { life.outcome is :failed or life.days < ordered[at].days }
  require every life in ordered[at..] { life.days >= ordered[at].days }

  claim ordered.size - at
    == at_risk(ordered, ordered[at].days, ordered[..at].count(life => life.outcome is :failed))
}
