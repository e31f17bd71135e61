// Ranks the failures among all the bearings that ran, by Johnson's method.
import ./lives { Life }

// A failure's place on the plot. `rank` is the place it would be expected to take if every bearing
// had been run until it failed, and `share` estimates how many have failed by its age, from 0 to 1.
pub type Point { pub readonly life: Life, pub readonly rank: F64, pub readonly share: F64 }
  // Only a failure can be plotted, and only at an age that a logarithmic axis has.
  claim @life.outcome is :failed and @life.days > 0

// Returns a point for each failure, youngest first. A bearing that never ran says nothing about
// life, so it's left out altogether.
pub fn rank(lives: [Life]) -> List<Point> {
  claim result.size == lives.count(life => life.outcome is :failed and life.days > 0)
  claim every point in result { lives.has(point.life) }
  claim every life in lives {
    if life.outcome is :failed and life.days > 0 {
      any point in result { point.life == life }
    }
  }

  // A bearing that was healthy at some age outlived one that failed at that age.
  ordered =
    lives.filter(life => life.days > 0).sorted_by(life => (life.days, life.outcome is not :failed))

  total = F64(ordered.size)
  var points = List<Point>(), adjusted = 0.0
  for at, life in ordered {
    invariant points.map(point => point.life)
      == ordered[..at].filter(each => each.outcome is :failed)

    if life.outcome is not :failed { continue }

    // The ranks that are left are shared evenly among the bearings that reached this age.
    adjusted += (total + 1.0 - adjusted) / F64(ordered.size - at + 1)
    points.push(Point { life, rank: adjusted, share: median_rank(adjusted, total) })
  }

  points
}

// Benard's approximation.
fn median_rank(adjusted: F64, total: F64) -> F64 { (adjusted - 0.3) / (total + 0.4) }
