// Turns a bearing's dates into a service life.
import ./bearings { Bearing }
import ./calendar { Calendar, days_in_runs }

pub type Outcome = failed | removed_healthy | running

// `days` is how long the bearing ran, or has run so far.
pub data Life { bearing: Bearing, days: Size, outcome: Outcome }

// Why the bearing was removed, as the shop spelled it. As in its row, that's blank until it is.
pub fn Life.reason(self) -> Str { @bearing.removal?.reason else "" }

// The days of installation and removal both count if the mill ran on them, so a bearing that fails
// on its first running day has a life of one day.
pub spec fn is_life_of(life: Life, bearing: Bearing, mill: Calendar) -> Bool {
  life.bearing == bearing
    and if bearing.removal is some(removal) {
      life.days == days_in_runs(mill.runs, bearing.installed, removal.day + 1)
        and life.outcome == if removal.meaning is :failure { :failed } else { :removed_healthy }
    } else {
      life.days == days_in_runs(mill.runs, bearing.installed, mill.last + 1)
        and life.outcome == :running
    }
}

pub fn measure(bearing: Bearing, mill: Calendar) -> Life {
  claim is_life_of(result, bearing, mill)

  outcome: Outcome = match bearing.removal?.meaning {
    some(:failure) => :failed
    some(:healthy) => :removed_healthy
    none => :running
  }

  last_day = bearing.removal?.day else mill.last
  Life { bearing, days: mill.running_days(bearing.installed, last_day), outcome }
}
