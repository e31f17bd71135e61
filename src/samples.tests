// Builds values for the other tests.
import ./bearings { Bearing, Removal }
import ./lives { Life, Outcome }

// A bearing that was installed on day 1, in a mill that never stops.
pub fn life(days: Size, outcome: Outcome, position: Str = "A") -> Life {
  removal: Removal? = match outcome {
    :failed => Removal { day: days, reason: "wear", meaning: :failure }
    :removed_healthy => Removal { day: days, reason: "overhaul", meaning: :healthy }
    :running => none
  }

  Life { bearing: Bearing { line: 2, position, installed: 1, removal }, days, outcome }
}

// The worked example of suspensions in chapter 2 of Abernethy's New Weibull Handbook.
pub fn handbook() -> List<Life> {
  [30, 49, 82, 90, 96].map(days => life(days, :failed))
    + [life(10, :removed_healthy), life(45, :running), life(100, :running)]
}
