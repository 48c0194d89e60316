// Splits an off-target reading's error in two, and says which step to put it down to.
import ./axis { Axis, Lean }
import ./marking { Mark, least_lean_with_direction }

// A bearing that's out by this many degrees is put down to the turn.
const least_poor_turn = 3

// How many degrees each is out by. There's no bearing if either axis is nearly upright.
pub data Miss { bearing: Int?, lean: Int }

// The turn is step 1, and the tilt is step 3.
pub type Cause = turn | tilt

// It's none unless the grain is off target.
pub fn of(mark: Mark) -> Miss? {
  if mark.verdict != :off_target { return none }
  split(mark.reading.axis(), mark.grain.axis, mark.error)
}

fn split(recorded: Axis, truth: Axis, error: Lean) -> Miss {
  if min(recorded.lean, truth.lean) < least_lean_with_direction {
    return Miss { bearing: none, lean: error }
  }

  clockwise = (recorded.bearing - truth.bearing).floor_mod(360)
  apart = min(clockwise, 360 - clockwise)
  from_opposite = 180 - apart

  // Opposite ends are one answer, so the figures go by the nearer end, as the error does.
  if apart > 90 and recorded.is_across_rim_from(truth) {
    return Miss { bearing: from_opposite, lean: 180 - recorded.lean - truth.lean }
  }

  // A tilt that goes past upright reverses the bearing, though the turn was right.
  if from_opposite < least_poor_turn {
    return Miss { bearing: from_opposite, lean: recorded.lean + truth.lean }
  }

  Miss { bearing: apart, lean: (recorded.lean - truth.lean).abs() }
}

// A poor turn spoils the later steps, so it's named even if the lean is further out.
pub fn Miss.cause(self) -> Cause {
  if @bearing is some(degrees) and degrees >= least_poor_turn { :turn } else { :tilt }
}
