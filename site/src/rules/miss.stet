// Splits an off-target reading's error in two, and says which step to put it down to.
import ./axis { Axis, Lean }
import ./marking { Mark, least_lean_with_direction }

// A bearing that's out by this many degrees is put down to the turn. On the steepest axis that has
// a bearing, the meter still reads 0 with the turn 3° out.
fn least_poor_turn(truth: Axis) -> Int {
  if truth.lean == least_lean_with_direction { 4 } else { 3 }
}

// How many degrees each is out by. There's no bearing if either axis is nearly upright.
pub data Miss { bearing: Int?, lean: Int }

// The turn is step 1, and the tilt is step 3.
pub type Cause = turn | tilt

// It's none unless the grain is off target.
pub fn of(mark: Mark) -> Miss? {
  claim (result is none) == (mark.verdict != :off_target)

  if mark.verdict != :off_target { return none }
  split(mark.reading.axis(), mark.grain.axis, mark.error)
}

fn split(recorded: Axis, truth: Axis, error: Lean) -> Miss {
  spec has_bearing = recorded.lean >= 5 and truth.lean >= 5
  spec one_way = (recorded.bearing - truth.bearing).abs()
  spec short_way = min(one_way, 360 - one_way)
  claim if not has_bearing { result.bearing is none and result.lean == error }
  claim if has_bearing and short_way <= 90 {
    result.bearing == short_way and result.lean == (recorded.lean - truth.lean).abs()
  }

  spec both_leans = recorded.lean + truth.lean
  claim if has_bearing and short_way > 90 and both_leans <= 90 {
    result.bearing == 180 - short_way and result.lean == both_leans
  }

  // No two axes are further apart than this.
  claim 0 <= result.lean <= 90

  if min(recorded.lean, truth.lean) < least_lean_with_direction {
    return Miss { bearing: none, lean: error }
  }

  clockwise = (recorded.bearing - truth.bearing).floor_mod(360)
  apart = min(clockwise, 360 - clockwise)
  from_opposite = 180 - apart

  // A tilt that goes past upright reverses the bearing.
  leans = recorded.lean + truth.lean
  if apart > 90 and leans <= 90 { return Miss { bearing: from_opposite, lean: leans } }

  // Opposite ends are one answer, so the figures go by the nearer end, as the error does. After a
  // good turn, that can only be the end across the rim.
  was_good_turn = from_opposite < least_poor_turn(truth)
  if apart > 90 and (was_good_turn or recorded.is_across_rim_from(truth)) {
    return Miss { bearing: from_opposite, lean: 180 - leans }
  }

  Miss { bearing: apart, lean: (recorded.lean - truth.lean).abs() }
}

// A poor turn spoils the later steps, so it's named even if the lean is further out.
pub fn Miss.cause(self, truth: Axis) -> Cause {
  if @bearing is some(degrees) and degrees >= least_poor_turn(truth) { :turn } else { :tilt }
}

// The grains that the debrief names for one of the two steps.
pub fn put_down_to(marks: [Mark], cause: Cause) -> List<Mark> {
  marks.filter(mark => of(mark)?.cause(mark.grain.axis) == cause)
}

// An off-target grain is named for exactly one step, the one that its figures call for, and no
// other grain is named for either.
pub proof fn named_as_its_figures_say(marks: [Mark], mark: Mark) {
  spec for_turn = put_down_to(marks, :turn).has(mark)
  spec for_tilt = put_down_to(marks, :tilt).has(mark)
  claim (for_turn or for_tilt) == (marks.has(mark) and mark.verdict == :off_target)
  claim not (for_turn and for_tilt)
  spec least = if mark.grain.axis.lean == 5 { 4 } else { 3 }
  claim for_turn == (marks.has(mark) and of(mark)?.bearing is some(degrees) and degrees >= least)
}

// Nobody is told that a good turn was out, wherever their tilt took the axis. Nor is a poor one
// passed over, unless an axis is too steep to have a bearing.
pub proof fn only_a_poor_turn_is_blamed(mark: Mark) {
  // How far round from the left-to-right line the true axis was, with the stage at that turn.
  spec askew = (mark.grain.axis.bearing + mark.reading.turn - 90).floor_mod(180)
  spec has_bearing = mark.reading.axis().lean >= 5 and mark.grain.axis.lean >= 5
  spec least = if mark.grain.axis.lean == 5 { 4 } else { 3 }
  claim if of(mark) is some(found) {
    (found.cause(mark.grain.axis) == :turn) == (has_bearing and least <= askew <= 180 - least)
  }
}
