// Splits an off-target reading's error in two, and says which step to put it down to.
import ./axis { Axis, Lean }
import ./marking { Mark, least_lean_with_direction }

// A bearing that's out by this many degrees is put down to the turn. On the steepest axis that has
// a bearing, the meter still reads 0 with the turn 3° out.
fn least_poor_turn(truth: Axis) -> Int {
  if truth.lean == least_lean_with_direction { 4 } else { 3 }
}

// How many degrees each is out by. There's no bearing if either axis is nearly upright.
pub data Miss { bearing: Int?, lean: Int }

// The turn is step 1, and the tilt is step 3.
pub type Cause = turn | tilt

// It's none unless the grain is off target.
pub fn of(mark: Mark) -> Miss? {
  claim (result is none) == (mark.verdict != :off_target)

  if mark.verdict != :off_target { return none }
  split(mark.reading.axis(), mark.grain.axis, mark.error)
}

fn split(recorded: Axis, truth: Axis, error: Lean) -> Miss {
  spec has_bearing = recorded.lean >= 5 and truth.lean >= 5
  spec one_way = (recorded.bearing - truth.bearing).abs()
  spec short_way = min(one_way, 360 - one_way)
  claim if not has_bearing { result.bearing is none and result.lean == error }
  claim if has_bearing and short_way <= 90 {
    result.bearing == short_way and result.lean == (recorded.lean - truth.lean).abs()
  }

  spec both_leans = recorded.lean + truth.lean
  claim if has_bearing and short_way > 90 and both_leans <= 90 {
    result.bearing == 180 - short_way and result.lean == both_leans
  }

  // No two axes are further apart than this.
  claim 0 <= result.lean <= 90

  apart = bearings_apart(recorded, truth)
  leans = recorded.lean + truth.lean
  match way_between(recorded, truth) {
    :lean_alone => Miss { bearing: none, lean: error }
    :direct => Miss { bearing: apart, lean: (recorded.lean - truth.lean).abs() }
    :through_upright => Miss { bearing: 180 - apart, lean: leans }
    :across_rim => Miss { bearing: 180 - apart, lean: 180 - leans }
  }
}

// How the figures get from the recorded axis to the true one. README.md has these four cases, under
// the same names.
type Way =
  // One of the axes is too nearly upright to have a bearing.
  | lean_alone
  // From one upper end to the other.
  | direct
  // The tilt went past upright, so the axis leans over to the opposite bearing.
  | through_upright
  // The tilt went past flat, so it's the recorded axis's lower end that's nearer the truth.
  | across_rim

fn way_between(recorded: Axis, truth: Axis) -> Way {
  if min(recorded.lean, truth.lean) < least_lean_with_direction { return :lean_alone }
  apart = bearings_apart(recorded, truth)
  if apart <= 90 { return :direct }
  if recorded.lean + truth.lean <= 90 { return :through_upright }
  if apart >= nearly_opposite or recorded.is_across_rim_from(truth) { :across_rim } else { :direct }
}

// If two bearings are this far apart, and the leans add up to over 90°, the nearer end is always
// across the rim. So this changes no figure, which miss.tests checks for every two leans. It's here
// for only_a_poor_turn_is_blamed, since the prover can't follow the cosines in is_across_rim_from.
const nearly_opposite = 177

// The short way round, from 0 to 180.
fn bearings_apart(recorded: Axis, truth: Axis) -> Int {
  clockwise = (recorded.bearing - truth.bearing).floor_mod(360)
  min(clockwise, 360 - clockwise)
}

// A poor turn spoils the later steps, so it's named even if the lean is further out.
pub fn Miss.cause(self, truth: Axis) -> Cause {
  if @bearing is some(degrees) and degrees >= least_poor_turn(truth) { :turn } else { :tilt }
}

// The grains that the debrief names for one of the two steps.
pub fn put_down_to(marks: [Mark], cause: Cause) -> List<Mark> {
  marks.filter(mark => of(mark)?.cause(mark.grain.axis) == cause)
}

// An off-target grain is named for exactly one step, the one that its figures call for, and no
// other grain is named for either.
pub proof fn named_as_its_figures_say(marks: [Mark], mark: Mark) {
  spec for_turn = put_down_to(marks, :turn).has(mark)
  spec for_tilt = put_down_to(marks, :tilt).has(mark)
  claim (for_turn or for_tilt) == (marks.has(mark) and mark.verdict == :off_target)
  claim not (for_turn and for_tilt)
  spec least = if mark.grain.axis.lean == 5 { 4 } else { 3 }
  claim for_turn == (marks.has(mark) and of(mark)?.bearing is some(degrees) and degrees >= least)
}

// Nobody is told that a good turn was out, wherever their tilt took the axis. Nor is a poor one
// passed over, unless an axis is too steep to have a bearing.
pub proof fn only_a_poor_turn_is_blamed(mark: Mark) {
  // How far round from the left-to-right line the true axis was, with the stage at that turn.
  spec askew = (mark.grain.axis.bearing + mark.reading.turn - 90).floor_mod(180)
  spec has_bearing = mark.reading.axis().lean >= 5 and mark.grain.axis.lean >= 5
  spec least = if mark.grain.axis.lean == 5 { 4 } else { 3 }
  claim if of(mark) is some(found) {
    (found.cause(mark.grain.axis) == :turn) == (has_bearing and least <= askew <= 180 - least)
  }
}
