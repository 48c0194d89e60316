import ./core { flattest_lean }
import ./optics
import ./pose { Pose }
import ./reading { Reading, Stance, max_tilt }

fn between(recorded: Axis, truth: Axis) -> Miss { split(recorded, truth, recorded.angle_to(truth)) }

fn outcome(recorded: Axis, truth: Axis) -> (Int?, Int, Cause) {
  found = between(recorded, truth)
  (found.bearing, found.lean, found.cause(truth))
}

test "a bearing is put down to the turn from 3° on, the short way round, however far out the lean is" {
  expect outcome(Axis(53, 55), Axis(51, 47)) == (2, 8, :tilt)
  expect outcome(Axis(301, 61), Axis(304, 53)) == (3, 8, :turn)
  expect outcome(Axis(352, 51), Axis(1, 51)) == (9, 0, :turn)
  expect outcome(Axis(1, 20), Axis(359, 51)) == (2, 31, :tilt)
  expect outcome(Axis(120, 50), Axis(0, 48)) == (120, 2, :turn)
}

test "on a true lean of 5° alone, it's put down to the turn from 4° on" {
  expect outcome(Axis(103, 12), Axis(100, 5)) == (3, 7, :tilt)
  expect outcome(Axis(104, 12), Axis(100, 5)) == (4, 7, :turn)
  expect outcome(Axis(283, 12), Axis(100, 5)) == (3, 17, :tilt)
  expect outcome(Axis(103, 12), Axis(100, 6)) == (3, 6, :turn)
  expect outcome(Axis(103, 5), Axis(100, 12)) == (3, 7, :turn)
}

test "the whole error is the lean's just when either axis leans by 4° or less" {
  expect outcome(Axis(140, 14), Axis(100, 4)) == (none, 11, :tilt)
  expect outcome(Axis(100, 4), Axis(140, 14)) == (none, 11, :tilt)
  expect outcome(Axis(140, 14), Axis(100, 5)) == (40, 9, :turn)
  expect outcome(Axis(100, 5), Axis(140, 14)) == (40, 9, :turn)
}

test "an axis that's flat, or past flat, goes by its nearer end" {
  expect outcome(Axis(313, 90), Axis(313, 84)) == (0, 6, :tilt)
  expect outcome(Axis(133, 88), Axis(313, 84)) == (0, 8, :tilt)
  expect outcome(Axis(140, 88), Axis(313, 84)) == (7, 8, :turn)
}

test "the lean is counted through upright where the bearings are over 90° apart" {
  expect outcome(Axis(14, 8), Axis(194, 8)) == (0, 16, :tilt)
  expect outcome(Axis(16, 8), Axis(194, 8)) == (2, 16, :tilt)
  expect outcome(Axis(17, 8), Axis(194, 8)) == (3, 16, :turn)
  expect outcome(Axis(120, 30), Axis(0, 28)) == (60, 58, :turn)
  expect outcome(Axis(91, 30), Axis(0, 28)) == (89, 58, :turn)
  expect outcome(Axis(90, 30), Axis(0, 28)) == (90, 2, :turn)
}

// A recorded axis and a true one, with what the sweeps below work out for themselves.
data Pair { recorded: Axis, truth: Axis, apart: Int, leans: Int }

// Gives every two leans that have a bearing, at every gap in bearing.
fn for_every_pair(check: fn(Pair)) {
  for true_lean in 5..=flattest_lean {
    truth = Axis(200, true_lean)
    for lean in 5..=90 {
      for bearing in 0..360 {
        recorded = Axis(bearing, lean)
        apart = 180 - ((recorded.bearing - 200).abs() - 180).abs()
        check(Pair { recorded, truth, apart, leans: lean + true_lean })
      }
    }
  }
}

// Going round by the bearing and then over by the lean has to cover the error. Each is rounded.
test "the two figures account for the error, for every two leans and every gap in bearing" {
  for_every_pair(pair => {
    found = between(pair.recorded, pair.truth)
    round = found.bearing else panic("there's no bearing")
    expect 0 <= found.lean and pair.recorded.angle_to(pair.truth) <= found.lean + round
  })
}

// The way through upright is the shortest only between opposite bearings. Up to this many degrees
// from opposite, it's longer by too little to show in whole degrees.
const as_good_as_opposite = 2

test "the lean is out by no more than the error, unless it's counted the long way through upright" {
  for_every_pair(pair => {
    (found, error) = (between(pair.recorded, pair.truth), pair.recorded.angle_to(pair.truth))
    if 90 < pair.apart < 180 - as_good_as_opposite and pair.leans <= 90 {
      expect error <= found.lean
    } else {
      expect found.lean <= error
    }
  })
}

// This goes by the angles alone, so it also shows that nearly_opposite changes no figure.
test "where the bearings' gap and the leans' sum are both over 90°, the figures go by the nearer end" {
  for_every_pair(pair => {
    if pair.apart <= 90 or pair.leans <= 90 { return }
    found = between(pair.recorded, pair.truth)
    expect found
      == if pair.recorded.is_across_rim_from(pair.truth) {
        Miss { bearing: 180 - pair.apart, lean: 180 - pair.leans }
      } else {
        Miss { bearing: pair.apart, lean: (pair.recorded.lean - pair.truth.lean).abs() }
      }
  })
}

// Here it's the meter that says whether the turn was right, and not the angles that split goes by.
test "a turn that reads 0 in the right direction is never named" {
  for lean in 5..=flattest_lean {
    truth = Axis(lean * 4, lean)
    for turn in 0..360 {
      if optics.level(truth, Pose { turn: F64(turn) }) > 0 { continue }
      if optics.level(truth, Pose { turn: F64(turn), tilt: 45.0 }) > optics.dark_level { continue }
      for tilt in -max_tilt..=max_tilt {
        for stance in Stance.all {
          recorded = Reading { grain: 1, turn, tilt, stance }.axis()
          expect between(recorded, truth).cause(truth) == :tilt
        }
      }
    }
  }
}
