// Works out what to do next in a measurement. Like a student, it goes only by the grain's light.
import ./axis { Axis }
import ./bench { Answer, Bench }
import ./optics
import ./pose { Pose }
import ./reading { max_tilt }
import ./trace

// Why a grain may glow in the tilt test, though the answer is that it stays dark.
pub type StrayGlow = left_above_zero | nearly_upright

pub type Advice =
  | move_and_answer(setting: Int, answer: Answer, stray_glow: StrayGlow?)
  | not_dark_when_level
  | wrong_direction
  | not_dark_when_nodded

pub fn advise(bench: Bench, axis: Axis) -> Advice {
  turn = F64(bench.turn)
  if bench.step is :exploring | :darkening {
    return :move_and_answer(darkest(bench, axis), :dark, none)
  }

  if not is_dark(axis, Pose { turn }) { return :not_dark_when_level }

  // Of two dark positions a quarter turn apart, the wrong one glows more when it's tilted.
  (glow, tilt) = brightest_tilt(axis, turn)
  lights_up = glow > brightest_tilt(axis, turn + 90.0).0 + optics.dark_level
  if bench.step == :testing {
    if lights_up { return :move_and_answer(tilt, :lit_up, none) }
    if glow <= optics.dark_level { return :move_and_answer(tilt, :stayed_dark, none) }
    left_at = optics.level(axis, Pose { turn })
    cause: StrayGlow = if left_at > 0 { :left_above_zero } else { :nearly_upright }
    return :move_and_answer(tilt, :stayed_dark, cause)
  }

  if lights_up { return :wrong_direction }
  if bench.step == :sloping { return :move_and_answer(darkest(bench, axis), :dark, none) }

  // A nearly upright axis may be no better than Dim at any whole degree, and then that has to do.
  var nodded = copy bench
  nodded.go_back()
  lowest = optics.level(axis, trace.pose_at(nodded, darkest(nodded, axis)))
  if optics.level(axis, nodded.pose()) > max(lowest, optics.dark_level) {
    return :not_dark_when_nodded
  }

  :move_and_answer(bench.tilt, if is_dark(axis, bench.pose()) { :upright } else { :flat }, none)
}

fn is_dark(axis: Axis, pose: Pose) -> Bool { optics.level(axis, pose) <= optics.dark_level }

// There's always a dark position within an eighth of a turn, and another within the tilt's range.
fn darkest(bench: Bench, axis: Axis) -> Int {
  settings = match bench.main_dial() {
    :turn => trace.passed(:turn, bench.turn - 45, bench.turn + 45)
    :tilt => trace.passed(:tilt, -max_tilt, max_tilt)
  }

  settings.min_by(setting => optics.light(axis, trace.pose_at(bench, setting)).brightness())
    else panic("there are no settings")
}

// The highest level that tilting brings out, and the tilt that does.
fn brightest_tilt(axis: Axis, turn: F64) -> (Int, Int) {
  [-max_tilt, -30, -15, 15, 30, max_tilt]
      .map(tilt => (Int(optics.level(axis, Pose { turn, tilt: F64(tilt) })), tilt))
      .max()
    else panic("there are no tilts")
}
