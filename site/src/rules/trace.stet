// The light that a student has seen while sweeping a dial, which helps them back to its lowest.
import ./bench { Bench, Dial }
import ./pose { Pose }

// Each setting that a dial goes through on a move. The turn goes the short way round.
pub fn passed(dial: Dial, from: Int, to: Int) -> List<Int> {
  change = if dial == :turn { (to - from + 180).floor_mod(360) - 180 } else { to - from }
  List.filled_by(change.abs() + 1, i => {
    setting = if change < 0 { from - i } else { from + i }
    if dial == :turn { setting.floor_mod(360) } else { setting }
  })
}

// The pose that the stage would have, with this step's dial at another setting.
pub fn pose_at(bench: Bench, setting: Int) -> Pose {
  match bench.main_dial() {
    :turn => Pose { ..bench.pose(), turn: F64(setting) }
    :tilt => Pose { ..bench.pose(), tilt: F64(setting) }
  }
}

expect passed(:turn, 358, 1) == [358, 359, 0, 1]
expect passed(:turn, 1, 359) == [1, 0, 359]
expect passed(:tilt, 1, -2) == [1, 0, -1, -2]
expect passed(:tilt, 5, 5) == [5]
