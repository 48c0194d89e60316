// What a student writes down for a grain, and the axis that it stands for.
import json { Json }
import ./axis { Axis, Bearing }
import ./slice { GrainNumber }

pub const max_tilt = 45

pub type Tilt = Int where -max_tilt <= it <= max_tilt

// On the tilted stage, a dark grain's axis either points at the viewer or lies across the view.
pub type Stance = upright | flat

pub data Reading {
  grain: GrainNumber,
  turn: Bearing,
  tilt: Tilt,
  stance: Stance,
  // The furthest that the stage was tilted before the student chose between the two directions.
  test_tilt: Int = 0,
  was_helped: Bool = false,
}

pub Reading is Json

// The bearing in the slice that points to the viewer's right, once the stage has been turned.
pub fn bearing_across(turn: Bearing) -> Bearing { (90 - turn).floor_mod(360) }

pub fn axis_at(turn: Bearing, tilt: Tilt, stance: Stance) -> Axis {
  Axis(bearing_across(turn), if stance == :upright { -tilt } else { 90 - tilt })
}

pub fn Reading.axis(self) -> Axis { axis_at(@turn, @tilt, @stance) }

// Half a turn later, the student is following the axis's other end.
pub proof fn either_end_gives_one_answer(turn: Bearing, tilt: Tilt, stance: Stance) {
  claim axis_at(turn, tilt, stance) == axis_at((turn + 180) % 360, -tilt, stance)
}

// The stage's limits put no axis out of reach.
pub proof fn every_axis_can_be_recorded(axis: Axis) {
  spec turn = (90 - axis.bearing).floor_mod(360)
  claim if axis.lean <= max_tilt { axis_at(turn, -axis.lean, :upright) == axis }
  claim if axis.lean > max_tilt { axis_at(turn, 90 - axis.lean, :flat) == axis }
}
