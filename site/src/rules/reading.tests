import ./pose { Pose }

expect axis_at(60, -20, :upright) == Axis(30, 20)
expect axis_at(60, 20, :upright) == Axis(210, 20)
expect axis_at(60, 20, :flat) == Axis(30, 70)
expect axis_at(60, -20, :flat) == Axis(210, 70)

test "the stage carries a recorded axis to where the student said it was" (
  turn: Bearing,
  tilt: Tilt,
) {
  pose = Pose { turn: F64(turn), tilt: F64(tilt) }
  expect pose.carry(axis_at(turn, tilt, :upright).upper_end()).z.abs().is_near(1.0, 1e-9)
  expect pose.carry(axis_at(turn, tilt, :flat).upper_end()).x.abs().is_near(1.0, 1e-9)
}
