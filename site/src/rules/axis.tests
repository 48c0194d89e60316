expect Axis(30, 140) == Axis(210, 40)
expect Axis(30, -40) == Axis(210, 40)
expect Axis(270, 90) == Axis(90, 90)
expect Axis(123, 180) == Axis(0, 0)
expect Axis(30, 40) != Axis(210, 40)

expect Axis(0, 0).angle_to(Axis(77, 35)) == 35
expect Axis(90, 30).angle_to(Axis(270, 30)) == 60
expect Axis(0, 45).angle_to(Axis(90, 45)) == 60

test "two nearly flat axes are close, even when their upper ends point opposite ways" {
  expect Axis(10, 88).angle_to(Axis(190, 87)) == 5
}

test "an axis lies along the direction that it was made from" (bearing: Degrees, lean: Degrees) {
  direction = vector.toward(F64(bearing), F64(lean))
  expect Axis(bearing, lean).upper_end().dot(direction).abs().is_near(1.0, 1e-9)
}

test "either end of an axis leads back to it" (bearing: Bearing, lean: Lean) {
  axis = Axis(bearing, lean)
  expect along(axis.upper_end()) == axis
  expect along(axis.upper_end() * -1.0) == axis
  expect axis.angle_to(axis) == 0
}
