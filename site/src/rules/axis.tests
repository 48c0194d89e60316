expect Axis(30, 140) == Axis(210, 40)
expect Axis(30, -40) == Axis(210, 40)
expect Axis(270, 90) == Axis(90, 90)
expect Axis(123, 180) == Axis(0, 0)
expect Axis(30, 40) != Axis(210, 40)

expect Axis(0, 0).angle_to(Axis(77, 35)) == 35
expect Axis(90, 30).angle_to(Axis(270, 30)) == 60
expect Axis(0, 45).angle_to(Axis(90, 45)) == 60

test "two nearly flat axes are close, even when their upper ends point opposite ways" {
  expect Axis(10, 88).angle_to(Axis(190, 87)) == 5
}

test "an axis lies along the direction that it was made from" (bearing: Degrees, lean: Degrees) {
  direction = vector.toward(F64(bearing), F64(lean))
  expect Axis(bearing, lean).upper_end().dot(direction).abs().is_near(1.0, 1e-9)
}

test "either end of an axis leads back to it" (bearing: Bearing, lean: Lean) {
  axis = Axis(bearing, lean)
  expect along(axis.upper_end()) == axis
  expect along(axis.upper_end() * -1.0) == axis
  expect axis.angle_to(axis) == 0
}

// The haversine formula, which goes by bearings and leans and shares nothing with the code. A lean
// may be over 90 here.
fn degrees_between(lean: Int, other_lean: Int, bearings_apart: Int) -> F64 {
  (from, to) = (F64(lean).to_radians(), F64(other_lean).to_radians())
  around = F64(bearings_apart).to_radians()
  haversine =
    ((to - from) / 2.0).sin().powi(2) + from.sin() * to.sin() * (around / 2.0).sin().powi(2)
  2.0 * haversine.clamp(0.0, 1.0).sqrt().asin().to_degrees()
}

test "the angle is the one between the nearer ends, for every two leans and gap in bearing" {
  for lean in 0..=90 {
    for other_lean in 0..=90 {
      bearing = (7 * lean + 13 * other_lean) % 360
      for apart in 0..360 {
        exact = min(
          degrees_between(lean, other_lean, apart),
          degrees_between(180 - lean, other_lean, apart + 180),
        )

        // Nothing is so near half a degree that the bearing that's left out could round it
        // otherwise.
        found = Axis(bearing, lean).angle_to(Axis(bearing + apart, other_lean))
        expect (F64(found) - exact).abs() < 0.5 - 1e-9
      }
    }
  }
}
