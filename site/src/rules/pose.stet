// How the stage holds the slice. The light and the picture both follow from this.
import ./vector { Vector }

// All four are in degrees, and each ring carries the ones that are listed before it.
pub data Pose {
  // The slice spins clockwise in its own plane.
  turn: F64 = 0.0,
  // Its right side dips, about a hinge that runs up the screen.
  tilt: F64 = 0.0,
  // Its top dips, about a hinge that runs across the screen.
  nod: F64 = 0.0,
  // The two filters swing clockwise together, so they always stay crossed.
  swing: F64 = 0.0,
}

pub Pose is vector

// Where a direction that's fixed in the slice points, as the viewer sees it.
pub fn Pose.carry(self, in_slice: Vector) -> Vector {
  (turned_x, y) = rotate(in_slice.x, in_slice.y, @turn)
  (x, tilted_z) = rotate(turned_x, in_slice.z, @tilt)
  (nodded_y, z) = rotate(y, tilted_z, @nod)
  Vector { x, y: nodded_y, z }
}

// Turns the second coordinate toward the first.
fn rotate(first: F64, second: F64, degrees: F64) -> (F64, F64) {
  (sin, cos) = (degrees.to_radians().sin(), degrees.to_radians().cos())
  (first * cos + second * sin, second * cos - first * sin)
}

// A share of the way to another pose, turning the short way round. It arrives once it's close.
pub fn Pose.eased_toward(self, goal: Pose, share: F64) -> Pose {
  gap = Pose { ..goal - self, turn: (goal.turn - @turn + 180.0).floor_mod(360.0) - 180.0 }
  is_close = gap.turn.abs() + gap.tilt.abs() + gap.nod.abs() + gap.swing.abs() < 0.2
  if is_close { goal } else { self + gap * share }
}

expect Pose { turn: 350.0 }.eased_toward(Pose { turn: 10.0, nod: 30.0 }, 0.25)
  == Pose { turn: 355.0, nod: 7.5 }

expect Pose { turn: 359.9 }.eased_toward(Pose {}, 0.25) == Pose {}

expect Pose { turn: 90.0 }.carry(Vector { y: 1.0 }).x.is_near(1.0, 1e-9)
expect Pose { tilt: 30.0 }.carry(Vector { x: 1.0 }).z.is_near(-0.5, 1e-9)
expect Pose { nod: 30.0 }.carry(Vector { y: 1.0 }).z.is_near(-0.5, 1e-9)
