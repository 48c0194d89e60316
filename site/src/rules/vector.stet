// Seen from the eyepiece, x points right, y points up the screen, and z points at the viewer.
pub data Vector { x: F64 = 0.0, y: F64 = 0.0, z: F64 = 0.0 }
pub Vector is vector

pub fn Vector.dot(self, other: Vector) -> F64 { @x * other.x + @y * other.y + @z * other.z }
pub fn Vector.length(self) -> F64 { @dot(self).sqrt() }

// The vector of length 1 that leans away from z toward a compass bearing. Both are in degrees.
pub fn toward(bearing: F64, lean: F64) -> Vector {
  (around, over) = (bearing.to_radians(), lean.to_radians())
  Vector { x: over.sin() * around.sin(), y: over.sin() * around.cos(), z: over.cos() }
}

// Degrees clockwise from the top of the screen, from -180 to 180.
pub fn Vector.bearing(self) -> F64 { @x.atan2(@y).to_degrees() }

// Degrees away from z, from 0 to 180.
pub fn Vector.lean(self) -> F64 { @x.hypot(@y).atan2(@z).to_degrees() }
