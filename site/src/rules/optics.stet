// How bright a grain is. Nothing goes into that but its axis and the stage's pose.
import ./axis { Axis }
import ./pose { Pose }
import ./spectrum { Light }
import ./vector { Vector }

// The gap between the two refractive indexes of ice.
const birefringence = 0.0014

// In nanometers, which makes it 0.7 mm.
const thickness = 700_000.0

// What the light meter shows, from black to the lamp's full light.
pub type Level = Int where 0 <= it <= 100

// A grain counts as dark up to this level, which is about a degree from black.
pub const dark_level = 3

pub fn light(axis: Axis, pose: Pose) -> Light {
  claim never uses Random
  claim never uses Clock

  seen = pose.carry(axis.upper_end())

  // A grain is dark whenever its axis lines up with either filter, so four times in each turn.
  off_filter = (seen.bearing() - pose.swing).to_radians()
  passed = (2.0 * off_filter).sin().powi(2)

  // Light that runs along the axis isn't split, and a slanted slice is thicker to cross.
  across_beam = 1.0 - seen.z * seen.z
  path = thickness / pose.carry(Vector { z: 1.0 }).z
  spectrum.after_delay(birefringence * across_beam * path) * passed
}

// The meter shows a square root, which makes a sharp V of the dip round a dark position.
pub fn level(axis: Axis, pose: Pose) -> Level {
  (100.0 * light(axis, pose).brightness().sqrt()).round().to_int_clamped(0, 100)
}
