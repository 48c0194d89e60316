// A crystal's axis is a line and not an arrow, so its two ends have to count as one answer.
import ./vector { Vector }

// Degrees clockwise from the notch in the slice's rim.
pub type Bearing = Int where 0 <= it < 360

// Degrees away from standing upright in the slice, so an axis that lies flat leans by 90.
pub type Lean = Int where 0 <= it <= 90

pub type Degrees = Int where -720 <= it <= 720

// An axis is always kept by its upper end. Each line then has just one spelling, so `==` can't
// tell two ends apart, and nor can any other code that's given an Axis.
pub type Axis { pub readonly bearing: Bearing, pub readonly lean: Lean }
  claim if @lean == 0 { @bearing == 0 }
  claim if @lean == 90 { @bearing < 180 }

// The axis that has an end in this direction. A lean that's over 90 points below the slice, and a
// negative one leans away from the bearing.
pub fn Axis.new(bearing: Degrees, lean: Degrees) -> Axis {
  claim if 0 <= bearing < 360 and 0 < lean < 90 { result.bearing == bearing }
  claim if 0 <= lean <= 90 { result.lean == lean }

  match lean.floor_mod(180) {
    0 => Axis { bearing: 0, lean: 0 }
    90 => Axis { bearing: bearing.floor_mod(180), lean: 90 }
    upper if upper < 90 => Axis { bearing: bearing.floor_mod(360), lean: upper }
    lower => Axis { bearing: (bearing + 180).floor_mod(360), lean: 180 - lower }
  }
}

pub proof fn opposite_ends_are_one_axis(bearing: Bearing, lean: Degrees) {
  require 0 <= lean <= 180
  claim Axis(bearing, lean) == Axis(bearing + 180, 180 - lean)
}

// Directions that are neither the same nor opposite are never taken for one answer.
pub proof fn other_directions_are_other_axes(
  bearing: Bearing,
  lean: Degrees,
  other_bearing: Bearing,
  other_lean: Degrees,
) {
  require 0 <= lean <= 180, 0 <= other_lean <= 180

  spec is_upright = lean == 0 or lean == 180
  spec is_same = lean == other_lean and (is_upright or bearing == other_bearing)
  spec is_opposite =
    lean + other_lean == 180 and (is_upright or (bearing - other_bearing).abs() == 180)
  claim (Axis(bearing, lean) == Axis(other_bearing, other_lean)) == (is_same or is_opposite)
}

pub fn Axis.upper_end(self) -> Vector { vector.toward(F64(@bearing), F64(@lean)) }

// The axis along a vector, to the nearest degree.
pub fn along(end: Vector) -> Axis {
  bearing = end.bearing().round().to_int_clamped(-180, 180)
  Axis(bearing, end.lean().round().to_int_clamped(0, 180))
}

// The angle between two axes, to the nearest degree, by whichever of their ends are closer.
pub fn Axis.angle_to(self, other: Axis) -> Lean { angle_from_line(@upper_end(), other.upper_end()) }

// Whether it's this axis's lower end that comes nearer to the other's upper end, to a whole degree.
pub fn Axis.is_across_rim_from(self, other: Axis) -> Bool {
  angle_between(-@upper_end(), other.upper_end()) < angle_between(@upper_end(), other.upper_end())
}

// The line is given by one of its ends. Both vectors have length 1.
fn angle_from_line(end: Vector, direction: Vector) -> Lean {
  min(angle_between(end, direction), angle_between(-end, direction)).clamp(0, 90)
}

fn angle_between(direction: Vector, other: Vector) -> Int {
  direction.dot(other).clamp(-1.0, 1.0).acos().to_degrees().round().to_int_clamped(0, 180)
}

// Keeping an axis by its upper end favors neither end. So a reading that comes up on the far side
// of the plot's rim is marked by the end that's nearer the truth.
pub proof fn the_angle_goes_by_the_nearer_end(axis: Axis, other: Axis) {
  spec lower_end = -axis.upper_end()
  claim axis.angle_to(other) == angle_from_line(lower_end, other.upper_end())
  claim every end in [axis.upper_end(), lower_end] {
    axis.angle_to(other) <= angle_between(end, other.upper_end())
  }

  // Nor is it ever less than both ends' angles, which would pass a bad reading as on target.
  claim any end in [axis.upper_end(), lower_end] {
    axis.angle_to(other) == min(angle_between(end, other.upper_end()), 90)
  }
}
