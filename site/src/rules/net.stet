// The circular plot, a Schmidt net of radius 1. It looks down on a dome over the slice, and shows
// where each axis's upper end comes through. Equal areas of the dome stay equal on the plot.
import ./axis { Axis }
import ./vector { Vector }

const arc_steps = 48

// `end` has length 1, and isn't below the slice.
fn flatten(end: Vector) -> Vector { Vector { x: end.x, y: end.y } / (1.0 + end.z).sqrt() }

pub fn point(axis: Axis) -> Vector { flatten(axis.upper_end()) }

// The shortest way from one axis to another. If that goes over the rim, it's in two pieces, since
// the axis's other end comes up on the far side.
pub fn route(from: Axis, to: Axis) -> List<List<Vector>> {
  start = from.upper_end()
  goal = to.upper_end()
  if start.dot(goal) >= 0.0 { return [arc(start, goal)] }

  // Both axes may lie flat, and then the way runs along the rim.
  height = start.z + goal.z
  crossing = unit(start * goal.z - goal * start.z)
  if height < 1e-9 { [arc(start, -goal)] } else { [arc(start, crossing), arc(-crossing, goal)] }
}

// The line of all the axes that are at right angles to a pole. It runs from rim to rim, or right
// round the rim if the pole is upright.
pub fn girdle(pole: Axis) -> List<Vector> {
  side = vector.toward(F64(pole.bearing + 90), 90.0)
  top = vector.toward(F64(pole.bearing + 180), F64(90 - pole.lean))
  half = arc(side, top) + arc(top, -side)
  if pole.lean == 0 { half + half.map(step => -step) } else { half }
}

fn arc(from: Vector, to: Vector) -> List<Vector> {
  List.filled_by(arc_steps + 1, i => flatten(unit(from + (to - from) * (F64(i) / F64(arc_steps)))))
}

fn unit(direction: Vector) -> Vector { direction / direction.length() }
