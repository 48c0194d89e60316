// Writes the rules' points as SVG wants them. In SVG, y points down.
import ../rules/pose { Pose }
import ../rules/vector { Vector }

pub fn coordinates(point: Vector) -> Text { "{point.x.to_fixed(1)} {(0.0 - point.y).to_fixed(1)}" }

pub fn line_through(points: [Vector], scale: F64) -> Text {
  "M" + points.map(point => coordinates(point * scale)).join("L")
}

pub fn outline(points: [Vector], scale: F64) -> Text { line_through(points, scale) + "Z" }

// The transform that shows a plane of the slice, at some depth behind its face, in a pose.
pub fn placement(pose: Pose, depth: F64 = 0.0) -> Text {
  right = pose.carry(Vector { x: 1.0 })
  down = pose.carry(Vector { y: -1.0 })
  numbers = [right.x, -right.y, down.x, -down.y].map(number => number.to_fixed(4)).join(" ")
  "matrix({numbers} {coordinates(pose.carry(Vector { z: -depth }))})"
}
