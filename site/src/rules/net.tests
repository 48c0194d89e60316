import ./axis { Bearing, Lean }

fn is_at(found: Vector, x: F64, y: F64) -> Bool { (found - Vector { x, y }).length() < 0.001 }

expect is_at(point(Axis(0, 0)), 0.0, 0.0)
expect is_at(point(Axis(90, 90)), 1.0, 0.0)

// Half of a dome's area is within 60° of its top.
expect is_at(point(Axis(180, 60)), 0.0, -0.7071)

test "the way between two nearly flat axes goes over the rim, and not across the plot" {
  [leaving, arriving] = route(Axis(90, 85), Axis(270, 80)) else panic("it isn't in two pieces")
  expect leaving.all(step => step.x > 0.95) and arriving.all(step => step.x < -0.9)
  expect is_at(leaving[arc_steps], 1.0, 0.0) and is_at(arriving[0], -1.0, 0.0)
}

test "a route starts at its axis, and never leaves the plot" (
  bearings: (Bearing, Bearing),
  leans: (Lean, Lean),
) {
  from = Axis(bearings.0, leans.0)
  pieces = route(from, Axis(bearings.1, leans.1))
  expect is_at(pieces[0][0], point(from).x, point(from).y)
  expect pieces.all(piece => piece.all(step => step.length() < 1.000001))
}

test "every axis is plotted toward its bearing, as far out as an equal-area net puts its lean" {
  for lean in 0..=90 {
    for bearing in 0..if lean == 90 { 180 } else { 360 } {
      out = 2.0.sqrt() * (F64(lean) / 2.0).to_radians().sin()
      around = F64(bearing).to_radians()
      expect is_at(point(Axis(bearing, lean)), out * around.sin(), out * around.cos())
    }
  }
}

test "a route ends at its other axis" (bearings: (Bearing, Bearing), leans: (Lean, Lean)) {
  to = Axis(bearings.1, leans.1)
  end = route(Axis(bearings.0, leans.0), to).last()?.last() else panic("there's no route")

  // A flat axis has an end on each side of the rim.
  goal = point(to)
  expect is_at(end, goal.x, goal.y) or (to.lean == 90 and is_at(end, -goal.x, -goal.y))
}

test "a girdle's line is at right angles to its pole, and runs from rim to rim" {
  for lean in 0..=90 {
    for bearing in 0..360 by 11 {
      pole = Axis(bearing, lean)
      line = girdle(pole)
      for step in line {
        over = 2.0 * (step.length() / 2.0.sqrt()).asin().to_degrees()
        expect vector.toward(step.bearing(), over).dot(pole.upper_end()).abs() < 1e-9
        expect step.length() < 1.000001
      }

      end = if lean == 0 { line[0] } else { -line[0] }
      expect end.length().is_near(1.0, 1e-9) and is_at(line[line.size - 1], end.x, end.y)
      for i in 1..line.size { expect (line[i] - line[i - 1]).length() < 0.05 }
    }
  }
}
