import math { pi }

// A point is inside if a ray from it crosses the outline an odd number of times.
fn contains(cell: Cell, point: Vector) -> Bool {
  var is_inside = false
  for i, from in cell.outline {
    to = cell.outline[(i + 1) % cell.outline.size]
    if (from.y > point.y) == (to.y > point.y) { continue }
    crossing = from.x + (to.x - from.x) * (point.y - from.y) / (to.y - from.y)
    if crossing > point.x { is_inside = not is_inside }
  }

  is_inside
}

test "a square's area is its side squared" {
  outline = [Vector {}, Vector { y: 2.0 }, Vector { x: 2.0, y: 2.0 }, Vector { x: 2.0 }]
  expect Cell { center: Vector {}, outline }.area() == 4.0
}

test "the cells fill the disc, don't overlap, and range from tiny to huge" {
  var rng = random.new(each(1..=12))
  cells = grow(90, edit rng)
  areas = cells.map(cell => cell.area()).sorted()
  expect cells.size == 90
  expect areas.sum().is_near(pi, 0.005)
  expect areas[0] > 0.002 and areas[89] > 12.0 * areas[0]
  for cell in cells {
    expect cells.filter(other => contains(other, cell.center)) == [cell]
  }
}
