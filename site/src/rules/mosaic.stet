// Divides a disc of radius 1 into grains of very different sizes, with no gaps between them.
import random { Rng }
import ./vector { Vector }

// The outline goes clockwise, and `center` is always inside it.
pub data Cell { center: Vector, outline: List<Vector> }

// Each grain grows from one of these circles, which never overlap.
data Seed { center: Vector, radius: F64 }

// How much of the disc the circles aim to cover.
const coverage = 0.6
const rim_corners = 120
const longest_edge = 0.03

pub fn grow(count: Size, edit rng: Rng) -> List<Cell> {
  claim result.size == count

  seeds = scatter(count, edit rng)
  phase = rng.float() * 100.0
  seeds.map(seed => Cell {
    center: bend(seed.center, phase),
    outline: subdivide(territory(seed, seeds)).map(corner => bend(corner, phase)),
  })
}

pub fn Cell.area(self) -> F64 {
  var twice = 0.0
  for i, from in @outline {
    to = @outline[(i + 1) % @outline.size]
    twice += to.x * from.y - from.x * to.y
  }

  twice / 2.0
}

// The large circles go first, so that the small ones can fill the spaces between them.
fn scatter(count: Size, edit rng: Rng) -> List<Seed> {
  sizes = List.filled_by(count, i => (F64(i) + 7.0).pow(-0.75))
  scale = (coverage / sizes.sum(size => size * size)).sqrt()
  var seeds = List<Seed>()
  for size in sizes { seeds.push(find_room(size * scale, seeds, edit rng)) }
  seeds
}

// The circle shrinks a little with each miss, so it fits somewhere in the end.
fn find_room(wanted: F64, seeds: [Seed], edit rng: Rng) -> Seed {
  var radius = wanted
  loop {
    center = vector.toward(rng.float() * 360.0, 90.0) * (rng.float().sqrt() * (1.0 - 0.7 * radius))
    if seeds.all(other => (other.center - center).length() > other.radius + radius) {
      return Seed { center, radius }
    }

    radius *= 0.998
  }
}

// A seed's cell in the power diagram, in which a larger circle pushes its borders further out.
fn territory(seed: Seed, seeds: [Seed]) -> List<Vector> {
  var outline = List.filled_by(rim_corners, i => vector.toward(F64(i * 360 / rim_corners), 90.0))
  for other in seeds {
    if other == seed { continue }
    outline = clip(outline, point => power(point, other) - power(point, seed))
  }

  outline
}

fn power(point: Vector, seed: Seed) -> F64 {
  offset = point - seed.center
  offset.dot(offset) - seed.radius * seed.radius
}

// Keeps the part of a convex outline where `depth`, which is linear, isn't negative.
fn clip(outline: [Vector], depth: fn(Vector) -> F64) -> List<Vector> {
  var kept = List<Vector>()
  for i, from in outline {
    to = outline[(i + 1) % outline.size]
    (start, end) = (depth(from), depth(to))
    if start >= 0.0 { kept.push(from) }
    if (start >= 0.0) != (end >= 0.0) { kept.push(from + (to - from) * (start / (start - end))) }
  }

  kept
}

// Two neighbors cut the edge that they share at the same points, so it bends alike for both.
fn subdivide(outline: [Vector]) -> List<Vector> {
  var points = List<Vector>()
  for i, from in outline {
    edge = outline[(i + 1) % outline.size] - from
    pieces = (edge.length() / longest_edge).ceil().to_int_clamped(1, 100)
    for piece in 0..pieces { points.push(from + edge * (F64(piece) / F64(pieces))) }
  }

  points
}

// Real grain boundaries curve. This ripple fades toward the rim, which stays round.
fn bend(point: Vector, phase: F64) -> Vector {
  ripple = Vector {
    x: (9.0 * point.y + phase).sin() + 0.4 * (23.0 * point.y + 11.0 * point.x + 2.0 * phase).sin(),
    y: (8.0 * point.x - phase).sin() + 0.4 * (21.0 * point.x - 13.0 * point.y + 3.0 * phase).sin(),
  }

  point + ripple * (0.024 * (1.0 - point.dot(point).powi(3)))
}
