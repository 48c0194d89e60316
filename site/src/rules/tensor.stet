// The orientation tensor, which sums up a set of axes in a three-by-three table.
import ./axis { Axis }
import ./vector { Vector }

// Each sweep about doubles the digits that are right, so five or six reach a float's limit.
const sweeps = 10

// The table's rows. It's symmetric, so they're its columns too.
pub type Tensor { x: Vector = Vector {}, y: Vector = Vector {}, z: Vector = Vector {} }
Tensor is vector

pub data Weighted { axis: Axis, weight: F64 }

// An eigenvalue, and one end of its eigenvector.
pub data Principal { strength: F64, end: Vector }

pub fn Tensor.new(axes: [Weighted]) -> Tensor {
  require not axes.is_empty()

  var total = Tensor {}
  for weighted in axes {
    end = weighted.axis.upper_end()
    total += Tensor { x: end * end.x, y: end * end.y, z: end * end.z } * weighted.weight
  }

  total / axes.sum(weighted => weighted.weight)
}

// The square root of the sum of the nine squared differences.
pub fn Tensor.distance_to(self, other: Tensor) -> F64 {
  gap = self - other
  (gap.x.dot(gap.x) + gap.y.dot(gap.y) + gap.z.dot(gap.z)).sqrt()
}

// The strongest comes first. This is Jacobi's method, which stays accurate when two strengths are
// equal, as the formula for a cubic's roots doesn't.
pub fn Tensor.principals(self) -> List<Principal> {
  var first = Vector { x: 1.0 }, second = Vector { y: 1.0 }, third = Vector { z: 1.0 }
  for _ in 0..sweeps {
    (first, second) = @uncoupled(first, second)
    (first, third) = @uncoupled(first, third)
    (second, third) = @uncoupled(second, third)
  }

  [first, second, third]
    .map(end => Principal { strength: @between(end, end), end })
    .sorted_by(principal => -principal.strength)
}

// Turns two directions at right angles in their own plane, until the table has 0 between them.
fn Tensor.uncoupled(self, one: Vector, other: Vector) -> (Vector, Vector) {
  angle = (2.0 * @between(one, other)).atan2(@between(one, one) - @between(other, other)) / 2.0
  (sin, cos) = (angle.sin(), angle.cos())
  (one * cos + other * sin, other * cos - one * sin)
}

// The table's entry for two directions, as if they were among x, y and z.
fn Tensor.between(self, one: Vector, other: Vector) -> F64 {
  one.dot(Vector { x: @x.dot(other), y: @y.dot(other), z: @z.dot(other) })
}
