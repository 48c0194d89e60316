import random
import ./axis { Bearing, Lean }

fn evenly(axes: [Axis]) -> List<Weighted> { axes.map(axis => Weighted { axis, weight: 1.0 }) }

// Checks the answer by what an eigenvector is, from the axes themselves and without the table.
fn expect_solved(axes: [Weighted]) {
  found = Tensor(axes).principals()
  expect found[0].strength >= found[1].strength >= found[2].strength >= -1e-14
  expect found.sum(principal => principal.strength).is_near(1.0, 1e-13)
  for i, principal in found {
    var pull = Vector {}
    for weighted in axes {
      end = weighted.axis.upper_end()
      pull += end * (end.dot(principal.end) * weighted.weight)
    }

    total = axes.sum(weighted => weighted.weight)
    expect (pull / total - principal.end * principal.strength).length() < 1e-13
    expect principal.end.length().is_near(1.0, 1e-13)
    expect principal.end.dot(found[(i + 1) % 3].end).abs() < 1e-13
  }
}

test "three axes at right angles are as strong as their shares of the weight" {
  found = Tensor([
    Weighted { axis: Axis(30, 20), weight: 2.0 },
    Weighted { axis: Axis(210, 70), weight: 5.0 },
    Weighted { axis: Axis(120, 90), weight: 3.0 },
  ]).principals()

  expect found.map(principal => principal.strength.round_to(9)) == [0.5, 0.3, 0.2]
  expect found.map(principal => axis.along(principal.end))
    == [Axis(210, 70), Axis(120, 90), Axis(30, 20)]
}

test "equal strengths are solved, whichever way the axes point" {
  for lean in 0..=90 {
    for bearing in 0..360 by 15 {
      frame = evenly([Axis(bearing, lean), Axis(bearing, lean + 90), Axis(bearing + 90, 90)])
      for count in 1..=3 { expect_solved(frame[..count]) }
    }
  }
}

test "up to 90 axes are solved, however tightly they're bunched and whatever their weights" {
  var rng = random.new(1)
  for _ in 0..3000 {
    (bearing, lean, spread) = (rng.below(360), rng.below(91), 1 + rng.below(1 + rng.below(360)))
    expect_solved(List.filled_by(1 + rng.below(90), _ => Weighted {
      axis: Axis(bearing + rng.below(spread), lean + rng.below(spread)),
      weight: 1.0 + 400.0 * rng.float(),
    }))
  }
}

test "two axes' tables are √2 times the sine of their angle apart" (
  bearings: (Bearing, Bearing),
  leans: (Lean, Lean),
) {
  (one, other) = (Axis(bearings.0, leans.0), Axis(bearings.1, leans.1))
  cos = one.upper_end().dot(other.upper_end())
  distance = Tensor(evenly([one])).distance_to(Tensor(evenly([other])))
  expect (distance * distance).is_near(2.0 * (1.0 - cos * cos), 1e-12)
}
