// The three depths that a slice can come from. Each has its own pattern of axes, or "fabric".
import json { Json }
import random { Rng }
import ./axis { Axis }
import ./vector

pub table Core | title: Str    | depth: Str {
  young        | "Young ice"   | "120 m"
  flowing      | "Flowing ice" | "1,400 m"
  deep         | "Deep ice"    | "2,900 m"
}

pub Core is Json

// The tilt test can't tell which way a perfectly flat axis runs, so no grain is given one.
pub const flattest_lean = 85

// `stretch` is the bearing along which the ice has been pulled.
pub fn Core.draw_axis(self, is_large: Bool, stretch: F64, edit rng: Rng) -> Axis {
  claim result.lean <= flattest_lean

  loop {
    drawn = axis.along(match self {
      :young => vector.toward(rng.float() * 360.0, rng.float().acos().to_degrees())
      :flowing => vector.toward(stretch + 90.0, rng.float() * 180.0)
        + vector.toward(stretch, 90.0) * (0.16 * rng.normal())
      :deep => vector.toward(rng.float() * 360.0, deep_lean(is_large, edit rng))
    })

    if drawn.lean <= flattest_lean { return drawn }
  }
}

// Near the warm bed, large new grains grow at a slant among the small, upright old ones.
fn deep_lean(is_large: Bool, edit rng: Rng) -> F64 {
  if is_large { 48.0 + 7.0 * rng.normal() } else { 20.0 + 7.0 * rng.normal() }
}
