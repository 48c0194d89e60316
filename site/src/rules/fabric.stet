// What a lab reports about a set of axes: three strengths, a pattern and a direction.
import json { Json }
import ./axis { Axis }
import ./notebook
import ./reading { Reading }
import ./slice { Slice }
import ./strengths { Strengths }
import ./tensor { Tensor, Weighted }

pub const fewest_grains = 5

pub table Weighting | label: Str {
  by_count          | "By count"
  by_area           | "By area"
}

pub Weighting is Json

pub fn Weighting.weigh(self, axis: Axis, area: F64) -> Weighted {
  Weighted { axis, weight: if self == :by_area { area } else { 1.0 } }
}

pub type Pattern = unclear | cluster(main_axis: Axis) | girdle(pole: Axis)

pub data Fabric { strengths: Strengths, pattern: Pattern }

// The student's own fabric, or none if they've measured too few grains.
pub fn of_readings(slice: Slice, readings: [Reading], weighting: Weighting) -> Fabric? {
  axes = recorded_axes(slice, readings, weighting)
  if axes.size < fewest_grains { none } else { of_axes(axes) }
}

pub fn recorded_axes(slice: Slice, readings: [Reading], weighting: Weighting) -> List<Weighted> {
  notebook.summarize(readings)
    .map(entry => weighting.weigh(entry.reading.axis(), slice.grain(entry.reading.grain).area))
}

pub fn of_axes(axes: [Weighted]) -> Fabric {
  [first, second, third] = Tensor(axes).principals() else panic("there aren't three strengths")
  strengths = Strengths(first.strength, second.strength, third.strength)
  Fabric {
    strengths,
    pattern: pattern(
      strengths,
      effective_count(axes),
      axis.along(first.end),
      axis.along(third.end),
    ),
  }
}

// How many grains of equal weight would be as telling. By count, that's exactly their number.
fn effective_count(axes: [Weighted]) -> F64 {
  total = axes.sum(weighted => weighted.weight)
  total * total / axes.sum(weighted => weighted.weight * weighted.weight)
}

fn pattern(strengths: Strengths, count: F64, strongest: Axis, weakest: Axis) -> Pattern {
  (a, b, c) = (strengths.first, strengths.second, strengths.third)

  // This is n × (a² + b² + c² − 1/3) > 1.5, times 30,000, so that a tie by count is exact.
  is_clear = count * F64(3 * (a * a + b * b + c * c) - 10_000) > 45_000.0
  if not is_clear { return :unclear }
  if a - b >= 2 * (b - c) { :cluster(strongest) } else { :girdle(weakest) }
}
