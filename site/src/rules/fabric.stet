// What a lab reports about a set of axes: three strengths, a pattern and a direction.
import json { Json }
import ./axis { Axis }
import ./notebook
import ./reading { Reading }
import ./slice { GrainNumber, Slice }
import ./strengths { Strengths }
import ./tensor { Tensor, Weighted }

pub const fewest_grains = 5

pub table Weighting | label: Str {
  by_count          | "By count"
  by_area           | "By area"
}

pub Weighting is Json

pub fn Weighting.weigh(self, axis: Axis, area: F64) -> Weighted {
  Weighted { axis, weight: if self == :by_area { area } else { 1.0 } }
}

pub type Pattern = unclear | cluster(main_axis: Axis) | girdle(pole: Axis)

pub data Fabric { strengths: Strengths, pattern: Pattern }

// The student's own fabric, or none if they've measured too few grains.
pub fn of_readings(slice: Slice, readings: [Reading], weighting: Weighting) -> Fabric? {
  axes = recorded_axes(slice, readings, weighting)
  if axes.size < fewest_grains { none } else { of_axes(axes) }
}

spec fn latest_axis(readings: [Reading], grain: Int) -> Axis? {
  readings.last_where(taken => taken.grain == grain)?.axis()
}

// Two students whose latest axes agree get one fabric, if their grains' areas do. So it can't
// depend on a true axis, on the order of measuring, on repeats or on which end was followed.
pub proof fn only_latest_axes_and_areas_count(
  slice: Slice,
  readings: [Reading],
  other_slice: Slice,
  others: [Reading],
  weighting: Weighting,
) {
  require every grain: GrainNumber { latest_axis(readings, grain) == latest_axis(others, grain) }
  require weighting == :by_count or every i in 0..slice.grains.size {
    identical(slice.grains[i].area, other_slice.grains[i].area)
  }

  claim of_readings(slice, readings, weighting) == of_readings(other_slice, others, weighting)

  (entries, other_entries) = (notebook.summarize(readings), notebook.summarize(others))
  prove every entry in entries {
    latest_axis(others, entry.reading.grain) == entry.reading.axis()
  }

  prove every entry in other_entries {
    latest_axis(readings, entry.reading.grain) == entry.reading.axis()
  }

  notebook.same_grains_line_up(entries, other_entries)
  prove identical(
    recorded_axes(slice, readings, weighting),
    recorded_axes(other_slice, others, weighting),
  )
}

pub fn recorded_axes(slice: Slice, readings: [Reading], weighting: Weighting) -> List<Weighted> {
  notebook.summarize(readings)
    .map(entry => weighting.weigh(entry.reading.axis(), slice.grain(entry.reading.grain).area))
}

pub fn of_axes(axes: [Weighted]) -> Fabric {
  [first, second, third] = Tensor(axes).principals() else panic("there aren't three strengths")
  strengths = Strengths(first.strength, second.strength, third.strength)
  Fabric {
    strengths,
    pattern: pattern(
      strengths,
      effective_count(axes),
      axis.along(first.end),
      axis.along(third.end),
    ),
  }
}

// How many grains of equal weight would be as telling. By count, that's exactly their number.
fn effective_count(axes: [Weighted]) -> F64 {
  total = axes.sum(weighted => weighted.weight)
  total * total / axes.sum(weighted => weighted.weight * weighted.weight)
}

fn pattern(strengths: Strengths, count: F64, strongest: Axis, weakest: Axis) -> Pattern {
  spec upper_gap = strengths.first - strengths.second
  spec lower_gap = strengths.second - strengths.third
  claim if result is :cluster(main_axis) { main_axis == strongest and upper_gap >= 2 * lower_gap }
  claim if result is :girdle(pole) { pole == weakest and upper_gap < 2 * lower_gap }

  (a, b, c) = (strengths.first, strengths.second, strengths.third)

  // This is n × (a² + b² + c² − 1/3) > 1.5, times 30,000, so that a tie by count is exact.
  is_clear = count * F64(3 * (a * a + b * b + c * c) - 10_000) > 45_000.0
  if not is_clear { return :unclear }
  if a - b >= 2 * (b - c) { :cluster(strongest) } else { :girdle(weakest) }
}
