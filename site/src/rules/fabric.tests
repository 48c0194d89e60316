const upright = Axis(0, 0)
const north = Axis(0, 90)
const east = Axis(90, 90)

fn repeated(axis: Axis, count: Size, weight: F64 = 1.0) -> List<Weighted> {
  List.filled(count, Weighted { axis, weight })
}

// These three axes are at right angles, so the strengths are their shares of the grains.
fn pattern_of(uprights: Size, norths: Size, easts: Size) -> Pattern {
  of_axes(repeated(upright, uprights) + repeated(north, norths) + repeated(east, easts)).pattern
}

test "a pattern is clear above 1.5, and not at exactly that" {
  expect pattern_of(18, 9, 9) == :unclear
  expect pattern_of(20, 10, 10) == :cluster(upright)
  expect pattern(Strengths(0.5, 0.5, 0.0), 9.0, upright, east) == :unclear
  expect pattern_of(5, 5, 0) == :girdle(east)
}

test "it's a cluster when the first gap is exactly twice the second" {
  expect pattern_of(15, 30, 5) == :girdle(east)
  expect pattern_of(25, 65, 10) == :cluster(north)
  expect pattern_of(25, 59, 16) == :cluster(north)
  expect pattern_of(28, 60, 12) == :cluster(north)
  expect pattern_of(29, 59, 12) == :girdle(east)
  expect pattern_of(29, 58, 13) == :girdle(east)
}

test "one huge grain among tiny ones isn't a pattern" {
  found = of_axes(repeated(upright, 1, weight: 300.0) + repeated(upright, 4, weight: 20.0))
  expect found.strengths.first == 100 and found.pattern == :unclear
}

test "grains that share an axis are a cluster about it, whichever it is" {
  for lean in 0..=90 {
    for bearing in 0..360 by 7 {
      shared = Axis(bearing, lean)
      expect of_axes(repeated(shared, 5))
        == Fabric { strengths: Strengths(1.0, 0.0, 0.0), pattern: :cluster(shared) }
    }
  }
}

test "grains in one plane are a girdle, whose pole is at right angles to it" {
  for lean in 0..=90 {
    for bearing in 0..360 by 7 {
      in_plane = repeated(Axis(bearing, lean + 90), 5) + repeated(Axis(bearing + 90, 90), 5)
      expect of_axes(in_plane)
        == Fabric { strengths: Strengths(0.5, 0.5, 0.0), pattern: :girdle(Axis(bearing, lean)) }
    }
  }
}

test "it takes five grains, and repeats don't count" {
  readings = [1, 2, 3, 4, 4, 5].map(grain => Reading { grain, turn: 0, tilt: 0, stance: :upright })
  (slice, weighting) = (Slice(:young, 1), each(Weighting.all))
  expect of_readings(slice, readings[..each(0, 5)], weighting) is none
  expect of_readings(slice, readings, weighting)?.pattern == :cluster(upright)
}
