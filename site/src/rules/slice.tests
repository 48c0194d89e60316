import crc
import ./golden

fn mean_lean(slice: Slice, size: SizeClass) -> Int {
  slice.grains.filter(grain => grain.size_class() == size).sum(grain => Int(grain.axis.lean)) / 30
}

test "the same core and number always give the same slice, and others give another" {
  expect Slice(:young, 7) == Slice(:young, 7)
  expect Slice(:young, 7) != Slice(:young, 8)
  expect Slice(:young, 7) != Slice(:deep, 7)
}

test "ranks follow the areas, and put a third of the grains in each class" {
  by_area = Slice(each(Core.all), each(1, 999)).grains.sorted_by(grain => grain.area)
  expect by_area.map(grain => Int(grain.rank)) == List.filled_by(90, i => Int(i))
  expect [0, 29, 30, 59, 60, 89].map(i => by_area[i].size_class().name).join(" ")
    == "small small medium medium large large"
  expect by_area.sum(grain => grain.area).is_near(6362.0, 10.0)
}

test "in deep ice, the large grains lean much further than the small ones" {
  slice = Slice(:deep, each(1..=3))
  expect mean_lean(slice, :large) > mean_lean(slice, :small) + 20
}

test "in flowing ice, there's a flat direction that every axis avoids, but not in young ice" {
  is_avoided = List.filled_by(2, i => {
    grains = Slice([Core.flowing, Core.young][i], 1).grains
    List
      .filled_by(180, bearing => Axis(bearing, 90))
      .any(stretch => grains.all(grain => grain.axis.angle_to(stretch) > 55))
  })

  expect is_avoided == [true, false]
}

// A grain as golden/ lists it.
fn line_of(grain: Grain) -> Text {
  place = grain.cell.center * 45.0
  "{grain.number},{grain.axis.bearing},{grain.axis.lean},{grain.area.to_fixed(2)},{grain.rank},"
    + "{place.x.to_fixed(2)},{place.y.to_fixed(2)}"
}

// Saved readings are marked against a slice that's cut again on each visit. If one of the tests
// below fails, a change has moved the true axes out from under them.
test "each core's first slice has the axes, sizes and places that it always has had" {
  core = each(Core.all)
  lines = golden.first_slice(core)
  for i, grain in Slice(core, 1).grains { expect line_of(grain) == lines[i] }
}

test "so has every other slice" {
  set_time_limit(2m)
  (core, checksum) =
    each((Core.young, 454_210_240), (Core.flowing, 476_754_377), (Core.deep, 2_664_057_955))

  var sum: u32 = 0
  for number in 1..=999 {
    for grain in Slice(core, number).grains { sum = crc.crc32(sum, line_of(grain) + "\n") }
  }

  expect Int(sum) == checksum
}
