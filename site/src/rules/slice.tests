fn mean_lean(slice: Slice, size: SizeClass) -> Int {
  slice.grains.filter(grain => grain.size_class() == size).sum(grain => Int(grain.axis.lean)) / 30
}

test "the same core and number always give the same slice, and others give another" {
  expect Slice(:young, 7) == Slice(:young, 7)
  expect Slice(:young, 7) != Slice(:young, 8)
  expect Slice(:young, 7) != Slice(:deep, 7)
}

test "ranks follow the areas, and put a third of the grains in each class" {
  by_area = Slice(each(Core.all), each(1, 999)).grains.sorted_by(grain => grain.area)
  expect by_area.map(grain => Int(grain.rank)) == List.filled_by(90, i => Int(i))
  expect [0, 29, 30, 59, 60, 89].map(i => by_area[i].size_class().name).join(" ")
    == "small small medium medium large large"
  expect by_area.sum(grain => grain.area).is_near(6362.0, 10.0)
}

test "in deep ice, the large grains lean much further than the small ones" {
  slice = Slice(:deep, each(1..=3))
  expect mean_lean(slice, :large) > mean_lean(slice, :small) + 20
}

test "in flowing ice, there's a flat direction that every axis avoids, but not in young ice" {
  is_avoided = List.filled_by(2, i => {
    grains = Slice([Core.flowing, Core.young][i], 1).grains
    List
      .filled_by(180, bearing => Axis(bearing, 90))
      .any(stretch => grains.all(grain => grain.axis.angle_to(stretch) > 55))
  })

  expect is_avoided == [true, false]
}

// Saved readings are marked against a slice that's cut again on each visit. If this test fails,
// a change has moved the true axes out from under them.
test "a slice is cut today as it always has been" {
  grains = Slice(:young, 1).grains
  expect [0, 46, 89].map(i => grains[i].axis) == [Axis(33, 66), Axis(57, 59), Axis(95, 75)]
}
