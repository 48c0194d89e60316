import random

fn ranks_between(low: Size, high: Size) -> List<Size> { List.filled_by(high - low, i => low + i) }

expect preference([89, 88, 87, 86]) == :too_few
expect preference([5, 25, 45, 65, 85]) == :even

// These ranks add up to 89, which is 12.5% exactly, and to 88.
expect percentile([0, 1, 2, 3, 4, 5, 6, 68]) == 13
expect percentile([0, 1, 2, 3, 4, 5, 6, 67]) == 12
expect percentile([0]) == 0

test "choosing only from the largest third, or only from the smallest, is always noticed" {
  // The least extreme choice of each length is the hardest one to notice.
  for count in 6..=30 {
    expect preference(ranks_between(60, 60 + count)) == :large
    expect preference(ranks_between(30 - count, 30)) == :small
  }

  expect preference(ranks_between(85, 90)) == :large
}

test "choosing only from the middle third is never called a preference" {
  // The two ends of that third are the likeliest to be.
  for count in 5..=30 {
    expect preference(ranks_between(30, 30 + count)) == :even
    expect preference(ranks_between(60 - count, 60)) == :even
  }
}

test "measuring every grain, or all but the very smallest, isn't a preference" {
  expect preference(ranks_between(each(0, 1, 5), 90)) == :even
  expect preference(ranks_between(30, 90)) == :large
}

test "a blind pick of twelve is said to favor large grains about one time in twenty" {
  var rng = random.new(1)
  outcomes = List.filled_by(2000, _ => preference(rng.sample(ranks_between(0, 90), 12)))
  expect 70 <= outcomes.count(outcome => outcome == :large) <= 130
  expect 70 <= outcomes.count(outcome => outcome == :small) <= 130
}

test "the whole slice is a perfect sample of itself" {
  slice = Slice(:deep, 1)
  sample = assess(slice, slice.grains)
  expect sample.preference == :even and sample.counts == [30, 30, 30]
  expect sample.percentile == 50 and sample.chosen_lean == sample.slice_lean
}

test "in deep ice, choosing the large grains overstates the lean" {
  slice = Slice(:deep, 1)
  sample = assess(slice, slice.grains.filter(grain => grain.rank >= 80))
  expect sample.preference == :large and sample.counts == [0, 0, 10]
  expect sample.percentile == 95 and sample.chosen_lean > sample.slice_lean + 10.0
}
