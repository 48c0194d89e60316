// Whether the grains that a student chose are a fair sample of the slice.
import ./slice { Grain, SizeClass, Slice, grain_count }

pub const fewest_to_judge = 5

pub type Preference = too_few | large | small | even

// `ranks` has each chosen grain's place in order of size, from 0 for the smallest. This is
// Wilcoxon's rank-sum test, which a blind pick fails about one time in twenty on each side.
pub fn preference(ranks: [Size]) -> Preference {
  require ranks.size <= grain_count

  claim (result == :too_few) == (ranks.size < 5)

  // Nobody is said to favor a size that their grains, on average, lean away from. The slice's
  // average rank is 44.5.
  spec total = ranks.sum(rank => Int(rank))
  claim if result == :large { 2 * total > 89 * ranks.size }
  claim if result == :small { 2 * total < 89 * ranks.size }

  // Eight or more grains that all come from the largest third are always exposed, and likewise for
  // the smallest.
  claim if ranks.size >= 8 and every rank in ranks { rank >= 60 } { result == :large }
  claim if ranks.size >= 8 and every rank in ranks { rank < 30 } { result == :small }

  chosen: Int = ranks.size
  if chosen < fewest_to_judge { return :too_few }

  // Twice the distance of the ranks' total from what a blind pick would average.
  excess = 2 * ranks.sum(rank => Int(rank)) - chosen * (grain_count - 1)
  is_unlikely = 10 * excess * excess >= 9 * chosen * (grain_count - chosen) * (grain_count + 1)

  // Skipping one tiny grain out of 90 would be unlikely too, but it skews nothing.
  is_sizable = 10 * excess.abs() >= chosen * grain_count
  if not (is_unlikely and is_sizable) { :even } else if excess > 0 { :large } else { :small }
}

// A rank counts the smaller grains, so this is the mean rank as a percent of the other 89.
fn percentile(ranks: [Size]) -> Int {
  require not ranks.is_empty()

  // It's the nearest whole percent, and a half goes up.
  spec total = ranks.sum(rank => Int(rank))
  claim (2 * result - 1) * 89 * ranks.size <= 200 * total < (2 * result + 1) * 89 * ranks.size

  others = (grain_count - 1) * Int(ranks.size)
  (200 * ranks.sum(rank => Int(rank)) + others) / (2 * others)
}

pub type Sample {
  pub readonly preference: Preference,
  // How many grains were chosen from each SizeClass, in order.
  pub readonly counts: List<Size>,
  // The percent of the slice's other grains that a chosen one is larger than, on average.
  pub readonly percentile: Int,
  // Both of these are means of the true leans, so only the choice of grains can part them.
  pub readonly chosen_lean: F64,
  pub readonly slice_lean: F64,
}
  // The figure never goes against the finding.
  claim if @preference == :large { @percentile > 50 }
  claim if @preference == :small { @percentile < 50 }

pub fn assess(slice: Slice, chosen: [Grain]) -> Sample {
  require not chosen.is_empty()

  claim result.preference == preference(chosen.map(grain => grain.rank))

  claim result.percentile == percentile(chosen.map(grain => grain.rank))

  // The three bars count each chosen grain once, in its own third.
  claim result.counts == [
    chosen.count(grain => grain.rank < 30),
    chosen.count(grain => 30 <= grain.rank < 60),
    chosen.count(grain => grain.rank >= 60),
  ]

  ranks = chosen.map(grain => grain.rank)
  Sample {
    preference: preference(ranks),
    counts: SizeClass.all.map(size => chosen.count(grain => grain.size_class() == size)),
    percentile: percentile(ranks),
    chosen_lean: mean(chosen, grain => F64(grain.axis.lean)),
    slice_lean: mean(slice.grains, grain => F64(grain.axis.lean)),
  }
}

fn mean(grains: [Grain], measure: fn(Grain) -> F64) -> F64 {
  grains.sum(measure) / F64(grains.size)
}
