import random
import ../rules/bench { Answer, Bench }
import ../rules/core { flattest_lean }
import ../rules/pose { Pose }
import ../rules/reading { Reading, Stance }
import ../rules/slice { Grain, Slice }

// Goes through the four steps, and gives what the debrief says and whether the last answer was
// true.
fn said_after(slice: Slice, grain: Grain, turn: Int, tilt: Int, answer: Answer) -> (Text, Bool) {
  var bench = Bench()
  bench.pick(grain.number)
  bench.turn_to(turn)
  _ = bench.give(:dark)
  _ = bench.give(:stayed_dark)
  bench.tilt_to(tilt)
  _ = bench.give(:dark)
  is_black = optics.level(grain.axis, bench.pose()) <= optics.dark_level
  taken = bench.give(answer) else panic("nothing was recorded")
  marks = marking.mark_all(slice, [taken])
  said = explanation(marks, marks[0].verdict) else panic("nothing was said")
  (said, is_black == (answer == :upright))
}

test "a student is blamed for the last step only if their answer went against the meter" {
  slice = Slice(:young, 1)
  (miss, answer) = (each(0, 12), each(Answer.upright, Answer.flat))
  for grain in slice.grains {
    for tilt in -45..=45 {
      (said, was_true) = said_after(slice, grain, 90 - grain.axis.bearing + miss, tilt, answer)
      if said.contains("in the last step") { expect not was_true }
      if said.contains("you were right that it shone") { expect was_true and answer == :flat }
    }
  }
}

// Step 2's answer may add a quarter turn, and any tilt and last answer may follow.
test "a student who left step 1 with the meter at 0 is never told to turn until it reads 0" {
  first_slices = List.filled_by(10, i => i + 1)
  grains = Core.all.flat_map(core => first_slices.flat_map(number => Slice(core, number).grains))
  for lean in 0..=flattest_lean {
    grain = grains.first_where(it => it.axis.lean == lean) else panic("no grain leans by {lean}°")
    for left_at in 0..360 {
      if optics.level(grain.axis, Pose { turn: F64(left_at) }) > 0 { continue }
      var marks = List<Mark>()
      for turn in [left_at, (left_at + 90) % 360] {
        for tilt in -45..=45 {
          for stance in Stance.all {
            marks.push(mark_of(grain, Reading { grain: grain.number, turn, tilt, stance }))
          }
        }
      }

      said = Verdict.all.filter_map(verdict => explanation(marks, verdict)).join(" ")
      expect not said.contains("step 1") and not said.contains("reads 0")
    }
  }
}

fn mark_of(grain: Grain, reading: Reading) -> Mark {
  error = reading.axis().angle_to(grain.axis)
  Mark { grain, reading, tries: 1, error, verdict: marking.judge(reading, grain.axis) }
}

test "a wrong last answer and a true one, in one notebook, each get their own sentence" {
  marks = marking.mark_all(Slice(:young, 1), [
    Reading { grain: 19, turn: 137, tilt: 6, stance: :upright },
    Reading { grain: 27, turn: 76, tilt: 20, stance: :flat },
  ])
  expect explanation(marks, :wrong_stance)
    == "For grain 19, you swapped upright and flat in the last step. Black means upright. For grain 27, you were right that it shone, but only because an earlier step was out. Watch for the meter's lowest level."
}

// Grain 27 is upright at a tilt of 8.
test "a student who says that a black grain shines is told that they swapped the two" {
  slice = Slice(:young, 1)
  expect said_after(slice, slice.grain(27), 76, 8, :flat)
    == ("For grain 27, you swapped upright and flat in the last step. Black means upright.", false)
}

// Works out the figure from the areas, and not the ranks. Of two percents that are equally near, it
// takes the higher.
fn percent_by_areas(slice: Slice, chosen: [Grain]) -> Int {
  smaller = chosen.sum(grain => Int(slice.grains.count(other => other.area < grain.area)))
  List
      .filled_by(101, percent => Int(percent))
      .min_by(percent => ((percent * 89 * chosen.size - 100 * smaller).abs(), -percent))
    else panic("there are no percents")
}

// The pools lean each way, so that many of the picks are close to being called a preference.
test "for a pick of any size, the figure is right, and never goes against the finding" {
  slice = Slice(each(Core.all), 1)
  by_area = slice.grains.sorted_by(grain => grain.area)
  var rng = random.new(1), findings_seen = Set<Preference>()
  for (low, high) in [(0, 90), (0, 80), (10, 90), (0, 60), (30, 90)] {
    for count in 1..=high - low {
      chosen = rng.sample(by_area[low..high], count)
      sample = sampling.assess(slice, chosen)
      percent = percent_by_areas(slice, chosen)
      expect sizes(sample).starts_with("On average, your grains are larger than {percent}% of")
      if sample.preference == :large { expect percent > 50 }
      if sample.preference == :small { expect percent < 50 }
      findings_seen.add(sample.preference)
    }
  }

  expect findings_seen.size == Preference.all.size
}
