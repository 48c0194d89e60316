import ../rules/bench { Answer, Bench }
import ../rules/optics
import ../rules/slice { Grain, Slice }

// Goes through the four steps, and gives what the debrief says and whether the last answer was
// true.
fn debrief_of(slice: Slice, grain: Grain, turn: Int, tilt: Int, answer: Answer) -> (Text, Bool) {
  var bench = Bench()
  bench.pick(grain.number)
  bench.turn_to(turn)
  _ = bench.give(:dark)
  _ = bench.give(:stayed_dark)
  bench.tilt_to(tilt)
  _ = bench.give(:dark)
  is_black = optics.level(grain.axis, bench.pose()) <= optics.dark_level
  taken = bench.give(answer) else panic("nothing was recorded")
  marks = marking.mark_all(slice, [taken])
  said = explanation(marks, marks[0].verdict) else panic("nothing was said")
  (said, is_black == (answer == :upright))
}

test "a student is blamed for the last step only if their answer went against the meter" {
  slice = Slice(:young, 1)
  (miss, answer) = (each(0, 12), each(Answer.upright, Answer.flat))
  for grain in slice.grains {
    for tilt in -45..=45 {
      (said, was_true) = debrief_of(slice, grain, 90 - grain.axis.bearing + miss, tilt, answer)
      if said.contains("in the last step") { expect not was_true }
      if said.contains("you were right that it shone") { expect was_true and answer == :flat }
    }
  }
}
