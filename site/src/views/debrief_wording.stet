// What the debrief says about a student's work.
import ../rules/bench
import ../rules/marking { Mark, Verdict }
import ../rules/core { Core }
import ../rules/miss { Cause, Miss }
import ../rules/optics
import ../rules/sampling { Preference, Sample }

// A test with less tilt than this may not light a grain at all.
const least_test_tilt = 15

fn with_verdict(marks: [Mark], verdict: Verdict) -> List<Mark> {
  marks.filter(mark => mark.verdict == verdict)
}

// Gives "grain 4", "grains 4 and 9" or "grains 4, 9 and 12".
fn named(marks: [Mark]) -> Text {
  var numbers = marks.map(mark => "{mark.grain.number}")
  last = numbers.pop() else return "no grains"
  if numbers.is_empty() { "grain {last}" } else { "grains {numbers.join(", ")} and {last}" }
}

pub fn headline(marks: [Mark]) -> Text {
  "{with_verdict(marks, :on_target).size} of {marks.size.with_noun("grain", "grains")} on target"
}

pub fn basis(marks: [Mark]) -> Text {
  var text = "On target means within {marking.tolerance}° of the true axis."
  readings = marks.sum(mark => Int(mark.tries))
  if readings > marks.size {
    text += " You took {readings} readings, and each grain counts once, by its latest."
  }

  helped = marks.count(mark => mark.reading.was_helped)
  if helped > 0 {
    text += " The tutor helped with {helped.with_noun("grain", "grains")}."
  }

  text
}

pub fn mistakes_title(marks: [Mark]) -> Text {
  count = with_verdict(marks, :quarter_turn).size
  if count == 0 { return "No quarter-turn mistakes" }
  count.with_noun("quarter-turn mistake", "quarter-turn mistakes")
}

// Explains one kind of mistake, or gives none if it wasn't made.
pub fn explanation(marks: [Mark], verdict: Verdict) -> Text? {
  found = with_verdict(marks, verdict)
  if found.is_empty() { return none }
  match verdict {
    :on_target if found.size < marks.size => none
    :on_target => "Every axis that you recorded is where it should be."
    :quarter_turn => quarter_turns(found)
    :wrong_stance => wrong_stances(found)
    :off_target => off_targets(found)
  }
}

fn quarter_turns(marks: [Mark]) -> Text {
  text = "For {named(marks)}, you followed the wrong one of the two dark directions. Only tilting tells them apart."
  untested = marks.filter(mark => mark.reading.test_tilt < least_test_tilt)
  if untested.is_empty() { return text }
  "{text} You tilted {named(untested)} by less than {least_test_tilt}° before you chose."
}

// An axis that's a few degrees short of upright does shine, so the last answer may have been true.
fn wrong_stances(marks: [Mark]) -> Text {
  misread = marks.filter(mark => not rightly_called_shining(mark))
  shining = marks.filter(rightly_called_shining)
  var sentences = List<Text>()
  if not misread.is_empty() {
    sentences.push(
      "For {named(misread)}, you swapped upright and flat in the last step. Black means upright."
    )
  }

  if not shining.is_empty() {
    sentences.push(
      "For {named(shining)}, you were right that it shone, but only because an earlier step was out. Watch for the meter's lowest level."
    )
  }

  sentences.join(" ")
}

fn rightly_called_shining(mark: Mark) -> Bool {
  mark.reading.stance == :flat
    and optics.level(mark.grain.axis, bench.last_pose(mark.reading)) > optics.dark_level
}

fn off_targets(marks: [Mark]) -> Text {
  var sentences = List<Text>()
  for cause in Cause.all {
    found = miss.put_down_to(marks, cause)
    if not found.is_empty() { sentences.push("For {named(found)}, {what_was_out(cause)}") }
  }

  sentences.join(" ")
}

table what_was_out(cause: Cause) -> Str {
  :turn => "the turn in step 1 was out. Turn until the meter reads 0."
  :tilt => "the tilt in step 3 was out. Watch for the meter's lowest level."
}

pub fn out_by(found: Miss) -> Text {
  bearing = found.bearing else return "Lean out by {found.lean}°"
  "Bearing out by {bearing}°, lean by {found.lean}°"
}

pub table sizes_title(preference: Preference) -> Str {
  :too_few => "Too few to judge your choice"
  :large   => "You favored large grains"
  :small   => "You favored small grains"
  :even    => "No clear preference for size"
}

pub fn sizes(sample: Sample) -> Text {
  figure = "On average, your grains are larger than {sample.percentile}% of the slice's other grains. A fair pick gives about 50%."
  remark = match sample.preference {
    :too_few => "It takes {sampling.fewest_to_judge} grains to tell a habit from luck."
    :large => "Large ones are easier to see and to hit, but a fair pick would end each bar near its tick. Try picking at random."
    :small =>
      "Hunting for small ones skews a sample too. A fair pick would end each bar near its tick."
    :even => "A fair pick would end each bar near its tick, and yours isn't far enough off to call a habit."
  }

  if sample.preference is not (:large | :small) { return "{figure} {remark}" }
  "{figure} {remark} If you did pick at random, this was luck, which does it about one time in twenty."
}

pub fn story(core: Core) -> Str {
  match core {
    :young => "This ice was snow not long ago, and has hardly been squeezed. Its axes still point every which way."
    :flowing => "This ice has been stretched as it flowed. Its axes have swung away from the stretch, into a band that's called a girdle."
    :deep => "The weight above has stood the old, small grains nearly upright. Near the warm bed, large new ones have grown at a slant."
  }
}

pub fn leans(core: Core, sample: Sample) -> Text {
  (chosen, all) = (sample.chosen_lean.to_fixed(0), sample.slice_lean.to_fixed(0))
  averages = "Your grains truly lean {chosen}° on average, and the whole slice {all}°."
  if sample.preference is not (:large | :small) { return averages }
  if core == :deep {
    return "{averages} Here size goes with lean, so choosing by size misleads."
  }

  "{averages} Here size has no bearing on lean, but in the deep ice it does."
}
