// What the debrief says about a student's work.
import ../rules/marking { Mark, Verdict }

// A test with less tilt than this may not light a grain at all.
const least_test_tilt = 15

fn with_verdict(marks: [Mark], verdict: Verdict) -> List<Mark> {
  marks.filter(mark => mark.verdict == verdict)
}

// Gives "grain 4", "grains 4 and 9" or "grains 4, 9 and 12".
fn named(marks: [Mark]) -> Text {
  var numbers = marks.map(mark => "{mark.grain.number}")
  last = numbers.pop() else return "no grains"
  if numbers.is_empty() { "grain {last}" } else { "grains {numbers.join(", ")} and {last}" }
}

pub fn headline(marks: [Mark]) -> Text {
  "{with_verdict(marks, :on_target).size} of {marks.size.with_noun("grain", "grains")} on target"
}

pub fn basis(marks: [Mark]) -> Text {
  var text = "On target means within {marking.tolerance}° of the true axis."
  readings = marks.sum(mark => Int(mark.tries))
  if readings > marks.size {
    text += " You took {readings} readings, and each grain counts once, by its latest."
  }

  helped = marks.count(mark => mark.reading.was_helped)
  if helped > 0 {
    text += " The tutor helped with {helped.with_noun("grain", "grains")}."
  }

  text
}

pub fn mistakes_title(marks: [Mark]) -> Text {
  count = with_verdict(marks, :quarter_turn).size
  if count == 0 { return "No quarter-turn mistakes" }
  count.with_noun("quarter-turn mistake", "quarter-turn mistakes")
}

// A paragraph for each kind of mistake that was made.
pub fn mistakes(marks: [Mark]) -> List<Text> {
  var paragraphs = List<Text>()
  for verdict in Verdict.all {
    found = with_verdict(marks, verdict)
    if found.is_empty() { continue }
    match verdict {
      :on_target => if found.size == marks.size {
        paragraphs.push("Every axis that you recorded is where it should be.")
      }
      :quarter_turn => paragraphs.push(quarter_turns(found))
      :wrong_stance => paragraphs.push(
        "For {named(found)}, you swapped upright and flat in the last step. Black means upright."
      )
      :off_target => paragraphs.push(
        "For {named(found)}, the stage wasn't at the darkest point. Watch for the meter's lowest level."
      )
    }
  }

  paragraphs
}

fn quarter_turns(marks: [Mark]) -> Text {
  text = "For {named(marks)}, you followed the wrong one of the two dark directions. Only tilting tells them apart."
  untested = marks.filter(mark => mark.reading.test_tilt < least_test_tilt)
  if untested.is_empty() { return text }
  "{text} You tilted {named(untested)} by less than {least_test_tilt}° before you chose."
}
