// What step 2 says about a faint glow. Grain 47 is black at turns of 33 and 123, and grain 19,
// which leans by 84, at 47 and 137.
import test_tabs { BrowserTab, css }
import ./helpers { answer, ask, finish, grain, open_lab, set, start_tilt_test, text_of }
import ./rules/slice { Slice }

with test_tabs

const dim_counts = "Any reading above “Dark”, even “Dim”, counts as lighting up."

fn warning_of(level: Int) -> Text {
  "The meter read {level} in step 1, so a faint glow may mislead. Go back and turn until it reads 0."
}

// All that the coach says about how to read the glow.
fn hint(tab: BrowserTab) -> Text { text_of(tab, ".glow") }

test "step 2 warns that the meter read 3, in either direction and at any tilt" {
  turn = each(34, 124)
  tab = open_lab()
  start_tilt_test(tab, 47, turn)
  expect hint(tab) == warning_of(3)
  set(tab, "Tilt", -30)
  expect text_of(tab, ".level") != "Dark · 3" and hint(tab) == warning_of(3)
}

test "the warning blocks nothing, and isn't counted as the tutor's help" {
  tab = open_lab()
  start_tilt_test(tab, 47, 34)
  expect hint(tab) == warning_of(3)
  answer(tab, "It stays dark")
  expect hint(tab) == ""
  finish(tab, 31, "It shines")
  expect tab.is_visible("Grain 47 is on the plot, at bearing 56°, lean 59°.")
  tab.click("See the debrief")
  expect text_of(tab, "tbody .verdict") == "On target"
  expect text_of(tab, ".basis") == "On target means within 5° of the true axis."
}

test "if step 1 was left at 0, there's no warning, and Dim counts as lighting up" {
  tab = open_lab()
  start_tilt_test(tab, 19, 47)
  expect hint(tab) == dim_counts
  set(tab, "Tilt", 45)
  expect text_of(tab, ".level") == "Dim · 10" and hint(tab) == dim_counts
}

test "the warning goes by the turn that was left, even if the stage hadn't got there yet" {
  tab = open_lab()
  tab.click(grain(47))
  tab.type(css("input[aria-label=Turn]"), "34")
  tab.click("It's dark")
  expect text_of(tab, ".level").starts_with("Lit") and hint(tab) == warning_of(3)
}

test "the warning returns after the tutor's advice and Back from step 3, until step 1 is left at 0" {
  tab = open_lab()
  start_tilt_test(tab, 47, 34)
  expect ask(tab).ends_with("Press “It stays dark”.") and hint(tab) == ""
  set(tab, "Tilt", 10)
  expect hint(tab) == warning_of(3)
  answer(tab, "It lights up")
  answer(tab, "Back")
  expect hint(tab) == warning_of(3)

  answer(tab, "Back")
  expect hint(tab) == ""
  set(tab, "Turn", 33)
  answer(tab, "It's dark")
  expect hint(tab) == dim_counts
}

test "the warning doesn't move Back from under a pointer that presses it twice" {
  width = each(360, 1280)
  tab = open_lab()
  tab.resize(width, 1000)
  start_tilt_test(tab, 47, 34)
  answer(tab, "It lights up")
  in_step_3 = tab.bounding_box("Back")
  answer(tab, "Back")
  expect (tab.bounding_box("Back").y - in_step_3.y).abs() < in_step_3.height / 2.0
}

// These grains lean by 8, 59 and 84. The first still reads 0 a degree out, and 1 at two degrees.
test "near a dark position, the coach either warns or gives a rule that's right" {
  (number, quarter, miss) = (each(27, 47, 19), each(0, 1), each(-2, 0, 1))
  truth = Slice(:young, 1).grain(number).axis
  tab = open_lab()
  tab.click(grain(number))
  set(tab, "Turn", (90 * quarter - truth.bearing + miss).floor_mod(360))
  left_at = tab.attribute(css(".meter .bar"), "aria-valuenow")?.to_int() else panic("no level")
  tab.click("It's dark")
  set(tab, "Tilt", 45)
  expect hint(tab) == if left_at > 0 { warning_of(left_at) } else { dim_counts }

  // The quarter turn lays the axis left to right, which is the right direction.
  if left_at == 0 {
    expect text_of(tab, ".level").starts_with("Dark") == (quarter == 1)
  }
}
