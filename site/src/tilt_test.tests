// What step 2 says about a faint glow. Grain 47 is black at turns of 33 and 123, and grain 19,
// which leans by 84, at 47 and 137.
import test_tabs { BrowserTab, css, wait }
import ./helpers { answer, ask, finish, grain, open_lab, set, start_tilt_test, text_of }
import ./rules/slice { GrainNumber, Slice }

with test_tabs

const dim_counts = "Any reading above “Dark”, even “Dim”, counts as lighting up."

fn warning_of(level: Int) -> Text {
  "The meter read {level} in step 1, so a faint glow may mislead. Go back and turn until it reads 0."
}

// All that the coach says about how to read the glow.
fn hint(tab: BrowserTab) -> Text { text_of(tab, ".glow") }

test "step 2 warns that the meter read 3, in either direction and at any tilt" {
  turn = each(34, 124)
  tab = open_lab()
  start_tilt_test(tab, 47, turn)
  expect hint(tab) == warning_of(3)
  set(tab, "Tilt", -30)
  expect text_of(tab, ".level") != "Dark · 3" and hint(tab) == warning_of(3)
}

test "the warning blocks nothing, and isn't counted as the tutor's help" {
  tab = open_lab()
  start_tilt_test(tab, 47, 34)
  expect hint(tab) == warning_of(3)
  answer(tab, "It stays dark")
  expect hint(tab) == ""
  finish(tab, 31, "It shines")
  expect tab.is_visible("Grain 47 is on the plot, at bearing 56°, lean 59°.")
  tab.click("See the debrief")
  expect text_of(tab, "tbody .verdict") == "On target"
  expect text_of(tab, ".basis") == "On target means within 5° of the true axis."
}

test "if step 1 was left at 0, there's no warning, and Dim counts as lighting up" {
  tab = open_lab()
  start_tilt_test(tab, 19, 47)
  expect hint(tab) == dim_counts
  set(tab, "Tilt", 45)
  expect text_of(tab, ".level") == "Dim · 10" and hint(tab) == dim_counts
}

type Quarter = Int where 0 <= it < 4
type Miss = Int where -2 <= it <= 2

test "near any grain's dark positions, the coach either warns or gives a rule that's right" (
  number: GrainNumber,
  quarter: Quarter,
  miss: Miss,
) {
  truth = Slice(:young, 1).grain(number).axis
  tab = open_lab()
  tab.click(grain(number))
  set(tab, "Turn", (90 * quarter - truth.bearing + miss).floor_mod(360))
  left_at = tab.attribute(css(".meter .bar"), "aria-valuenow")?.to_int() else panic("no level")
  tab.click("It's dark")
  set(tab, "Tilt", 45)
  expect hint(tab) == if left_at > 0 { warning_of(left_at) } else { dim_counts }

  // An odd number of quarters lays the axis left to right, which is the right direction.
  if left_at == 0 and truth.lean > 5 {
    expect text_of(tab, ".level").starts_with("Dark") == (quarter % 2 == 1)
  }
}
