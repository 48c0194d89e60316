// Grain 47's axis is at bearing 57 and leans by 59. So it's dark in the right direction at turns of
// 33 and 213, and in the wrong one at 123 and 303.
import test_tabs { BrowserTab, css, wait }
import ./helpers { answer, ask, finish, open_lab, place_of, set, start_tilt_test, text_of }

with test_tabs

const true_axis = "Grain 47 is on the plot, at bearing 57°, lean 59°."

// How the slice is held, and the blue and amber lines on the grain and on the plot.
fn drawn(tab: BrowserTab) -> List<Text?> {
  [
    place_of(tab, ".slice"),
    place_of(tab, ".highlight .across"),
    place_of(tab, ".highlight .along"),
    tab.attribute(css(".candidate-line.across"), "d"),
    tab.attribute(css(".candidate-line.along"), "d"),
  ]
}

test "Back, by button or key, shows step 2 level and then step 1, at the turn that was answered" {
  (label, by_key) = (each("It lights up", "It stays dark"), each(false, true))
  tab = open_lab()
  start_tilt_test(tab, 47, 33)
  before = drawn(tab)
  set(tab, "Tilt", 20)
  answer(tab, label)
  set(tab, "Tilt", -10)

  go_back(tab, by_key)
  expect drawn(tab) == before and text_of(tab, ".tilt-angle") == "0°"
  go_back(tab, by_key)
  expect text_of(tab, ".turn-angle") == "33°"
}

fn go_back(tab: BrowserTab, by_key: Bool) {
  if by_key { tab.press("b") } else { tab.click("Back") }
  wait(1s)
}

test "only the answer that stands decides the axis" {
  (turn, taken_back, standing, tilt) = each(
    (33, ["It lights up"], "It stays dark", 31),
    (303, ["It lights up"], "It lights up", 31),
    (303, ["It lights up", "It lights up", "It lights up"], "It lights up", 31),
    (123, ["It stays dark"], "It lights up", -31),
  )

  tab = open_lab()
  start_tilt_test(tab, 47, turn)
  for label in taken_back {
    answer(tab, label)
    answer(tab, "Back")
  }

  answer(tab, standing)
  finish(tab, tilt, "It shines")
  expect tab.is_visible(true_axis)
  tab.click("See the debrief")
  expect text_of(tab, "tbody .verdict") == "On target"
}

test "Back from step 4 keeps the quarter turn and the tilt, and Back from step 3 undoes them" {
  tab = open_lab()
  start_tilt_test(tab, 47, 303)
  answer(tab, "It lights up")
  set(tab, "Tilt", 31)
  answer(tab, "It's dark")

  answer(tab, "Back")
  expect text_of(tab, ".instruction h2") == "Tilt until it's dark again"
  expect text_of(tab, ".tilt-angle") == "31°" and text_of(tab, ".level") == "Dark · 0"
  answer(tab, "Back")
  answer(tab, "Back")
  expect text_of(tab, ".turn-angle") == "303°"
}

test "a student whom the tutor sends back to step 2 puts it right with the other answer" {
  tab = open_lab()
  start_tilt_test(tab, 47, 33)
  answer(tab, "It lights up")
  expect ask(tab) == "You're a quarter turn from the right direction. Go back to step 2."
  answer(tab, "Back")
  answer(tab, "It stays dark")
  expect ask(tab) == "This is as dark as it gets. Press “It's dark”."
  answer(tab, "It's dark")
  answer(tab, "It shines")
  expect tab.is_visible(true_axis)
}

test "the debrief still counts the tilt of a test whose answer was taken back" {
  (tilt, is_too_little) = each((15, false), (14, true))
  tab = open_lab()
  start_tilt_test(tab, 47, 123)
  set(tab, "Tilt", tilt)
  answer(tab, "It lights up")
  answer(tab, "Back")
  answer(tab, "It stays dark")
  finish(tab, 0, "It shines")
  tab.click("See the debrief")
  expect text_of(tab, ".mistakes h2") == "1 quarter-turn mistake"
  expect text_of(tab, ".mistakes p").contains("by less than 15°") == is_too_little
}

test "after going back from step 4 to step 1, nothing of the first try reaches the axis" {
  tab = open_lab()
  start_tilt_test(tab, 47, 10)
  tab.click("It lights up")
  set(tab, "Tilt", -20)
  for label in ["It's dark", "Back", "Back", "Back"] { tab.click(label) }
  set(tab, "Turn", 303)
  for label in ["It's dark", "It stays dark", "It's dark", "Back", "Back", "It lights up"] {
    tab.click(label)
  }

  finish(tab, 31, "It shines")
  expect tab.is_visible(true_axis) and text_of(tab, ".count") == "1 grain"
}
