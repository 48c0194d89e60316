import test_tabs { css, role, wait }
import ./helpers { eyepiece, grain, open_lab, text_of }

with test_tabs

// Grain 1's axis is at bearing 33 and leans by 66, so it's dark at a turn of -33 and of 57.
test "a grain can be measured with the keyboard alone" {
  tab = open_lab()
  tab.press("n")
  for key in ["shift+left", "left"] {
    for _ in 0..3 { tab.press(key) }
  }

  expect text_of(tab, ".turn-angle") == "327°"
  tab.press("a")
  tab.press("d")
  for key in ["shift+right", "right", "right"] {
    for _ in 0..2 { tab.press(key) }
  }

  tab.press("a")
  tab.press("d")
  expect tab.is_visible("Grain 1 is on the plot, at bearing 33°, lean 66°.")
}

test "the grain numbers wrap round" {
  tab = open_lab()
  tab.press("p")
  expect text_of(tab, ".grain-name") == "Grain 90"
  tab.press("n")
  expect text_of(tab, ".grain-name") == "Grain 1"
}

test "a held key answers just one step" {
  tab = open_lab()
  tab.press("r")
  tab.key_down("a")
  for _ in 0..5 { tab.key_repeat("a") }
  tab.key_up("a")
  expect text_of(tab, ".instruction h2") == "Which of two directions?"
}

test "an arrow key moves just the slider that has the focus" {
  tab = open_lab()
  tab.press_in(css("input[aria-label=Tilt]"), "right")
  expect text_of(tab, ".dial output") == "0° | 1°"
}

test "the keys leave the bench alone while the debrief is open" {
  tab = open_lab()
  tab.click(role(:tab, "Debrief"))
  tab.press("n")
  tab.press("left")
  expect text_of(tab, ".dial output") == "0° | 0°" and tab.count(css(".grain-name")) == 0
}

test "a drag that's interrupted by a key doesn't go on to move the next step's dial" {
  tab = open_lab()
  tab.press("n")
  tab.point_at(eyepiece(), 0.0, -200.0)
  tab.pointer_down()
  tab.point_at(eyepiece(), 200.0, 0.0)
  tab.press("a")
  tab.point_at(eyepiece(), 0.0, 200.0)
  tab.pointer_up()
  expect text_of(tab, ".tilt-angle") == "0°"
  tab.press("escape")
  expect text_of(tab, ".turn-angle") == "90°"
}
