// Grain 47's axis is at bearing 57 and leans by 59, so it runs left to right at a turn of 33.
import test_tabs { css, role }
import ./helpers {
  answer, careless, eyepiece, first_grains, grain, measure, open_lab, open_with, place_of, set,
  text_of,
}

with test_tabs

test "a student who does as the coach says sees what it describes, and records the true axis" {
  tab = open_lab()
  tab.click(grain(47))
  set(tab, "Turn", 303)
  expect text_of(tab, ".level") == "Dark · 0"
  expect (tab.attribute(css(".meter .bar span"), "style") else "").contains(" 0%")
  answer(tab, "It's dark")

  set(tab, "Tilt", 30)
  expect text_of(tab, ".level").starts_with("Lit")
  answer(tab, "It lights up")

  expect text_of(tab, ".level").starts_with("Lit")
  set(tab, "Tilt", 31)
  expect text_of(tab, ".level") == "Dark · 0"
  answer(tab, "It's dark")

  expect text_of(tab, ".level").starts_with("Lit")
  expect place_of(tab, ".filters") == "rotate(45.0)"
  answer(tab, "It shines")
  expect tab.is_visible("Grain 47 is on the plot, at bearing 57°, lean 59°.")
}

test "README.md's first measurement goes as it says" {
  tab = open_lab()
  tab.click(grain(47))
  expect tab.is_visible("Its light is traced here as you turn")
  set(tab, "Turn", 33)
  expect not tab.is_visible("Its light is traced here as you turn")
  expect text_of(tab, ".level") == "Dark · 0"
  answer(tab, "It's dark")

  expect tab.is_visible("Its light is traced here as you tilt")
  set(tab, "Tilt", 45)
  expect text_of(tab, ".level") == "Dark · 0"
  answer(tab, "It stays dark")

  set(tab, "Tilt", 31)
  expect text_of(tab, ".level") == "Dark · 0"
  answer(tab, "It's dark")
  answer(tab, "It shines")
  expect tab.is_visible("Grain 47 is on the plot, at bearing 57°, lean 59°.")
}

test "following the axis's other end gives the same answer, and the grain has one dot" {
  tab = open_lab()
  measure(tab, 47, 33, 31, "It shines")
  measure(tab, 47, 213, -31, "It shines")
  expect tab.is_visible("Grain 47 is on the plot, at bearing 57°, lean 59°.")
  expect tab.count(css(".measured")) == 1
}

test "a reload keeps the readings, and drops a measurement that wasn't finished" {
  tab = open_lab()
  measure(tab, 27, 76, 8, "It's black")
  tab.click(grain(47))
  tab.reload()
  expect tab.is_visible("Grain 27 is on the plot, at bearing 194°, lean 8°.")
  expect tab.count(css(".measured")) == 1
}

test "a double click answers just one step" {
  tab = open_lab()
  tab.click(grain(47))
  answer(tab, "It's dark")
  answer(tab, "It stays dark")
  tab.click("Back")
  tab.click("Back")
  tab.double_click("It's dark")
  expect text_of(tab, ".instruction h2") == "Which of two directions?"
}

test "a double click on Undo takes off just one reading" {
  tab = open_with(:young, careless([1, 2, 3]))
  tab.double_click("Undo last reading")
  expect text_of(tab, ".count") == "2 grains"
}

test "in the tilt test, a tap on another grain is ignored, and a drag tilts without turning" {
  tab = open_lab()
  tab.click(grain(47))
  answer(tab, "It's dark")
  tab.click(grain(25))
  expect text_of(tab, ".grain-name") == "Grain 47"
  tab.point_at(eyepiece(), 0.0, -100.0)
  tab.pointer_down()
  tab.point_at(eyepiece(), 155.0, -100.0)
  tab.pointer_up()
  expect text_of(tab, ".tilt-angle") == "35°"
  tab.click("Cancel")
  expect text_of(tab, ".dial output") == "0° | 0°"
  expect tab.count(css(".measured")) == 0
}

// A lean of 59° is 100·√2·sin 29.5° = 69.6 from the plot's middle, and one of 31° is 37.8.
test "the plot shows the two lines, then the two candidates, and a click records one" {
  tab = open_lab()
  tab.click(grain(47))
  set(tab, "Turn", 33)
  answer(tab, "It's dark")
  expect tab.attribute(css(".candidate-line.across"), "d") == "M83.9 -54.5L-83.9 54.5"
  expect tab.attribute(css(".candidate-line.along"), "d") == "M54.5 83.9L-54.5 -83.9"
  expect place_of(tab, ".highlight .across").ends_with("rotate(57)")
  expect place_of(tab, ".highlight .along").ends_with("rotate(147)")

  answer(tab, "It stays dark")
  set(tab, "Tilt", 31)
  expect place_of(tab, ".candidate.upright") == "translate(-31.7 20.6)"
  expect place_of(tab, ".candidate.flat") == "translate(58.4 -37.9)"
  tab.click(css(".candidate.flat"))
  expect text_of(tab, ".count") == "0 grains"

  answer(tab, "It's dark")
  tab.click(css(".candidate.flat"))
  expect place_of(tab, ".recorded") == "translate(58.4 -37.9)"
  expect text_of(tab, ".count") == "1 grain"
}

test "a second reading moves the grain's dot, and Undo brings the first one back" {
  tab = open_lab()
  expect tab.is_disabled("Undo last reading")
  measure(tab, 47, 33, 31, "It shines")
  measure(tab, 47, 33, 31, "It's black")
  expect place_of(tab, ".recorded") == "translate(-31.7 20.6)"
  expect text_of(tab, ".count") == "1 grain"
  expect text_of(tab, ".goal") == "Aim for 12 grains: 11 to go"
  tab.click("Undo last reading")
  expect place_of(tab, ".recorded") == "translate(58.4 -37.9)"
  tab.click("Undo last reading")
  expect tab.count(css(".recorded")) == 0
}

test "a measurement that's under way outlasts Undo and a look at the debrief" {
  tab = open_with(:young, careless([1, 2]))
  tab.click(grain(47))
  answer(tab, "It's dark")
  tab.click("Undo last reading")
  for screen in ["Debrief", "Bench"] { tab.click(role(:tab, screen)) }
  expect text_of(tab, ".count") == "1 grain" and tab.count(css(".recorded")) == 1
  expect tab.is_visible("Grain 47") and tab.is_visible("Step 2 of 4")
}

test "the trace shows the meter's level at just the settings that were tried in this step" {
  tab = open_lab()
  tab.click(grain(47))
  set(tab, "Turn", 40)
  set(tab, "Turn", 20)
  expect tab.count(css("[data-setting]")) == 41
  expect tab.attribute(css("[data-setting='33']"), "d") == "M33 4V0"
  (_, level) = text_of(tab, ".level").cut_last(' ')
  expect tab.attribute(css("[data-setting='20']"), "d") == "M20 4V-{level else ""}"

  answer(tab, "It's dark")
  expect tab.count(css("[data-setting]")) == 0
  set(tab, "Tilt", -10)
  expect tab.count(css("[data-setting]")) == 11
}

test "a random pick goes to a grain that hasn't been measured, until there are none" {
  tab = open_with(:young, careless(first_grains(90).filter(number => number != 47)))
  tab.click("Pick one at random")
  expect text_of(tab, ".grain-name") == "Grain 47"
  measure(tab, 47, 33, 31, "It shines")
  expect tab.is_disabled("Pick one at random")

  tab.click("See the debrief")
  expect text_of(tab, ".grain-sizes h2") == "No clear preference for size"
  expect text_of(tab, ".thirds strong") == "30 | 30 | 30"
}
