import test_tabs { css, role, open_blank_tab, wait }
import ./helpers { black, careless, eyepiece, fill_of, grain, open_lab, open_with, set, text_of }

with test_tabs

// Grain 47 is the largest. Its axis is at bearing 57, and leans by 59.
test "a grain goes black at each quarter turn, and has the same color at the same pose" {
  tab = open_lab()
  expect tab.count(css(".grain")) == 90
  at_first = fill_of(tab, 47)
  for turn in [33, 123, 213, 303] {
    set(tab, "Turn", turn)
    expect fill_of(tab, 47) == black
    set(tab, "Turn", turn + 45)
    expect fill_of(tab, 47) != black
  }

  set(tab, "Turn", 0)
  expect fill_of(tab, 47) == at_first
}

test "the slice is drawn turned clockwise, and narrowed by its tilt" {
  tab = open_lab()
  set(tab, "Turn", 30)
  set(tab, "Tilt", 45)
  expect tab.attribute(css(".slice"), "transform") == "matrix(0.6124 0.5000 -0.3536 0.8660 0.0 0.0)"
}

test "the turn wraps round, and the tilt stops at its limit" {
  tab = open_lab()
  tab.click("Turn 1° less")
  set(tab, "Tilt", 45)
  tab.click("Tilt 1° more")
  expect text_of(tab, ".dial output") == "359° | 45°"
}

test "dragging round the stage turns it, and doesn't pick the grain that was pressed" {
  tab = open_lab()
  tab.point_at(eyepiece(), 0.0, -200.0)
  tab.pointer_down()
  tab.point_at(eyepiece(), 200.0, 0.0)
  expect text_of(tab, ".turn-angle") == "90°"
  tab.point_at(eyepiece(), -200.0, 0.0)
  tab.pointer_up()
  tab.point_at(eyepiece(), 0.0, 200.0)
  expect text_of(tab, ".turn-angle") == "270°"
  expect tab.count(css(".highlight")) == 0
}

test "a click picks a grain, and levels the stage" {
  tab = open_lab()
  set(tab, "Tilt", 20)
  tab.click(grain(47))
  expect tab.attribute(css(".highlight > path.shadow"), "d") == tab.attribute(grain(47), "d")
  expect text_of(tab, ".grain-name") == "Grain 47"
  wait(1s)
  expect tab.attribute(css(".slice"), "transform") == "matrix(1.0000 0.0000 0.0000 1.0000 0.0 0.0)"
}

test "a second finger doesn't take over a drag, and a canceled touch picks nothing" {
  tab = open_blank_tab()
  tab.add_touch_screen()
  tab.visit("/")
  tab.finger_down(eyepiece(), 0.0, -200.0)
  tab.finger_down(eyepiece(), -200.0, 0.0, finger: 2)
  tab.finger_move(eyepiece(), 0.0, 200.0, finger: 2)
  tab.finger_up(finger: 2)
  expect text_of(tab, ".turn-angle") == "0°"
  tab.cancel_touch()
  expect tab.count(css(".highlight")) == 0
  tab.tap(grain(47))
  expect tab.count(css(".highlight")) == 1
}

test "the guide's grain is dark, lit, dark and lit, as its four lessons say" {
  tab = open_lab()
  tab.click(role(:tab, "How it works"))
  is_black = [1, 2, 3, 4].map(i => tab.attribute(css("li:nth-child({i}) .plate"), "fill") == black)
  expect is_black == [true, false, true, false]
}

test "the guide has a picture of each pattern, with the marks that its words name" {
  tab = open_lab()
  tab.click(role(:tab, "How it works"))
  expect text_of(tab, ".fabric-guide h3")
    == "Three strengths | By count or by area | Cluster | Girdle | No clear pattern"
  expect tab.count(css(".example .plot")) == 3 and tab.count(css(".fabric-marks *")) == 3
  expect text_of(tab, ".example:has(.main-axis) p").ends_with("main axis, marked by a diamond.")
  expect text_of(tab, ".example:has(.pole) p").ends_with("pole, marked by a cross.")
}

test "the guide gives the strengths of each example plot" {
  tab = open_lab()
  tab.click(role(:tab, "How it works"))
  expect tab.texts(css(".example :is(h3, small)")) == [
    "Cluster",
    "Strengths here: 0.87, 0.08, 0.05",
    "Girdle",
    "Strengths here: 0.52, 0.48, 0.00",
    "No clear pattern",
    "Strengths here: 0.37, 0.33, 0.30",
  ]
}

test "every screen fits a phone, where the stage stays in sight of the coach's buttons" {
  tab = open_with(:young, careless([1]))
  tab.resize(360, 740)
  for screen in ["Debrief", "How it works", "Bench"] {
    tab.click(role(:tab, screen))
    expect not tab.overflows_horizontally(css("html"))
  }

  tab.click(grain(47))
  tab.click("It's dark")
  expect tab.bounding_box(eyepiece()).y >= 0.0
}

test "clicking and typing at random breaks nothing" {
  set_time_limit(2m)
  tab = open_with(:young, careless([3, 47, 3]))
  tab.run_random_steps(80)
}

test "a grain's light follows the stage as it's drawn, and doesn't run ahead to the dial" {
  tab = open_lab()
  tab.set_frame_rate(60)
  tab.type(css("input[aria-label=Turn]"), "33")
  wait(50ms)
  expect text_of(tab, ".turn-angle") == "33°" and fill_of(tab, 47) != black
  wait(1s)
  expect fill_of(tab, 47) == black
}

test "a measured grain's dot is on that grain, even a tiny one at the rim" {
  tab = open_with(:young, careless([88]))
  set(tab, "Turn", 100)
  (dot, shape) = (tab.bounding_box(css(".measured")), tab.bounding_box(grain(88)))
  expect shape.x < dot.x + dot.width / 2.0 < shape.x + shape.width
  expect shape.y < dot.y + dot.height / 2.0 < shape.y + shape.height
}
