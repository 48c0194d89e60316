import test_tabs { css, open_tab }
import ./helpers { black, fill_of, set, text_of }

with test_tabs

// Grain 47 is the largest. Its axis is at bearing 57, and leans by 59.
test "a grain goes black at each quarter turn, and has the same color at the same pose" {
  tab = open_tab("/")
  expect tab.count(css(".grain")) == 90
  at_first = fill_of(tab, 47)
  for turn in [33, 123, 213, 303] {
    set(tab, "Turn", turn)
    expect fill_of(tab, 47) == black
    set(tab, "Turn", turn + 45)
    expect fill_of(tab, 47) != black
  }

  set(tab, "Turn", 0)
  expect fill_of(tab, 47) == at_first
}

test "the slice is drawn turned clockwise, and narrowed by its tilt" {
  tab = open_tab("/")
  set(tab, "Turn", 30)
  set(tab, "Tilt", 45)
  expect tab.attribute(css(".slice"), "transform") == "matrix(0.6124 0.5000 -0.3536 0.8660 0.0 0.0)"
}

test "the turn wraps round, and the tilt stops at its limit" {
  tab = open_tab("/")
  tab.click("Turn 1° less")
  set(tab, "Tilt", 45)
  tab.click("Tilt 1° more")
  expect text_of(tab, ".dial output") == "359° | 45°"
}
