// Whether the page shows each grain by its own axis. The expected light comes from the rules, which
// rules/optics.tests checks.
import test_tabs { BrowserTab, css }
import ./helpers { choose_core, grain, open_lab, set, text_of }
import ./rules/core { Core }
import ./rules/optics
import ./rules/pose { Pose }
import ./rules/slice { Grain, Slice }

with test_tabs

fn expect_picked(tab: BrowserTab, picked: Grain, pose: Pose) {
  expect text_of(tab, ".grain-name") == "Grain {picked.number}"
  expect tab.attribute(css(".highlight > path.shadow"), "d")
    == tab.attribute(grain(picked.number), "d")
  expect tab.attribute(css(".meter .bar"), "aria-valuenow") == "{optics.level(picked.axis, pose)}"
}

test "the name, the outline and the meter are the picked grain's, for each grain of a slice" {
  set_time_limit(2m)
  tab = open_lab()
  set(tab, "Turn", 20)
  for picked in Slice(:young, 1).grains {
    tab.press("n")
    expect_picked(tab, picked, Pose { turn: 20.0 })
  }

  tab.press("escape")
  expect tab.count(css(".grain-name, .highlight, .meter")) == 0
}

test "a grain that's picked again on another slice is that slice's grain" {
  tab = open_lab()
  for core in [Core.young, Core.flowing, Core.deep, Core.young] {
    choose_core(tab, core)
    tab.click(grain(47))
    expect_picked(tab, Slice(core, 1).grain(47), Pose {})
  }
}
