// Whether the page shows each grain by its own axis. The expected light comes from the rules, which
// rules/optics.tests checks.
import test_tabs { BrowserTab, css, role }
import ./helpers { answer, choose_core, choose_slice, fill_of, grain, open_lab, set, text_of }
import ./rules/core { Core }
import ./rules/optics
import ./rules/pose { Pose }
import ./rules/slice { Grain, Slice }

with test_tabs

fn expect_picked(tab: BrowserTab, picked: Grain, pose: Pose) {
  expect text_of(tab, ".grain-name") == "Grain {picked.number}"
  expect tab.attribute(css(".highlight > path.shadow"), "d")
    == tab.attribute(grain(picked.number), "d")
  expect tab.attribute(css(".meter .bar"), "aria-valuenow") == "{optics.level(picked.axis, pose)}"
}

test "the name, the outline and the meter are the picked grain's, for each grain of a slice" {
  set_time_limit(2m)
  tab = open_lab()
  set(tab, "Turn", 20)
  for picked in Slice(:young, 1).grains {
    tab.press("n")
    expect_picked(tab, picked, Pose { turn: 20.0 })
  }

  tab.press("escape")
  expect tab.count(css(".grain-name, .highlight, .meter")) == 0
}

test "a grain that's picked again on another slice is that slice's grain" {
  tab = open_lab()
  for core in [Core.young, Core.flowing, Core.deep, Core.young] {
    choose_core(tab, core)
    tab.click(grain(47))
    expect_picked(tab, Slice(core, 1).grain(47), Pose {})
  }
}

// A fill is written with its opacity.
fn expect_lit_as(tab: BrowserTab, slice: Slice, pose: Pose) {
  for shown in slice.grains {
    expect fill_of(tab, shown.number) == "{optics.light(shown.axis, pose).color()}ff"
  }
}

test "every grain is lit by its own axis and the stage, in each step and after the debrief" {
  set_time_limit(2m)
  core = each(Core.all)
  slice = Slice(core, 1)
  tab = open_lab()
  choose_core(tab, core)
  set(tab, "Turn", 20)
  set(tab, "Tilt", -25)
  expect_lit_as(tab, slice, Pose { turn: 20.0, tilt: -25.0 })

  tab.press("n")
  set(tab, "Turn", 300)
  expect_lit_as(tab, slice, Pose { turn: 300.0 })
  tab.click("It's dark")
  set(tab, "Tilt", 40)
  expect_lit_as(tab, slice, Pose { turn: 300.0, tilt: 40.0 })
  tab.click("It lights up")
  set(tab, "Tilt", -10)
  expect_lit_as(tab, slice, Pose { turn: 30.0, tilt: -10.0, nod: 30.0 })
  answer(tab, "It's dark")
  last_pose = Pose { turn: 30.0, tilt: -10.0, swing: 45.0 }
  expect_lit_as(tab, slice, last_pose)
  expect_picked(tab, slice.grain(1), last_pose)

  // The reading is wrong, and mustn't take the true axis's place.
  answer(tab, "It shines")
  tab.click("See the debrief")
  tab.click(role(:tab, "Bench"))
  expect_lit_as(tab, slice, Pose { turn: 30.0 })
}

test "the stage holds the slice that was chosen, and the same one after a reload" {
  (core, number) = each((Core.young, 999), (Core.flowing, 3), (Core.deep, 500))
  tab = open_lab()
  choose_core(tab, core)
  choose_slice(tab, "{number}")
  expect_lit_as(tab, Slice(core, number), Pose {})
  tab.reload()
  expect_lit_as(tab, Slice(core, number), Pose {})
}
