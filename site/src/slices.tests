import math { pi }
import test_tabs { css }
import ./helpers {
  answer, careless, choose_slice, debrief_of, download, fill_of, first_grains, grain, measure,
  open_lab, text_of,
}
import ./rules/core { Core }
import ./rules/golden

with test_tabs

test "each slice keeps its own grains and notebook, and the choice lasts through a reload" {
  tab = open_lab()
  at_first = fill_of(tab, 47)
  measure(tab, 47, 0, 0, "It shines")
  tab.type("Core", "Deep ice, 2,900 m down")
  expect text_of(tab, ".count") == "0 grains" and fill_of(tab, 47) != at_first

  tab.type("Core", "Young ice, 120 m down")
  choose_slice(tab, "2")
  tab.reload()
  expect tab.value("Slice") == "2"
  expect text_of(tab, ".count") == "0 grains" and fill_of(tab, 47) != at_first

  choose_slice(tab, "1")
  expect text_of(tab, ".count") == "1 grain" and fill_of(tab, 47) == at_first
}

test "a slice number that's out of range leaves the slice as it was" {
  tab = open_lab()
  at_first = fill_of(tab, 47)
  choose_slice(tab, each("0", "1000", "", "2.5"))
  tab.focus("Core")
  expect fill_of(tab, 47) == at_first and tab.value("Slice") == "1"
}

test "a measurement is dropped when the slice changes, even from another tab" {
  tab = open_lab()
  tab.click(grain(47))
  answer(tab, "It's dark")
  choose_slice(open_lab(), "2")
  expect tab.value("Slice") == "2" and tab.count(css(".grain-name")) == 0
}

test "two tabs that measure at the same time write in one notebook" {
  set_time_limit(2m)
  (first, second) = (open_lab(), open_lab())
  first.click(grain(47))
  answer(first, "It's dark")
  measure(second, 47, 33, 31, "It shines")
  measure(second, 27, 76, 8, "It's black")
  for label in ["It stays dark", "It's dark", "It shines"] { answer(first, label) }
  expect text_of(second, ".count") == "2 grains"
  second.click("See the debrief")
  expect text_of(second, ".basis").contains("You took 3 readings")
}

test "starting over asks first, and erases just this slice's notebook" {
  tab = open_lab()
  measure(tab, 47, 33, 31, "It shines")
  choose_slice(tab, "2")
  measure(tab, 1, 0, 0, "It shines")
  tab.click("Start over")
  tab.click("Keep them")
  expect text_of(tab, ".count") == "1 grain"
  tab.click("Start over")
  tab.click("Erase")
  expect text_of(tab, ".count") == "0 grains"
  choose_slice(tab, "1")
  expect text_of(tab, ".count") == "1 grain"
}

test "Undo takes back a reading of this slice, and of no other" {
  tab = open_lab()
  measure(tab, 47, 33, 31, "It shines")
  choose_slice(tab, "2")
  measure(tab, 1, 0, 0, "It shines")
  tab.click("Undo last reading")
  expect text_of(tab, ".count") == "0 grains"
  choose_slice(tab, "1")
  expect text_of(tab, ".count") == "1 grain"
}

test "the page marks a saved notebook against the axes and sizes that its slice always has had" {
  core = each(Core.all)
  tab = debrief_of(core, careless(first_grains(90)))
  rows = download(tab)
  expect rows.size == 91
  for i, line in golden.first_slice(core) {
    [number, bearing, lean, area, ..] = line.split(',').list() else panic("the line is short")
    row = rows[i + 1].split(',').list()
    expect (row[0], row[4], row[5]) == (number, bearing, lean)

    // The download rounds a width to a tenth of a millimeter, and golden/ rounds the area.
    width = 2.0 * ((area.to_float() else panic("no area")) / pi).sqrt()
    expect (row[1].to_float() else panic("no width")).is_near(width, 0.051)
  }
}
