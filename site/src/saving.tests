// What's left of the notebooks when an earlier version saved them, or some of them can't be read.
// The saved text is what's tested here, so it's written out.
import test_tabs { BrowserTab, TabStorageArea, role }
import ./helpers { choose_core, choose_slice, measure, open_lab, record_next_grain, text_of }
import ./rules/core { Core }

with test_tabs

const one_bad_reading = `
  {"notebooks": {
    "young/1": [{"grain": 47, "turn": 33, "tilt": 31, "stance": "flat"}],
    "deep/2": [
      {"grain": 5, "turn": 60, "tilt": 20, "stance": "flat"},
      {"grain": 91, "turn": 0, "tilt": 0, "stance": "flat"}
    ]
  }}
  `

fn open_from_text(saved: Str) -> BrowserTab {
  tab = open_lab()
  tab.store(:unsent, "notebooks", saved)
  tab.reload()
  tab
}

fn go_to_deep_2(tab: BrowserTab) {
  choose_core(tab, :deep)
  choose_slice(tab, "2")
}

test "grain 91 in one notebook costs no other reading, of that slice or of another" {
  tab = open_from_text(one_bad_reading)
  expect tab.is_visible("Grain 47 is on the plot, at bearing 57°, lean 59°.")
  go_to_deep_2(tab)
  expect text_of(tab, ".count") == "1 grain"
  expect tab.is_visible("Grain 5 is on the plot, at bearing 30°, lean 70°.")
}

test "the next save keeps those readings, and a copy of the text that had the bad one" {
  tab = open_from_text(one_bad_reading)
  measure(tab, 27, 76, 8, "It's black")
  tab.reload()
  expect text_of(tab, ".count") == "2 grains"
  measure(tab, 1, 57, 24, "It shines")
  go_to_deep_2(tab)
  expect text_of(tab, ".count") == "1 grain"
  expect tab.stored(:unsent, "notebooks.replaced") == one_bad_reading
}

test "text that isn't a shelf at all is set aside whole, and the page goes on" {
  cut_short = one_bad_reading[..100]
  tab = open_from_text(cut_short)
  expect text_of(tab, ".count") == "0 grains"
  measure(tab, 47, 33, 31, "It shines")
  expect text_of(tab, ".count") == "1 grain"
  expect tab.stored(:unsent, "notebooks.unread") == cut_short
}

const earlier_notebooks = `
  {"notebooks": {
    "deep/2": [
      {"turn": 0, "tilt": 0, "stance": "flat", "grain": 1},
      {"turn": 0, "tilt": 0, "stance": "flat", "grain": 2}
    ],
    "young/2": [{"turn": 0, "tilt": 0, "stance": "flat", "grain": 3}]
  }}
  `

// Earlier versions saved in :local.
fn open_after_upgrade() -> BrowserTab {
  tab = open_lab()
  tab.store(:local, "slice", `{"core": "deep", "number": 2}`)
  tab.store(:local, "notebooks", earlier_notebooks)
  tab.reload()
  tab
}

test "an earlier version's slice and notebooks are kept, and added to" {
  tab = open_after_upgrade()
  expect tab.value("Core") == "deep" and text_of(tab, ".count") == "2 grains"
  measure(tab, 5, 60, 20, "It shines")
  tab.reload()
  expect text_of(tab, ".count") == "3 grains"
  choose_core(tab, :young)
  tab.reload()
  expect tab.value("Slice") == "2" and text_of(tab, ".count") == "1 grain"
}

test "an earlier version's readings don't come back once they've all been erased" {
  tab = open_after_upgrade()
  for core in [Core.young, :deep] {
    choose_core(tab, core)
    tab.click("Start over")
    tab.click("Erase")
  }

  tab.reload()
  expect text_of(tab, ".count") == "0 grains"
}

const notice = "Some of your saved readings couldn't be read, so they've been left out."

test "a student is told that a reading was left out" {
  expect open_from_text(one_bad_reading).is_visible(notice)
}

test "the notice shows on every screen just when something saved is left out, until the next save" {
  set_time_limit(2m)
  area = each(TabStorageArea.local, :unsent)
  (saved, is_damaged) = each(
    (one_bad_reading, true),
    (one_bad_reading[..100], true),
    (`{"notebooks": {"young/1": 7}}`, true),
    (one_bad_reading.replace("91", "90")[..], false),
  )

  tab = open_lab()
  expect not tab.is_visible(notice)
  tab.store(area, "notebooks", saved)
  tab.reload()
  for screen in ["Debrief", "How it works", "Bench"] {
    tab.click(role(:tab, screen))
    expect tab.is_visible(notice) == is_damaged
  }

  record_next_grain(tab)
  expect not tab.is_visible(notice)
}

test "an earlier version's text counts for the notice only while today's has never been saved" {
  sound = one_bad_reading.replace("91", "90")
  (earlier, today) = (each(one_bad_reading, sound[..]), each(one_bad_reading, sound[..]))
  tab = open_lab()
  tab.store(:local, "notebooks", earlier)
  tab.store(:unsent, "notebooks", today)
  tab.reload()
  expect tab.is_visible(notice) == (today != sound)
}
