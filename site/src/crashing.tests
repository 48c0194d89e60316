// What a student still has after the browser is killed.
import test_tabs { BrowserTab, TabStorageArea }
import ./helpers { choose_core, measure, open_lab, text_of }

with test_tabs

// A killed browser can lose its last minute of saves in any area but :unsent. These tests take
// less.
fn crash(tab: BrowserTab) {
  for key in tab.stored_keys(:local) { tab.store(:local, key, none, is_heard: false) }
  tab.reload()
}

test "a crash loses neither a reading nor the choice of slice" {
  tab = open_lab()
  choose_core(tab, :deep)
  measure(tab, 5, 60, 20, "It shines")
  crash(tab)
  expect tab.value("Core") == "deep" and text_of(tab, ".count") == "1 grain"
  expect tab.is_visible("Grain 5 is on the plot, at bearing 30°, lean 70°.")
}

test "whatever a student does, nothing is saved where a crash could lose it" {
  set_time_limit(2m)
  tab = open_lab()
  choose_core(tab, :deep)
  for number in [5, 6] { measure(tab, number, 60, 20, "It shines") }
  for label in ["Undo last reading", "Start over", "Erase"] { tab.click(label) }
  tab.run_random_steps(40)
  for area in [TabStorageArea.local, :session, :device, :tab] {
    expect tab.stored_keys(area).is_empty()
  }
}

test "a crash doesn't lose the weighting" {
  tab = open_lab()
  tab.click("By area")
  crash(tab)
  expect text_of(tab, "[aria-pressed=true]") == "By area"
}
