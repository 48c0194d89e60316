// What a student still has after the browser is killed.
import test_tabs { BrowserTab }
import ./helpers { choose_core, measure, open_lab, text_of }

with test_tabs

// A killed browser can lose its last minute of saves in any area but :unsent. These tests take
// less.
fn crash(tab: BrowserTab) {
  for key in tab.stored_keys(:local) { tab.store(:local, key, none, is_heard: false) }
  tab.reload()
}

test "a crash loses neither a reading nor the choice of slice" {
  tab = open_lab()
  choose_core(tab, :deep)
  measure(tab, 5, 60, 20, "It shines")
  crash(tab)
  expect tab.value("Core") == "deep" and text_of(tab, ".count") == "1 grain"
  expect tab.is_visible("Grain 5 is on the plot, at bearing 30°, lean 70°.")
}
