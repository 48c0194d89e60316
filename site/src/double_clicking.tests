// A second click lands on whatever the first has left under the pointer.
import test_tabs { BrowserTab, css, wait }
import ./helpers { open_lab, readings_of, store_readings, text_of }

with test_tabs

// A bench with three readings, after these keys.
fn bench_after(keys: [Str]) -> BrowserTab {
  tab = open_lab()
  store_readings(tab, readings_of([4, 5, 6]))
  for key in keys { tab.press(key) }
  tab
}

test "on any of the bench's buttons, a double click leaves the notebook as one click does" {
  set_time_limit(3m)
  keys = ["n", "a", "a", "a"][..each(0..=4)]
  labels = {
    tab = bench_after(keys)
    found = tab.texts(css(".workbench button")).filter(label => not label.is_blank())
    tab.close()
    found
  }

  expect labels.has("Undo last reading")
  for label in labels {
    notebooks = [false, true].map(is_double => {
      tab = bench_after(keys)
      if is_double { tab.double_click(label) } else { tab.click(label) }
      saved = tab.stored(:unsent, "notebooks")
      tab.close()
      saved
    })

    expect notebooks[0] == notebooks[1]
  }
}
