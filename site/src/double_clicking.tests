// A second click lands on whatever the first has left under the pointer.
import test_tabs { BrowserTab, css, role }
import ./helpers { open_lab, readings_of, store_readings }

with test_tabs

// Goes back to a bench with three readings, and on to this step. In step 0, no grain is picked.
fn start_at(tab: BrowserTab, step: Size) {
  // The first Escape closes any question, and the second cancels any measurement.
  tab.press("escape")
  tab.click(role(:tab, "Bench"))
  tab.press("escape")
  store_readings(tab, readings_of([4, 5, 6]))
  for key in ["n", "a", "a", "a"][..step] { tab.press(key) }
}

test "on any of the bench's buttons, a double click leaves the notebook as one click does" {
  set_time_limit(3m)
  step = each(0..=4)
  tab = open_lab()
  start_at(tab, step)
  labels = tab.texts(css(".workbench button")).filter(label => not label.is_blank())
  expect labels.has("Undo last reading")
  for label in labels {
    notebooks = [false, true].map(is_double => {
      if is_double { tab.double_click(label) } else { tab.click(label) }
      saved = tab.stored(:unsent, "notebooks")
      start_at(tab, step)
      saved
    })

    expect notebooks[0] == notebooks[1]
  }
}
