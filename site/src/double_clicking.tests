// A second click lands on whatever the first has left under the pointer.
import test_tabs { BrowserTab, css, role, wait }
import ./helpers { first_grains, grain, open_lab, readings_of, store_readings, text_of }

with test_tabs

// Goes back to a bench with three readings, and on to this step. In step 0, no grain is picked.
fn start_at(tab: BrowserTab, step: Size) {
  // The first Escape closes any question, and the second cancels any measurement.
  tab.press("escape")
  tab.click(role(:tab, "Bench"))
  tab.press("escape")
  store_readings(tab, readings_of([4, 5, 6]))
  for key in ["n", "a", "a", "a"][..step] { tab.press(key) }
}

test "on any of the bench's buttons, a double click leaves the notebook as one click does" {
  set_time_limit(3m)
  step = each(0..=4)
  tab = open_lab()
  start_at(tab, step)
  labels = tab.texts(css(".workbench button")).filter(label => not label.is_blank())
  expect labels.has("Undo last reading")
  for label in labels {
    notebooks = [false, true].map(is_double => {
      if is_double { tab.double_click(label) } else { tab.click(label) }
      saved = tab.stored(:unsent, "notebooks")
      start_at(tab, step)
      saved
    })

    expect notebooks[0] == notebooks[1]
  }
}

type Pointer = mouse | finger

// Presses twice at a button's middle, whatever is there by the second press.
fn press_twice(tab: BrowserTab, target: Str, pointer: Pointer) {
  if pointer == :mouse { return tab.double_click(target) }
  tab.hover(target)
  button = tab.bounding_box(target)
  tab.tap(target)
  lab = tab.bounding_box(css(".lab"))
  tab.finger_down(
    css(".lab"),
    button.x + button.width / 2.0 - lab.x,
    button.y + button.height / 2.0 - lab.y,
  )
  tab.finger_up()
}

fn open_end_of_debrief(tab: BrowserTab) {
  wait(1s)
  tab.click(role(:tab, "Debrief"))
  tab.scroll_by(css(".debrief > header"), 0.0, 9000.0)
}

test "a double click or tap on Measure again gives step 1 for that row's grain" {
  set_time_limit(2m)
  ((width, height), pointer) = (each((1024, 768), (900, 700), (1080, 810)), each(Pointer.all))
  tab = open_lab()
  tab.resize(width, height)
  store_readings(tab, readings_of(first_grains(12)))
  for number in 1..=12 {
    open_end_of_debrief(tab)
    press_twice(tab, "Measure again: grain {number}", pointer)
    expect text_of(tab, ".grain-name, .coach header .muted, .turn-angle")
      == "Grain {number} | Step 1 of 4 | 0°"
  }

  tab.click(grain(47))
  expect text_of(tab, ".grain-name") == "Grain 47"
}
