// A second click lands on whatever the first has left under the pointer.
import test_tabs { BrowserTab, css, role, wait }
import ./helpers {
  buttons_in, careless, first_grains, grain, open_lab, open_with, set, start_again, store_readings,
  text_of,
}

with test_tabs

test "on any of the bench's buttons, a double click leaves the notebook as one click does" {
  set_time_limit(3m)
  step = each(0..=4)
  tab = open_lab()
  start_again(tab, step)
  labels = buttons_in(tab, ".workbench")
  expect labels.has("Undo last reading")
  for label in labels {
    notebooks = [false, true].map(is_double => {
      if is_double { tab.double_click(label) } else { tab.click(label) }
      saved = tab.stored(:unsent, "notebooks")
      start_again(tab, step)
      saved
    })

    expect notebooks[0] == notebooks[1]
  }
}

type Pointer = mouse | finger

// Presses twice at a button's middle, whatever is there by the second press.
fn press_twice(tab: BrowserTab, target: Str, pointer: Pointer) {
  if pointer == :mouse { return tab.double_click(target) }
  tab.hover(target)
  button = tab.bounding_box(target)
  tab.tap(target)
  lab = tab.bounding_box(css(".lab"))
  tab.finger_down(
    css(".lab"),
    button.x + button.width / 2.0 - lab.x,
    button.y + button.height / 2.0 - lab.y,
  )
  tab.finger_up()
}

fn open_end_of_debrief(tab: BrowserTab) {
  wait(1s)
  tab.click(role(:tab, "Debrief"))
  tab.scroll_by(css(".debrief > header"), 0.0, 9000.0)
}

test "a double click or tap on Measure again gives step 1 for that row's grain" {
  set_time_limit(2m)
  ((width, height), pointer) = (each((1024, 768), (900, 700), (1080, 810)), each(Pointer.all))
  tab = open_with(:young, careless(first_grains(12)))
  tab.resize(width, height)
  for number in 1..=12 {
    open_end_of_debrief(tab)
    press_twice(tab, "Measure again: grain {number}", pointer)
    expect text_of(tab, ".grain-name, .coach header .muted, .turn-angle")
      == "Grain {number} | Step 1 of 4 | 0°"
  }

  tab.click(grain(47))
  expect text_of(tab, ".grain-name") == "Grain 47"
}

// The second press is a little off, and slips before it lets go, as a hand's does. It's made at a
// point of the window, so it lands on whatever is there.
fn expect_second_press_does_nothing(tab: BrowserTab, target: Str, pointer: Pointer) {
  tab.hover(target)
  button = tab.bounding_box(target)
  if pointer == :mouse { tab.click(target) } else { tab.tap(target) }
  after_one = tab.screen()
  (lab, corner) = (css(".lab"), tab.bounding_box(css(".lab")))
  x = button.x + button.width / 2.0 - corner.x + 3.0
  y = button.y + button.height / 2.0 - corner.y
  for slip in [0.0, 12.0] {
    if pointer == :mouse {
      tab.point_at(lab, x, y)
      tab.pointer_down()
      tab.point_at(lab, x, y + slip)
      tab.pointer_up()
    } else {
      tab.finger_down(lab, x, y)
      if slip > 0.0 { tab.finger_move(lab, x, y + slip) }
      tab.finger_up()
    }

    expect tab.screen() == after_one
  }

  wait(1s)
}

// At these sizes, the button comes over the slice and each of the coach's controls in turn.
test "whatever part of the bench takes the place of Measure again, a second press does nothing" {
  set_time_limit(3m)
  (width, heights) = each(
    (390, [400, 600, 860, 960, 980, 1020, 1060, 1080]),
    (667, [200, 260, 320, 375, 440, 500, 560, 620]),
    (1024, [300, 400, 450, 500, 550, 600, 700, 768]),
  )
  pointer = each(Pointer.all)
  tab = open_with(:young, careless([7]))
  for height in heights {
    tab.resize(width, height)
    open_end_of_debrief(tab)
    expect_second_press_does_nothing(tab, "Measure again: grain 7", pointer)
    expect tab.is_visible("Grain 7")
  }
}

test "nor does it after the other buttons that bring the slice under the pointer" {
  set_time_limit(2m)
  ((width, height), pointer) = (each((390, 800), (667, 375), (1280, 800)), each(Pointer.all))
  tab = open_lab()
  tab.resize(width, height)
  tab.click(role(:tab, "Debrief"))
  expect_second_press_does_nothing(tab, "Go to the bench", pointer)
  store_readings(tab, careless([7]))
  for label in ["Keep them", "Erase"] {
    tab.click("Start over")
    wait(1s)
    expect_second_press_does_nothing(tab, label, pointer)
  }

  tab.scroll_by(css(".lab"), 0.0, -9000.0)
  tab.scroll_by(css(".lab"), 0.0, tab.bounding_box("Pick one at random").y - 150.0)
  expect_second_press_does_nothing(tab, "Pick one at random", pointer)
}

// Picking a grain levels the stage, which slides another grain under the pointer.
test "a double click on a tilted slice picks the grain that was clicked first" {
  tab = open_lab()
  set(tab, "Tilt", 45)
  tab.hover(grain(73))
  for _ in 0..2 {
    tab.pointer_down()
    tab.pointer_up()
    wait(300ms)
  }

  expect text_of(tab, ".grain-name") == "Grain 73"
}
