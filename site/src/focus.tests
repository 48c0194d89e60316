// What Enter, Space and the arrows do after one of the bench's keys.
import test_tabs
import ./helpers { buttons_in, open_lab, start_again, text_of }
import ./keys

with test_tabs

test "once a key has picked a grain, Enter, Space and an arrow only turn the stage, whatever had the focus" {
  set_time_limit(2m)
  (step, pick) = (each(0, 1), each("n", "p", "r"))
  tab = open_lab()
  start_again(tab, step)
  for control in buttons_in(tab, ".lab") + ["Turn", "Turn 1° more"] {
    start_again(tab, step)
    tab.press_in(control, pick)
    picked = tab.screen()
    for key in ["enter", "space"] {
      tab.press(key)
      expect tab.screen() == picked
    }

    tab.press("right")
    expect tab.is_visible("Step 1 of 4") and text_of(tab, ".turn-angle") == "1°"
  }
}

test "in any step, after any of the bench's keys, Enter and Space press no button outside the coach" {
  set_time_limit(2m)
  step = each(0..=4)
  tab = open_lab()
  start_again(tab, step)
  for control in buttons_in(tab, ".record") {
    for command in keys.commands {
      start_again(tab, step)
      tab.press_in(control, command.keys)
      before = tab.screen()
      for key in ["enter", "space"] {
        tab.press(key)
        expect tab.screen() == before
      }
    }
  }
}

test "someone who has tabbed to an answer can still nudge the stage, and then give it by Enter" {
  tab = open_lab()
  start_again(tab, 1)
  tab.press_in("It's dark", "right")
  tab.press("enter")
  expect tab.is_visible("Step 2 of 4")
}
