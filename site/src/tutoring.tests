import test_tabs { wait }
import ./helpers { answer, ask, choose_core, grain, open_lab, set, start_tilt_test, text_of }

with test_tabs

test "Show me leads through every step to the true axis" {
  tab = open_lab()
  tab.click(grain(36))
  for label in ["It's dark", "It lights up", "It's dark", "It shines"] {
    expect ask(tab).ends_with("Press “{label}”.")
    answer(tab, label)
  }

  expect tab.is_visible("Grain 36 is on the plot, at bearing 1°, lean 51°.")
}

test "the tutor lets go of the stage once the student moves it, or moves on" {
  tab = open_lab()
  tab.click(grain(47))
  tab.click("Show me")
  wait(200ms)
  set(tab, "Turn", 200)
  expect text_of(tab, ".turn-angle") == "200°"

  tab.click("Show me")
  tab.click("Cancel")
  stopped_at = text_of(tab, ".turn-angle")
  wait(3s)
  expect text_of(tab, ".turn-angle") == stopped_at and stopped_at != "213°"
}

test "advice about one step isn't left on show in another" {
  tab = open_lab()
  tab.click(grain(47))
  answer(tab, "It's dark")
  expect ask(tab) == "The grain isn't dark when the stage is level. Go back to step 1."
  tab.click("Back")
  expect text_of(tab, ".advice") == ""
}

test "the debrief says that the tutor helped" {
  tab = open_lab()
  tab.click(grain(47))
  _ = ask(tab)
  for label in ["It's dark", "It stays dark", "It's dark", "It shines"] { answer(tab, label) }
  tab.click("See the debrief")
  expect text_of(tab, ".basis").ends_with("The tutor helped with 1 grain.")
}

// Grain 56 of the deep ice leans by 4°, so it's dark all the way round and any turn will do.
test "the tutor accepts in step 4 the tilt that it chose in step 3, even if that's only Dim" {
  tab = open_lab()
  choose_core(tab, :deep)
  start_tilt_test(tab, 56, 19)
  answer(tab, "It stays dark")
  expect ask(tab) == "This is as dark as it gets. Press “It's dark”."
  expect text_of(tab, ".level") == "Dim · 4"
  answer(tab, "It's dark")
  expect ask(tab).ends_with("Press “It's black”.")
}
