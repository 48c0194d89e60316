import test_tabs { wait }
import ./helpers {
  answer, ask, choose_core, choose_slice, grain, open_lab, set, start_tilt_test, text_of,
}
import ./rules/core { Core }

with test_tabs

test "Show me leads through every step to the true axis" {
  tab = open_lab()
  tab.click(grain(36))
  for label in ["It's dark", "It lights up", "It's dark", "It shines"] {
    expect ask(tab).ends_with("Press “{label}”.")
    answer(tab, label)
  }

  expect tab.is_visible("Grain 36 is on the plot, at bearing 1°, lean 51°.")
}

test "the tutor lets go of the stage once the student moves it, or moves on" {
  tab = open_lab()
  tab.click(grain(47))
  tab.click("Show me")
  wait(200ms)
  set(tab, "Turn", 200)
  expect text_of(tab, ".turn-angle") == "200°"

  tab.click("Show me")
  tab.click("Cancel")
  stopped_at = text_of(tab, ".turn-angle")
  wait(3s)
  expect text_of(tab, ".turn-angle") == stopped_at and stopped_at != "213°"
}

test "advice about one step isn't left on show in another" {
  tab = open_lab()
  tab.click(grain(47))
  answer(tab, "It's dark")
  expect ask(tab) == "The grain isn't dark when the stage is level. Go back to step 1."
  tab.click("Back")
  expect text_of(tab, ".advice") == ""
}

test "the tutor sends back a student who skipped step 3, and then finds the tilt" {
  tab = open_lab()
  start_tilt_test(tab, 47, 33)
  for label in ["It stays dark", "It's dark"] { answer(tab, label) }
  expect ask(tab) == "The grain wasn't dark at this tilt. Go back to step 3."
  answer(tab, "Back")
  _ = ask(tab)
  expect text_of(tab, ".tilt-angle") == "31°" and text_of(tab, ".level") == "Dark · 0"
}

test "the debrief says that the tutor helped" {
  tab = open_lab()
  tab.click(grain(47))
  _ = ask(tab)
  for label in ["It's dark", "It stays dark", "It's dark", "It shines"] { answer(tab, label) }
  tab.click("See the debrief")
  expect text_of(tab, ".basis").ends_with("The tutor helped with 1 grain.")
}

// Grain 56 of the deep ice leans by 4°, so it reads Dark all the way round.
test "the tutor accepts in step 4 the tilt that it chose in step 3, even if that's only Dim" {
  tab = open_lab()
  choose_core(tab, :deep)
  start_tilt_test(tab, 56, 19)
  answer(tab, "It stays dark")
  expect ask(tab) == "This is as dark as it gets. Press “It's dark”."
  expect text_of(tab, ".level") == "Dim · 4"
  answer(tab, "It's dark")
  expect ask(tab).ends_with("Press “It's black”.")
}

test "step 1 asks for a meter at 0" {
  tab = open_lab()
  tab.click(grain(47))
  expect text_of(tab, ".instruction p")
    == "Drag the slice round until the outlined grain is as black as it gets, and the meter reads 0. If it reads 0 all the way round, any turn will do."
}

test "the tutor puts a glow in the right direction down to step 1, if that was left above 0" {
  (core, number, turn, left_at, glow) =
    each((Core.young, 47, 34, "Dark · 3", "Dim · 6"), (Core.deep, 56, 19, "Dark · 2", "Dim · 14"))

  tab = open_lab()
  choose_core(tab, core)
  start_tilt_test(tab, number, turn)
  expect text_of(tab, ".level") == left_at
  expect ask(tab) == "It glows only because step 1 was left above 0. Press “It stays dark”."
  expect text_of(tab, ".level") == glow
}

// Grain 68 of the deep ice's second slice leans by 2° toward 328°.
test "the tutor says that either line will do, if a grain glows though step 1 was left at 0" {
  tab = open_lab()
  choose_core(tab, :deep)
  choose_slice(tab, "2")
  start_tilt_test(tab, 68, 142)
  expect text_of(tab, ".level") == "Dark · 0"
  expect ask(tab)
    == "This axis is so nearly upright that either line will do. Press “It stays dark”."
  expect text_of(tab, ".level") == "Dim · 5"

  // The coach's rule would contradict that, so it's hidden until the student moves the stage.
  rule = "Any reading above “Dark”, even “Dim”, counts as lighting up."
  expect not tab.is_visible(rule)
  set(tab, "Tilt", 10)
  expect tab.is_visible(rule) and text_of(tab, ".advice") == ""
}

test "the tutor says that tilting hardly lights a grain that stays Dark" {
  tab = open_lab()
  start_tilt_test(tab, 47, 33)
  expect ask(tab)
    == "Tilting hardly lights it, so the axis is on the blue line. Press “It stays dark”."
  expect text_of(tab, ".level") == "Dark · 0"
}
