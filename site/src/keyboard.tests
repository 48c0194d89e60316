import test_tabs { BrowserTab, css, role, wait }
import ./helpers { careless, choose_slice, eyepiece, measure, open_lab, open_with, text_of }
import ./rules/slice { GrainNumber }

with test_tabs

// Grain 1's axis is at bearing 33 and leans by 66, so it's dark at a turn of -33 and of 57.
test "a grain can be measured with the keyboard alone" {
  tab = open_lab()
  tab.press("n")
  for key in ["shift+left", "left"] {
    for _ in 0..3 { tab.press(key) }
  }

  expect text_of(tab, ".turn-angle") == "327°"
  tab.press("a")
  tab.press("d")
  for key in ["shift+right", "right", "right"] {
    for _ in 0..2 { tab.press(key) }
  }

  tab.press("a")
  tab.press("d")
  expect tab.is_visible("Grain 1 is on the plot, at bearing 33°, lean 66°.")
}

test "S asks the tutor, and once step 1 is answered, N, P and R pick no other grain" {
  tab = open_lab()
  for key in ["n", "s"] { tab.press(key) }
  wait(3s)
  expect text_of(tab, ".turn-angle") == "327°"
  expect text_of(tab, ".advice") == "This is as dark as it gets. Press “It's dark”."
  for key in ["a", "n", "p", "r"] {
    tab.press(key)
    expect tab.is_visible("Grain 1") and tab.is_visible("Step 2 of 4")
  }
}

test "the grain numbers wrap round" {
  tab = open_lab()
  tab.press("p")
  expect text_of(tab, ".grain-name") == "Grain 90"
  tab.press("n")
  expect text_of(tab, ".grain-name") == "Grain 1"
}

test "a held key answers just one step" {
  tab = open_lab()
  tab.press("r")
  tab.key_down("a")
  for _ in 0..5 { tab.key_repeat("a") }
  tab.key_up("a")
  expect text_of(tab, ".instruction h2") == "Which of two directions?"
}

test "an arrow key moves just the slider that has the focus" {
  tab = open_lab()
  tab.press_in(css("input[aria-label=Tilt]"), "right")
  expect text_of(tab, ".dial output") == "0° | 1°"
}

test "the keys leave the bench alone while the debrief is open" {
  tab = open_lab()
  tab.click(role(:tab, "Debrief"))
  tab.press("n")
  tab.press("left")
  expect text_of(tab, ".dial output") == "0° | 0°" and tab.count(css(".grain-name")) == 0
}

test "a drag that's interrupted by a key doesn't go on to move the next step's dial" {
  tab = open_lab()
  tab.press("n")
  tab.point_at(eyepiece(), 0.0, -200.0)
  tab.pointer_down()
  tab.point_at(eyepiece(), 200.0, 0.0)
  tab.press("a")
  tab.point_at(eyepiece(), 0.0, 200.0)
  tab.pointer_up()
  expect text_of(tab, ".tilt-angle") == "0°"
  tab.press("escape")
  expect text_of(tab, ".turn-angle") == "90°"
}

fn after_undoing_grain_6() -> BrowserTab {
  tab = open_with(:young, careless([4, 5, 6]))
  tab.click("Undo last reading")
  tab
}

test "after a click on Undo and a key that picks a grain, Enter and Space take off nothing more" {
  (pick, tab) = (each("n", "p", "r"), after_undoing_grain_6())
  for key in [pick, "enter", "space"] { tab.press(key) }
  expect text_of(tab, ".count") == "2 grains"
  expect tab.is_visible("Step 1 of 4")
  if pick != "r" {
    expect text_of(tab, ".grain-name") == if pick == "n" { "Grain 6" } else { "Grain 4" }
  }
}

test "Undo still works for someone who tabs on to it" {
  tab = after_undoing_grain_6()
  tab.press("n")
  for _ in 0..12 {
    if not tab.is_focused("Undo last reading") { tab.press("tab") }
  }

  tab.press("enter")
  expect text_of(tab, ".count") == "1 grain"
}

test "after a click on the Bench tab and N, an arrow turns the stage" {
  tab = open_lab()
  tab.click(role(:tab, "Bench"))
  for key in ["n", "right"] { tab.press(key) }
  expect text_of(tab, ".grain-name, .turn-angle") == "Grain 1 | 1°"
}

test "after a click on the Bench tab alone, an arrow opens the debrief" {
  tab = open_lab()
  tab.click(role(:tab, "Bench"))
  tab.press("right")
  expect tab.is_visible("Nothing to mark yet")
}

fn picked_by(tab: BrowserTab, key: Str) -> Text {
  tab.press(key)
  text_of(tab, ".grain-name")
}

test "N and P go on from the last reading, so N and four answers measure one grain after another" {
  tab = open_lab()
  measure(tab, 5, 0, 0, "It shines")
  for number in 6..=8 {
    expect picked_by(tab, "n") == "Grain {number}"
    for _ in 0..4 { tab.press("a") }
  }

  expect text_of(tab, ".count") == "4 grains"
  tab.reload()
  expect picked_by(tab, "n") == "Grain 9"
  tab.press("escape")
  expect picked_by(tab, "p") == "Grain 7"
  tab.press("escape")
  tab.click("Undo last reading")
  expect picked_by(tab, "n") == "Grain 8"
  choose_slice(tab, "2")
  tab.click(role(:tab, "Bench"))
  expect picked_by(tab, "n") == "Grain 1"
}

test "N and P wrap round from the last reading too" {
  (last, key, expected) = each((90, "n", "Grain 1"), (1, "p", "Grain 90"))
  tab = open_with(:young, careless([40, last]))
  expect picked_by(tab, key) == expected
}

type Move = next | previous | record | cancel | undo | reload
type Few<T> = List<T> where it.size <= 12

test "N and P step from the picked grain, or else from the last that was read" (
  at_first: Few<GrainNumber>,
  moves: Few<Move>,
) {
  var notebook = at_first.map(number => Int(number)), picked: Int? = none
  tab = open_with(:young, careless(notebook))
  for move in moves {
    from = if picked is none { notebook.last() } else { picked }
    match move {
      :next => {
        tab.press("n")
        picked = if from is some(number) and number < 90 { number + 1 } else { 1 }
      }
      :previous => {
        tab.press("p")
        picked = if from is some(number) and number > 1 { number - 1 } else { 90 }
      }
      :record => {
        for _ in 0..4 { tab.press("a") }
        if picked.take() is some(number) { notebook.push(number) }
      }
      :cancel | :reload => {
        if move == :cancel { tab.press("escape") } else { tab.reload() }
        picked = none
      }
      :undo => if notebook.pop() is not none { tab.click("Undo last reading") }
    }

    expect text_of(tab, ".grain-name") == (picked.map(number => "Grain {number}") else "")
  }
}
