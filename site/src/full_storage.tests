// What a student is told when the browser won't save their notebooks.
import random
import test_tabs { BrowserTab, css, role }
import ./helpers { download, measure, open_lab, record_next_grain, text_of }
import ./rules/notebook
import ./rules/shelf { Label }

with test_tabs

const warning = "Your latest readings aren't saved on this device. Download them from the debrief before you leave."

fn dismiss_any_notice(tab: BrowserTab) {
  if tab.is_visible("Dismiss") { tab.click("Dismiss") }
}

test "with storage full, every screen warns that readings aren't saved, until they are" {
  tab = open_lab()
  tab.set_storage_full(true)
  measure(tab, 47, 33, 31, "It shines")
  dismiss_any_notice(tab)
  measure(tab, 1, 57, 24, "It shines")
  for screen in ["Bench", "How it works", "Debrief"] {
    tab.click(role(:tab, screen))
    expect tab.is_visible(warning) and tab.count(css("[role=alert] button")) == 0
  }

  expect download(tab)[1..].map(line => line.cut(',').0) == ["1", "47"]

  tab.set_storage_full(false)
  tab.click(role(:tab, "Bench"))
  expect tab.is_visible(warning)
  measure(tab, 27, 76, 8, "It's black")
  expect not tab.is_visible(warning)
  tab.reload()
  expect text_of(tab, ".count") == "3 grains" and not tab.is_visible(warning)
}

type Move = fill | free | record | undo | erase | change_weighting | record_in_other_tab | reload

// The grains that a reload would bring back.
fn saved_grains(tab: BrowserTab) -> Text {
  text = tab.stored(:unsent, "notebooks") else panic("nothing is saved")
  saved = shelf.from_text(text) else panic("it can't be read")
  notebook.summarize(saved.readings(Label {})).size.with_noun("grain", "grains")
}

test "the warning shows whenever the notebook differs from what's saved, and never after a good save" {
  set_time_limit(3m)
  var rng = random.new(each(1..=10))

  // Each notebook here has like readings of grains 1, 2, 3 and so on, so its count says all.
  (tab, other) = (open_lab(), open_lab())
  for _ in 0..3 { record_next_grain(tab) }
  tab.set_storage_full(true)

  // A tab that has fallen behind another can't save without erasing that one's readings.
  var is_full = true, had_no_room = false, is_behind = false
  for _ in 0..30 {
    move = Move.all[rng.below(Move.all.size)]
    if move is :undo | :erase and tab.is_disabled("Start over") { continue }
    match move {
      :fill | :free => {
        is_full = move == :fill
        tab.set_storage_full(is_full)
      }
      :record => record_next_grain(tab)
      :undo => tab.click("Undo last reading")
      :erase => for label in ["Start over", "Erase"] { tab.click(label) }
      :change_weighting => tab.click(css("[aria-pressed=false]"))
      :record_in_other_tab => if not is_full {
        record_next_grain(other)
        is_behind = had_no_room
      }
      :reload => {
        tab.reload()
        (had_no_room, is_behind) = (false, false)
      }
    }

    if move is :record | :undo | :erase { had_no_room = is_full or is_behind }
    dismiss_any_notice(tab)
    expect tab.is_visible(warning) or text_of(tab, ".count") == saved_grains(tab)
    expect had_no_room or not tab.is_visible(warning)
  }
}

test "the warning is in sight however the page is scrolled" {
  (width, height) = each((320, 200), (667, 375), (390, 800), (1280, 800))
  tab = open_lab()
  tab.resize(width, height)
  tab.set_storage_full(true)
  record_next_grain(tab)
  for screen in ["Bench", "Debrief", "How it works"] {
    tab.click(role(:tab, screen))
    for _ in 0..3 {
      box = tab.bounding_box(css("[role=alert]", text: warning))
      expect 0.0 <= box.y and box.y + box.height <= F64(height)
      tab.scroll_by(css("[role=alert]"), 0.0, 400.0)
    }
  }
}
