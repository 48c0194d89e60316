// What a student is told when the browser won't save their notebooks.
import test_tabs { BrowserTab, css, role }
import ./helpers { measure, open_lab, text_of }

with test_tabs

const warning = "Your latest readings aren't saved on this device. Download them from the debrief before you leave."

fn dismiss_any_notice(tab: BrowserTab) {
  if tab.is_visible("Dismiss") { tab.click("Dismiss") }
}

test "with storage full, every screen warns that readings aren't saved, until they are" {
  tab = open_lab()
  tab.set_storage_full(true)
  measure(tab, 47, 33, 31, "It shines")
  dismiss_any_notice(tab)
  measure(tab, 1, 57, 24, "It shines")
  for screen in ["Bench", "How it works", "Debrief"] {
    tab.click(role(:tab, screen))
    expect tab.is_visible(warning) and tab.count(css("[role=alert] button")) == 0
  }

  tab.click("Download as CSV")
  download = tab.downloads()[0].text()
  expect download.lines()[1..].map(line => line.cut(',').0) == ["1", "47"]

  tab.set_storage_full(false)
  tab.click(role(:tab, "Bench"))
  expect tab.is_visible(warning)
  measure(tab, 27, 76, 8, "It's black")
  expect not tab.is_visible(warning)
  tab.reload()
  expect text_of(tab, ".count") == "3 grains" and not tab.is_visible(warning)
}
