// Whether all of the debrief's table can be seen without scrolling sideways.
import test_tabs { BrowserTab, css, role, wait }
import ./helpers { open_lab, store_readings }

with test_tabs

const three_grains = `
  [
    {"grain": 1, "turn": 147, "tilt": 0, "stance": "upright"},
    {"grain": 19, "turn": 137, "tilt": 6, "stance": "upright"},
    {"grain": 47, "turn": 33, "tilt": 31, "stance": "flat"}
  ]
  `

fn expect_whole(tab: BrowserTab, width: Int) {
  tab.resize(width, 800)
  wait(200ms)

  // The page, the box that the table scrolls in, and each cell, which would end its text in "…".
  for holder in ["html", ".grains :has(> table)", ".grains td", ".grains td button"] {
    expect not tab.overflows_horizontally(css(holder))
  }

  panel = tab.bounding_box(css(".grains"))
  for part in tab.bounding_boxes(css(".grains :is(td, td button)")) {
    expect panel.x <= part.x and part.x + part.width <= panel.x + panel.width
  }
}

test "every value and button is whole on a phone, a tablet and a laptop" {
  tab = open_lab()
  store_readings(tab, three_grains)
  tab.click(role(:tab, "Debrief"))
  expect_whole(tab, each(390, 768, 1024, 1280))
  expect tab.is_visible("Upright and flat swapped")
  expect tab.bounding_boxes(css(".grains td")).size == 3 * 8
}
