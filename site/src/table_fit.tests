// Whether all of the debrief's table can be seen without scrolling sideways.
import test_tabs { BrowserTab, css, wait }
import ./helpers { careless, debrief_of, first_grains, reading_at }
import ./rules/axis { Axis }
import ./rules/reading { Reading }

with test_tabs

const three_grains: List<Reading> = [
  Reading { grain: 1, turn: 147, tilt: 0, stance: :upright },
  Reading { grain: 19, turn: 137, tilt: 6, stance: :upright },
  Reading { grain: 47, turn: 33, tilt: 31, stance: :flat },
]

fn expect_whole(tab: BrowserTab, width: Int) {
  tab.resize(width, 800)
  wait(200ms)

  // Each of these could hide something: by scrolling, or by ending its text in "…".
  for holder in ["html", ".grains :has(> table)", ".grains :is(td, th:not(:last-child), button)"] {
    expect not tab.overflows_horizontally(css(holder))
  }

  panel = tab.bounding_box(css(".grains"))
  for part in tab.bounding_boxes(css(".grains :is(td, th, button)")) {
    expect panel.x <= part.x and part.x + part.width <= panel.x + panel.width
  }

  // A heading that wraps has to stay in its row. Cards have no such row.
  if tab.is_visible(css(".grains th")) {
    row = tab.bounding_box(css(".grains thead"))
    for words in tab.bounding_boxes(css(".grains th button *")) {
      expect row.y <= words.y and words.y + words.height <= row.y + row.height
    }
  }
}

test "every value and button is whole on a phone, a tablet and a laptop" {
  tab = debrief_of(:young, three_grains)
  expect_whole(tab, each(390, 768, 1024, 1280))
  expect tab.is_visible("Upright and flat swapped")
  expect tab.bounding_boxes(css(".grains td")).size == 3 * 8
}

// Grain 7 is truly at 304°, 53°, which gives its line the most digits.
test "the line under an off-target verdict is whole, and below the verdict" {
  tab = debrief_of(:young, [reading_at(7, Axis(184, 38))])
  for width in [320, 390, 768, 800, 1024, 1280] {
    expect_whole(tab, width)
    expect tab.is_visible("Bearing out by 120°, lean by 15°")
    (verdict, line) = (tab.bounding_box(css(".verdict")), tab.bounding_box(css(".out-by")))
    cell = tab.bounding_box(css("td:has(.out-by)"))
    expect verdict.y + verdict.height <= line.y and line.y + line.height <= cell.y + cell.height
  }
}

// Grain 19's row has the longest verdict and the longest angles.
test "a full notebook's table is whole at every width, from a small phone to a wide screen" {
  set_time_limit(5m)
  swapped = Reading { grain: 19, turn: 137, tilt: 10, stance: :upright }
  tab = debrief_of(:young, careless(first_grains(90)) + [swapped])
  for width in 320..=1600 by 20 { expect_whole(tab, width) }

  // The columns have the least room where they've only just taken over from the cards.
  for width in 765..=860 { expect_whole(tab, width) }
  expect tab.is_visible("Upright and flat swapped")
}
