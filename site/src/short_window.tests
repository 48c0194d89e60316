// Whether the coach can be seen and used in a window that's short, or zoomed far in.
import test_tabs { BoundingBox, BrowserTab, css }
import ./helpers { answer, eyepiece, grain, open_lab, set, skip_to_step }

with test_tabs

const meter = ".coach .meter"
const slider = ".coach input"

fn open_at_size(width: Int, height: Int) -> BrowserTab {
  tab = open_lab()
  tab.resize(width, height)
  tab
}

// Turns the wheel until a part's foot is at the window's, which is as far from a pinned stage as it
// can be.
fn scroll_to(tab: BrowserTab, part: BoundingBox, height: Int) {
  tab.scroll_by(css(".lab"), 0.0, (part.y + part.height - F64(height)).ceil())
}

fn is_in_sight(tab: BrowserTab, part: BoundingBox, height: Int) -> Bool {
  0.0 <= part.y
    and part.y + part.height <= F64(height)
    and not part.overlaps(tab.bounding_box(css(".stage")))
}

fn bring_into_sight(tab: BrowserTab, target: Str, height: Int) {
  scroll_to(tab, tab.bounding_box(target), height)
  expect is_in_sight(tab, tab.bounding_box(target), height)
}

test "zoomed far in, a grain can be measured by pointer and scrolling, with the meter to be seen" {
  (width, height) = each((455, 217), (320, 200))
  tab = open_at_size(width, height)
  tab.click(grain(47))
  for (dial, degrees, label) in [
    ("Turn", 33, "It's dark"),
    ("Tilt", 0, "It stays dark"),
    ("Tilt", 31, "It's dark"),
    ("", 0, "It shines"),
  ] {
    bring_into_sight(tab, css(meter), height)
    if dial != "" {
      bring_into_sight(tab, css(slider), height)
      set(tab, dial, degrees)
    }

    bring_into_sight(tab, label, height)
    answer(tab, label)
  }

  expect tab.is_visible("Grain 47 is on the plot, at bearing 57°, lean 59°.")
}

test "a phone on its side shows the whole slice, the meter and the slider together" {
  tab = open_at_size(667, 375)
  tab.click(grain(47))
  for label in ["It's dark", "It stays dark", "It's dark"] {
    bring_into_sight(tab, css(slider), 375)
    expect is_in_sight(tab, tab.bounding_box(css(meter)), 375)
    slice = tab.bounding_box(eyepiece())
    expect 0.0 <= slice.y and slice.y + slice.height <= 375.0
    answer(tab, label)
  }
}

test "an upright phone keeps the stage pinned over the coach" {
  (width, height, size) = each((390, 800, 352.0), (320, 480, 240.0))
  tab = open_at_size(width, height)
  tab.click(grain(47))
  tab.scroll_by(css(".lab"), 0.0, 400.0)
  expect tab.bounding_box(eyepiece())
    == BoundingBox { x: (F64(width) - size) / 2.0, y: 0.0, width: size, height: size }
}

// The sizes include those on each side of where the layout changes.
test "in every step, each part of the coach can come into sight whole, from 320 × 200 up" {
  set_time_limit(3m)
  step = each(0..=4)
  tab = open_lab()
  skip_to_step(tab, step)
  for width in [320, 447, 448, 600, 735, 736, 1200] {
    for height in [200, 300, 447, 448, 700] {
      tab.resize(width, height)
      expect not tab.overflows_horizontally(css("html"))
      for place in 1..=tab.count(css(".coach > *")) {
        bring_into_sight(tab, css(".coach > :nth-child({place})"), height)
      }
    }
  }
}
