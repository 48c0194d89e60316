// The debrief's three fabrics, and what it says moved the student's.
import test_tabs { BrowserTab, css, wait }
import ./helpers {
  careless, debrief_of, exactly, first_grains, open_with, quarter_turns_out, text_of,
}
import ./rules/core { Core }

with test_tabs

const more_care = "Measuring more carefully would help most."
const more_grains = "More grains, picked at random, would help most."
const by_chance = "Young ice has no real pattern, but by chance a few slices show a faint one."
const flowing_dozen = "0.54, 0.44, 0.02 | Girdle | Pole: bearing 307°, lean 89°"
const flowing_slice = "The whole slice | 0.52, 0.45, 0.03 | Girdle | Pole: bearing 311°, lean 89°"

fn row(tab: BrowserTab, number: Int) -> Text {
  text_of(tab, ".fabric-table tbody tr:nth-child({number}) td")
}

fn movement(tab: BrowserTab) -> Text { text_of(tab, ".movement") }

fn moved(by_measuring: Str, by_choice: Str) -> Text {
  "Your measuring moved the result by {by_measuring}, and your choice of grains by {by_choice}."
}

test "with fewer than five grains, the debrief gives no fabric" {
  count = each(0, 4, 5)
  tab = debrief_of(:deep, exactly(:deep, first_grains(count) + first_grains(count)))
  expect tab.is_visible("It takes 5 grains to work out the fabric.") == (count < 5)
  expect tab.count(css(".fabric-table tbody tr")) == if count < 5 { 0 } else { 3 }
  expect movement(tab).is_empty() == (count < 5)
}

test "exact readings leave only the choice of grains to improve, by count or by area" {
  tab = debrief_of(:flowing, exactly(:flowing, first_grains(12)))
  expect row(tab, 1) == "Your readings | {flowing_dozen}"
  expect row(tab, 2) == "Your grains' true axes | {flowing_dozen}" and row(tab, 3) == flowing_slice
  expect movement(tab) == "{moved("0.00", "0.07")} {more_grains}"
  tab.click("By area")
  expect row(tab, 1) == "Your readings | 0.57, 0.41, 0.02 | No clear pattern | None"
  expect movement(tab) == "{moved("0.00", "0.10")} {more_grains}"
}

test "quarter-turn mistakes change only the first row, and call for more care" {
  tab = debrief_of(:flowing, exactly(:flowing, first_grains(12)) + quarter_turns_out())
  expect row(tab, 1) == "Your readings | 0.51, 0.34, 0.15 | No clear pattern | None"
  expect row(tab, 2) == "Your grains' true axes | {flowing_dozen}" and row(tab, 3) == flowing_slice
  expect movement(tab) == "{moved("0.22", "0.07")} {more_care}"
}

test "the deep ice's twelve largest grains give the wrong main axis" {
  tab = debrief_of(:deep, exactly(:deep, [4, 18, 24, 25, 35, 45, 51, 62, 65, 67, 68, 73]))
  expect row(tab, 1)
    == "Your readings | 0.68, 0.19, 0.13 | Cluster | Main axis: bearing 81°, lean 38°"
  expect row(tab, 3)
    == "The whole slice | 0.74, 0.14, 0.12 | Cluster | Main axis: bearing 287°, lean 4°"
  expect movement(tab) == "{moved("0.00", "0.54")} {more_grains}"
  tab.click("By area")
  expect movement(tab) == "{moved("0.00", "0.36")} {more_grains}"
}

test "measuring every grain exactly leaves nothing to advise" {
  tab = debrief_of(:young, exactly(:young, first_grains(90)))
  for number in 1..=3 {
    expect row(tab, number).ends_with(" | 0.36, 0.34, 0.30 | No clear pattern | None")
  }

  expect movement(tab) == moved("0.00", "0.00")
}

test "the bench's weighting holds in the debrief, and changes no other card, nor the download" {
  tab = open_with(:deep, exactly(:deep, first_grains(12)))
  for label in ["By area", "See the debrief", "Download as CSV"] { tab.click(label) }
  expect text_of(tab, "[aria-pressed=true]") == "By area"
  expect row(tab, 1)
    == "Your readings | 0.76, 0.15, 0.09 | Cluster | Main axis: bearing 185°, lean 13°"
  others = tab.texts(css(".cards .panel, .grains"))
  for label in ["By count", "Download as CSV"] { tab.click(label) }
  expect row(tab, 1).contains("0.81, 0.11, 0.08")
  expect others.size == 4 and tab.texts(css(".cards .panel, .grains")) == others
  expect tab.downloads()[0].text() == tab.downloads()[1].text()
}

// The readings are all of one axis, so the student's own row is always a cluster.
fn young_debrief(number: Int, grains: Size) -> BrowserTab {
  debrief_of(:young, careless(first_grains(grains)), number: number)
}

test "a young slice that shows a pattern by count is said to do so by chance, under the rows" {
  tab = young_debrief(6, 5)
  expect row(tab, 3).starts_with("The whole slice | 0.44, 0.30, 0.26 | Cluster |")
  expect tab.texts(css(".fabric-table p")) == [by_chance, movement(tab)]
  tab.click("By area")
  expect row(tab, 3).contains("No clear pattern") and not tab.is_visible(by_chance)
}

test "a young slice's girdle is put down to chance too" {
  tab = young_debrief(9, 5)
  expect row(tab, 3).contains("Girdle") and tab.is_visible(by_chance)
}

test "the remark about chance goes by the whole young slice, as it's weighted, from five grains on" {
  (number, grains, by_count, by_area) =
    each((30, 5, false, true), (1, 5, false, false), (6, 4, false, false), (30, 4, false, false))

  tab = young_debrief(number, grains)
  expect tab.is_visible(by_chance) == by_count
  tab.click("By area")
  expect tab.is_visible(by_chance) == by_area
}

test "the pattern of flowing or deep ice is never put down to chance" {
  (core, pattern) = each((Core.flowing, "Girdle"), (Core.deep, "Cluster"))
  tab = debrief_of(core, exactly(core, first_grains(5)))
  tab.click(each("By count", "By area"))
  expect row(tab, 3).contains(pattern) and not tab.is_visible(by_chance)
}

test "the three fabrics are whole at every width" {
  set_time_limit(2m)
  tab = debrief_of(:deep, exactly(:deep, first_grains(12)))
  tab.click("By area")
  for width in 320..=1280 by 20 {
    tab.resize(width, 800)
    wait(200ms)
    for holder in ["html", ".fabric-table :has(> table)", ".fabric-table td"] {
      expect not tab.overflows_horizontally(css(holder))
    }
  }
}
