// The student's own fabric, as the bench shows it.
import test_tabs { BrowserTab, css }
import ./helpers {
  answer, choose_core, exactly, first_grains, measure, open_lab, open_with, place_of,
  quarter_turns_out, recorded_at, start_tilt_test, text_of,
}
import ./rules/axis { Axis }
import ./rules/core { Core }

with test_tabs

const too_few = "It takes 5 grains to work out the fabric."
const unclear = "No clear pattern | The axes may point every way, or you may need more grains."
const deep_dozen = "Strengths 0.81, 0.11, 0.08 | Cluster | Main axis: bearing 229°, lean 9°"
const flowing_dozen = "Strengths 0.54, 0.44, 0.02 | Girdle | Pole: bearing 307°, lean 89°"

const three_ways: List<Axis> = [
  Axis(0, 0), Axis(0, 0), Axis(0, 90), Axis(0, 90), Axis(90, 90), Axis(90, 90),
]

fn shown(tab: BrowserTab) -> Text { text_of(tab, ".fabric-summary p") }

test "the fabric follows recording, Undo, a change of slice and Start over" {
  tab = open_with(:deep, recorded_at(List.filled(4, Axis(90, 90))))
  flat = "Strengths 1.00, 0.00, 0.00 | Cluster | Main axis: bearing 90°, lean 90°"
  expect shown(tab) == too_few
  measure(tab, 5, 0, 0, "It shines")
  expect shown(tab) == flat
  measure(tab, 5, 0, 0, "It's black")
  expect shown(tab) == "Strengths 0.80, 0.20, 0.00 | Cluster | Main axis: bearing 90°, lean 90°"
  tab.click("Undo last reading")
  expect shown(tab) == flat
  choose_core(tab, :young)
  expect shown(tab) == too_few
  choose_core(tab, :deep)
  expect shown(tab) == flat
  for label in ["Start over", "Erase"] { tab.click(label) }
  expect shown(tab) == too_few
}

test "four grains of deep ice are too few" {
  expect shown(open_with(:deep, exactly(:deep, first_grains(4)))) == too_few
}

test "a dozen grains of deep ice are a cluster, and enough for a debrief" {
  tab = open_with(:deep, exactly(:deep, first_grains(12)))
  expect shown(tab) == deep_dozen
  expect tab.is_visible("That's enough for a debrief")
}

test "four quarter-turn mistakes blur a girdle, and four Undos bring it back" {
  tab = open_with(:flowing, exactly(:flowing, first_grains(12)) + quarter_turns_out())
  expect shown(tab) == "Strengths 0.51, 0.34, 0.15 | {unclear}"
  for _ in 0..4 { tab.click("Undo last reading") }
  expect shown(tab) == flowing_dozen
}

test "dots on opposite sides are one line, on any slice, in any order and from either end" {
  readings = recorded_at([Axis(90, 80), Axis(270, 80), Axis(90, 85), Axis(270, 85), Axis(90, 90)])
  tab = open_with(each(Core.young, Core.deep), each(readings, readings.reversed()))
  one_line = "Strengths 0.98, 0.02, 0.00 | Cluster | Main axis: bearing 90°, lean 90°"
  expect shown(tab) == one_line
  measure(tab, 1, 180, -10, "It shines")
  expect tab.is_visible("Grain 1 is on the plot, at bearing 90°, lean 80°.")
  expect shown(tab) == one_line
}

test "axes that point three ways equally have no clear pattern" {
  tab = open_with(:young, recorded_at(three_ways))
  expect shown(tab) == "Strengths 0.34, 0.33, 0.33 | {unclear}"
  tab.click("By area")
  expect shown(tab) == "Strengths 0.42, 0.38, 0.20 | {unclear}"
}

test "six upright axes are a perfect cluster" {
  expect shown(open_with(:young, recorded_at(List.filled(6, Axis(0, 0)))))
    == "Strengths 1.00, 0.00, 0.00 | Cluster | Main axis: bearing 0°, lean 0°"
}

test "Undo stays in its place while the fabric changes above it" {
  tab = open_with(:young, recorded_at([Axis(0, 90), Axis(90, 90)] + List.filled(6, Axis(300, 10))))
  tab.resize(each(320, 1280), 1000)
  var places = Set<Text>(), results = Set<Text>()
  for _ in 0..5 {
    below_plot = tab.bounding_box("Undo last reading").y - tab.bounding_box(css(".plot")).y
    _ = places.add(below_plot.to_fixed(0))
    _ = results.add(text_of(tab, ".fabric-summary p:nth-child(2)"))
    tab.click("Undo last reading")
  }

  expect places.size == 1 and results == Set.of<Text>(["Cluster", "No clear pattern", ""])
}

test "a cluster's main axis is marked on the plot" {
  tab = open_with(:deep, exactly(:deep, first_grains(12)))

  // A lean of 9° is 11.1 from the middle.
  expect place_of(tab, ".main-axis") == "translate(-8.4 7.3)"
  expect tab.count(css(".fabric-marks *")) == 1 and tab.count(css(".recorded")) == 12
}

test "a girdle has its pole and arc on the plot, and no clear pattern has neither" {
  tab = open_with(:flowing, exactly(:flowing, first_grains(12)) + quarter_turns_out())
  expect tab.count(css(".fabric-marks *")) == 0
  for _ in 0..4 { tab.click("Undo last reading") }
  expect tab.count(css(".fabric-marks *")) == 2
  expect place_of(tab, ".pole") == "translate(-79.2 -59.7)"

  // It meets the rim at bearings of 37° and 217°, and leans by 1° toward 127° on the way.
  arc = tab.attribute(css(".arc"), "d") else ""
  expect arc.starts_with("M60.2 -79.9L")
    and arc.contains("L1.0 0.7L")
    and arc.ends_with("L-60.2 79.9")
}

test "a mark doesn't block a click on the candidate that shares its place" {
  (stance, direction) = each(("upright", "bearing 0°, lean 0°"), ("flat", "bearing 90°, lean 90°"))
  tab = open_with(:young, recorded_at(List.filled(5, Axis(0, 0)) + List.filled(5, Axis(0, 90))))
  start_tilt_test(tab, 47, 0)
  for label in ["It stays dark", "It's dark"] { answer(tab, label) }
  expect place_of(tab, ".pole") == place_of(tab, ".candidate.flat")
  tab.click(css(".candidate.{stance}"))
  expect tab.is_visible("Grain 47 is on the plot, at {direction}.")
}

fn weighting(tab: BrowserTab) -> Text { text_of(tab, "[aria-pressed=true]") }

test "weighting by area outlasts a reload and a change of slice, and leaves the notebooks alone" {
  tab = open_with(:deep, exactly(:deep, first_grains(12)))
  notebooks = tab.stored(:unsent, "notebooks")
  by_area = "Strengths 0.76, 0.15, 0.09 | Cluster | Main axis: bearing 185°, lean 13°"
  expect weighting(tab) == "By count"
  tab.click("By area")
  expect shown(tab) == by_area and place_of(tab, ".main-axis") == "translate(-1.4 15.9)"
  tab.reload()
  expect shown(tab) == by_area and weighting(tab) == "By area"
  choose_core(tab, :young)
  expect weighting(tab) == "By area" and tab.stored(:unsent, "notebooks") == notebooks
}

test "two tabs share the weighting" {
  (tab, other) = (open_with(:deep, exactly(:deep, first_grains(12))), open_lab())
  tab.click("By area")
  expect weighting(other) == "By area"
  other.click("By count")
  expect weighting(tab) == "By count" and shown(tab) == deep_dozen
}
