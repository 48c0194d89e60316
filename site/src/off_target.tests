// What the debrief says put a grain off target. On the young ice's first slice, the true axes are:
//   grain 1: 33°, 66°     grain 6: 51°, 47°     grain 7: 304°, 53°    grain 9: 128°, 24°
//   grain 19: 313°, 84°   grain 25: 70°, 80°    grain 27: 194°, 8°    grain 36: 1°, 51°
//   grain 47: 57°, 59°
import test_tabs { BrowserTab, role }
import ./helpers {
  answer, debrief_of, download, finish, measure, open_lab, open_with, reading_at, set, text_of,
}
import ./rules/axis { Axis }

with test_tabs

const header = "grain,width_mm,bearing,lean,true_bearing,true_lean,error,verdict,tries"

fn turn_was_out(grains: Str) -> Text {
  "For {grains}, the turn in step 1 was out. Turn until the meter reads 0."
}

fn tilt_was_out(grains: Str) -> Text {
  "For {grains}, the tilt in step 3 was out. Watch for the meter's lowest level."
}

// A grain's verdict, any line under it, and its error.
fn row(tab: BrowserTab, grain: Int) -> Text {
  text_of(tab, "tr:has([aria-label$=' {grain}']) :is(.verdict, .out-by, td:nth-child(6))")
}

fn said(tab: BrowserTab) -> Text { text_of(tab, ".mistakes p") }

test "a right turn and a poor tilt are put down to step 3" {
  tab = open_lab()
  measure(tab, 47, 33, 21, "It shines")
  tab.click("See the debrief")
  expect row(tab, 47) == "Off target | Bearing out by 0°, lean by 10° | 10°"
  expect said(tab) == tilt_was_out("grain 47")
}

test "a poor turn is put down to step 1, though the lean is further out" {
  tab = debrief_of(:young, [reading_at(1, Axis(27, 75))])
  expect row(tab, 1) == "Off target | Bearing out by 6°, lean by 9° | 11°"
  expect said(tab) == turn_was_out("grain 1")
}

test "step 1's grains are named before step 3's, and the download has no new column" {
  tab = debrief_of(:young, [
    reading_at(47, Axis(57, 69)),
    reading_at(7, Axis(301, 61)),
    reading_at(6, Axis(53, 55)),
    reading_at(1, Axis(27, 75)),
  ])
  expect row(tab, 6) == "Off target | Bearing out by 2°, lean by 8° | 8°"
  expect row(tab, 7) == "Off target | Bearing out by 3°, lean by 8° | 8°"
  expect said(tab) == "{turn_was_out("grains 1 and 7")} {tilt_was_out("grains 6 and 47")}"
  expect download(tab) == [
    header,
    "1,15.8,27,75,33,66,11,off_target,1",
    "6,9.5,53,55,51,47,8,off_target,1",
    "7,8.3,301,61,304,53,8,off_target,1",
    "47,22.4,57,69,57,59,10,off_target,1",
  ]
}

test "measuring again exactly takes away the line and the sentence, and Undo brings them back" {
  tab = debrief_of(:young, [reading_at(36, Axis(352, 51))])
  at_first = ("Off target | Bearing out by 9°, lean by 0° | 7°", turn_was_out("grain 36"))
  expect (row(tab, 36), said(tab)) == at_first
  tab.click("Measure again: grain 36")
  measure(tab, 36, 89, 39, "It shines")
  tab.click("See the debrief")
  expect row(tab, 36) == "On target | 0°"
  expect said(tab) == "Every axis that you recorded is where it should be."
  tab.click(role(:tab, "Bench"))
  tab.click("Undo last reading")
  tab.click("See the debrief")
  expect (row(tab, 36), said(tab)) == at_first
}

test "an axis that's recorded upright has only its lean out" {
  tab = open_lab()
  measure(tab, 27, 256, 0, "It's black")
  tab.click("See the debrief")
  expect row(tab, 27) == "Off target | Lean out by 8° | 8°"
  expect said(tab) == tilt_was_out("grain 27")
}

// Grain 56 of the deep ice is truly at 100°, 4°.
test "an axis that's truly near upright has only its lean out" {
  tab = debrief_of(:deep, [reading_at(56, Axis(140, 14))])
  expect row(tab, 56) == "Off target | Lean out by 11° | 11°"
  expect said(tab) == tilt_was_out("grain 56")
}

test "no other verdict gets the line, or is put down to either step" {
  tab = debrief_of(:young, [
    reading_at(9, Axis(128, 28)),
    reading_at(19, Axis(133, 6)),
    reading_at(25, Axis(160, 80)),
  ])
  expect row(tab, 9) == "On target | 4°"
  expect row(tab, 19) == "Upright and flat swapped | 90°"
  expect row(tab, 25) == "Quarter turn out | 88°"
  expect not said(tab).contains("step 1") and not said(tab).contains("step 3")
  expect download(tab) == [
    header,
    "9,8.5,128,28,128,24,4,on_target,1",
    "19,17.9,133,6,313,84,90,wrong_stance,1",
    "25,19.3,160,80,70,80,88,quarter_turn,1",
  ]
}

test "a tilt that goes past flat or past upright isn't blamed on the turn, from either end" {
  (grain, turn, tilt, last_answer, expected) = each(
    (19, 137, -2, "It shines", "Off target | Bearing out by 0°, lean by 8° | 8°"),
    (19, 317, 2, "It shines", "Off target | Bearing out by 0°, lean by 8° | 8°"),
    (27, 76, -8, "It's black", "Off target | Bearing out by 0°, lean by 16° | 16°"),
    (27, 256, 8, "It's black", "Off target | Bearing out by 0°, lean by 16° | 16°"),
  )

  tab = open_lab()
  measure(tab, grain, turn, tilt, last_answer)
  tab.click("See the debrief")
  expect row(tab, grain) == expected
  expect said(tab) == tilt_was_out("grain {grain}")
}

test "across the rim, a bearing that's 3° from opposite is put down to step 1" {
  tab = debrief_of(:young, [reading_at(19, Axis(136, 88))])
  expect row(tab, 19) == "Off target | Bearing out by 3°, lean by 8° | 9°"
  expect said(tab) == turn_was_out("grain 19")
}

test "bearings that are over 90° apart count through upright if the leans add up to 90° or less" {
  (grain, recorded, figures, sentence) = each(
    (27, Axis(17, 8), "Bearing out by 3°, lean by 16°", turn_was_out("grain 27")),
    (27, Axis(16, 8), "Bearing out by 2°, lean by 16°", tilt_was_out("grain 27")),
    (47, Axis(177, 31), "Bearing out by 60°, lean by 90°", turn_was_out("grain 47")),
    (47, Axis(177, 32), "Bearing out by 120°, lean by 27°", turn_was_out("grain 47")),
    (47, Axis(247, 59), "Bearing out by 10°, lean by 62°", turn_was_out("grain 47")),
  )

  tab = debrief_of(:young, [reading_at(grain, recorded)])
  expect (text_of(tab, ".out-by"), said(tab)) == (figures, sentence)
}

// Grain 41 of the flowing ice is truly at 9°, 5°.
test "on a true lean of 5°, a turn that reads 0 isn't blamed, and one that reads 1 is" {
  (turn, level, figures, sentence) = each(
    (84, "Dark · 0", "Bearing out by 3°, lean by 7°", tilt_was_out("grain 41")),
    (85, "Dark · 1", "Bearing out by 4°, lean by 7°", turn_was_out("grain 41")),
  )

  tab = open_with(:flowing, [])
  tab.click(helpers.grain(41))
  set(tab, "Turn", turn)
  expect text_of(tab, ".level") == level
  for label in ["It's dark", "It stays dark"] { answer(tab, label) }
  finish(tab, -12, "It's black")
  tab.click("See the debrief")
  expect (text_of(tab, ".out-by"), said(tab)) == (figures, sentence)
}
