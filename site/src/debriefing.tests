import test_tabs { css }
import ./helpers {
  answer, careless, choose_core, debrief_of, download, first_grains, measure, open_lab, open_with,
  place_of, reading_at, set, start_tilt_test, store_readings, text_of,
}
import ./rules/axis { Axis }
import ./rules/core { Core }
import ./rules/reading { Reading }

with test_tabs

// These are the grains' true bearings and leans, and their ranks by size.
//   grain 1: 33°, 66°, rank 85      grain 25: 70°, 80°, rank 87      grain 47: 57°, 59°, rank 89
//   grain 19: 313°, 84°, rank 86    grain 27: 194°, 8°, rank 73
const mixed_work: List<Reading> = [
  Reading { grain: 47, turn: 123, tilt: 0, stance: :flat },
  Reading { grain: 1, turn: 147, tilt: 0, stance: :upright, test_tilt: 15 },
  Reading { grain: 19, turn: 137, tilt: 6, stance: :upright },
  Reading { grain: 25, turn: 20, tilt: 22, stance: :flat, was_helped: true },
  Reading { grain: 27, turn: 166, tilt: 0, stance: :upright, test_tilt: 14 },
  Reading { grain: 47, turn: 213, tilt: -29, stance: :flat },
]

test "with no readings, the debrief gives nothing away" {
  tab = debrief_of(:young, [])
  expect tab.is_visible("Nothing to mark yet") and tab.count(css(".plot")) == 0
  tab.click("Go to the bench")
  expect tab.count(css(".grain")) == 90
}

test "the debrief counts each grain once, and explains each kind of mistake" {
  tab = debrief_of(:young, mixed_work)
  expect text_of(tab, ".debrief h2")
    .starts_with("1 of 5 grains on target | 2 quarter-turn mistakes")
  expect text_of(tab, ".basis")
    == "On target means within 5° of the true axis. You took 6 readings, and each grain counts once, by its latest. The tutor helped with 1 grain."
  expect tab.texts(css(".mistakes p")) == [
    "For grains 1 and 27, you followed the wrong one of the two dark directions. Only tilting tells them apart. You tilted grain 27 by less than 15° before you chose.",
    "For grain 19, you swapped upright and flat in the last step. Black means upright.",
    "For grain 25, the tilt in step 3 was out. Watch for the meter's lowest level.",
  ]
}

test "the plot joins each grain's latest reading to its true axis" {
  tab = debrief_of(:young, mixed_work)
  expect tab.count(css(".marked-reading")) == 5
  expect tab.count(css(".marked-reading.quarter_turn")) == 2
  expect tab.count(css(".marked-reading.quarter_turn:is([data-mark='1'], [data-mark='27'])")) == 2

  // Grains 1 and 27 were both recorded upright, and 19 just beside them, so only 1 is numbered.
  expect text_of(tab, ".marked-reading text") == "1 | 25"

  // A lean of 66° is 77.0 from the middle, and one of 61° is 71.8.
  expect place_of(tab, "[data-mark='1'] .answer") == "translate(0.0 0.0)"
  expect place_of(tab, "[data-mark='1'] .truth") == "translate(42.0 -64.6)"
  route = tab.attribute(css("[data-mark='1'] path"), "d") else ""
  expect route.starts_with("M0.0 0.0L") and route.ends_with("L42.0 -64.6")
  expect place_of(tab, "[data-mark='47'] .answer") == "translate(60.2 -39.1)"
}

test "a student who skips the tilt test at the wrong dark position is told so" {
  tab = open_lab()
  measure(tab, 47, 123, 0, "It shines")
  tab.click("See the debrief")
  expect text_of(tab, ".mistakes h2") == "1 quarter-turn mistake"
  expect text_of(tab, ".mistakes p")
    .ends_with("You tilted grain 47 by less than 15° before you chose.")
}

// Grain 3 of the deep ice leans by 5° toward 279°, so a turn of 81 is the wrong dark position.
test "a quarter-turn mistake is named on a lean of 5°, unless the reading is on target anyway" {
  (last_answer, title, verdict, error) = each(
    ("It shines", "1 quarter-turn mistake", "Quarter turn out", "90°"),
    ("It's black", "No quarter-turn mistakes", "On target", "5°"),
  )

  tab = open_lab()
  choose_core(tab, :deep)
  start_tilt_test(tab, 3, 81)
  answer(tab, "It stays dark")
  answer(tab, "It's dark")
  expect text_of(tab, ".level") == "Dim · 4"
  answer(tab, last_answer)
  tab.click("See the debrief")
  expect text_of(tab, ".mistakes h2") == title
  expect text_of(tab, "tbody .verdict") == verdict
  expect text_of(tab, "tbody td:nth-child(6)") == error
}

// Grain 56 of the deep ice leans by 4° toward 100°.
test "a quarter-turn mistake isn't named on a lean of 4°" {
  tab = open_lab()
  choose_core(tab, :deep)
  measure(tab, 56, 80, 0, "It shines")
  tab.click("See the debrief")
  expect text_of(tab, ".mistakes h2") == "No quarter-turn mistakes"
  expect text_of(tab, "tbody .verdict") == "Upright and flat swapped"
}

// Grain 27 is upright at a tilt of 8.
test "a student who rightly says that a grain shines is sent to the step that went wrong" {
  tab = open_lab()
  start_tilt_test(tab, 27, 76)
  answer(tab, "It stays dark")
  set(tab, "Tilt", 20)
  answer(tab, "It's dark")
  expect text_of(tab, ".level") == "Lit · 27"
  answer(tab, "It shines")
  tab.click("See the debrief")
  expect text_of(tab, ".mistakes p")
    == "For grain 27, you were right that it shone, but only because an earlier step was out. Watch for the meter's lowest level."
}

// The five ranks add up to 420, which is 94.4% of five times 89. The leans add up to 297.
test "choosing five large grains is exposed, and the repeated one counts once" {
  tab = debrief_of(:young, mixed_work)
  expect text_of(tab, ".grain-sizes h2") == "You favored large grains"
  expect text_of(tab, ".thirds strong") == "0 | 0 | 5"
  expect (tab.attribute(css(".thirds .bar:nth-child(8) span"), "style") else "").contains("100%")
  expect text_of(tab, ".grain-sizes p").starts_with(figure_of(94))
  expect text_of(tab, ".leans")
    .starts_with("Your grains truly lean 59° on average, and the whole slice 57°.")
  expect tab.count(css(".cell.skipped")) == 85
  expect tab.count(css(".cell.quarter_turn:is([data-cell='1'], [data-cell='27'])")) == 2
  expect tab.count(css("[data-axis]")) == 90 and tab.count(css("[data-axis].chosen")) == 5
  expect place_of(tab, "[data-axis='47'].chosen") == "translate(58.4 -37.9)"
  expect tab.attribute(css("[data-axis='47']"), "r") == "6.7"
  expect text_of(tab, ".leans")
    .ends_with("Here size has no bearing on lean, but in the deep ice it does.")
}

test "the card of true axes tells each core's story, and where size misleads" {
  (core, grains, first_words, last_words) = each<(Core, List<Int>, Str, Str)>(
    (
      :deep,
      [4, 18, 24, 25, 35, 45, 51, 62, 65, 67, 68, 73],
      "The weight above has stood the old, small grains nearly upright.",
      "Your grains truly lean 47° on average, and the whole slice 29°. Here size goes with lean, so choosing by size misleads.",
    ),
    (
      :flowing,
      [1, 2, 3],
      "This ice has been stretched as it flowed.",
      "Your grains truly lean 52° on average, and the whole slice 45°.",
    ),
  )

  tab = debrief_of(core, careless(grains))
  expect text_of(tab, ".true-axes h2") == "What this ice is really like"
  said = text_of(tab, ".true-axes p")
  expect said.starts_with(first_words) and said.ends_with(last_words)
}

test "other choices of grains get other findings" {
  (grains, title, thirds) = each(
    ([88, 77, 82, 48, 33], "You favored small grains", "5 | 0 | 0"),
    ([88, 3, 5, 8, 9, 47], "No clear preference for size", "2 | 3 | 1"),
    ([47, 25, 19, 1, 47, 47], "Too few to judge your choice", "0 | 0 | 4"),
  )

  tab = debrief_of(:young, careless(grains))
  expect text_of(tab, ".grain-sizes h2") == title
  expect text_of(tab, ".thirds strong") == thirds
}

// These average 0.9 times the slice's mean area, which a few huge grains raise.
const fairly_large: List<Int> = [9, 21, 28, 32, 34, 42, 46, 49, 59, 69, 73, 75]

fn figure_of(percent: Int) -> Text {
  "On average, your grains are larger than {percent}% of the slice's other grains. A fair pick gives about 50%."
}

test "each finding about size has a figure that bears it out, in which a grain counts once" {
  (grains, title, percent) = each(
    (fairly_large, "You favored large grains", 68),
    (fairly_large + [9], "You favored large grains", 68),
    ([14, 33, 48, 60, 62, 77, 82, 88], "You favored small grains", 4),
    ([1, 2, 3, 4, 5, 6, 7, 8], "No clear preference for size", 63),
    ([47], "Too few to judge your choice", 100),
  )

  tab = debrief_of(:young, careless(grains))
  expect text_of(tab, ".grain-sizes h2") == title
  expect text_of(tab, ".grain-sizes p").starts_with(figure_of(percent))
  expect not tab.screen().contains("times the area")
}

test "either preference, and no other finding, ends by allowing for luck" {
  (grains, is_preference) = each<(List<Int>, Bool)>(
    (fairly_large, true),
    ([14, 33, 48, 60, 62, 77, 82, 88], true),
    ([1, 2, 3, 4, 5, 6, 7, 8], false),
    ([47], false),
  )

  luck = "If you did pick at random, this was luck, which does it about one time in twenty."
  said = text_of(debrief_of(:young, careless(grains)), ".grain-sizes p")
  expect if is_preference { said.ends_with(luck) } else { not said.contains(luck) }
}

test "the map's key names each color that's on the map, and no other" {
  (notebook, names) = each<(List<Reading>, Str)>(
    (
      mixed_work,
      "On target | Quarter turn out | Upright and flat swapped | Off target | Not measured",
    ),
    ([Reading { grain: 47, turn: 33, tilt: 31, stance: :flat }], "On target | Not measured"),
    (careless(first_grains(90)), "Quarter turn out | Off target"),
  )

  tab = debrief_of(:young, notebook)
  expect text_of(tab, ".grain-sizes .legend li") == names

  // A class gives its color to both the grains and their swatch.
  for (class, name) in [
    ("on_target", "On target"),
    ("quarter_turn", "Quarter turn out"),
    ("wrong_stance", "Upright and flat swapped"),
    ("off_target", "Off target"),
    ("skipped", "Not measured"),
  ] {
    is_on_map = tab.count(css(".cell.{class}")) > 0
    expect text_of(tab, ".grain-sizes li:has(.key.{class})") == if is_on_map { name } else { "" }
  }
}

test "the table and the download have one row for each grain" {
  tab = debrief_of(:young, mixed_work)
  expect text_of(tab, ".grains td:first-child") == "19 | 1 | 25 | 27 | 47"
  expect text_of(tab, "tbody tr:has([aria-label$=' 47']) td")
    == "47 | On target | 22.4 mm | 57°, 61° | 57°, 59° | 2° | 2 | Measure again"

  expect download(tab) == [
    "grain,width_mm,bearing,lean,true_bearing,true_lean,error,verdict,tries",
    "1,15.8,0,0,33,66,66,quarter_turn,1",
    "19,17.9,133,6,313,84,90,wrong_stance,1",
    "25,19.3,70,68,70,80,12,off_target,1",
    "27,11.0,0,0,194,8,8,quarter_turn,1",
    "47,22.4,57,61,57,59,2,on_target,2",
  ]
}

test "the table starts with the largest error, and sorting it leaves the download in order" {
  tab = debrief_of(:young, [
    reading_at(47, Axis(57, 69)),
    reading_at(1, Axis(33, 66)),
    reading_at(9, Axis(128, 28)),
  ])
  expect text_of(tab, ".grains td:first-child") == "47 | 9 | 1"
  tab.click("Width")
  expect text_of(tab, ".grains td:first-child") == "9 | 1 | 47"
  expect download(tab)[1..].map(line => line.cut(',').0) == ["1", "9", "47"]
}

test "measuring a grain again replaces its mistake, and adds no row" {
  tab = debrief_of(:young, mixed_work)
  tab.click("Measure again: grain 1")
  expect text_of(tab, ".grain-name") == "Grain 1"
  measure(tab, 1, 57, 24, "It shines")
  tab.click("See the debrief")
  expect text_of(tab, ".debrief h2")
    .starts_with("2 of 5 grains on target | 1 quarter-turn mistake |")
  expect tab.count(css("tbody .verdict")) == 5
}

// Grain 19 leans by 84° toward 313°, and the second reading takes it 8° further, past flat.
test "a reading from beyond the plot's rim is marked by the axis's nearer end, with a note" {
  tab = debrief_of(:young, [Reading { grain: 19, turn: 137, tilt: 6, stance: :flat }])
  expect tab.count(css(".mistakes small")) == 0
  store_readings(tab, [Reading { grain: 19, turn: 137, tilt: -2, stance: :flat }])
  expect text_of(tab, "tbody td").contains("133°, 88° | 313°, 84° | 8°")
  expect tab.count(css(".mistakes small")) == 1
}

// Grain 9's true axis is at 128°, 24°.
test "a grain's number is left out just where it would print over a lower one" {
  (axes, numbers) = each(
    ([Axis(57, 59), Axis(57, 59), Axis(57, 59)], "9"),
    ([Axis(57, 59), Axis(60, 61), Axis(57, 75)], "9 | 28"),
    // A number that isn't printed hides no other.
    ([Axis(0, 50), Axis(0, 54), Axis(0, 58)], "9 | 28"),
    ([Axis(128, 24), Axis(128, 24), Axis(128, 24)], "21"),
    // Side by side, two digits need more room than one.
    ([Axis(90, 50), Axis(90, 58), Axis(90, 66)], "9 | 21"),
  )

  tab = open_with(:young, [
    reading_at(28, axes[2]),
    reading_at(9, axes[0]),
    reading_at(21, axes[1]),
  ])
  tab.click("See the debrief")
  expect text_of(tab, ".marked-reading text") == numbers
  expect tab.count(css(".marked-reading")) == 3 and tab.count(css("tbody .verdict")) == 3
}
