// Steps and questions that the page tests share. The page opens on slice 1 of the young ice.
import json
import test_tabs { BrowserTab, css, open_tab, role, wait }
import ./rules/axis { Axis }
import ./rules/core { Core }
import ./rules/reading { Reading, max_tilt }
import ./rules/slice { GrainNumber, Slice, SliceNumber }

// The stage glides for the same time at any frame rate, and a low one makes the tests quick.
pub fn open_lab() -> BrowserTab {
  tab = open_tab("/")
  tab.set_frame_rate(8)
  tab
}

pub fn choose_core(tab: BrowserTab, core: Core) {
  tab.type("Core", "{core.title}, {core.depth} down")
}

pub fn choose_slice(tab: BrowserTab, number: Str) {
  tab.type("Slice", number)
  tab.press("enter")
}

pub const black = "#000000ff"

// Its coordinates run from -310 to 310, with y pointing down.
pub fn eyepiece() -> Text { css(".stage svg") }

pub fn grain(number: Int) -> Text { css("[data-grain='{number}']") }

// Moves a slider, and waits for the stage to get there.
pub fn set(tab: BrowserTab, dial: Str, degrees: Int) {
  tab.type(css("input[aria-label={dial}]"), "{degrees}")
  wait(1s)
}

pub fn fill_of(tab: BrowserTab, number: Int) -> Text {
  tab.attribute(grain(number), "fill") else panic("the grain has no fill")
}

pub fn text_of(tab: BrowserTab, selector: Str) -> Text { tab.texts(css(selector)).join(" | ") }

// Clicks one of the coach's buttons, and waits for the stage to follow.
pub fn answer(tab: BrowserTab, label: Str) {
  tab.click(label)
  wait(1s)
}

// Asks the tutor, and returns its advice.
pub fn ask(tab: BrowserTab) -> Text {
  tab.click("Show me")
  wait(3s)
  text_of(tab, ".advice")
}

// Picks a grain, and leaves step 1 at this turn.
pub fn start_tilt_test(tab: BrowserTab, number: Int, turn: Int) {
  tab.click(grain(number))
  set(tab, "Turn", turn)
  answer(tab, "It's dark")
}

// Goes through steps 3 and 4.
pub fn finish(tab: BrowserTab, tilt: Int, last_answer: Str) {
  set(tab, "Tilt", tilt)
  answer(tab, "It's dark")
  answer(tab, last_answer)
}

// Goes through all four steps, taking the turn to be the right one of the two.
pub fn measure(tab: BrowserTab, number: Int, turn: Int, tilt: Int, last_answer: Str) {
  start_tilt_test(tab, number, turn)
  answer(tab, "It stays dark")
  finish(tab, tilt, last_answer)
}

// With no grain picked, goes on to this step by the keys. Step 0 is where no grain is picked yet.
// N picks the next grain, which begins step 1. A gives a step's blue answer, and the bench takes
// any answer whatever the meter reads, so each A goes on by one step.
pub fn skip_to_step(tab: BrowserTab, step: Size) {
  for key in ["n", "a", "a", "a"][..step] { tab.press(key) }
}

// Records the grain after the notebook's last, without moving the stage.
pub fn record_next_grain(tab: BrowserTab) {
  skip_to_step(tab, 4)
  tab.press("a")
}

// Whatever a test has done, goes back to a bench with three readings and no turn, at this step.
pub fn start_again(tab: BrowserTab, step: Size) {
  // The first Escape closes any question, and the second cancels any measurement.
  tab.press("escape")
  tab.click(role(:tab, "Bench"))
  tab.press("escape")
  store_readings(tab, careless([4, 5, 6]))
  tab.type("Turn", "0")
  skip_to_step(tab, step)
}

// The labels of the buttons that have words, in a part of the page.
pub fn buttons_in(tab: BrowserTab, part: Str) -> List<Text> {
  tab.texts(css("{part} button")).filter(label => not label.is_blank())
}

// Downloads the debrief's table, and returns its lines.
pub fn download(tab: BrowserTab) -> List<Text> {
  tab.click("Download as CSV")
  file = tab.downloads().last() else panic("nothing was downloaded")
  file.text().lines().map(line => Text(line))
}

pub fn place_of(tab: BrowserTab, selector: Str) -> Text {
  tab.attribute(css(selector), "transform") else panic("it has no transform")
}

// A reading of each of these grains, taken without moving the stage. They all record one axis.
pub fn careless(grains: [Int]) -> List<Reading> {
  grains.map(number => Reading { grain: number, turn: 0, tilt: 0, stance: :flat })
}

// The reading that records this axis for a grain.
pub fn reading_at(number: GrainNumber, recorded: Axis) -> Reading {
  turn = (90 - recorded.bearing).floor_mod(360)
  if recorded.lean <= max_tilt {
    Reading { grain: number, turn, tilt: -recorded.lean, stance: :upright }
  } else {
    Reading { grain: number, turn, tilt: 90 - recorded.lean, stance: :flat }
  }
}

// Readings of grains 1, 2, 3 and so on, which record these axes.
pub fn recorded_at(axes: [Axis]) -> List<Reading> {
  List.filled_by(axes.size, i => reading_at(i + 1, axes[i]))
}

pub fn first_grains(count: Size) -> List<Int> { List.filled_by(count, i => i + 1) }

// Readings of these grains' true axes, in a core's first slice.
pub fn exactly(core: Core, grains: [Int]) -> List<Reading> {
  slice = Slice(core, 1)
  grains.map(number => reading_at(number, slice.grain(number).axis))
}

// The flowing ice's first four grains, each measured a quarter turn out.
pub fn quarter_turns_out() -> List<Reading> {
  recorded_at([Axis(134, 59), Axis(134, 72), Axis(328, 26), Axis(269, 6)])
}

// Saves these readings as one slice's notebook, in place of all that was saved. A test of the saved
// text itself writes its own, as saving.tests does.
pub fn store_readings(
  tab: BrowserTab,
  readings: List<Reading>,
  core: Core = :young,
  number: SliceNumber = 1,
) {
  notebook = "\"{core.name}/{number}\": {json.encode(readings)}"
  tab.store(:unsent, "notebooks", `{"notebooks": {` + notebook + "}}")
}

// Opens the bench on a slice, with these readings in its notebook.
pub fn open_with(core: Core, readings: List<Reading>, number: SliceNumber = 1) -> BrowserTab {
  tab = open_lab()

  // A field that's been used keeps the keys, so each is left alone if it's right already.
  if core != :young { choose_core(tab, core) }
  if number != 1 { choose_slice(tab, "{number}") }
  store_readings(tab, readings, core: core, number: number)
  tab
}

// The same, with the debrief open.
pub fn debrief_of(core: Core, readings: List<Reading>, number: SliceNumber = 1) -> BrowserTab {
  tab = open_with(core, readings, number: number)
  tab.click(role(:tab, "Debrief"))
  tab
}
