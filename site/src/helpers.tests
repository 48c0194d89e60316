// Steps and questions that the page tests share. The page opens on slice 1 of the young ice.
import test_tabs { BrowserTab, css, wait }

pub const black = "#000000ff"

// Its coordinates run from -310 to 310, with y pointing down.
pub fn stage() -> Text { css(".stage svg") }

pub fn grain(number: Int) -> Text { css("[data-grain='{number}']") }

// Moves a slider, and waits for the stage to get there.
pub fn set(tab: BrowserTab, dial: Str, degrees: Int) {
  tab.type(css("input[aria-label={dial}]"), "{degrees}")
  wait(600ms)
}

pub fn fill_of(tab: BrowserTab, number: Int) -> Text {
  tab.attribute(grain(number), "fill") else panic("the grain has no fill")
}

pub fn text_of(tab: BrowserTab, selector: Str) -> Text { tab.texts(css(selector)).join(" | ") }
