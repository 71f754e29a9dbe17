// Helpers for the page tests.
import test_tabs { BrowserTab, css, open_tab }

// Mill 97's vise is 0.60 mm in 100 too far back at its right end. Its X screw has 0.30 mm of play,
// and its Y screw 0.40. The spindle starts over the table's point (−50, 11.6).
pub fn open_mill() -> BrowserTab { open_tab("/?mill=97") }

pub fn transform_of(tab: BrowserTab, selector: Str) -> Text {
  tab.attribute(css(selector), "transform") else panic("that has no transform")
}

pub fn dials(tab: BrowserTab) -> List<Text> { tab.texts(css(".reading")) }

pub fn click_times(tab: BrowserTab, target: Str, count: Int) {
  for _ in 0..count { tab.click(target) }
}
