// Helpers for the page tests.
import test_tabs { BrowserTab, css, open_tab, wait }
import ./rules/draft { Draft }
import ./rules/samples { bracket }

// Opening the page, and choosing what to make.

// Mill 97's vise is 0.60 mm in 100 too far back at its right end. Its X screw has 0.30 mm of play,
// and its Y screw 0.40. The spindle starts over the table's point (−50, 11.6).
pub fn open_mill() -> BrowserTab { open_tab("/?mill=97") }

pub fn start_job(tab: BrowserTab, title: Str) {
  tab.click("Jobs")
  tab.click("Start the {title}")
}

// Opens a new drawing from Jobs, and types a draft in without saving it.
pub fn enter(tab: BrowserTab, draft: Draft) {
  tab.click("New drawing")
  tab.type("Title", draft.title)
  tab.type("Width", draft.width)
  tab.type("Depth", draft.depth)
  tab.type("Datum", draft.datum.name)
  tab.type("Probe radius", "{draft.probe_radius}")
  tab.type("Tolerance", draft.tolerance)
  tab.type("Holes", draft.holes)
}

// Mill 97, with a drawing saved and Jobs still open.
pub fn open_with(draft: Draft) -> BrowserTab {
  tab = open_mill()
  tab.click("Jobs")
  enter(tab, draft)
  tab.click("Save")
  tab
}

// Mill 97, with a drawing saved and started.
pub fn start_drawing(draft: Draft) -> BrowserTab {
  tab = open_with(draft)
  tab.click("Start the {draft.title}")
  tab
}

pub fn delete_drawing(tab: BrowserTab, title: Str) {
  tab.click("Delete the {title}")
  tab.click(css(".confirm-buttons .danger"))
}

pub fn skip_to_hasty_report(tab: BrowserTab) {
  tab.click("Watch it go wrong")
  tab.click("Skip ahead")
}

// Reading the page.

pub fn transform_of(tab: BrowserTab, selector: Str) -> Text {
  tab.attribute(css(selector), "transform") else panic("that has no transform")
}

pub fn in_hundredths(text: Str) -> Int {
  text.replace("−", "-").replace(".", "").replace(",", "").to_int() else panic("that's no number")
}

pub fn dials(tab: BrowserTab) -> List<Text> { tab.texts(css(".reading")) }

pub fn dial(tab: BrowserTab, axis: Str) -> Int {
  in_hundredths(dials(tab)[if axis == "X" { 0 } else { 1 }])
}

pub fn refusals(tab: BrowserTab) -> List<Text> { tab.texts(css(".notice p")) }

pub fn order(tab: BrowserTab) -> Text { tab.texts(css(".instructor strong"))[0] }

// The order, and the reason under it.
pub fn advice(tab: BrowserTab) -> List<Text> { tab.texts(css(".instructor :is(strong, span)")) }

pub fn rows(tab: BrowserTab, name: Str, width: Int) -> List<Text> {
  cells = tab.texts(css(".{name} td"))
  List.filled_by(cells.size / width, row => cells[row * width..(row + 1) * width].join(" "))
}

// The traced hole's shares and its miss, leaving out those that are nothing.
pub fn shares(tab: BrowserTab) -> List<Text> {
  rows(tab, "shares", 3)
    .filter(row => not row.ends_with(" 0.000 0.000") and not row.ends_with(" 0.0000 0.0000"))
}

pub fn shares_of(tab: BrowserTab, hole: Str) -> List<Text> {
  tab.click("Trace hole {hole}")
  shares(tab)
}

pub fn lessons(tab: BrowserTab) -> List<Text> { tab.texts(css(".lessons h3")) }

// The titles and the results that follow the three jobs'.
pub fn saved_drawings(tab: BrowserTab) -> List<Text> { tab.texts(css(".jobs h3, .record"))[6..] }

// Working the mill.

pub fn click_times(tab: BrowserTab, target: Str, count: Int) {
  for _ in 0..count { tab.click(target) }
}

// This leaves mill 97's vise perfectly square.
pub fn square_vise(tab: BrowserTab) { click_times(tab, "Knock forward", 6) }

// Cranks an axis by some hundredths of a millimeter, with its buttons.
pub fn crank(tab: BrowserTab, axis: Str, hundredths: Int) {
  button = "Crank {axis} {if hundredths < 0 { "−" } else { "+" }}"
  click_times(tab, "{button}5", hundredths.abs() / 500)
  click_times(tab, "{button}0.5", hundredths.abs() % 500 / 50)
  click_times(tab, "{button}0.05", hundredths.abs() % 50 / 5)
}

// Cranks straight to a reading, in hundredths.
pub fn crank_to(tab: BrowserTab, axis: Str, reading: Int) {
  crank(tab, axis, reading - dial(tab, axis))
}

pub table Way | sign: Int {
  up          | 1
  down        | -1
}

// Comes up to a pair of readings. X and Y each end going their way, with the play taken up.
pub fn approach(tab: BrowserTab, x: Int, y: Int, ways: (Way, Way) = (:up, :up)) {
  for (axis, reading, way) in [("X", x, ways.0), ("Y", y, ways.1)] {
    crank_to(tab, axis, reading - 50 * way.sign)
    crank_to(tab, axis, reading)
  }
}

// `hole` is the letter that the drill's button has to show there.
pub fn drill_at(tab: BrowserTab, hole: Str, x: Int, y: Int, ways: (Way, Way) = (:up, :up)) {
  approach(tab, x, y, ways: ways)
  tab.click("Drill hole {hole}")
}

pub fn zero_both_dials(tab: BrowserTab) {
  tab.click("Set the X dial to 0")
  tab.click("Set the Y dial to 0")
}

// Following the instructor.

// Does what the instructor's words say, knowing nothing else about the mill. To go past a number is
// to go `overshoot` hundredths past it.
pub fn obey(tab: BrowserTab, overshoot: Int = 50) {
  said = order(tab)
  sign = if said.contains("up (+)") { 1 } else { -1 }
  match said.split(' ').list() {
    ["This", ..] | ["Sweep", ..] => tab.click("Sweep")
    ["It's", ..] | ["Bring", ..] => tab.click("Feed there")
    [blow, way, "until", ..] => tab.click("{blow} {way.replace(",", "")}")
    ["That's", "square."] => tab.click("Fit the probe")
    ["Square", ..] => tab.click("Fit the gauge")
    [_, "the", "probe." | "gauge."] => tab.click(said.replace(".", ""))
    ["Creep", axis, ..] => crank(tab, axis, 5 * sign)
    ["That's", "the", "touch.", ..] =>
      tab.click(said.replace("That's the touch. ", "").cut_last('.').0)
    ["Both", ..] => tab.click("Fit the drill")
    ["Hole", _, "crank", axis, _, _, how_far, number, ..] => {
      distance = (in_hundredths(number) - dial(tab, axis)).abs()
      crank(tab, axis, sign * (distance + if how_far == "past" { overshoot } else { 0 }))
    }
    ["Drill", ..] => tab.click(said.replace(".", ""))
    else => panic("the instructor said something unexpected")
  }

  wait(3s)
}

pub fn obey_until(tab: BrowserTab, words: Str) {
  while not order(tab).starts_with(words) { obey(tab) }
}

pub fn obey_to_the_end(tab: BrowserTab, overshoot: Int = 50) {
  while order(tab) != "That's the last hole." { obey(tab, overshoot: overshoot) }
  tab.click("Inspect the part")
}

// Squares mill 97's vise, follows the instructor to each touch, and fits the drill. A dial is set
// as they say, unless it's given another setting here.
pub fn set_up(tab: BrowserTab, x_setting: Str? = none, y_setting: Str? = none) {
  square_vise(tab)
  tab.click("Find the edges")
  for (axis, setting) in [("X", x_setting), ("Y", y_setting)] {
    obey_until(tab, "That's the touch.")
    if setting is some(number) { tab.click("Set the {axis} dial to {number}") } else { obey(tab) }
  }

  tab.click("Fit the drill")
}

// The report on hole A alone, drilled at X `x` and Y 10.00. The draft has the bracket's datum.
pub fn inspect_bracket(x: Int, draft: Draft = bracket) -> BrowserTab {
  tab = start_drawing(draft)
  set_up(tab)
  drill_at(tab, "A", x, 1000, ways: (:down, :up))
  tab.click("Inspect")
  tab
}

// Setting up by cranks that were worked out by hand, which don't rely on the instructor.

// Squares mill 97's vise, and touches the plate's left and front edges, setting each dial to
// `preset`. The drill ends up 5 mm right of the datum and 3 mm in front of it.
pub fn set_up_plate(tab: BrowserTab, preset: Str) {
  touch_left_edge(tab)
  finish_setting_up(tab, preset)
}

// The first half of `set_up_plate`, which stops at the lamp's first glow.
pub fn touch_left_edge(tab: BrowserTab) {
  square_vise(tab)
  tab.click("Find the edges")
  crank(tab, "Y", -2000)
  tab.click("Lower the probe")
  crank(tab, "X", 700)
}

pub fn finish_setting_up(tab: BrowserTab, preset: Str) {
  tab.click("Set the X dial to {preset}")
  crank(tab, "Y", -5000)
  crank(tab, "X", 800)
  crank(tab, "Y", 540)
  tab.click("Set the Y dial to {preset}")
  tab.click("Drill")
}

// Makes the plate and opens its report. It's perfect unless the last hole is reached going down.
pub fn make_plate(tab: BrowserTab, last_ways: (Way, Way) = (:up, :up)) {
  set_up_plate(tab, "−3")
  drill_at(tab, "A", 1500, 1200)
  drill_at(tab, "B", 6500, 1200)
  drill_at(tab, "C", 4000, 3800, ways: last_ways)
  tab.click("Inspect")
}

// Starts the bolt circle, squares the vise, and sets each dial at its edge, turning downward.
pub fn set_up_bolt_circle(tab: BrowserTab) {
  start_job(tab, "Bolt circle")
  square_vise(tab)
  tab.click("Find the edges")
  crank(tab, "X", 9000)
  crank(tab, "Y", -2000)
  tab.click("Lower the probe")
  crank(tab, "X", -330)
  tab.click("Set the X dial to +2")
  crank(tab, "Y", 1500)
  crank(tab, "X", -1000)
  crank(tab, "Y", -500)
  tab.click("Set the Y dial to +2")
  tab.click("Drill")
}
