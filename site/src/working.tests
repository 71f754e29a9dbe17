import test_tabs { BrowserTab, css, wait }
import ./classroom {
  crank_to, drill_at, inspect_bracket, lessons, obey, obey_to_the_end, obey_until, order, rows,
  saved_drawings, set_up, shares, skip_to_hasty_report, square_vise, start_drawing,
}
import ./rules/draft { Draft }
import ./rules/samples { bracket }

with test_tabs

fn shares_of(tab: BrowserTab, hole: Str) -> List<Text> {
  tab.click("Trace hole {hole}")
  shares(tab)
}

test "the instructor makes the bracket to the nearest divisions, and the pass is kept" {
  set_time_limit(120s)
  tab = start_drawing(bracket)
  expect rows(tab, "drawing", 4)
    == ["A −12.32 10.00 to do", "B −47.68 10.00 to do", "C −30.00 27.53 to do"]
  expect tab.texts(css(".presets button")) == ["−2.5", "0", "+2.5", "−2.5", "0", "+2.5"]
  square_vise(tab)
  tab.click("Find the edges")
  expect order(tab) == "Bring the probe beside the block's right edge."
  expect tab.texts(css(".radius")) == ["radius 2.5"]
  for setting in ["X dial to +2.5", "Y dial to −2.5"] {
    obey_until(tab, "That's the touch.")
    expect order(tab) == "That's the touch. Set the {setting}."
    obey(tab)
  }

  tab.click("Fit the drill")
  expect order(tab) == "Hole A: crank X up (+) past −12.30, by 0.5 or more."
  obey(tab)
  expect order(tab) == "Hole A: crank X down (−) to −12.30."
  obey_to_the_end(tab)

  expect tab.texts(css(".stamp")) == ["accepted"] and lessons(tab) == []
  expect rows(tab, "findings", 5) == [
    "A −12.300 10.000 0.020 In tolerance",
    "B −47.700 10.000 0.020 In tolerance",
    "C −30.000 27.550 0.020 In tolerance",
  ]
  for (hole, amount) in [("A", "+0.020 0.000"), ("B", "−0.020 0.000"), ("C", "0.000 +0.020")] {
    expect shares_of(tab, hole) == ["Between divisions {amount}", "Measured miss {amount}"]
  }

  expect tab.is_visible("Hole C, wanted at X −30.00, Y 27.53")
  tab.click("New part")
  expect saved_drawings(tab) == ["Bracket", "Passed: within 0.020 mm"]
  tab.reload()
  tab.click("Jobs")
  expect saved_drawings(tab) == ["Bracket", "Passed: within 0.020 mm"]

  tab.click("Start the Practice plate")
  skip_to_hasty_report(tab)
  expect tab.texts(css(".shares .cause"))
    == ["Crooked vise", "Probe radius", "Backlash", "Zero off the edge", "Wrong number"]
}

test "a forgotten radius and a reversal get their lessons, and Between divisions gets none" {
  set_time_limit(120s)
  tab = start_drawing(bracket)
  set_up(tab, x_setting: "0")
  drill_at(tab, "A", -1230, 1000, ways: (:down, :up))
  drill_at(tab, "B", -5020, 1000, ways: (:down, :up))
  crank_to(tab, "X", -3250)
  crank_to(tab, "Y", 2755)
  tab.click("Drill hole C")
  tab.click("Inspect")
  expect rows(tab, "findings", 5) == [
    "A −9.800 10.000 2.520 Probe radius",
    "B −47.700 10.000 0.020 In tolerance",
    "C −30.300 27.550 0.301 Backlash",
  ]
  expect rows(tab, "shares", 3) == [
    "Crooked vise 0.000 0.000",
    "Probe radius +2.500 0.000",
    "Backlash 0.000 0.000",
    "Zero off the edge 0.000 0.000",
    "Wrong number 0.000 0.000",
    "Between divisions +0.020 0.000",
    "Measured miss +2.520 0.000",
  ]
  expect tab.count(css(".cause-radius + .arrow.cause-between:last-child")) == 1
  expect shares_of(tab, "B") == ["Between divisions −0.020 0.000", "Measured miss −0.020 0.000"]
  expect shares_of(tab, "C")
    == ["Backlash −0.300 0.000", "Between divisions 0.000 +0.020", "Measured miss −0.300 +0.020"]
  expect lessons(tab) == ["Probe radius: A", "Backlash: C"]
  expect tab.has_text(css(".lessons"), "Set X to +2.5 there, and Y to −2.5.")
}

test "Wrong number counts from the nearest division" {
  set_time_limit(120s)
  tab = inspect_bracket(-1250)
  expect rows(tab, "findings", 5) == ["A −12.500 10.000 0.180 Wrong number"]
  expect shares(tab)
    == ["Wrong number −0.200 0.000", "Between divisions +0.020 0.000", "Measured miss −0.180 0.000"]
  expect lessons(tab) == ["Wrong number: A"]
  expect tab.has_text(css(".lessons"), "the X dial showed −12.50 in place of −12.30")
}

test "a hole is judged against the drawing's own figure" {
  set_time_limit(120s)
  expect rows(inspect_bracket(-1245), "findings", 5) == ["A −12.450 10.000 0.130 In tolerance"]
}

const small = Draft { title: "Small", width: "40", depth: "30", probe_radius: 5000 }

test "the hasty student skips a hole that's off the block, and skipping ahead does the same" {
  set_time_limit(120s)
  tab = start_drawing(Draft { ..small, holes: "4, 4\n20, 15\n27, 15" })
  tab.click("Watch it go wrong")
  wait(40s)
  expect tab.texts(css("h2, .stamp")) == ["2 holes are out of place, of 2 drilled.", "scrap"]
  expect tab.texts(css(".findings button, .findings .cause"))
    == ["B", "Probe radius", "C", "Probe radius"]
  watched = tab.screen()
  tab.click("Your turn")
  skip_to_hasty_report(tab)
  expect tab.screen() == watched
}

test "both demonstrations reach the report, though the hasty student's only hole is refused" {
  set_time_limit(120s)
  tab = start_drawing(Draft { ..small, width: "20", depth: "20", holes: "4, 4" })
  tab.click("Watch it go wrong")
  if each(false, true) { tab.click("Skip ahead") } else { wait(40s) }
  expect tab.texts(css("h2, .stamp, .report > p")) == [
    "The hasty student missed the block.",
    "unfinished",
    "They forgot the probe's radius when they set the dials, so the drill was off the block at every hole.",
  ]
  tab.click("Watch it done right")
  tab.click("Skip ahead")
  expect tab.texts(css("h2, .stamp")) == ["The hole is where the drawing wants it.", "accepted"]
}

const close_pair = Draft { title: "Close pair", holes: "15, 30\n60, 45\n59.95, 32.90" }

test "the instructor gets past a hole that lies beside the way to another" {
  set_time_limit(120s)
  tab = start_drawing(close_pair)
  set_up(tab)
  obey_to_the_end(tab, overshoot: each(50, 100, 500))
  expect tab.texts(css(".stamp")) == ["accepted"]
}

test "so does the careful student" {
  set_time_limit(120s)
  tab = start_drawing(close_pair)
  skip_to_hasty_report(tab)
  tab.click("Watch it done right")
  wait(60s)
  expect tab.texts(css(".stamp")) == ["accepted"]
}
