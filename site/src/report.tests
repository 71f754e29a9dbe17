// The inspection report in millimeters: its verdict, tables, pictures, causes and lessons.
import test_tabs { BrowserTab, css, open_tab }
import ./classroom {
  approach, click_times, crank, crank_to, drill_at, finish_setting_up, inspect_bracket, lessons,
  make_plate, obey, obey_until, open_mill, rows, set_up, set_up_bolt_circle, set_up_plate, shares,
  shares_of, skip_to_hasty_report, square_vise, start_drawing, start_job, touch_left_edge,
  transform_of, zero_both_dials,
}
import ./rules/samples { bracket }

with test_tabs

test "an undrilled block has nothing to measure" {
  tab = open_mill()
  tab.click("Inspect")
  expect tab.texts(css("h2, .stamp")) == ["There's nothing to measure yet.", "unfinished"]
  tab.click("Back to the mill")
  expect tab.is_visible("Raise the gauge")
}

test "a part can be checked after its first hole, and then carried on" {
  tab = open_mill()
  set_up_plate(tab, "−3")
  crank(tab, "X", 1010)
  crank(tab, "Y", 1500)
  tab.click("Drill hole A")
  tab.click("Inspect")
  expect tab.texts(css("h2, .stamp")) == ["Good so far, with 2 still to drill.", "unfinished"]
  expect tab.attribute(css(".tolerance"), "r") == "100"
  expect tab.attribute(css(".measured"), "cx") == "66.7"
  tab.click("Back to the mill")
  expect tab.is_visible("1 of 3 drilled")
}

test "a hole is traced by its letter when an earlier one is still undrilled" {
  tab = open_mill()
  set_up_plate(tab, "−3")
  drill_at(tab, "B", 6505, 1200)
  drill_at(tab, "C", 4000, 3820)
  tab.click("Inspect")
  expect shares(tab) == ["Wrong number 0.000 +0.200", "Measured miss 0.000 +0.200"]
  tab.click("Trace hole B")
  expect tab.is_visible("Hole B, wanted at X 65.00, Y 12.00")
  expect shares(tab) == ["Wrong number +0.050 0.000", "Measured miss +0.050 0.000"]
}

test "careful work is accepted" {
  tab = open_mill()
  make_plate(tab)
  expect tab.texts(css("h2, .stamp"))
    == ["All 3 holes are where the drawing wants them.", "accepted"]
  expect tab.count(css(".lessons li")) == 0
}

test "one reversal spoils one hole, and the report says which and why" {
  tab = open_mill()
  make_plate(tab, last_ways: (:down, :up))
  expect tab.texts(css("h2, .stamp")) == ["1 hole is out of place, of 3 drilled.", "scrap"]
  expect rows(tab, "findings", 5) == [
    "A 15.000 12.000 0.000 In tolerance",
    "B 65.000 12.000 0.000 In tolerance",
    "C 40.300 38.000 0.300 Backlash",
  ]
  expect lessons(tab) == ["Backlash: C"]
  expect tab.has_text(css(".lessons"), "0.30 of play in X and 0.40 in Y")

  expect tab.is_visible("Misses exaggerated ×16")
  expect tab.attribute(css(".landed:not(.good)"), "cx") == "44.8"
  tab.type("Exaggerate the misses", "1")
  expect tab.attribute(css(".landed:not(.good)"), "cx") == "40.3"

  expect tab.is_visible("Hole C, wanted at X 40.00, Y 38.00") and tab.count(css(".arrow")) == 1
  tab.click("Trace hole A")
  expect tab.is_visible("Hole A, wanted at X 15.00, Y 12.00") and tab.count(css(".arrow")) == 0
}

test "several causes are listed and drawn, and add up to the miss" {
  tab = open_mill()
  set_up_plate(tab, "0")
  tab.click("Square the vise")
  click_times(tab, "Knock back", 2)
  tab.click("Drill")
  crank(tab, "X", 800)
  crank(tab, "Y", 1500)
  crank(tab, "Y", -300)
  tab.click("Drill hole A")
  tab.click("Inspect")

  // The hole is 45 mm right of the pivot and 15.6 in front, and the vise is out by 2 in 1,000.
  expect rows(tab, "shares", 3) == [
    "Crooked vise −0.031 −0.090",
    "Probe radius −3.000 −3.000",
    "Backlash 0.000 +0.400",
    "Zero off the edge 0.000 0.000",
    "Wrong number +1.000 0.000",
    "Measured miss −2.031 −2.690",
  ]
  expect rows(tab, "findings", 5) == ["A 12.969 9.310 3.371 Probe radius"]
  expect tab.attribute(css(".landed"), "cy") == "-9.31"

  // The picture fits 3.24 mm into 200 units, around (−1.44, −1.47). The last arrow ends on the dot.
  expect transform_of(tab, ".arrow.cause-backlash g") == "translate(-98.2 100) rotate(-90)"
  expect transform_of(tab, ".arrow.cause-dialing g") == "translate(-98.2 75.3) rotate(0)"
  expect tab.attribute(css(".cause-dialing .head"), "d") == "M61.7 0l-12 -6v12z"
  expect tab.attribute(css(".measured"), "cx") == "-36.5"
  expect tab.attribute(css(".measured"), "cy") == "75.3"
}

test "a part that's measured from its back edge is drawn and explained from there" {
  tab = open_mill()
  start_job(tab, "Gearbox cover")
  skip_to_hasty_report(tab)
  expect tab.attribute(css(".place", text: "C"), "transform") == "translate(79.5 40.5)"
  expect tab.has_text(css(".lessons"), "Set X to −5 there, and Y to +5.")
}

// Zeroes both dials at the bolt circle's center, and drills A to E by their offsets from there.
fn drill_five_from_center(tab: BrowserTab) {
  set_up_bolt_circle(tab)
  approach(tab, -3500, -2800, ways: (:down, :down))
  zero_both_dials(tab)
  for (name, x, y) in [
    ("A", 2000, 0), ("B", 1000, 1730), ("C", -1000, 1730), ("D", -2000, 0), ("E", -1000, -1730),
  ] {
    drill_at(tab, name, x, y, ways: (:down, :down))
  }
}

test "a bolt circle that's drilled from a zero at its center is accepted" {
  set_time_limit(120s)
  tab = open_mill()
  drill_five_from_center(tab)
  drill_at(tab, "F", 1000, -1730, ways: (:down, :down))
  tab.click("Inspect")
  expect tab.texts(css(".stamp")) == ["accepted"]
  expect rows(tab, "findings", 5) == [
    "A −15.000 −28.000 0.000 In tolerance",
    "B −25.000 −10.700 0.000 In tolerance",
    "C −45.000 −10.700 0.000 In tolerance",
    "D −55.000 −28.000 0.000 In tolerance",
    "E −45.000 −45.300 0.000 In tolerance",
    "F −25.000 −45.300 0.000 In tolerance",
  ]
  for name in ["A", "B", "C", "D", "E", "F"] {
    tab.click("Trace hole {name}")
    expect shares(tab) == []
  }

  expect tab.has_text(css(".traced"), "The green circle is the 0.10 mm allowed.")
  tab.click("New part")
  expect tab.texts(css(".record"))
    == ["To pass: within 0.15 mm", "To pass: within 0.12 mm", "Passed: within 0.000 mm"]
}

test "a reversal after a zero at the circle's center is blamed on the play alone" {
  set_time_limit(120s)
  tab = open_mill()
  drill_five_from_center(tab)
  crank_to(tab, "X", 1000)
  tab.click("Drill hole F")
  tab.click("Inspect")
  expect tab.texts(css(".stamp")) == ["scrap"]
  expect rows(tab, "findings", 5)[5] == "F −25.300 −45.300 0.300 Backlash"
  expect shares(tab) == ["Backlash −0.300 0.000", "Measured miss −0.300 0.000"]
  expect lessons(tab) == ["Backlash: F"]
}

test "after a zero at one hole, the button and the drawing name the hole under the drill" {
  tab = open_mill()
  set_up_plate(tab, "−3")
  drill_at(tab, "B", 6500, 1200)
  zero_both_dials(tab)
  approach(tab, -2500, 2600)
  expect rows(tab, "drawing", 4)
    == ["A 15.00 12.00 to do", "B 65.00 12.00 drilled", "C 40.00 38.00 nearest"]
  tab.click("Drill hole C")
  drill_at(tab, "A", -5000, 0)
  tab.click("Inspect")
  expect tab.texts(css(".stamp")) == ["accepted"]
}

test "allowing too much for the play is blamed on the number, and not on a square vise" {
  tab = open_mill()
  set_up_plate(tab, "−3")
  drill_at(tab, "B", 6500, 1200)
  crank_to(tab, "X", 3950)
  crank_to(tab, "Y", 3800)
  tab.click("Drill hole C")
  tab.click("Inspect")
  expect rows(tab, "findings", 5)[1] == "C 39.800 38.000 0.200 Wrong number"
  expect shares(tab)
    == ["Backlash +0.300 0.000", "Wrong number −0.500 0.000", "Measured miss −0.200 0.000"]
  expect lessons(tab) == ["Backlash: C", "Wrong number: C"]
  expect not tab.has_text(css(".lessons"), "vise")
}

test "when no one cure would save a hole, the main cause is the one that pushed it furthest" {
  tab = open_mill()
  touch_left_edge(tab)
  crank(tab, "X", 50)
  crank(tab, "X", -30)
  finish_setting_up(tab, "−3")
  drill_at(tab, "A", 1500, 1200)
  tab.click("Inspect")
  expect rows(tab, "findings", 5) == ["A 15.200 12.000 0.200 Zero off the edge"]
  expect shares(tab)
    == ["Backlash −0.300 0.000", "Zero off the edge +0.500 0.000", "Measured miss +0.200 0.000"]
  expect lessons(tab) == ["Backlash: A", "Zero off the edge: A"]
}

test "when one cure would save a hole, the main cause is the one whose cure is best" {
  tab = open_mill()
  touch_left_edge(tab)
  crank(tab, "X", 20)
  finish_setting_up(tab, "−3")
  crank_to(tab, "X", 6500)
  crank_to(tab, "X", 3970)
  crank_to(tab, "Y", 3800)
  tab.click("Drill hole C")
  tab.click("Inspect")
  expect rows(tab, "findings", 5) == ["C 40.200 38.000 0.200 Zero off the edge"]
  expect shares(tab) == [
    "Backlash +0.300 0.000",
    "Zero off the edge +0.200 0.000",
    "Wrong number −0.300 0.000",
    "Measured miss +0.200 0.000",
  ]
}

test "a dial that's one division off is blamed on the number, and not on touches at the first glow" {
  set_time_limit(120s)
  tab = open_mill()
  start_job(tab, "Bolt circle")
  square_vise(tab)
  tab.click("Tap forward")
  tab.click("Find the edges")
  obey_until(tab, "Both dials are set.")
  tab.click("Drill")
  drill_at(tab, "A", -1505, -2800, ways: (:down, :down))
  tab.click("Inspect")
  expect shares(tab) == [
    "Crooked vise 0.000 +0.004",
    "Zero off the edge −0.049 −0.036",
    "Wrong number −0.050 0.000",
    "Measured miss −0.099 −0.032",
  ]
  expect tab.count(css(".arrow")) == 3
  expect rows(tab, "findings", 5) == ["A −15.099 −28.032 0.105 Wrong number"]
  expect lessons(tab) == ["Wrong number: A"]
}

test "a vise that the instructor called square isn't blamed, though curing it would save the hole" {
  set_time_limit(120s)
  tab = open_tab("/?mill=11")
  while not tab.is_visible("2 of 3 drilled") { obey(tab) }
  crank_to(tab, "X", 3980)
  crank_to(tab, "Y", 3785)
  tab.click("Drill hole C")
  tab.click("Inspect")
  expect shares(tab) == [
    "Crooked vise +0.002 0.000",
    "Backlash +0.300 0.000",
    "Zero off the edge 0.000 +0.039",
    "Wrong number −0.200 −0.150",
    "Measured miss +0.102 −0.111",
  ]
  expect rows(tab, "findings", 5)[2] == "C 40.102 37.889 0.151 Backlash"
  expect lessons(tab) == ["Backlash: C", "Wrong number: C"]
}

test "a hole that only small shares have spoiled still has a main cause" {
  set_time_limit(120s)
  tab = open_mill()
  start_job(tab, "Bolt circle")
  click_times(tab, "Knock forward", 4)
  tab.click("Find the edges")
  crank(tab, "X", 9000)
  crank(tab, "Y", -2000)
  tab.click("Lower the probe")
  while tab.is_visible("Not touching") { crank(tab, "X", -5) }
  tab.click("Set the X dial to +2")
  crank(tab, "Y", 1500)
  crank(tab, "X", -4000)
  while tab.is_visible("Not touching") { crank(tab, "Y", -5) }
  tab.click("Set the Y dial to +2")
  tab.click("Drill")
  drill_at(tab, "A", -1500, -2800, ways: (:down, :down))
  tab.click("Inspect")
  expect shares(tab) == [
    "Crooked vise −0.040 −0.046",
    "Zero off the edge −0.016 −0.038",
    "Measured miss −0.056 −0.084",
  ]
  expect rows(tab, "findings", 5) == ["A −15.056 −28.084 0.101 Crooked vise"]
  expect lessons(tab) == ["Crooked vise: A"]
}

// Sets 0 at each touch, and drills A with the X dial at `x`. Adding the radius would make that 18.
fn inspect_from_zero_at_touch(x: Int) -> BrowserTab {
  tab = open_mill()
  set_up_plate(tab, "0")
  drill_at(tab, "A", x, 1500)
  tab.click("Inspect")
  tab
}

test "a slip while adding the radius to every number is only a wrong number" {
  tab = inspect_from_zero_at_touch(1820)
  expect rows(tab, "findings", 5) == ["A 15.200 12.000 0.200 Wrong number"]
  expect shares(tab) == ["Wrong number +0.200 0.000", "Measured miss +0.200 0.000"]
  expect lessons(tab) == ["Wrong number: A"]
}

test "a dial that's halfway between its two numbers hasn't allowed for the radius" {
  tab = inspect_from_zero_at_touch(1650)
  expect rows(tab, "findings", 5) == ["A 13.500 12.000 1.500 Probe radius"]
  expect shares(tab)
    == ["Probe radius −3.000 0.000", "Wrong number +1.500 0.000", "Measured miss −1.500 0.000"]
}

test "a dial that's one division past halfway has allowed for the radius" {
  tab = inspect_from_zero_at_touch(1655)
  expect shares(tab) == ["Wrong number −1.450 0.000", "Measured miss −1.450 0.000"]
}

// The gauge starts 5 mm left of the cover, which is just where its probe would touch.
test "the probe's radius isn't blamed when the probe was never fitted" {
  tab = open_mill()
  start_job(tab, "Gearbox cover")
  square_vise(tab)
  tab.click("Drill")
  zero_both_dials(tab)
  drill_at(tab, "D", 1050, -4050)
  tab.click("Inspect")
  expect shares(tab) == ["Zero off the edge −5.000 +11.600", "Measured miss −5.000 +11.600"]
  expect lessons(tab) == ["Zero off the edge: D"]
}

test "a student who adds the radius to every number isn't sent back to the drawing's" {
  tab = inspect_from_zero_at_touch(1820)
  expect tab.texts(css(".lessons p"))
    == ["When the drill went in for hole A, the X dial showed 18.20 in place of 18.00."]
}

test "after a second zero that's reached backward, the lesson gives the way of the touch" {
  tab = open_mill()
  set_up_plate(tab, "−3")
  approach(tab, 6500, 1200, ways: (:down, :down))
  zero_both_dials(tab)
  drill_at(tab, "A", -5000, 0, ways: (:down, :down))
  tab.click("Inspect")
  expect lessons(tab) == ["Backlash: A"]
  expect tab.has_text(css(".lessons"), "X up (+) and Y up (+)")
}

test "a dial that was set inside the play gets its own warning, since neither way would cure it" {
  (eased_back, is_warned) = each((20, true), (30, false))
  tab = open_mill()
  touch_left_edge(tab)
  crank(tab, "X", -eased_back)
  finish_setting_up(tab, "−3")
  drill_at(tab, "A", 1500, 1200)
  tab.click("Inspect")
  expect lessons(tab) == ["Backlash: A"]
  expect tab.has_text(css(".lessons"), "Don't ease the X wheel back") == is_warned
}

test "a dial that's set past the first glow gets the lesson on a clean touch" {
  tab = open_mill()
  touch_left_edge(tab)
  crank(tab, "X", 50)
  finish_setting_up(tab, "−3")
  drill_at(tab, "A", 1500, 1200)
  tab.click("Inspect")
  expect rows(tab, "findings", 5) == ["A 15.500 12.000 0.500 Zero off the edge"]
  expect tab.texts(css(".lessons p")) == [
    "A dial wasn't set from a clean touch on a datum edge. Creep up until the lamp first lights, and set it there.",
  ]
}

test "a forgotten radius and a reversal get their lessons, and Between divisions gets none" {
  set_time_limit(120s)
  tab = start_drawing(bracket)
  set_up(tab, x_setting: "0")
  drill_at(tab, "A", -1230, 1000, ways: (:down, :up))
  drill_at(tab, "B", -5020, 1000, ways: (:down, :up))
  crank_to(tab, "X", -3250)
  crank_to(tab, "Y", 2755)
  tab.click("Drill hole C")
  tab.click("Inspect")
  expect rows(tab, "findings", 5) == [
    "A −9.800 10.000 2.520 Probe radius",
    "B −47.700 10.000 0.020 In tolerance",
    "C −30.300 27.550 0.301 Backlash",
  ]
  expect rows(tab, "shares", 3) == [
    "Crooked vise 0.000 0.000",
    "Probe radius +2.500 0.000",
    "Backlash 0.000 0.000",
    "Zero off the edge 0.000 0.000",
    "Wrong number 0.000 0.000",
    "Between divisions +0.020 0.000",
    "Measured miss +2.520 0.000",
  ]
  expect tab.count(css(".cause-radius + .arrow.cause-between:last-child")) == 1
  expect shares_of(tab, "B") == ["Between divisions −0.020 0.000", "Measured miss −0.020 0.000"]
  expect shares_of(tab, "C")
    == ["Backlash −0.300 0.000", "Between divisions 0.000 +0.020", "Measured miss −0.300 +0.020"]
  expect lessons(tab) == ["Probe radius: A", "Backlash: C"]
  expect tab.has_text(css(".lessons"), "Set X to +2.5 there, and Y to −2.5.")
}

test "Wrong number counts from the nearest division" {
  set_time_limit(120s)
  tab = inspect_bracket(-1250)
  expect rows(tab, "findings", 5) == ["A −12.500 10.000 0.180 Wrong number"]
  expect shares(tab)
    == ["Wrong number −0.200 0.000", "Between divisions +0.020 0.000", "Measured miss −0.180 0.000"]
  expect lessons(tab) == ["Wrong number: A"]
  expect tab.has_text(css(".lessons"), "the X dial showed −12.50 in place of −12.30")
}

test "a hole is judged against the drawing's own figure" {
  set_time_limit(120s)
  expect rows(inspect_bracket(-1245), "findings", 5) == ["A −12.450 10.000 0.130 In tolerance"]
}
