// The report's switch between millimeters and inches.
import test_tabs { BrowserTab, css, open_tab }
import ./classroom {
  drill_at, inspect_bracket, lessons, make_plate, open_mill, open_with, rows, saved_drawings,
  set_up_plate, shares, skip_to_hasty_report,
}
import ./rules/draft { Draft }
import ./rules/samples { bracket }

with test_tabs

const note = "Measurements are in inches. Lessons are in millimeters, like the dials."

test "a good plate is measured in inches, and its record stays in millimeters" {
  set_time_limit(120s)
  tab = open_mill()
  make_plate(tab)
  expect not tab.is_checked("Inches") and not tab.is_visible(note)
  tab.click("Inches")
  expect rows(tab, "findings", 5) == [
    "A 0.5906 0.4724 0.0000 In tolerance",
    "B 2.5591 0.4724 0.0000 In tolerance",
    "C 1.5748 1.4961 0.0000 In tolerance",
  ]
  expect tab.is_visible("Hole A, wanted at X 0.5906, Y 0.4724") and tab.is_visible(note)
  expect tab.has_text(css(".traced"), "The green circle is the 0.0059 in allowed.")
  expect shares(tab) == [] and tab.texts(css(".stamp")) == ["accepted"]
  tab.click("New part")
  expect tab.texts(css(".record"))[0] == "Passed: within 0.000 mm"
}

test "a reversal is measured in inches, and its lesson stays in millimeters" {
  set_time_limit(120s)
  tab = open_mill()
  make_plate(tab, last_ways: (:down, :down))
  tab.click("Inches")
  expect rows(tab, "findings", 5)[2] == "C 1.5866 1.5118 0.0197 Backlash"
  expect shares(tab) == ["Backlash +0.0118 +0.0157", "Measured miss +0.0118 +0.0157"]
  expect tab.texts(css(".stamp")) == ["scrap"] and lessons(tab) == ["Backlash: C"]
  expect tab.has_text(css(".lessons"), "This mill has 0.30 of play in X and 0.40 in Y.")
}

test "a wrong number on both dials has the same lesson in either unit" {
  tab = open_mill()
  set_up_plate(tab, "−3")
  drill_at(tab, "A", 1520, 1170)
  tab.click("Inspect")
  lesson = "When the drill went in for hole A, the X dial showed 15.20 in place of 15.00, and the Y dial showed 11.70 in place of 12.00."
  expect rows(tab, "findings", 5) == ["A 15.200 11.700 0.361 Wrong number"]
  expect tab.texts(css(".lessons p")) == [lesson]
  tab.click("Inches")
  expect rows(tab, "findings", 5) == ["A 0.5984 0.4606 0.0142 Wrong number"]
  expect shares(tab) == ["Wrong number +0.0079 −0.0118", "Measured miss +0.0079 −0.0118"]
  expect tab.texts(css(".lessons p")) == [lesson]
}

test "switching keeps the traced hole and the exaggeration" {
  set_time_limit(120s)
  tab = open_mill()
  make_plate(tab, last_ways: (:down, :down))
  tab.click("Inches")
  tab.click("Trace hole B")
  tab.type("Exaggerate the misses", "3")
  tab.click("Inches")
  expect tab.is_visible("Hole B, wanted at X 65.00, Y 12.00")
  expect tab.is_visible("Misses exaggerated ×3") and not tab.is_visible(note)
  expect rows(tab, "findings", 5)[2] == "C 40.300 38.400 0.500 Backlash"
  tab.click("Inches")
  expect tab.is_visible("Hole B, wanted at X 2.5591, Y 0.4724")
  expect tab.is_visible("Misses exaggerated ×3") and tab.is_visible(note)
}

test "a class's drawing is measured in inches, and stays in millimeters at the mill" {
  set_time_limit(120s)
  tab = inspect_bracket(-1250)
  tab.click("Inches")
  expect tab.is_visible("Hole A, wanted at X −0.4850, Y 0.3937")
  expect rows(tab, "findings", 5) == ["A −0.4921 0.3937 0.0071 Wrong number"]
  expect shares(tab) == [
    "Wrong number −0.0079 0.0000",
    "Between divisions +0.0008 0.0000",
    "Measured miss −0.0071 0.0000",
  ]
  expect tab.has_text(css(".lessons"), "the X dial showed −12.50 in place of −12.30")
  tab.click("Back to the mill")
  expect rows(tab, "drawing", 4)[0] == "A −12.32 10.00 drilled"
}

// The miss is 150.3 microns, which is nearest to the 0.0059 in that's allowed.
test "a hole that's just out of place misses by more than is allowed" {
  set_time_limit(120s)
  tab = inspect_bracket(-1245, draft: Draft { ..bracket, holes: "-12.30, 10.01" })
  tab.click("Inches")
  expect rows(tab, "findings", 5) == ["A −0.4902 0.3937 0.0060 Wrong number"]
  expect tab.has_text(css(".traced"), "The green circle is the 0.0059 in allowed.")
}

test "a hole that's on the limit misses by just what's allowed, in both tables" {
  set_time_limit(120s)
  tab = inspect_bracket(-1250, draft: Draft { ..bracket, tolerance: "0.2", holes: "-12.30, 10" })
  tab.click("Inches")
  expect rows(tab, "findings", 5) == ["A −0.4921 0.3937 0.0078 In tolerance"]
  expect shares(tab) == ["Wrong number −0.0078 0.0000", "Measured miss −0.0078 0.0000"]
  expect tab.has_text(css(".traced"), "The green circle is the 0.0078 in allowed.")
}

// These were taken from the page as it was before it had the switch.
const old_logbook = `{"has_instructor":false,"has_sound":false,"best_misses":{"plate":0}}`
const old_drawings = `{"drawing":{"title":"Bracket","width":60000,"depth":40000,"datum":"front_right","probe_radius":2500,"tolerance":150,"targets":[{"x":-12320,"y":10000},{"x":-47680,"y":10000},{"x":-30000,"y":27530}]}}`
const old_link = "/?mill=97&drawing=%7B%22title%22%3A%22Bracket%22%2C%22width%22%3A60000%2C%22depth%22%3A40000%2C%22datum%22%3A%22front_right%22%2C%22probe_radius%22%3A2500%2C%22tolerance%22%3A150%2C%22targets%22%3A%5B%7B%22x%22%3A-12320%2C%22y%22%3A10000%7D%2C%7B%22x%22%3A-47680%2C%22y%22%3A10000%7D%2C%7B%22x%22%3A-30000%2C%22y%22%3A27530%7D%5D%7D"

fn expect_all_kept(tab: BrowserTab) {
  expect not tab.is_checked("Instructor")
  tab.click("Jobs")
  expect tab.texts(css(".record"))[0] == "Passed: within 0.000 mm"
  expect saved_drawings(tab) == ["Bracket", "To pass: within 0.15 mm"]
  tab.click("Share the Bracket")
  expect tab.value("Link").ends_with(old_link)
  tab.click("Close")
  tab.click("Keep working")
}

test "the switch is remembered beside what was saved before, and isn't in a link" {
  set_time_limit(120s)
  tab = open_mill()
  tab.store(:local, "logbook", old_logbook)
  tab.store(:local, "drawings", old_drawings)
  tab.reload()
  expect_all_kept(tab)
  tab.click("Inspect")
  expect not tab.is_checked("Inches")
  tab.click("Inches")
  tab.reload()
  expect_all_kept(tab)
  make_plate(tab)
  expect tab.is_checked("Inches")
  expect rows(tab, "findings", 5)[0] == "A 0.5906 0.4724 0.0000 In tolerance"

  other = open_tab(old_link, browser: "student")
  other.click("Inspect")
  expect other.texts(css(".report .eyebrow")) == ["Inspection report · Bracket · Mill 97"]
  expect not other.is_checked("Inches")
}

fn judgment(tab: BrowserTab) -> List<Text> {
  tab.texts(css("h2, .stamp, .lessons li, .findings :is(.cause, .good)"))
}

test "a demonstration's report has the switch too, and it stays on for the student's own" {
  set_time_limit(120s)
  tab = open_mill()
  skip_to_hasty_report(tab)
  before = judgment(tab)
  tab.click("Inches")
  expect judgment(tab) == before and tab.texts(css(".stamp")) == ["scrap"]
  expect lessons(tab) == ["Crooked vise: A, B", "Probe radius: A, B, C", "Backlash: A, C"]
  expect rows(tab, "findings", 5) == [
    "A 0.4825 0.3616 0.1548 Probe radius",
    "B 2.4392 0.3498 0.1715 Probe radius",
    "C 1.4729 1.3793 0.1550 Probe radius",
  ]

  tab.click("Your turn")
  make_plate(tab, last_ways: (:down, :up))
  expect rows(tab, "findings", 5)[2] == "C 1.5866 1.4961 0.0118 Backlash" and tab.is_visible(note)
}

test "the causes add up as they're printed, though their nearest figures wouldn't" {
  tab = open_mill()
  skip_to_hasty_report(tab)
  tab.click("Inches")
  tab.click("Trace hole A")

  // In X the vise's share is −0.003661, and −0.0037 would make the column add up to −0.1081.
  expect shares(tab) == [
    "Crooked vise −0.0036 +0.0065",
    "Probe radius −0.1181 −0.1181",
    "Backlash +0.0118 0.0000",
    "Zero off the edge +0.0019 +0.0007",
    "Measured miss −0.1080 −0.1109",
  ]
}

test "switching on and off again leaves any job's report, and its record, as they were" {
  set_time_limit(120s)
  tab = open_with(bracket)
  tab.store(:local, "logbook", `{"best_misses":{"plate":90,"cover":42,"flange":100}}`)
  records = tab.texts(css(".record"))
  tab.click("Start the {each("Gearbox cover", "Bolt circle", "Bracket")}")
  skip_to_hasty_report(tab)
  (screen, judged) = (tab.screen(), judgment(tab))
  tab.click("Inches")
  expect judgment(tab) == judged and tab.screen() != screen
  tab.click("Inches")
  expect tab.screen() == screen
  tab.click("Your turn")
  tab.click("Jobs")
  expect tab.texts(css(".record")) == records
}

test "two tabs share the switch, and neither loses the other's setting" {
  (first, second) = (open_mill(), open_mill())
  for tab in [first, second] { tab.click("Inspect") }
  first.click("Inches")
  second.click("Instructor")
  for tab in [first, second] {
    expect tab.is_checked("Inches") and tab.is_visible(note) and not tab.is_checked("Instructor")
  }
}
