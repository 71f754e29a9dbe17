import test_tabs { css, open_tab, wait }
import ./classroom {
  dials, drill_at, make_plate, open_mill, set_up_plate, skip_to_hasty_report, start_job,
}

with test_tabs

test "another job has its own drawing and probe, and stops a feed that's running" {
  tab = open_mill()
  tab.click("Sweep")
  start_job(tab, "Gearbox cover")
  wait(3s)
  expect dials(tab) == ["0.00", "0.00"]
  expect tab.texts(css(".drawing td"))[..3] == ["A", "10.50", "−9.50"]
  tab.click("Set the Y dial to +5")
  expect dials(tab) == ["0.00", "5.00"]
}

test "each job has its own tolerance, and the cover's holes make a rectangle" {
  tab = open_mill()
  tab.click("Jobs")
  expect tab.texts(css(".record"))
    == ["To pass: within 0.15 mm", "To pass: within 0.12 mm", "To pass: within 0.10 mm"]
  tab.click("Start the Gearbox cover")
  expect tab.texts(css(".drawing td")).join(" ")
    == "A 10.50 −9.50 to do B 79.50 −9.50 to do C 79.50 −40.50 to do D 10.50 −40.50 to do"
}

test "a new part gets a new mill, unless the address names one" {
  (address, is_same) = each(("/", false), ("/?mill=42", true))
  tab = open_tab(address)
  var headings = Set<Text>()
  for _ in 0..3 {
    tab.click("Inspect")
    headings.add(tab.texts(css(".report .eyebrow"))[0])
    tab.click("New part")
    tab.click("Start the Practice plate")
  }

  expect (headings.size == 1) == is_same
}

test "looking at the jobs loses no work" {
  tab = open_mill()
  tab.click("Crank X +5")
  tab.click("Jobs")
  tab.click("Keep working")
  expect dials(tab) == ["5.00", "0.00"]
}

test "scrap isn't recorded" {
  tab = open_mill()
  make_plate(tab, last_ways: (:down, :up))
  tab.click("New part")
  expect tab.texts(css(".record"))[0] == "To pass: within 0.15 mm"
  tab.click("Start the Practice plate")
  expect tab.is_visible("Not swept yet") and tab.count(css(".drilled")) == 0
}

test "a part is recorded only once it's finished, and by its worst hole" {
  set_time_limit(120s)
  tab = open_mill()
  set_up_plate(tab, "−3")
  drill_at(tab, "A", 1500, 1200)
  tab.click("Inspect")
  tab.click("New part")
  expect tab.texts(css(".record"))[0] == "To pass: within 0.15 mm"
  tab.click("Keep working")
  tab.click("Back to the mill")
  drill_at(tab, "B", 6510, 1205)
  drill_at(tab, "C", 4005, 3800)
  tab.click("Inspect")
  tab.click("New part")
  expect tab.texts(css(".record"))[0] == "Passed: within 0.112 mm"
}

test "a better part replaces the record, which outlasts a reload" {
  tab = open_mill()
  tab.store(:local, "logbook", `{"best_misses":{"plate":90,"cover":42}}`)
  make_plate(tab)
  tab.reload()
  tab.click("Jobs")
  expect tab.texts(css(".record"))
    == ["Passed: within 0.000 mm", "Passed: within 0.042 mm", "To pass: within 0.10 mm"]
}

test "a worse part leaves the record alone" {
  tab = open_mill()
  tab.store(:local, "logbook", `{"best_misses":{"plate":20}}`)
  set_up_plate(tab, "−3")
  drill_at(tab, "A", 1505, 1200)
  drill_at(tab, "B", 6505, 1200)
  drill_at(tab, "C", 4005, 3800)
  tab.click("Inspect")
  expect tab.texts(css(".stamp")) == ["accepted"]
  tab.click("New part")
  expect tab.texts(css(".record"))[0] == "Passed: within 0.020 mm"
}

test "an odd mill number in the address still gives a mill" {
  tab = open_tab("/?mill={each("", "lathe", "-9223372036854775808")}")
  expect dials(tab) == ["0.00", "0.00"]
}

test "a second Enter on Jobs doesn't throw the part away" {
  tab = open_mill()
  set_up_plate(tab, "−3")
  tab.press_in("Jobs", "enter")
  tab.press("enter")
  expect dials(tab) == ["5.00", "−3.00"]
}

test "the browser asks before a reload throws a setup away" {
  tab = open_mill()
  set_up_plate(tab, "−3")
  tab.reload()
  expect tab.browser_messages() == ["Leave site?"]
}

test "any work on a part is asked about before it's left, from every screen" {
  work = each("Tap back", "Set the X dial to 0", "Set the Y dial to 0")
  way: List<Text> =
    each(["Drill"], ["Inspect"], ["Watch it go wrong"], ["Watch it go wrong", "Skip ahead"])
  tab = open_mill()
  tab.click(work)
  for button in way { tab.click(button) }
  tab.reload()
  expect tab.browser_messages() == ["Leave site?"]
}

test "nothing is asked about a fresh mill, a demonstration or a finished part's report" {
  tab = open_mill()
  skip_to_hasty_report(tab)
  tab.reload()
  tab.click("Tap back")
  start_job(tab, "Practice plate")
  tab.reload()
  make_plate(tab)
  tab.reload()
  expect tab.browser_messages() == []
}

test "the key that opens a dialog loses no work if it's pressed again" {
  (button, key) = (each("Jobs", "New part", "Help"), each("enter", "space"))
  tab = open_mill()
  tab.click("Crank X +5")
  tab.click("Inspect")
  tab.press_in(button, key)
  tab.press(key)
  tab.press("escape")
  tab.click("Drill")
  expect dials(tab) == ["5.00", "0.00"]
}

test "a saved record that no part could earn is ignored, and gives way to a real one" {
  tab = open_mill()
  tab.store(:local, "logbook", `{"best_misses":{"plate":-9223372036854775808,"cover":9000}}`)
  make_plate(tab)
  tab.click("New part")
  expect tab.texts(css(".record"))[..2] == ["Passed: within 0.000 mm", "To pass: within 0.12 mm"]
}

test "a job shows as passed just when its saved miss is one that passes" {
  miss = each(-1, 0, 150, 151)
  tab = open_mill()
  tab.store(:local, "logbook", "\{\"best_misses\":\{\"plate\":{miss}}}")
  tab.click("Jobs")
  expect tab.texts(css(".record"))[0].starts_with("Passed") == (0 <= miss <= 150)
}
