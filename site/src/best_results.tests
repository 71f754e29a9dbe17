// The best result that Jobs shows for each job and each drawing.
import test_tabs { css }
import ./classroom {
  drill_at, make_plate, obey_to_the_end, open_mill, open_with, saved_drawings, set_up, set_up_plate,
}
import ./rules/draft { Draft }

with test_tabs

test "scrap isn't recorded" {
  tab = open_mill()
  make_plate(tab, last_ways: (:down, :up))
  tab.click("New part")
  expect tab.texts(css(".record"))[0] == "To pass: within 0.15 mm"
  tab.click("Start the Practice plate")
  expect tab.is_visible("Not swept yet") and tab.count(css(".drilled")) == 0
}

test "a part is recorded only once it's finished, and by its worst hole" {
  set_time_limit(120s)
  tab = open_mill()
  set_up_plate(tab, "−3")
  drill_at(tab, "A", 1500, 1200)
  tab.click("Inspect")
  tab.click("New part")
  expect tab.texts(css(".record"))[0] == "To pass: within 0.15 mm"
  tab.click("Keep working")
  tab.click("Back to the mill")
  drill_at(tab, "B", 6510, 1205)
  drill_at(tab, "C", 4005, 3800)
  tab.click("Inspect")
  tab.click("New part")
  expect tab.texts(css(".record"))[0] == "Passed: within 0.112 mm"
}

test "a better part replaces the record, which outlasts a reload" {
  tab = open_mill()
  tab.store(:local, "logbook", `{"best_misses":{"plate":90,"cover":42}}`)
  make_plate(tab)
  tab.reload()
  tab.click("Jobs")
  expect tab.texts(css(".record"))
    == ["Passed: within 0.000 mm", "Passed: within 0.042 mm", "To pass: within 0.10 mm"]
}

test "a worse part leaves the record alone" {
  tab = open_mill()
  tab.store(:local, "logbook", `{"best_misses":{"plate":20}}`)
  set_up_plate(tab, "−3")
  drill_at(tab, "A", 1505, 1200)
  drill_at(tab, "B", 6505, 1200)
  drill_at(tab, "C", 4005, 3800)
  tab.click("Inspect")
  expect tab.texts(css(".stamp")) == ["accepted"]
  tab.click("New part")
  expect tab.texts(css(".record"))[0] == "Passed: within 0.020 mm"
}

test "a saved record that no part could earn is ignored, and gives way to a real one" {
  tab = open_mill()
  tab.store(:local, "logbook", `{"best_misses":{"plate":-9223372036854775808,"cover":9000}}`)
  make_plate(tab)
  tab.click("New part")
  expect tab.texts(css(".record"))[..2] == ["Passed: within 0.000 mm", "To pass: within 0.12 mm"]
}

test "a job shows as passed just when its saved miss is one that passes" {
  miss = each(-1, 0, 150, 151)
  tab = open_mill()
  tab.store(:local, "logbook", "\{\"best_misses\":\{\"plate\":{miss}}}")
  tab.click("Jobs")
  expect tab.texts(css(".record"))[0].starts_with("Passed") == (0 <= miss <= 150)
}

test "a pass on a drawing called Practice plate isn't that job's, though its figures are the same" {
  set_time_limit(120s)
  tab = open_with(Draft { title: "Practice plate", holes: "15, 12\n65, 12\n40, 38" })
  tab.click(css("article:last-child > button"))
  obey_to_the_end(tab)
  tab.click("New part")
  records = tab.texts(css(".record"))
  expect records[0] == "To pass: within 0.15 mm" and records[3].starts_with("Passed")
}

test "a drawing keeps its best pass through a worse one, scrap and a reload" {
  set_time_limit(120s)
  tab = open_with(Draft { title: "Lid", holes: "15.02, 12" })
  for (x, verdict, best) in [
    (1510, "accepted", "0.080"),
    (1505, "accepted", "0.030"),
    (1515, "accepted", "0.030"),
    (1520, "scrap", "0.030"),
  ] {
    tab.click("Start the Lid")
    set_up(tab)
    drill_at(tab, "A", x, 1200)
    tab.click("Inspect")
    expect tab.texts(css(".stamp")) == [verdict]
    tab.click("New part")
    expect saved_drawings(tab) == ["Lid", "Passed: within {best} mm"]
  }

  tab.reload()
  tab.click("Jobs")
  expect tab.texts(css(".record")) == [
    "To pass: within 0.15 mm",
    "To pass: within 0.12 mm",
    "To pass: within 0.10 mm",
    "Passed: within 0.030 mm",
  ]
}
