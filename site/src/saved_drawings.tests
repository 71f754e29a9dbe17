// A class's own drawings in Jobs: listing, editing and deleting them.
import test_tabs { BrowserTab, css }
import ./classroom {
  delete_drawing, enter, obey_to_the_end, obey_until, open_mill, open_with, rows, saved_drawings,
  set_up, start_drawing,
}
import ./rules/draft { Draft }
import ./rules/samples { bracket }

with test_tabs

test "a saved drawing follows the three jobs with its picture, and outlasts a reload" {
  tab = open_with(bracket)
  tab.reload()
  tab.click("Jobs")
  expect saved_drawings(tab) == ["Bracket", "To pass: within 0.15 mm"]
  expect tab.texts(css("article:last-child text")) == ["60", "40", "0, 0", "A", "B", "C"]
  expect tab.is_visible("3 holes, measured from the front right. The probe's radius is 2.5.")
}

test "a drawing that's entered twice is listed once" {
  tab = open_with(bracket)
  enter(tab, Draft { ..bracket, holes: "−12.32,10.0\n\n-47.68, 10\n-30.00, 27.53\n" })
  tab.click("Save")
  expect saved_drawings(tab) == ["Bracket", "To pass: within 0.15 mm"]
}

const passed: List<Text> = ["Bracket", "Passed: within 0.020 mm"]
const not_passed: List<Text> = ["Bracket", "To pass: within 0.15 mm"]

// Jobs is left open.
fn pass_bracket() -> BrowserTab {
  tab = start_drawing(bracket)
  set_up(tab)
  obey_to_the_end(tab)
  tab.click("New part")
  tab
}

test "an edit clears the best result only if it changes something, and spares the part in the vise" {
  set_time_limit(120s)
  tab = pass_bracket()
  tab.click("Edit the Bracket")
  expect ["Title", "Width", "Depth", "Datum", "Probe radius", "Tolerance"].map(
    field => tab.value(field)
  ) == ["Bracket", "60", "40", "front_right", "2500", "0.15"]
  expect tab.value("Holes") == "−12.32, 10.00\n−47.68, 10.00\n−30.00, 27.53"
  tab.click("Save")
  expect saved_drawings(tab) == passed

  tab.click("Start the Bracket")
  set_up(tab)
  obey_until(tab, "Hole B")
  tab.click("Jobs")
  tab.click("Edit the Bracket")
  tab.type("Holes", "-12.32, 10\n-47.68, 10\n-30, 28")
  tab.click("Save")
  expect saved_drawings(tab) == not_passed
  tab.click("Keep working")
  expect rows(tab, "drawing", 4)
    == ["A −12.32 10.00 drilled", "B −47.68 10.00 to do", "C −30.00 27.53 nearest"]

  obey_to_the_end(tab)
  expect tab.texts(css(".stamp")) == ["accepted"]
  tab.click("New part")
  expect saved_drawings(tab) == not_passed
  tab.click("Start the Bracket")
  expect rows(tab, "drawing", 4)[2] == "C −30.00 28.00 to do"
}

test "an edit that's refused and then canceled changes nothing" {
  tab = open_with(bracket)
  saved = tab.stored(:local, "drawings")
  tab.click("Edit the Bracket")
  tab.type("Width", "40")
  tab.click("Save")
  expect tab.has_text(css(".problems"), "Hole B")
  tab.click("Cancel")
  expect tab.stored(:local, "drawings") == saved
}

test "Delete asks first, takes the result with it, and spares the part in the vise" {
  set_time_limit(120s)
  tab = pass_bracket()
  tab.click("Delete the Bracket")
  expect tab.is_visible("Delete “Bracket”?")
  tab.click("Cancel")
  expect saved_drawings(tab) == passed
  delete_drawing(tab, "Bracket")
  tab.click("Keep working")

  tab.click("Back to the mill")
  tab.click("Inspect")
  expect tab.texts(css(".stamp")) == ["accepted"]
  tab.reload()
  tab.click("Jobs")
  expect saved_drawings(tab) == []
  enter(tab, bracket)
  tab.click("Save")
  expect saved_drawings(tab) == not_passed
}

test "two tabs that have forms open at once both keep their work" {
  (first, second) = (open_with(bracket), open_mill())
  first.click("Edit the Bracket")
  first.type("Title", "Edited")
  second.click("Jobs")
  delete_drawing(second, "Bracket")
  enter(second, Draft { ..bracket, title: "Entered" })
  first.click("Save")
  second.click("Save")
  for tab in [first, second] {
    expect tab.texts(css(".jobs h3"))[3..] == ["Edited", "Entered"]
  }
}

test "a damaged drawing is left out, and the rest still open, with today's settings and results" {
  tab = open_with(Draft { ..bracket, title: "Spoiled" })
  enter(tab, bracket)
  tab.click("Save")
  saved = tab.stored(:local, "drawings") else panic("nothing was saved")
  tab.store(:local, "drawings", saved[20..].utf8_lossy())
  tab.store(:local, "logbook", `{"has_instructor":false,"best_misses":{"cover":42}}`)
  tab.reload()
  tab.click("Jobs")
  expect saved_drawings(tab) == ["Bracket", "To pass: within 0.15 mm"]
  expect tab.texts(css(".record"))[1] == "Passed: within 0.042 mm"
  tab.click("Start the Bracket")
  expect tab.texts(css(".drawing h2")) == ["Bracket"] and not tab.is_checked("Instructor")
}
