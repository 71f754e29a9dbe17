// The form in which a drawing is typed, and what it refuses.
import test_tabs { BrowserTab, css }
import ./classroom { dials, enter, open_mill, open_with, saved_drawings }
import ./rules/draft { Draft }
import ./rules/samples { bracket }

with test_tabs

fn problems(tab: BrowserTab) -> List<Text> { tab.texts(css(".problems p")) }

test "the picture follows what's typed, and a line that can't be read keeps its letter" {
  tab = open_mill()
  tab.click("Jobs")
  enter(tab, Draft { ..bracket, title: "", holes: "-12.32\n-30, 27.53" })
  expect tab.texts(css(".preview text")) == ["60", "40", "0, 0", "B"] and problems(tab) == []
  expect tab.attribute(css(".preview svg > g"), "transform") == "translate(30 20)"
  expect tab.attribute(css(".preview .wanted"), "transform") == "translate(-30 -27.53)"
  tab.type("Width", "6")
  expect tab.is_visible("The picture needs a width of 20 to 100, and a depth of 20 to 60.")
}

fn with_hole_a(line: Str) -> Draft {
  Draft { ..bracket, holes: bracket.holes.replace("-12.32, 10", line) }
}

const near_edge = "Hole A: keep its center at least 4 inside every edge. From this datum, X can be −56 to −4, and Y 4 to 36."
const unreadable = "Hole A: give two figures as X, Y, with two decimals at most."

test "a drawing that breaks a rule is refused by name, and stays as it was typed" {
  set_time_limit(120s)
  thirteen = List.filled_by(13, hole => "-{4 + 7 * (hole % 7)}, {4 + 7 * (hole / 7)}").join("\n")
  (draft, problem) = each(
    (Draft { ..bracket, title: "   " }, "Title: give 1 to 40 characters, not all spaces."),
    (Draft { ..bracket, width: "101" }, "Width: give a whole number from 20 to 100."),
    (Draft { ..bracket, width: "60.5" }, "Width: give a whole number from 20 to 100."),
    (Draft { ..bracket, depth: "19" }, "Depth: give a whole number from 20 to 60."),
    (
      Draft { ..bracket, tolerance: "0.14" },
      "Tolerance: give 0.15 to 1, with two decimals at most.",
    ),
    (
      Draft { ..bracket, tolerance: "0.155" },
      "Tolerance: give 0.15 to 1, with two decimals at most.",
    ),
    (Draft { ..bracket, holes: "" }, "Holes: give one to twelve, one to a line."),
    (Draft { ..bracket, holes: thirteen }, "Holes: give one to twelve, one to a line."),
    (
      Draft { ..bracket, holes: "-9, 9\n".repeat(300) },
      "Holes: give one to twelve, one to a line.",
    ),
    (with_hole_a("12.32, 10"), near_edge),
    (with_hole_a("-3.99, 10"), near_edge),
    (with_hole_a("-56.01, 10"), near_edge),
    (with_hole_a("-12.32, 36.01"), near_edge),
    (with_hole_a("-9000000000000000, 10"), near_edge),
    (with_hole_a("-12.325, 10"), unreadable),
    (with_hole_a("-12.32"), unreadable),
    (with_hole_a("-40.69, 10"), "Holes A and B: keep their centers at least 7 apart."),
  )
  tab = open_with(draft)
  expect problems(tab) == [problem] and tab.count(css("[aria-invalid=true]")) == 1
  expect ["Title", "Width", "Depth", "Tolerance", "Holes"].map(field => tab.value(field))
    == [draft.title, draft.width, draft.depth, draft.tolerance, draft.holes]
  tab.click("Cancel")
  expect saved_drawings(tab) == [] and tab.stored(:local, "drawings") is none
}

test "a refused drawing can be mended, up to the very limits" {
  tab = open_with(with_hole_a("-3.99, 10"))
  tab.type("Holes", with_hole_a(each("-4, 4", "-56, 36", "-40.68, 10")).holes)
  expect problems(tab) == []
  tab.click("Save")
  expect saved_drawings(tab) == ["Bracket", "To pass: within 0.15 mm"]
}

test "keys in the form do nothing to the mill, and Escape goes back to Jobs" {
  tab = open_mill()
  tab.click("Jobs")
  tab.click("New drawing")
  for key in ["r", "right"] { tab.press_in("Title", key) }
  tab.press("escape")
  tab.click("Throw away")
  tab.click("Keep working")
  expect dials(tab) == ["0.00", "0.00"] and tab.is_visible("Raise the gauge")
}
