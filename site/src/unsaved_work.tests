// Neither the part in the vise nor what's typed in the drawing form is lost by a slip.
import test_tabs { BrowserTab, css }
import ./classroom {
  dials, make_plate, open_mill, open_with, saved_drawings, set_up_plate, skip_to_hasty_report,
  start_job,
}
import ./rules/samples { bracket }

with test_tabs

test "the browser asks before a reload throws a setup away" {
  tab = open_mill()
  set_up_plate(tab, "−3")
  tab.reload()
  expect tab.browser_messages() == ["Leave site?"]
}

test "any work on a part is asked about before it's left, from every screen" {
  work = each("Tap back", "Set the X dial to 0", "Set the Y dial to 0")
  way: List<Text> =
    each(["Drill"], ["Inspect"], ["Watch it go wrong"], ["Watch it go wrong", "Skip ahead"])
  tab = open_mill()
  tab.click(work)
  for button in way { tab.click(button) }
  tab.reload()
  expect tab.browser_messages() == ["Leave site?"]
}

test "nothing is asked about a fresh mill, a demonstration or a finished part's report" {
  tab = open_mill()
  skip_to_hasty_report(tab)
  tab.reload()
  tab.click("Tap back")
  start_job(tab, "Practice plate")
  tab.reload()
  make_plate(tab)
  tab.reload()
  expect tab.browser_messages() == []
}

test "looking at the jobs loses no work" {
  tab = open_mill()
  tab.click("Crank X +5")
  tab.click("Jobs")
  tab.click("Keep working")
  expect dials(tab) == ["5.00", "0.00"]
}

test "a second Enter on Jobs doesn't throw the part away" {
  tab = open_mill()
  set_up_plate(tab, "−3")
  tab.press_in("Jobs", "enter")
  tab.press("enter")
  expect dials(tab) == ["5.00", "−3.00"]
}

test "the key that opens a dialog loses no work if it's pressed again" {
  (button, key) = (each("Jobs", "New part", "Help"), each("enter", "space"))
  tab = open_mill()
  tab.click("Crank X +5")
  tab.click("Inspect")
  tab.press_in(button, key)
  tab.press(key)
  tab.press("escape")
  tab.click("Drill")
  expect dials(tab) == ["5.00", "0.00"]
}

const question = "Throw away what you typed?"

fn type_a_lid() -> BrowserTab {
  tab = open_mill()
  tab.click("Jobs")
  tab.click("New drawing")
  tab.type("Title", "Lid")
  tab.type("Holes", "10, 10")
  tab
}

fn is_form_open(tab: BrowserTab) -> Bool { tab.count(css(".drawing-form")) == 1 }

test "Escape asks about a new drawing, and Escape on the question means no" {
  tab = type_a_lid()
  for _ in 0..4 {
    tab.press("escape")
    expect tab.is_visible(question)
    tab.press("escape")
    expect not tab.is_visible(question)
    expect (tab.value("Title"), tab.value("Holes")) == ("Lid", "10, 10")
  }
}

test "holding Escape down asks once" {
  tab = type_a_lid()
  tab.key_down("escape")
  for _ in 0..4 {
    tab.key_repeat("escape")
    expect tab.is_visible(question) and is_form_open(tab)
  }
}

test "saying no keeps the drawing, and saying yes goes back to Jobs with nothing saved" {
  tab = type_a_lid()
  tab.press("escape")
  tab.click("Keep editing")
  expect (tab.value("Title"), tab.value("Holes")) == ("Lid", "10, 10")
  tab.press("escape")
  tab.click("Throw away")
  expect not is_form_open(tab) and tab.is_visible("Choose a job")
  expect saved_drawings(tab) == [] and tab.stored(:local, "drawings") is none
  tab.reload()
  expect tab.browser_messages() == []
}

test "the browser asks before a reload, even while the page is asking" {
  tab = type_a_lid()
  if each(false, true) { tab.press("escape") }
  tab.reload()
  expect tab.browser_messages() == ["Leave site?"]
}

test "Escape closes an edit at once if nothing was changed, and asks if only its datum was" {
  tab = open_with(bracket)
  tab.click("Edit the Bracket")
  tab.press("escape")
  expect not is_form_open(tab) and not tab.is_visible(question)
  tab.click("Edit the Bracket")
  tab.type("Datum", "back_left")
  tab.press("escape")
  expect is_form_open(tab) and tab.is_visible(question)
}

test "Save and Cancel don't ask, and then a reload asks only if a part is begun" {
  (button, is_part_begun) = (each("Save", "Cancel"), each(false, true))
  tab = open_mill()
  if is_part_begun { tab.click("Tap back") }
  tab.click("Jobs")
  tab.click("New drawing")
  tab.type("Title", "Lid")
  tab.type("Holes", "10, 10")
  tab.click(button)
  expect not is_form_open(tab) and not tab.is_visible(question)
  tab.reload()
  expect tab.browser_messages().size == if is_part_begun { 1 } else { 0 }
}

// Each field has something else to type in it.
table Field | label: Str     | other: Str {
  title     | "Title"        | "Lid"
  width     | "Width"        | "60.5"
  depth     | "Depth"        | ""
  tolerance | "Tolerance"    | "0.150"
  datum     | "Datum"        | "back_left"
  radius    | "Probe radius" | "5000"
  holes     | "Holes"        | " "
}

type Deed = change(Field) | change_back(Field) | escape_twice
type Deeds = List<Deed> where it.size <= 6

fn typed(tab: BrowserTab) -> List<Text> { Field.all.map(field => tab.value(field.label)) }

test "leaving the form asks exactly when it differs from how it opened" (
  is_new: Bool,
  deeds: Deeds,
  is_reloaded: Bool,
) {
  set_time_limit(120s)
  tab = open_with(bracket)
  tab.click(if is_new { "New drawing" } else { "Edit the Bracket" })
  opened = typed(tab)
  for deed in deeds {
    before = typed(tab)
    match deed {
      :change(field) => tab.type(field.label, field.other)
      :change_back(field) => tab.type(field.label, opened[Int(field)])
      :escape_twice => if before != opened {
        tab.press("escape")
        tab.press("escape")
        expect is_form_open(tab) and typed(tab) == before
      }
    }
  }

  differs = typed(tab) != opened
  if is_reloaded {
    tab.reload()
    expect tab.browser_messages().size == if differs { 1 } else { 0 }
  } else {
    tab.press("escape")
    expect tab.is_visible(question) == differs and is_form_open(tab) == differs
  }
}
