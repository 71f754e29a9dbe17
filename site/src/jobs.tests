// Choosing a job, and the mill that comes with it.
import test_tabs { css, open_tab, wait }
import ./classroom { dials, open_mill, start_job }

with test_tabs

test "another job has its own drawing and probe, and stops a feed that's running" {
  tab = open_mill()
  tab.click("Sweep")
  start_job(tab, "Gearbox cover")
  wait(3s)
  expect dials(tab) == ["0.00", "0.00"]
  expect tab.texts(css(".drawing td"))[..3] == ["A", "10.50", "−9.50"]
  tab.click("Set the Y dial to +5")
  expect dials(tab) == ["0.00", "5.00"]
}

test "each job has its own tolerance, and the cover's holes make a rectangle" {
  tab = open_mill()
  tab.click("Jobs")
  expect tab.texts(css(".record"))
    == ["To pass: within 0.15 mm", "To pass: within 0.12 mm", "To pass: within 0.10 mm"]
  tab.click("Start the Gearbox cover")
  expect tab.texts(css(".drawing td")).join(" ")
    == "A 10.50 −9.50 to do B 79.50 −9.50 to do C 79.50 −40.50 to do D 10.50 −40.50 to do"
}

test "a new part gets a new mill, unless the address names one" {
  (address, is_same) = each(("/", false), ("/?mill=42", true))
  tab = open_tab(address)
  var headings = Set<Text>()
  for _ in 0..3 {
    tab.click("Inspect")
    headings.add(tab.texts(css(".report .eyebrow"))[0])
    tab.click("New part")
    tab.click("Start the Practice plate")
  }

  expect (headings.size == 1) == is_same
}

test "an odd mill number in the address still gives a mill" {
  tab = open_tab("/?mill={each("", "lathe", "-9223372036854775808")}")
  expect dials(tab) == ["0.00", "0.00"]
}
