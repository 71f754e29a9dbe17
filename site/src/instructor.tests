import test_tabs { css, open_tab, wait }
import ./classroom {
  approach, click_times, crank, drill_at, obey_to_the_end, open_mill, order, set_up_bolt_circle,
  set_up_plate, square_vise, start_job, zero_both_dials,
}

with test_tabs

test "following the instructor's words makes a good part" {
  set_time_limit(120s)
  tab = open_mill()
  obey_to_the_end(tab)
  expect tab.texts(css(".stamp")) == ["accepted"]
}

test "a student who goes straight to the edges and then follows the instructor makes a good part" {
  set_time_limit(120s)
  tab = open_mill()
  tab.click("Find the edges")
  obey_to_the_end(tab)
  expect tab.texts(css(".stamp")) == ["accepted"]
}

test "a crooked vise comes before any advice on edges or holes" {
  tab = open_mill()
  tab.click(each("Find the edges", "Drill"))
  expect order(tab) == "Square the vise first." and tab.count(css(".ring")) == 0
  expect tab.is_visible(
    "It's crooked, so it would turn your pattern of holes, however well the dials are set."
  )
  expect tab.texts(css(".instructor button")) == ["Fit the gauge"]
  tab.click("Fit the gauge")
  expect tab.attribute("Square the vise", "aria-current") == "step"
  expect order(tab) == "Lower the gauge."
}

test "a vise that's out by 0.040 in 100 is sent back, and one that's out by 0.035 isn't" {
  (mill, knocks, tap, taps, said) = each(
    (97, 5, "Tap forward", 3, "Square the vise first."),
    (97, 6, "Tap forward", 2, "Square the vise first."),
    (11, 6, "Tap back", 1, "Bring the probe beside the block's left edge."),
  )
  tab = open_tab("/?mill={mill}")
  click_times(tab, "Knock forward", knocks)
  click_times(tab, tap, taps)
  tab.click("Find the edges")
  expect order(tab) == said
}

test "a vise that's knocked between holes is sent back, but only as advice, until the last hole" {
  tab = open_mill()
  set_up_plate(tab, "−3")
  drill_at(tab, "A", 1500, 1200)
  tab.click("Square the vise")
  tab.click("Knock back")
  tab.click("Drill")
  for (name, x, y) in [("B", 6500, 1200), ("C", 4000, 3800)] {
    approach(tab, x, y)
    expect order(tab) == "Square the vise first."
    tab.click("Drill hole {name}")
  }

  expect tab.is_visible("3 of 3 drilled") and order(tab) == "That's the last hole."
  tab.click("Find the edges")
  expect order(tab) == "Bring the probe beside the block's left edge."
}

test "a student who runs the probe in hard is told to back off and come again" {
  tab = open_mill()
  square_vise(tab)
  tab.click("Find the edges")
  expect tab.attribute(css(".ring"), "cx") == "-44.5" and tab.attribute(css(".ring"), "cy") == "25"
  tab.click(css(".ring"))
  wait(2s)
  tab.click("Lower the probe")
  crank(tab, "X", 500)
  expect order(tab) == "Too far. Back X down (−) until the light goes out."
  crank(tab, "X", -150)
  expect order(tab) == "Creep X up (+) until the probe lights."
}

test "a tap after the dials are set sends the student back to the edges" {
  tab = open_mill()
  set_up_plate(tab, "−3")
  expect order(tab) == "Hole A: crank X up (+) to 15.00."
  tab.click("Square the vise")
  tab.click("Tap back")
  tab.click("Drill")
  expect order(tab) == "Find the edges first."
}

test "without the instructor there's no advice, ring or cutaway, even after a reload" {
  tab = open_mill()
  expect tab.count(css(".instructor, .ring, .cutaway")) == 4
  tab.click("Instructor")
  tab.reload()
  expect tab.count(css(".instructor, .ring, .cutaway")) == 0
  tab.click("Find the edges")
  expect tab.count(css(".instructor, .ring, .cutaway")) == 0
}

test "a dial that's reset by a slip of the finger sends the student back to that edge" {
  tab = open_mill()
  set_up_plate(tab, "−3")
  tab.click("Set the X dial to 0")
  expect order(tab) == "The X dial's 0 isn't on the block's left edge."
  tab.click("Fit the probe")
  expect order(tab) == "Bring the probe beside the block's left edge."
}

test "a dial that's zeroed at the start of the sweep doesn't pass for a found edge" {
  tab = open_mill()
  start_job(tab, "Gearbox cover")
  square_vise(tab)
  tab.click("Set the X dial to 0")
  tab.click("Find the edges")
  expect order(tab) == "Bring the probe beside the block's left edge."
}

test "a student who zeroes at the circle's center isn't told that they haven't found the edges" {
  tab = open_mill()
  set_up_bolt_circle(tab)
  approach(tab, -3500, -2800, ways: (:down, :down))
  zero_both_dials(tab)
  expect order(tab) == "The X dial's 0 isn't on the block's right edge."
  expect tab.is_visible(
    "If you meant that, allow for it at every hole. If not, touch that edge again."
  )
}
