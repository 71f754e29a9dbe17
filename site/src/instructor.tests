// The instructor's advice: on a whole part, and then on the vise, the edges and the holes.
import test_tabs { BrowserTab, css, open_tab, wait }
import ./classroom {
  advice, approach, click_times, crank, crank_to, dial, dials, drill_at, in_hundredths, lessons,
  obey, obey_to_the_end, obey_until, open_mill, order, refusals, rows, saved_drawings, set_up,
  set_up_bolt_circle, set_up_plate, shares_of, skip_to_hasty_report, square_vise, start_drawing,
  start_job, zero_both_dials,
}
import ./rules/draft { Draft }
import ./rules/job { Corner }
import ./rules/samples { bracket, close_pair }

with test_tabs

test "following the instructor's words makes a good part" {
  set_time_limit(120s)
  tab = open_mill()
  obey_to_the_end(tab)
  expect tab.texts(css(".stamp")) == ["accepted"]
}

test "a student who goes straight to the edges and then follows the instructor makes a good part" {
  set_time_limit(120s)
  tab = open_mill()
  tab.click("Find the edges")
  obey_to_the_end(tab)
  expect tab.texts(css(".stamp")) == ["accepted"]
}

test "the instructor makes the bracket to the nearest divisions, and the pass is kept" {
  set_time_limit(120s)
  tab = start_drawing(bracket)
  expect rows(tab, "drawing", 4)
    == ["A −12.32 10.00 to do", "B −47.68 10.00 to do", "C −30.00 27.53 to do"]
  expect tab.texts(css(".presets button")) == ["−2.5", "0", "+2.5", "−2.5", "0", "+2.5"]
  square_vise(tab)
  tab.click("Find the edges")
  expect order(tab) == "Bring the probe beside the block's right edge."
  expect tab.texts(css(".radius")) == ["radius 2.5"]
  for setting in ["X dial to +2.5", "Y dial to −2.5"] {
    obey_until(tab, "That's the touch.")
    expect order(tab) == "That's the touch. Set the {setting}."
    obey(tab)
  }

  tab.click("Fit the drill")
  expect order(tab) == "Hole A: crank X up (+) past −12.30, by 0.5 or more."
  obey(tab)
  expect order(tab) == "Hole A: crank X down (−) to −12.30."
  obey_to_the_end(tab)

  expect tab.texts(css(".stamp")) == ["accepted"] and lessons(tab) == []
  expect rows(tab, "findings", 5) == [
    "A −12.300 10.000 0.020 In tolerance",
    "B −47.700 10.000 0.020 In tolerance",
    "C −30.000 27.550 0.020 In tolerance",
  ]
  for (hole, amount) in [("A", "+0.020 0.000"), ("B", "−0.020 0.000"), ("C", "0.000 +0.020")] {
    expect shares_of(tab, hole) == ["Between divisions {amount}", "Measured miss {amount}"]
  }

  expect tab.is_visible("Hole C, wanted at X −30.00, Y 27.53")
  tab.click("New part")
  expect saved_drawings(tab) == ["Bracket", "Passed: within 0.020 mm"]
  tab.reload()
  tab.click("Jobs")
  expect saved_drawings(tab) == ["Bracket", "Passed: within 0.020 mm"]

  tab.click("Start the Practice plate")
  skip_to_hasty_report(tab)
  expect tab.texts(css(".shares .cause"))
    == ["Crooked vise", "Probe radius", "Backlash", "Zero off the edge", "Wrong number"]
}

test "without the instructor there's no advice, ring or cutaway, even after a reload" {
  tab = open_mill()
  expect tab.count(css(".instructor, .ring, .cutaway")) == 4
  tab.click("Instructor")
  tab.reload()
  expect tab.count(css(".instructor, .ring, .cutaway")) == 0
  tab.click("Find the edges")
  expect tab.count(css(".instructor, .ring, .cutaway")) == 0
}

test "a crooked vise comes before any advice on edges or holes" {
  tab = open_mill()
  tab.click(each("Find the edges", "Drill"))
  expect order(tab) == "Square the vise first." and tab.count(css(".ring")) == 0
  expect tab.is_visible(
    "It's crooked, so it would turn your pattern of holes, however well the dials are set."
  )
  expect tab.texts(css(".instructor button")) == ["Fit the gauge"]
  tab.click("Fit the gauge")
  expect tab.attribute("Square the vise", "aria-current") == "step"
  expect order(tab) == "Lower the gauge."
}

test "a vise that's out by 0.040 in 100 is sent back, and one that's out by 0.035 isn't" {
  (mill, knocks, tap, taps, said) = each(
    (97, 5, "Tap forward", 3, "Square the vise first."),
    (97, 6, "Tap forward", 2, "Square the vise first."),
    (11, 6, "Tap back", 1, "Bring the probe beside the block's left edge."),
  )
  tab = open_tab("/?mill={mill}")
  click_times(tab, "Knock forward", knocks)
  click_times(tab, tap, taps)
  tab.click("Find the edges")
  expect order(tab) == said
}

test "a vise that's knocked between holes is sent back, but only as advice, until the last hole" {
  tab = open_mill()
  set_up_plate(tab, "−3")
  drill_at(tab, "A", 1500, 1200)
  tab.click("Square the vise")
  tab.click("Knock back")
  tab.click("Drill")
  for (name, x, y) in [("B", 6500, 1200), ("C", 4000, 3800)] {
    approach(tab, x, y)
    expect order(tab) == "Square the vise first."
    tab.click("Drill hole {name}")
  }

  expect tab.is_visible("3 of 3 drilled") and order(tab) == "That's the last hole."
  tab.click("Find the edges")
  expect order(tab) == "Bring the probe beside the block's left edge."
}

test "a student who runs the probe in hard is told to back off and come again" {
  tab = open_mill()
  square_vise(tab)
  tab.click("Find the edges")
  expect tab.attribute(css(".ring"), "cx") == "-44.5" and tab.attribute(css(".ring"), "cy") == "25"
  tab.click(css(".ring"))
  wait(2s)
  tab.click("Lower the probe")
  crank(tab, "X", 500)
  expect order(tab) == "Too far. Back X down (−) until the light goes out."
  crank(tab, "X", -150)
  expect order(tab) == "Creep X up (+) until the probe lights."
}

test "a tap after the dials are set sends the student back to the edges" {
  tab = open_mill()
  set_up_plate(tab, "−3")
  expect order(tab) == "Hole A: crank X up (+) to 15.00."
  tab.click("Square the vise")
  tab.click("Tap back")
  tab.click("Drill")
  expect order(tab) == "Find the edges first."
}

test "a dial that's reset by a slip of the finger sends the student back to that edge" {
  tab = open_mill()
  set_up_plate(tab, "−3")
  tab.click("Set the X dial to 0")
  expect order(tab) == "The X dial's 0 isn't on the block's left edge."
  tab.click("Fit the probe")
  expect order(tab) == "Bring the probe beside the block's left edge."
}

test "a dial that's zeroed at the start of the sweep doesn't pass for a found edge" {
  tab = open_mill()
  start_job(tab, "Gearbox cover")
  square_vise(tab)
  tab.click("Set the X dial to 0")
  tab.click("Find the edges")
  expect order(tab) == "Bring the probe beside the block's left edge."
}

test "a student who zeroes at the circle's center isn't told that they haven't found the edges" {
  tab = open_mill()
  set_up_bolt_circle(tab)
  approach(tab, -3500, -2800, ways: (:down, :down))
  zero_both_dials(tab)
  expect order(tab) == "The X dial's 0 isn't on the block's right edge."
  expect tab.is_visible(
    "If you meant that, allow for it at every hole. If not, touch that edge again."
  )
}

test "the instructor gets past a hole that lies beside the way to another" {
  set_time_limit(120s)
  tab = start_drawing(close_pair)
  set_up(tab)
  obey_to_the_end(tab, overshoot: each(50, 100, 500))
  expect tab.texts(css(".stamp")) == ["accepted"]
}

// Reads the advice after each press, which is of the largest of `buttons`, in hundredths, that
// doesn't pass a number to stop at.
fn press_to_the_end(tab: BrowserTab, buttons: [Int], most_presses: Int) {
  for _ in 0..most_presses {
    match order(tab).split(' ').list() {
      ["Hole", _, "crank", axis, way, _, how_far, number, ..] => {
        distance = (in_hundredths(number) - dial(tab, axis)).abs()
        size = buttons.first_where(button => how_far == "past" or button <= distance)
          else panic("every button would pass the number")
        crank(tab, axis, if way == "up" { size } else { -size })
      }
      ["Drill", ..] => obey(tab)
      else => break
    }
  }

  expect order(tab) == "That's the last hole."
  tab.click("Inspect the part")
}

test "the largest buttons get past a hole that lies on the way to another" {
  set_time_limit(120s)
  holes = each("15, 38\n15, 11", "15, 39\n65, 39\n15, 11\n65, 11")
  tab = start_drawing(Draft { title: "Lid", holes })
  set_up(tab)
  press_to_the_end(tab, [500, 50, 5], 150)
  expect tab.texts(css(".stamp")) == ["accepted"]
}

test "so does one division at a time" {
  set_time_limit(120s)
  tab = start_drawing(Draft { title: "Lid", holes: "30, 10\n15, 30\n15.3, 11" })
  set_up(tab)
  obey_until(tab, "Drill hole A.")
  obey(tab)
  press_to_the_end(tab, [5], 800)
  expect tab.texts(css(".stamp")) == ["accepted"]
}

test "the largest buttons finish the plate from beside its last hole" {
  set_time_limit(120s)
  tab = open_mill()
  set_up_plate(tab, "−3")
  drill_at(tab, "A", 1500, 1200)
  crank_to(tab, "Y", 3800)
  crank_to(tab, "X", 3600)
  press_to_the_end(tab, [500, 50, 5], 150)
  expect tab.texts(css(".stamp")) == ["accepted"]
}

test "a student who comes up to a later hole from the proper side is guided to it" {
  tab = open_mill()
  set_up_plate(tab, "−3")
  crank_to(tab, "X", 3900)
  crank_to(tab, "Y", 3700)
  for said in ["Hole C: crank X up (+) to 40.00.", "Hole C: crank Y up (+) to 38.00."] {
    expect order(tab) == said
    obey(tab)
  }

  expect order(tab) == "Drill hole C."
}

test "a student who goes past a later hole's number is sent to the next in order, until they return" {
  tab = open_mill()
  set_up_plate(tab, "−3")
  approach(tab, 3900, 3700)
  expect order(tab) == "Hole C: crank X up (+) to 40.00."
  crank_to(tab, "X", 4005)
  expect order(tab) == "Hole A: crank X down (−) past 15.00, by 0.5 or more."
  crank_to(tab, "X", 3950)
  expect order(tab) == "Hole C: crank X up (+) to 40.00."
}

test "a hole that's between divisions is called for on the nearest ones, and is drilled only once" {
  set_time_limit(120s)
  tab = start_drawing(Draft { title: "Lid", holes: "15.02, 12" })
  set_up(tab)
  approach(tab, 1500, 1200)
  expect advice(tab) == [
    "Drill hole A.",
    "Both dials are on the divisions nearest to the drawing, and the play is taken up.",
  ]
  tab.click("Drill hole A")
  expect tab.is_disabled("All drilled")
  tab.press("d")
  expect refusals(tab) == ["Every hole is drilled. Take the part to inspection."]
}

// Its probe is the fattest, so a forgotten radius costs 5 mm.
const lid = Draft { title: "Lid", probe_radius: 5000 }

fn obey_while_told_to_crank(tab: BrowserTab) {
  while order(tab).contains("crank") { obey(tab) }
}

test "a hole that would cut into another isn't called for, and can be made with the dials put right" {
  set_time_limit(120s)
  tab = start_drawing(Draft { ..lid, holes: "30, 20\n22, 20" })
  set_up(tab, x_setting: "0", y_setting: "0")
  obey_while_told_to_crank(tab)
  expect dials(tab) == ["30.00", "20.00"] and order(tab) == "Drill hole A."
  tab.click("Drill hole B")
  expect advice(tab) == [
    "Hole A can't be drilled here.",
    "There's a hole here already. X should read −5 and Y −5 at the touch.",
  ]

  // The dials were 5 too high. Setting each to −5 where it reads 0 puts that right.
  approach(tab, 0, 0)
  for axis in ["X", "Y"] { tab.click("Set the {axis} dial to −5") }
  obey_to_the_end(tab)
  expect rows(tab, "findings", 5)[0] == "A 30.000 20.000 0.000 In tolerance"
}

test "nor is a hole that would be off the block" {
  set_time_limit(120s)
  (datum, hole, numbers, settings) = each(
    (Corner.front_left, "4, 4", "4.00, 4.00", "−5 and Y −5"),
    (Corner.front_right, "-4, 4", "−4.00, 4.00", "+5 and Y −5"),
  )
  tab = start_drawing(Draft { ..lid, width: "20", depth: "20", datum, holes: hole })
  set_up(tab, x_setting: "0", y_setting: "0")
  obey_while_told_to_crank(tab)
  expect dials(tab).join(", ") == numbers
  expect advice(tab) == [
    "Hole A can't be drilled here.",
    "The drill isn't over the block. X should read {settings} at the touch.",
  ]
  tab.click("Inspect")
  expect tab.texts(css("h2, .report > p")) == [
    "There's nothing to measure yet.",
    "Drill at least one hole, and the inspector will measure it from the block's true edges.",
  ]
}
