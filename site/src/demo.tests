// The two demonstrations: Watch it go wrong, and Watch it done right.
import test_tabs { becomes_true, css, open_blank_tab, open_tab, wait }
import ./classroom { dials, lessons, open_mill, order, skip_to_hasty_report, start_drawing }
import ./rules/draft { Draft }
import ./rules/link { link_text }
import ./rules/samples { Seed, close_pair }

with test_tabs

test "the hasty student's part is scrap, and skipping ahead gives the same report" {
  set_time_limit(120s)
  tab = open_mill()
  tab.click("Watch it go wrong")
  wait(30s)

  // X reverses from the middle of the front edge to A, and again from B to C.
  expect tab.texts(css(".lessons h3"))
    == ["Crooked vise: A, B", "Probe radius: A, B, C", "Backlash: A, C"]
  watched = tab.screen()
  tab.click("Your turn")
  tab.click("Watch it go wrong")
  wait(2s)
  tab.click("Skip ahead")
  wait(30s)
  expect tab.screen() == watched
}

test "the hasty student gets the lesson on the vise, and the careful one's steps are told in turn" {
  set_time_limit(120s)
  tab = open_mill()
  skip_to_hasty_report(tab)
  expect lessons(tab)[0] == "Crooked vise: A, B"
  expect tab.texts(css(".lessons p"))[0]
    == "The block wasn't square to the table when you zeroed or drilled. Tap the vise straight first, and find the edges afterward."
  tab.click("Watch it done right")
  expect order(tab) == "A careful student sweeps, taps, and sweeps again."
  for next in [
    "They creep up on each edge until the probe lights.",
    "They reach every hole from the same side.",
  ] {
    said = order(tab)
    expect becomes_true(60s, () => order(tab) != said) and order(tab) == next
  }
}

test "on any drawing, the hasty student's report says what went wrong, and asks for no hole" (
  seed: Seed,
  number: u16,
) {
  set_time_limit(120s)

  // The fattest probe is the one that can put a hole off the block.
  drawing = Seed { ..seed, probe: 3 }.drawing()
  tab = open_tab("/?mill={number}&drawing={link_text(drawing)}")
  skip_to_hasty_report(tab)
  expect not tab.screen().contains("Drill at least one hole")
  if tab.count(css(".landed")) > 0 {
    expect tab.count(css(".lessons li")) > 0
  } else {
    expect tab.is_visible("The hasty student missed the block.")
  }
}

const small = Draft { title: "Small", width: "40", depth: "30", probe_radius: 5000 }

test "the hasty student skips a hole that's off the block, and skipping ahead does the same" {
  set_time_limit(120s)
  tab = start_drawing(Draft { ..small, holes: "4, 4\n20, 15\n27, 15" })
  tab.click("Watch it go wrong")
  wait(40s)
  expect tab.texts(css("h2, .stamp")) == ["2 holes are out of place, of 2 drilled.", "scrap"]
  expect tab.texts(css(".findings button, .findings .cause"))
    == ["B", "Probe radius", "C", "Probe radius"]
  watched = tab.screen()
  tab.click("Your turn")
  skip_to_hasty_report(tab)
  expect tab.screen() == watched
}

test "both demonstrations reach the report, though the hasty student's only hole is refused" {
  set_time_limit(120s)
  tab = start_drawing(Draft { ..small, width: "20", depth: "20", holes: "4, 4" })
  tab.click("Watch it go wrong")
  if each(false, true) { tab.click("Skip ahead") } else { wait(40s) }
  expect tab.texts(css("h2, .stamp, .report > p")) == [
    "The hasty student missed the block.",
    "unfinished",
    "They forgot the probe's radius when they set the dials, so the drill was off the block at every hole.",
  ]
  tab.click("Watch it done right")
  tab.click("Skip ahead")
  expect tab.texts(css("h2, .stamp")) == ["The hole is where the drawing wants it.", "accepted"]
}

test "the careful student gets past a hole that lies beside the way to another" {
  set_time_limit(120s)
  tab = start_drawing(close_pair)
  skip_to_hasty_report(tab)
  tab.click("Watch it done right")
  wait(60s)
  expect tab.texts(css(".stamp")) == ["accepted"]
}

test "the ring and the lit button follow the hasty student, though their vise is crooked" {
  set_time_limit(120s)
  tab = open_mill()
  tab.click("Watch it go wrong")
  expect becomes_true(10s, () => tab.is_visible("They touch each edge, and set the dial to 0."))
  expect tab.attribute(css(".ring"), "cx") == "-44.5" and tab.attribute(css(".ring"), "cy") == "25"
  expect becomes_true(10s, () => tab.texts(css(".tool-panel .primary")) == ["Lower the probe"])
}

test "watching earns no record, and the student's own work comes back" {
  tab = open_mill()
  tab.click("Crank X +5")
  skip_to_hasty_report(tab)
  tab.click("Watch it done right")
  tab.click("Skip ahead")
  expect tab.texts(css(".stamp")) == ["accepted"]
  tab.click("Your turn")
  expect dials(tab) == ["5.00", "0.00"]
  tab.click("Jobs")
  expect tab.texts(css(".record"))[0] == "To pass: within 0.15 mm"
}

test "the controls are locked until the demonstration is stopped" {
  tab = open_mill()
  tab.click("Watch it go wrong")
  wait(2s)
  expect tab.is_disabled("Drill") and tab.is_disabled("Jobs") and tab.count(css("[inert]")) == 3
  tab.click("Stop")
  wait(30s)
  expect dials(tab) == ["0.00", "0.00"] and tab.count(css("[inert]")) == 0
}

test "a demonstration is given on the student's own mill" {
  tab = open_tab("/?mill=42")
  faults = tab.texts(css(".play, .gauge-reading"))
  tab.click("Watch it go wrong")
  expect tab.texts(css(".play, .gauge-reading")) == faults
}

test "a button that's still held when a demonstration starts doesn't crank its mill" {
  tab = open_mill()
  tab.hover("Crank X +5")
  tab.pointer_down()
  wait(600ms)
  tab.press_in("Watch it go wrong", "enter")
  wait(500ms)
  expect dials(tab) == ["0.00", "0.00"]
  tab.pointer_up()
  tab.click("Stop")
  wait(1s)
  expect dials(tab) == ["15.00", "0.00"]
}

test "a finger that's still held on a button doesn't crank a demonstration's mill" {
  tab = open_blank_tab()
  tab.add_touch_screen()
  tab.visit("/?mill=97")
  tab.finger_down("Crank X +5", 10.0, 10.0)
  wait(600ms)
  tab.press_in("Watch it go wrong", "enter")
  wait(500ms)
  expect dials(tab) == ["0.00", "0.00"]
  tab.finger_up()
  tab.click("Stop")
  wait(1s)
  expect dials(tab) == ["15.00", "0.00"]
}

test "a handwheel that's still held doesn't crank a demonstration's mill" {
  tab = open_mill()
  tab.point_at(css(".axis-x .handwheel"), 80.0, 0.0)
  tab.pointer_down()
  tab.press_in("Watch it go wrong", "enter")
  tab.point_at(css("h1"), 10.0, 10.0)
  expect dials(tab) == ["0.00", "0.00"]
}
