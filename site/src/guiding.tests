// The instructor's advice on the way from hole to hole.
import test_tabs { BrowserTab, css }
import ./classroom {
  approach, crank, crank_to, dial, dials, drill_at, in_hundredths, obey, obey_to_the_end,
  obey_until, open_mill, order, rows, set_up, set_up_plate, start_drawing,
}
import ./rules/draft { Draft }
import ./rules/job { Corner }

with test_tabs

// Reads the advice after each press, which is of the largest of `buttons`, in hundredths, that
// doesn't pass a number to stop at.
fn press_to_the_end(tab: BrowserTab, buttons: [Int], most_presses: Int) {
  for _ in 0..most_presses {
    match order(tab).split(' ').list() {
      ["Hole", _, "crank", axis, way, _, how_far, number, ..] => {
        distance = (in_hundredths(number) - dial(tab, axis)).abs()
        size = buttons.first_where(button => how_far == "past" or button <= distance)
          else panic("every button would pass the number")
        crank(tab, axis, if way == "up" { size } else { -size })
      }
      ["Drill", ..] => obey(tab)
      else => break
    }
  }

  expect order(tab) == "That's the last hole."
  tab.click("Inspect the part")
}

test "the largest buttons get past a hole that lies on the way to another" {
  set_time_limit(120s)
  holes = each("15, 38\n15, 11", "15, 39\n65, 39\n15, 11\n65, 11")
  tab = start_drawing(Draft { title: "Lid", holes })
  set_up(tab)
  press_to_the_end(tab, [500, 50, 5], 150)
  expect tab.texts(css(".stamp")) == ["accepted"]
}

test "so does one division at a time" {
  set_time_limit(120s)
  tab = start_drawing(Draft { title: "Lid", holes: "30, 10\n15, 30\n15.3, 11" })
  set_up(tab)
  obey_until(tab, "Drill hole A.")
  obey(tab)
  press_to_the_end(tab, [5], 800)
  expect tab.texts(css(".stamp")) == ["accepted"]
}

test "the largest buttons finish the plate from beside its last hole" {
  set_time_limit(120s)
  tab = open_mill()
  set_up_plate(tab, "−3")
  drill_at(tab, "A", 1500, 1200)
  crank_to(tab, "Y", 3800)
  crank_to(tab, "X", 3600)
  press_to_the_end(tab, [500, 50, 5], 150)
  expect tab.texts(css(".stamp")) == ["accepted"]
}

test "a student who comes up to a later hole from the proper side is guided to it" {
  tab = open_mill()
  set_up_plate(tab, "−3")
  crank_to(tab, "X", 3900)
  crank_to(tab, "Y", 3700)
  for said in ["Hole C: crank X up (+) to 40.00.", "Hole C: crank Y up (+) to 38.00."] {
    expect order(tab) == said
    obey(tab)
  }

  expect order(tab) == "Drill hole C."
}

// Its probe is the fattest, so a forgotten radius costs 5 mm.
const lid = Draft { title: "Lid", probe_radius: 5000 }

fn obey_while_told_to_crank(tab: BrowserTab) {
  while order(tab).contains("crank") { obey(tab) }
}

fn advice(tab: BrowserTab) -> List<Text> { tab.texts(css(".instructor :is(strong, span)")) }

test "a hole that would cut into another isn't called for, and can be made with the dials put right" {
  set_time_limit(120s)
  tab = start_drawing(Draft { ..lid, holes: "30, 20\n22, 20" })
  set_up(tab, x_setting: "0", y_setting: "0")
  obey_while_told_to_crank(tab)
  expect dials(tab) == ["30.00", "20.00"] and order(tab) == "Drill hole A."
  tab.click("Drill hole B")
  expect advice(tab) == [
    "Hole A can't be drilled here.",
    "There's a hole here already. X should read −5 and Y −5 at the touch.",
  ]

  // The dials were 5 too high. Setting each to −5 where it reads 0 puts that right.
  approach(tab, 0, 0)
  for axis in ["X", "Y"] { tab.click("Set the {axis} dial to −5") }
  obey_to_the_end(tab)
  expect rows(tab, "findings", 5)[0] == "A 30.000 20.000 0.000 In tolerance"
}

test "nor is a hole that would be off the block" {
  set_time_limit(120s)
  (datum, hole, numbers, settings) = each(
    (Corner.front_left, "4, 4", "4.00, 4.00", "−5 and Y −5"),
    (Corner.front_right, "-4, 4", "−4.00, 4.00", "+5 and Y −5"),
  )
  tab = start_drawing(Draft { ..lid, width: "20", depth: "20", datum, holes: hole })
  set_up(tab, x_setting: "0", y_setting: "0")
  obey_while_told_to_crank(tab)
  expect dials(tab).join(", ") == numbers
  expect advice(tab) == [
    "Hole A can't be drilled here.",
    "The drill isn't over the block. X should read {settings} at the touch.",
  ]
  tab.click("Inspect")
  expect tab.texts(css("h2, .report > p")) == [
    "There's nothing to measure yet.",
    "Drill at least one hole, and the inspector will measure it from the block's true edges.",
  ]
}
