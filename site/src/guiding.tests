// The way from hole to hole, for a student who reads the advice again after every press.
import test_tabs { BrowserTab, css }
import ./classroom {
  approach, crank, crank_to, dial, in_hundredths, obey, obey_until, open_mill, open_with, order,
  set_up_plate, start_and_touch,
}
import ./rules/draft { Draft }

with test_tabs

// The dials are set as the instructor says, and the drill is fitted.
fn set_up(holes: Str) -> BrowserTab {
  tab = open_with(Draft { title: "Lid", holes })
  start_and_touch(tab, "Lid")
  obey_until(tab, "Hole")
  tab
}

// Each press is of the largest of `buttons`, in hundredths, that doesn't pass a number to stop at.
fn press_to_the_end(tab: BrowserTab, buttons: [Int], most_presses: Int) {
  for _ in 0..most_presses {
    match order(tab).split(' ').list() {
      ["Hole", _, "crank", axis, way, _, how_far, number, ..] => {
        distance = (in_hundredths(number) - dial(tab, axis)).abs()
        size = buttons.first_where(button => how_far == "past" or button <= distance)
          else panic("every button would pass the number")
        crank(tab, axis, if way == "up" { size } else { -size })
      }
      ["Drill", ..] => obey(tab)
      else => break
    }
  }

  expect order(tab) == "That's the last hole."
  tab.click("Inspect the part")
}

test "the largest buttons get past a hole that lies on the way to another" {
  set_time_limit(120s)
  tab = set_up(each("15, 38\n15, 11", "15, 39\n65, 39\n15, 11\n65, 11"))
  press_to_the_end(tab, [500, 50, 5], 150)
  expect tab.texts(css(".stamp")) == ["accepted"]
}

test "so does one division at a time" {
  set_time_limit(120s)
  tab = set_up("30, 10\n15, 30\n15.3, 11")
  obey_until(tab, "Drill hole A.")
  obey(tab)
  press_to_the_end(tab, [5], 800)
  expect tab.texts(css(".stamp")) == ["accepted"]
}

test "the largest buttons finish the plate from beside its last hole" {
  set_time_limit(120s)
  tab = open_mill()
  set_up_plate(tab, "−3")
  approach(tab, 1500, 1200)
  tab.click("Drill hole A")
  crank_to(tab, "Y", 3800)
  crank_to(tab, "X", 3600)
  press_to_the_end(tab, [500, 50, 5], 150)
  expect tab.texts(css(".stamp")) == ["accepted"]
}

test "a student who comes up to a later hole from the proper side is guided to it" {
  tab = open_mill()
  set_up_plate(tab, "−3")
  crank_to(tab, "X", 3900)
  crank_to(tab, "Y", 3700)
  for said in ["Hole C: crank X up (+) to 40.00.", "Hole C: crank Y up (+) to 38.00."] {
    expect order(tab) == said
    obey(tab)
  }

  expect order(tab) == "Drill hole C."
}
