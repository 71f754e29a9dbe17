// The keyboard's shortcuts.
import test_tabs { css }
import ./classroom { crank, dials, open_mill, set_up_plate }

with test_tabs

test "the arrows crank, further with Shift, and again while they're held" {
  tab = open_mill()
  for key in ["shift+right", "left", "shift+down", "shift+down", "shift+up", "up", "up", "down"] {
    tab.press(key)
  }

  expect dials(tab) == ["0.45", "−0.45"]
  tab.key_down("right")
  tab.key_repeat("right")
  tab.key_up("right")
  tab.press_in("Crank X +5", "enter")
  expect dials(tab)[0] == "5.55"
}

test "R raises and lowers, and D drills" {
  tab = open_mill()
  tab.press("r")
  expect tab.is_visible("Lower the gauge")
  tab.press("r")
  expect tab.is_visible("Raise the gauge")
  set_up_plate(tab, "−3")
  crank(tab, "Y", 1500)
  tab.press("d")
  expect tab.count(css(".scene .drilled")) == 1
}

test "keys do nothing to a mill that's out of sight or on loan" {
  (leave, come_back) = each(
    ("Help", "Close"),
    ("Jobs", "Keep working"),
    ("Inspect", "Back to the mill"),
    ("Watch it go wrong", ""),
  )
  tab = open_mill()
  tab.click(leave)
  tab.press("right")
  if come_back != "" { tab.click(come_back) }
  expect dials(tab) == ["0.00", "0.00"]
}
