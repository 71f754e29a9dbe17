// Moving the table by its buttons, its handwheels and the power feed.
import test_tabs { BrowserTab, css, open_blank_tab, wait }
import ./classroom { click_times, dials, open_mill, transform_of }

with test_tabs

const x_wheel = ".axis-x .handwheel"
const y_wheel = ".axis-y .handwheel"

test "after a reversal the dial turns, but the table waits for the play" {
  tab = open_mill()
  tab.click("Crank X +5")
  expect transform_of(tab, ".table") == "translate(45 11.6)"
  click_times(tab, "Crank X −0.05", 2)
  expect tab.texts(css(".axis-x .play")) == ["← 0.20", "0.10 →"]
  expect transform_of(tab, ".axis-x .thread") == "translate(8 0)"
  expect tab.is_visible("table stands still")
  click_times(tab, "Crank X −0.05", 4)
  expect dials(tab) == ["4.70", "0.00"]
  expect transform_of(tab, ".table") == "translate(45 11.6)"
  tab.click("Crank X −0.05")
  expect transform_of(tab, ".table") == "translate(45.05 11.6)"
  expect not tab.is_visible("table stands still")
}

test "Y has its own play, and its handwheel turns while that's taken up" {
  tab = open_mill()
  expect transform_of(tab, ".axis-y .spokes") == "rotate(864)"
  click_times(tab, "Crank Y −0.05", 5)
  expect tab.texts(css(".play")) == ["← 0.30", "0.00 →", "← 0.15", "0.25 →"]
  expect transform_of(tab, ".axis-y .spokes") == "rotate(846)"
  expect transform_of(tab, ".table") == "translate(50 11.6)"
}

test "going to inspection stops the feed" {
  tab = open_mill()
  tab.click("Sweep")
  wait(100ms)
  before = dials(tab)
  tab.click("Inspect")
  wait(3s)
  tab.click("Back to the mill")
  expect before[0] != "100.00" and dials(tab) == before
}

test "setting a dial slips its collar, and moves nothing else" {
  tab = open_mill()
  spokes = transform_of(tab, ".axis-y .spokes")
  tab.click("Set the Y dial to −3")
  expect dials(tab) == ["0.00", "−3.00"]
  expect transform_of(tab, ".axis-y .collar") == "rotate(-216)"
  expect transform_of(tab, ".axis-y .spokes") == spokes
  expect transform_of(tab, ".table") == "translate(50 11.6)"
}

test "the mill says why it stopped, until the next move" {
  tab = open_mill()
  tab.click("Crank X −5")
  expect dials(tab)[0] == "−0.30" and tab.is_visible("That's the end of the jaw.")
  tab.click("Crank X +5")
  expect not tab.is_visible("That's the end of the jaw.")
}

test "a held button cranks until it's let go, or the pointer slides off" {
  slides_off = each(false, true)
  tab = open_mill()
  tab.hover("Crank X +5")
  tab.pointer_down()
  wait(600ms)
  if slides_off { tab.hover(css("h1")) } else { tab.pointer_up() }
  wait(1s)
  expect dials(tab)[0] == "15.00"
}

test "a wheel follows the hand round, but not across its hub or once it's let go" {
  tab = open_mill()
  tab.point_at(css(x_wheel), 0.0, -80.0)
  tab.pointer_down()
  for (x, y) in [(80.0, 0.0), (0.0, 80.0), (-80.0, 0.0), (0.0, -80.0), (80.0, 0.0)] {
    tab.point_at(css(x_wheel), x, y)
  }

  expect dials(tab)[0] == "6.25"
  tab.point_at(css(x_wheel), 0.0, 0.0)
  tab.point_at(css(x_wheel), -80.0, 0.0)
  expect dials(tab)[0] == "6.25"
  tab.point_at(css(x_wheel), 0.0, 80.0)
  tab.pointer_up()
  tab.point_at(css(x_wheel), 80.0, 0.0)
  expect dials(tab) == ["5.00", "0.00"]
}

test "two fingers turn both wheels at once" {
  tab = open_blank_tab()
  tab.add_touch_screen()
  tab.visit("/?mill=97")
  tab.finger_down(css(x_wheel), 0.0, -80.0)
  tab.finger_down(css(y_wheel), 0.0, -80.0, finger: 2)
  tab.finger_move(css(x_wheel), 80.0, 0.0)
  tab.finger_up()
  tab.finger_move(css(y_wheel), 80.0, 0.0, finger: 2)
  expect dials(tab) == ["1.25", "1.25"] and tab.count(css(".held")) == 1
  tab.cancel_touch()
  expect tab.count(css(".held")) == 0
}

fn click_scene(tab: BrowserTab, right: F64, down: F64) {
  tab.point_at(css(".scene"), right, down)
  tab.pointer_down()
  tab.pointer_up()
}

test "a click on the table feeds there by the dials, so a reversal falls short" {
  width = each(1280, 390)
  tab = open_mill()
  tab.resize(width, 800)
  tab.click("Drill")
  click_scene(tab, 30.0, 40.0)
  wait(2s)
  expect dials(tab) == ["30.00", "−40.00"]
  expect transform_of(tab, ".table") == "translate(20 -28)"
}

test "a hand on a control stops the feed, and so does an obstacle" {
  tab = open_mill()
  click_scene(tab, 90.0, 0.0)
  wait(200ms)
  tab.click("Set the X dial to 0")
  wait(3s)
  expect dials(tab) == ["0.00", "0.00"]
  click_scene(tab, 50.0, 50.0)
  wait(3s)
  expect tab.has_text(css(".notice"), "The gauge can't be pressed any further.")
  expect dials(tab)[0] == "3.45"
}

test "a hand that took hold of one mill never moves the next" {
  set_time_limit(120s)
  (control, x, y) =
    each((css(x_wheel), 80.0, 0.0), (css(y_wheel), 80.0, 0.0), ("Crank X +5", 10.0, 10.0))
  is_finger = each(false, true)
  handover: List<Text> = each(["Watch it go wrong"], ["Jobs", "Start the Practice plate"])
  tab = open_mill()
  if is_finger {
    tab.finger_down(control, x, y)
  } else {
    tab.point_at(control, x, y)
    tab.pointer_down()
  }

  for button in handover { tab.press_in(button, "enter") }
  wait(600ms)
  if is_finger {
    tab.finger_move(css("h1"), 10.0, 10.0)
  } else {
    tab.point_at(css("h1"), 10.0, 10.0)
  }

  expect dials(tab) == ["0.00", "0.00"]
}
