import test_tabs { BrowserTab, css, wait }
import ./classroom {
  click_times, crank_to, dial, lessons, open_mill, rows, square_vise, transform_of,
}

with test_tabs

test "the page opens with the gauge on the left end of a crooked vise" {
  tab = open_mill()
  expect transform_of(tab, ".table") == "translate(50 11.6)"
  expect transform_of(tab, ".vise") == "rotate(-0.3438 -72 25)"

  // The jaw is 0.133 mm too far back here, and the gauge is 0.1, so it reads 0.033.
  expect transform_of(tab, ".needle") == "rotate(5.94)"
}

test "random clicks and keys break nothing" {
  set_time_limit(120s)
  open_mill().run_random_steps(60)
}

fn creep_to_first_glow(tab: BrowserTab, axis: Str) {
  tab.click("Feed there")
  wait(3s)
  tab.click("Lower the probe")
  click_times(tab, "Crank {axis} +0.5", 3)
  expect tab.count(css(".lamp.lit")) == 0
  while tab.count(css(".lamp.lit")) == 0 { tab.click("Crank {axis} +0.05") }
}

test "the example in README.md runs as it's shown" {
  set_time_limit(120s)
  minds_the_play = each(false, true)
  tab = open_mill()
  tab.click("Sweep")
  wait(3s)
  expect tab.is_visible("0.60 out in 100 mm")
  square_vise(tab)

  tab.click("Find the edges")
  creep_to_first_glow(tab, "X")
  tab.click("Set the X dial to −3")
  tab.click("Raise the probe")
  creep_to_first_glow(tab, "Y")
  tab.click("Set the Y dial to −3")

  tab.click("Fit the drill")
  expect dial(tab, "X") < 6500 and dial(tab, "Y") < 1200
  for (hole, x, y) in [("B", 6500, 1200), ("A", 1500, 1200), ("C", 4000, 3800)] {
    if hole == "A" and minds_the_play { crank_to(tab, "X", 1450) }
    crank_to(tab, "X", x)
    crank_to(tab, "Y", y)
    tab.click("Drill hole {hole}")
  }

  tab.click("Inspect")
  if minds_the_play {
    expect tab.texts(css(".stamp")) == ["accepted"]
  } else {
    expect tab.texts(css(".stamp")) == ["scrap"] and lessons(tab) == ["Backlash: A"]
    expect rows(tab, "findings", 5)[0] == "A 15.300 12.000 0.300 Backlash"
    expect tab.has_text(css(".lessons"), "0.30 of play in X")
  }
}
