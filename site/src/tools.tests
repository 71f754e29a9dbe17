// The gauge, the mallet, the probe and the drill.
import test_tabs { css }
import ./classroom {
  crank, crank_to, dials, open_mill, refusals, set_up_plate, square_vise, transform_of,
}

with test_tabs

test "a sweep shows how crooked the vise is, and another shows that taps have cured it" {
  tab = open_mill()
  expect tab.is_visible("Not swept yet")
  crank(tab, "X", 10_000)
  expect tab.texts(css(".sweep-result, .gauge-reading")) == ["0.60 out in 100 mm", "+0.63"]
  expect tab.attribute(css(".trace"), "d") == "M-50 0L50 -10.8V0z"
  expect tab.attribute(css(".tip"), "cy") == "-10.8"
  expect transform_of(tab, ".marker") == "rotate(5.94)"
  expect transform_of(tab, ".needle") == "rotate(113.94)"

  // The gauge is 122 mm from the pivot, so a knock is worth 0.122 and a tap 0.024.
  for (button, reading) in [
    ("Knock back", "+0.76"), ("Tap back", "+0.78"), ("Knock forward", "+0.66"),
    ("Tap forward", "+0.63"),
  ] {
    tab.click(button)
    expect tab.texts(css(".gauge-reading")) == [reading]
  }

  square_vise(tab)
  expect tab.is_visible("Tapped since this sweep")
  crank(tab, "X", -10_500)
  expect tab.is_visible("0.00 out in 100 mm") and tab.count(css(".trace.square")) == 1
  tab.click("Raise the gauge")
  expect tab.is_visible("off the jaw")
}

test "the probe's lamp lights one radius from the edge" {
  tab = open_mill()
  square_vise(tab)
  tab.click("Find the edges")
  expect tab.is_visible("Raised") and tab.is_visible("radius 3")
  crank(tab, "Y", -2000)
  tab.click("Lower the probe")
  crank(tab, "X", 695)
  expect tab.is_visible("Not touching") and tab.count(css(".lamp.lit")) == 0
  crank(tab, "X", 5)
  expect tab.is_visible("Just touching") and tab.count(css(".lamp.lit")) == 1
  expect transform_of(tab, ".under-loupe") == "translate(43 -8)"
  crank(tab, "X", 5)

  // Choosing the same step again doesn't lift the probe.
  tab.click("Find the edges")
  expect tab.is_visible("Pressed in")
}

test "the drill waits for the dials" {
  tab = open_mill()
  tab.click("Drill")
  tab.click("Drill hole C")
  expect tab.is_visible("Set both dials before you drill.") and tab.is_visible("0 of 3 drilled")
}

test "a hole is drawn where it really lands, and a double click drills only one" {
  set_time_limit(120s)
  tab = open_mill()
  set_up_plate(tab, "0")
  crank(tab, "X", 700)
  crank(tab, "Y", 1200)
  expect dials(tab) == ["15.00", "12.00"]
  tab.double_click("Drill hole A")
  expect transform_of(tab, ".scene .drilled") == "translate(12 -9)"
  expect tab.is_visible("There's a hole here already.") and tab.is_visible("1 of 3 drilled")
}

test "the drawing lists each hole, and keeps up with the work" {
  tab = open_mill()
  expect tab.attribute(css(".wanted", text: "C"), "transform") == "translate(40 -38)"
  set_up_plate(tab, "−3")
  crank(tab, "X", 6000)
  crank(tab, "Y", 1500)
  tab.click("Drill hole B")
  expect tab.texts(css(".drawing td")).join(" ")
    == "A 15.00 12.00 to do B 65.00 12.00 drilled C 40.00 38.00 nearest"
}

test "the mallet and the chips show only for a tap or a hole, with the sound on" {
  set_time_limit(120s)
  tab = open_mill()
  tab.click("Sound")
  expect tab.attribute("Sound", "aria-pressed") == "true"
  tab.click("Tap back")
  tab.click("Tap forward")
  expect tab.count(css(".swing")) == 1
  set_up_plate(tab, "−3")
  tab.click("Drill hole A")
  expect tab.is_visible("The drill isn't over the block.") and tab.count(css(".swarf, .swing")) == 0
  crank(tab, "Y", 1500)
  tab.click("Drill hole A")
  expect tab.count(css(".swarf")) > 0
}

test "the mill says why it won't swing the vise, drill, or lower the probe" {
  tab = open_mill()
  for _ in 0..6 {
    tab.click("Knock back")
    expect refusals(tab) == []
  }

  expect tab.texts(css(".gauge-reading")) == ["+0.17"]
  tab.click("Knock back")
  expect refusals(tab) == ["The vise is against its bolt, and won't swing any further."]
  expect tab.texts(css(".gauge-reading")) == ["+0.17"]
  tab.press("d")
  expect refusals(tab) == ["That takes a different tool."]
  tab.click("Find the edges")
  crank_to(tab, "X", 2000)
  crank_to(tab, "Y", -3000)
  tab.click("Lower the probe")
  expect refusals(tab) == ["The probe would land on the block. Move it clear first."]
}
