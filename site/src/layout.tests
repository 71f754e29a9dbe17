// Everything fits, on a phone and on a laptop. These run in Chromium.
import test_tabs { BrowserTab, css, wait }
import ./classroom {
  crank, open_mill, open_with, rows, skip_to_hasty_report, start_drawing, zero_both_dials,
}
import ./rules/draft { Draft }

with test_tabs

test "the mill and the report fit a phone" {
  tab = open_mill()
  tab.resize(360, 740)
  expect not tab.overflows_horizontally(css("html"))
  skip_to_hasty_report(tab)
  expect not tab.overflows_horizontally(css("html"))
}

test "the handwheels are in sight on a small laptop" {
  tab = open_mill()
  tab.resize(1366, 650)
  axes = tab.bounding_box(css(".axes"))
  expect axes.y + axes.height <= 650.0
}

// Holes in every corner, and five as close as they can be.
const largest = Draft {
  title: "W".repeat(40),
  width: "100",
  depth: "60",
  datum: :back_right,
  probe_radius: 2000,
  holes: [
    "-4, -4", "-96, -4", "-96, -56", "-4, -56", "-11, -4", "-50.02, -30", "-57.02, -30",
    "-43.02, -30", "-50.02, -37", "-50.02, -23", "-57.02, -23", "-88.88, -55.55",
  ].join("\n"),
}

fn expect_inside(tab: BrowserTab, frame: Str, parts: Str) {
  outer = tab.bounding_box(css(frame))
  boxes = tab.bounding_boxes(css("{frame} :is({parts})"))
  expect boxes.size >= 12
  for box in boxes {
    expect outer.x <= box.x and box.x + box.width <= outer.x + outer.width
    expect outer.y <= box.y and box.y + box.height <= outer.y + outer.height
  }
}

test "the largest drawing fits every picture and table" {
  set_time_limit(120s)
  tab = open_with(largest)
  tab.resize(each(360, 1366), 740)
  tab.click("Edit the {largest.title}")
  expect not tab.overflows_horizontally(css(".drawing-form"))
  expect_inside(tab, ".preview svg", "rect, circle, text")
  tab.click("Cancel")
  for (open, dialog, close) in [("Share", ".share", "Close"), ("Delete", ".confirm", "Cancel")] {
    tab.click("{open} the {largest.title}")
    expect not tab.overflows_horizontally(css(dialog))
    tab.click(close)
  }

  expect not tab.overflows_horizontally(css(".job-board"))
  tab.click("Start the {largest.title}")
  expect not tab.overflows_horizontally(css("html"))
  expect_inside(tab, ".blueprint", "rect, circle, text")
  expect_inside(tab, ".drawing", "td")

  skip_to_hasty_report(tab)
  expect not tab.overflows_horizontally(css("html"))
  expect tab.count(css(".landed")) == 12
  expect_inside(tab, ".measurements svg:has(.block)", ".block, .datum, .landed, .place")
  expect_inside(tab, ".findings", "td")
  expect_inside(tab, ".shares", "td")
}

fn expect_report_fits(tab: BrowserTab) {
  for width in [320, 360, 1366] {
    tab.resize(width, 740)
    for frame in ["html", ".findings", ".shares"] {
      expect not tab.overflows_horizontally(css(frame))
    }

    expect_inside(tab, ".report", "td, h3, p, label")
    expect_inside(tab, ".findings", "th, td, button, .cause")
    expect_inside(tab, ".shares", "th, td, .cause")
  }
}

test "so does its report in inches" {
  set_time_limit(120s)
  tab = start_drawing(largest)
  skip_to_hasty_report(tab)
  tab.click("Inches")
  expect tab.count(css(".landed")) == 12
  expect_report_fits(tab)

  // This has the longest name that a main cause can have, beside places that both have a sign.
  tab.click("Your turn")
  tab.click("Drill")
  crank(tab, "X", 9500)
  crank(tab, "Y", -7000)
  zero_both_dials(tab)
  tab.click("Drill hole D")
  tab.click("Inspect")
  expect rows(tab, "findings", 5)[0].ends_with("Zero off the edge")
  expect_report_fits(tab)
}

fn expect_heading_in_view(tab: BrowserTab, dialog: Str, height: Int) {
  (frame, heading) = (tab.bounding_box(css(dialog)), tab.bounding_box(css("{dialog} h2")))
  expect max(frame.y, 0.0) <= heading.y
  expect heading.y + heading.height <= min(frame.y + frame.height, F64(height))
}

fn each_phone() -> (Int, Int) { each((375, 667), (360, 640), (844, 390)) }

test "on a phone, Help opens at its heading, even after it's been read to the end" {
  set_time_limit(120s)
  (width, height) = each_phone()
  tab = open_mill()
  tab.resize(width, height)
  tab.click("Help")
  expect_heading_in_view(tab, ".help", height)
  tab.scroll_by(css(".help"), 0.0, 2000.0)
  wait(1s)
  expect tab.bounding_box(css(".help h2")).y < tab.bounding_box(css(".help")).y
  tab.click("Close")
  expect tab.count(css(".help")) == 0
  tab.click("Help")
  expect_heading_in_view(tab, ".help", height)
  tab.press("escape")
  expect tab.count(css(".help")) == 0
}

test "so does every dialog, with the longest title there can be" {
  set_time_limit(120s)
  (width, height) = each_phone()
  tab = open_with(largest)
  tab.click("Keep working")
  tab.resize(width, height)
  for (button, dialog, way_out) in [
    ("Help", ".help", "Close"),
    ("Jobs", ".job-board", ""),
    ("Edit the {largest.title}", ".drawing-form", "Cancel"),
    ("Share the {largest.title}", ".share", "Close"),
    ("Delete the {largest.title}", ".confirm", "Cancel"),
    ("New drawing", ".drawing-form", ""),
  ] {
    tab.click(button)
    expect_heading_in_view(tab, dialog, height)
    if way_out != "" { tab.click(way_out) }
  }

  tab.type("Title", "Lid")
  tab.press("escape")
  expect_heading_in_view(tab, "[aria-label^=Throw]", height)
}
