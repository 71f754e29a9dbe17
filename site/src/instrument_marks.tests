// Reading the instruments by their marks, as on a real mill.
import test_tabs { BrowserTab, css }
import ./classroom { crank, dial, in_hundredths, open_mill, transform_of }

with test_tabs

fn angle_of(tab: BrowserTab, selector: Str) -> F64 {
  transform_of(tab, selector).replace("rotate(", "").replace(")", "").to_float()
    else panic("that's no rotation")
}

fn angles_of(tab: BrowserTab, selector: Str) -> List<F64> {
  List.filled_by(
    tab.count(css(selector)),
    index => angle_of(tab, "{selector}:nth-of-type({index + 1})"),
  )
}

// How many marks it is from 0 to the one that's nearest to `angle`, with any whole turns.
fn count_to(marks: [F64], angle: F64) -> Int {
  turns = (angle / 360.0).floor()
  past_zero = angle - 360.0 * turns + 180.0 / F64(marks.size)
  turns.to_int_clamped() * marks.size
    + marks.count(mark => 0.0 < mark.abs() <= past_zero)
    + if past_zero >= 360.0 { 1 } else { 0 }
}

// The figure on the gauge's face, in hundredths.
fn worth_of_mark(tab: BrowserTab) -> Int { in_hundredths(tab.texts(css(".unit"))[0].cut(' ').0) }

test "the marks that the needle passes in a sweep come to what the vise is out" {
  set_time_limit(120s)
  tab = open_mill()
  expect tab.texts(css(".gauge-reading")) == ["+0.03"]
  from = angle_of(tab, ".needle")
  crank(tab, "X", 10_000)
  expect tab.texts(css(".gauge-reading")) == ["+0.63"]
  to = angle_of(tab, ".needle")
  expect angles_of(tab, ".tool .mark").count(mark => from < mark <= to) * worth_of_mark(tab) == 60
}

test "all along the plunger's travel, the gauge's marks and its face give the printed reading" {
  set_time_limit(120s)
  tab = open_mill()
  marks = angles_of(tab, ".tool .mark")
  crank(tab, "Y", -280)
  for _ in 0..100 {
    printed = in_hundredths(tab.texts(css(".gauge-reading"))[0])
    expect count_to(marks, angle_of(tab, ".needle")) * worth_of_mark(tab) == printed
    crank(tab, "Y", 5)
  }
}

// Help says "0.05 for each mark".
test "all round a handwheel, its marks give the printed reading" {
  set_time_limit(120s)
  tab = open_mill()
  marks = angles_of(tab, ".axis-x .collar > g")
  for _ in 0..=100 {
    expect count_to(marks, angle_of(tab, ".axis-x .collar")) * 5 == dial(tab, "X")
    crank(tab, "X", 5)
  }
}
