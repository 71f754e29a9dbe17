// Reading the instruments by their marks, as on a real mill.
import test_tabs { BrowserTab, css }
import ./classroom { crank, in_hundredths, open_mill, transform_of }

with test_tabs

fn angle_of(tab: BrowserTab, selector: Str) -> F64 {
  transform_of(tab, selector).replace("rotate(", "").replace(")", "").to_float()
    else panic("that's no rotation")
}

fn gauge_marks(tab: BrowserTab) -> List<F64> {
  List.filled_by(
    tab.count(css(".tool .mark")),
    index => angle_of(tab, ".tool .mark:nth-of-type({index + 1})"),
  )
}

// The figure on the gauge's face, in hundredths.
fn worth_of_mark(tab: BrowserTab) -> Int { in_hundredths(tab.texts(css(".unit"))[0].cut(' ').0) }

test "the marks that the needle passes in a sweep come to what the vise is out" {
  set_time_limit(120s)
  tab = open_mill()
  expect tab.texts(css(".gauge-reading")) == ["+0.03"]
  from = angle_of(tab, ".needle")
  crank(tab, "X", 10_000)
  expect tab.texts(css(".gauge-reading")) == ["+0.63"]
  to = angle_of(tab, ".needle")
  expect gauge_marks(tab).count(mark => from < mark <= to) * worth_of_mark(tab) == 60
}
