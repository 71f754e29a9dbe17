import test_tabs
import ./classroom { open_mill, transform_of }

with test_tabs

test "the page opens with the gauge on the left end of a crooked vise" {
  tab = open_mill()
  expect transform_of(tab, ".table") == "translate(50 11.6)"
  expect transform_of(tab, ".vise") == "rotate(-0.3438 -72 25)"

  // The jaw is 0.133 mm too far back here, and the gauge is 0.1, so it reads 0.033.
  expect transform_of(tab, ".needle") == "rotate(5.94)"
}

test "random clicks and keys break nothing" {
  set_time_limit(120s)
  open_mill().run_random_steps(60)
}
