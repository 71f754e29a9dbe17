test "a square vise puts each datum on its corner of the block" {
  expect on_block(:plate, Point { x: -40_000, y: -50_000 }, 0) == Point {}
  expect on_block(:cover, Point { x: -45_000, y: 0 }, 0) == Point {}
  expect on_block(:flange, Point { x: 35_000, y: 0 }, 0) == Point {}
}

type Reach = Int where -100_000 <= it <= 100_000
type SmallSkew = Int where -12_000 <= it <= 12_000

test "whole-number rotation agrees with sines and cosines" (x: Reach, y: Reach, skew: SmallSkew) {
  angle = F64(skew) / 1e6
  (across, back) = (F64(x) + 72_000.0, F64(y) + 25_000.0)
  found = on_vise(Point { x, y }, skew)
  expect (F64(found.x) - (across * angle.cos() + back * angle.sin() - 72_000.0)).abs() < 1.0
  expect (F64(found.y) - (back * angle.cos() - across * angle.sin() - 25_000.0)).abs() < 1.0
}
