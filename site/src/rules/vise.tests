import ./job { Standard }

test "a square vise puts each datum on its corner of the block" {
  expect on_block(Standard.plate.job(), Point { x: -40_000, y: -50_000 }, 0) == Point {}
  expect on_block(Standard.cover.job(), Point { x: -45_000, y: 0 }, 0) == Point {}
  expect on_block(Standard.flange.job(), Point { x: 35_000, y: 0 }, 0) == Point {}

  from_front_right = Job {
    ..Standard.plate.job(),
    datum: :front_right,
    targets: [Point { x: -15_000, y: 12_000 }],
  }

  expect on_block(from_front_right, Point { x: 40_000, y: -50_000 }, 0) == Point {}
}

type Reach = Int where -100_000 <= it <= 100_000
type SmallSkew = Int where -12_000 <= it <= 12_000

test "whole-number rotation agrees with sines and cosines" (x: Reach, y: Reach, skew: SmallSkew) {
  angle = F64(skew) / 1e6
  (across, back) = (F64(x) + 72_000.0, F64(y) + 25_000.0)
  found = on_vise(Point { x, y }, skew)
  expect (F64(found.x) - (across * angle.cos() + back * angle.sin() - 72_000.0)).abs() < 1.0
  expect (F64(found.y) - (back * angle.cos() - across * angle.sin() - 25_000.0)).abs() < 1.0
}
