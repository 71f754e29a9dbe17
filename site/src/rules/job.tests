import ./units { division }

test "every hole is on a dial mark, and well inside its block" {
  for job in Standard.all.map(standard => standard.job()) {
    for target in job.targets {
      expect target.x % division == 0 and target.y % division == 0
      expect drill_radius < target.x * job.datum.inward.x < job.width - drill_radius
      expect drill_radius < target.y * job.datum.inward.y < job.depth - drill_radius
    }
  }
}

test "distance is measured to the nearest edge or corner" {
  expect Standard.plate.job().distance_to(at(40_000, 25_000)) == 0
  expect Standard.plate.job().distance_to(at(-3_000, 25_000)) == 3_000
  expect Standard.plate.job().distance_to(at(83_000, 54_000)) == 5_000
  expect Standard.flange.job().distance_to(at(-10_000, 2_000)) == 2_000
  expect Standard.flange.job().distance_to(at(-71_000, -20_000)) == 1_000
}

test "the probe touches from outside the block" {
  expect Standard.plate.job().touch_position(:y) == -3_000
  expect Standard.cover.job().touch_position(:x) == -5_000
  expect Standard.cover.job().touch_position(:y) == 5_000
  expect Standard.flange.job().touch_position(:x) == 2_000
}

expect hole_name(2) == "C"
