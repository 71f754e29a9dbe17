import ./rules/bench { worn_mill }

test "a wheel sounds loose only while the table stands still" {
  (divisions, noise) = each((-6, Noise.loose_wheel), (1, Noise.driving_wheel))
  var mill = worn_mill(0)
  mill.apply(:crank(:x, divisions))
  expect noise_of(:crank(:x, divisions), worn_mill(0), mill) == noise
}
