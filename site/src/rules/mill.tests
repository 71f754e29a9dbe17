import ./bench { dial_to, drill_from_below, move_table, touch, worn_mill, zeroed_mill }

test "a sweep shows the skew, and stops at the end of the jaw" {
  var mill = worn_mill(5000)
  left = mill.gauge_reading() else panic("the gauge starts on the jaw")
  expect left.abs() <= 50
  expect mill.apply(:crank(:x, 9000)) fails Refusal.blocked(:end_of_jaw)
  expect mill.readings().x == 100_000
  expect mill.gauge_reading() == left + 500
}

test "a tap swings the vise until its bolt stops it" {
  var mill = worn_mill(11_500)
  mill.apply(:tap(:light_back))
  expect mill.apply(:tap(:firm_back)) fails Refusal.bolt_limit
  mill.apply(:tap(:firm_forward))
  expect mill.skew == 10_700
}

test "the gauge can be run off the jaw's face, but not crushed against it" {
  var mill = worn_mill(0)
  expect mill.apply(:crank(:y, -200)) fails Refusal.blocked(:gauge_bottomed)
  expect mill.gauge_reading() == 2500
  expect mill.apply(:tap(:light_back)) fails Refusal.blocked(:gauge_bottomed)
  mill.apply(:crank(:y, 200))
  expect mill.gauge_reading() is none
}

test "one long turn can't carry the probe through the block" {
  var mill = worn_mill(0)
  touch(edit mill, :x)
  expect mill.pose().spindle.x == -43_000
  expect mill.apply(:crank(:x, 2000)) fails Refusal.blocked(:probe_jammed)
  expect mill.probe_press() == 1000
}

test "the probe can't be lowered onto the block, and the table has ends" {
  var mill = worn_mill(0)
  mill.apply(:fit(:probe))
  move_table(edit mill, :x, 0)
  move_table(edit mill, :y, -25_000)
  expect mill.apply(:lower) fails Refusal.no_room(:probe_jammed)
  expect mill.apply(:crank(:x, 9000)) fails Refusal.blocked(:end_of_travel)
  expect mill.pose().spindle.x == 80_000
}

test "the dial moves through the play while the probe stays lit" {
  var mill = zeroed_mill(0, :minus_radius)
  mill.apply(:crank(:y, -8))
  expect mill.readings().y == -3400 and mill.probe_press() == 0
  mill.apply(:crank(:y, -1))
  expect mill.probe_press() is none
}

test "the drill needs both dials, the block and fresh metal" {
  var unset = worn_mill(0)
  expect unset.apply(:drill) fails Refusal.wrong_tool
  unset.apply(:fit(:drill))
  unset.apply(:set_dial(:x, :zero))
  expect unset.apply(:drill) fails Refusal.dials_unset

  var mill = zeroed_mill(0, :minus_radius)
  mill.apply(:fit(:drill))
  expect mill.apply(:drill) fails Refusal.off_block
  drill_from_below(edit mill, 15_000, 12_000)
  dial_to(edit mill, :x, 20_000)
  expect mill.apply(:drill) fails Refusal.hole_in_the_way
}

test "holes may be drilled in any order, and each only once" {
  var mill = zeroed_mill(0, :minus_radius)
  drill_from_below(edit mill, 40_000, 38_000)
  drill_from_below(edit mill, 15_000, 12_000)
  drill_from_below(edit mill, 25_000, 12_000)
  expect mill.holes.map(hole => hole.target) == [2, 0, 1]
  expect mill.apply(:drill) fails Refusal.all_drilled
}

test "a hole that's halfway between two places counts as the earlier letter" {
  (x, target) = each((40_000, 0), (40_050, 1))
  var mill = zeroed_mill(0, :minus_radius)
  drill_from_below(edit mill, x, 5000)
  expect mill.holes[0].target == target
}

test "a sweep keeps its widest ends, and starts afresh after a tap or a move in Y" {
  upset = each(Move.tap(:firm_forward), Move.crank(:y, 1))
  var mill = worn_mill(5000)
  mill.apply(:crank(:x, 2000))
  mill.apply(:crank(:x, -406))
  expect mill.sweep?.span() == 100_000 and mill.sweep?.rise() == 500
  mill.apply(upset)
  expect mill.sweep?.is_current(mill.pose()) == false
  mill.apply(:crank(:x, -200))
  expect mill.sweep?.span() == 10_000
}

test "a dial that's set again keeps its touch, unless it's within 1 mm of it" {
  (offset, keeps_touch) = each((-1050, true), (-1000, false), (1000, false), (1050, true))
  var mill = zeroed_mill(0, :minus_radius)
  touched = mill.pose()
  mill.apply(:raise)
  move_table(edit mill, :y, touched.spindle.y + offset)
  mill.apply(:set_dial(:y, :zero))
  expect mill.readings().y == 0 and mill.zero(:y).basis == :edge
  expect mill.zero(:y).pose == if keeps_touch { touched } else { mill.pose() }
}

test "a touch still counts once the probe is raised, put away or run off the end of the edge" {
  var mill = worn_mill(0)
  touch(edit mill, :x)
  mill.apply(each(Move.raise, Move.fit(:drill), Move.crank(:y, 1000)))
  mill.apply(:set_dial(:x, :zero))
  expect mill.zero(:x).basis == :edge
}

test "the table reaches each end of its travel, and the next division is refused" {
  (axis, end) = each((Axis.x, 80_000), (Axis.x, -80_000), (Axis.y, 30_000), (Axis.y, -75_000))
  var mill = worn_mill(0)
  mill.apply(:raise)
  mill.apply(:crank(axis, mill.slide(axis).turn_needed(end / 50)))
  expect mill.pose().spindle.along(axis) == end
  expect mill.apply(:crank(axis, end.clamp(-1, 1))) fails Refusal.blocked(:end_of_travel)
  expect mill.pose().spindle.along(axis) == end
}

test "a hole may touch another, but not cut into it" {
  var mill = zeroed_mill(0, :minus_radius)
  drill_from_below(edit mill, 15_000, 12_000)
  expect drill_from_below(edit mill, 20_950, 12_000) fails Refusal.hole_in_the_way
  expect drill_from_below(edit mill, 21_000, 12_000) succeeds
}

test "a sweep has to cover 90 mm before it shows a vise to be square" {
  (divisions, shows_square) = each((1799, false), (1800, true))
  var mill = worn_mill(0)
  mill.apply(:crank(:x, divisions))
  expect mill.sweep?.shows_square() == shows_square
}
