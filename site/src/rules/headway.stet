// The instructor's advice on cranking always leads to a hole. This file is only for proofs.
import ./method { Step, next_hole, next_step }
import ./mill { Mill }
import ./slide { follows_its_wheel }
import ./units { Axis }

// Wherever the table is, a crank that obeys the instructor leaves less to do before they're at a
// hole, even if it makes them change their advice.
pub proof fn advice_leads_to_a_hole(mill: Mill, axis: Axis, turn: Int) {
  claim if obeys(mill, next_step(mill), axis, turn) and cranked(mill, axis, turn) is some(after) {
    next_step(after) is :approach(_, _, _) | :overshoot(_, _, _) | :drill | :cannot_drill(_)
      and (next_hole(mill), next_hole(after)) is (some(from), some(to))
      and work_left(after, to) < work_left(mill, from)
  }

  if obeys(mill, next_step(mill), axis, turn) and cranked(mill, axis, turn) is some(after) {
    advice_is_for_the_chosen_hole(mill, axis, turn)
    if next_hole(mill) is some(target) {
      work_gets_less(mill, after, target, axis, turn)
      student_may_choose(after, target)
    }
  }
}

// A student who comes up to any hole is guided to it.
pub proof fn student_may_choose(mill: Mill, target: Int) {
  require 0 <= target < mill.job.targets.size
  claim if next_hole(mill) returns chosen and comes_up_to(mill, target) { chosen == target }

  if next_hole(mill) returns some(chosen) and chosen != target {
    only_one_hole_is_near(mill, min(chosen, target), max(chosen, target))
  }
}

// A turn of any length that does as the advice says, and doesn't pass a number to stop at.
spec fn obeys(mill: Mill, step: Step, axis: Axis, turn: Int) -> Bool {
  match step {
    :approach(named, reading, way) => {
      room = reading - mill.readings().along(axis)
      named == axis and if way > 0 { 0 < 50 * turn <= room } else { room <= 50 * turn < 0 }
    }
    :overshoot(named, _, way) => named == axis and if way > 0 { turn < 0 } else { turn > 0 }
    else => false
  }
}

// This is none if the mill refuses the crank.
fn cranked(take mill: Mill, axis: Axis, turn: Int) -> Mill? {
  claim if result is some(after) { is_cranked(old mill, after, axis, turn) }

  mill.apply(:crank(axis, turn)) catch _ { return none }
  mill
}

// The instructor may give up the next hole in order for a later one, but only once. After that
// comes the work on X, and then on Y. No part is negative, so this can't get smaller for ever.
spec fn work_left(mill: Mill, target: Int) -> (Bool, (Int, Int), (Int, Int)) {
  (is_next_in_order(mill, target), cranking_left(mill, target, :x), cranking_left(mill, target, :y))
}

pub spec fn is_next_in_order(mill: Mill, target: Int) -> Bool {
  every earlier in 0..target { mill.has_drilled(earlier) }
}

// How far a wheel still has to go back to get round its play, or else how far on to the number.
spec fn cranking_left(mill: Mill, target: Int, axis: Axis) -> (Int, Int) {
  require 0 <= target < mill.job.targets.size
  claim result.0 >= 0 and result.1 >= 0

  short = short_by(mill, target, axis)
  play = 50 * mill.slide(axis).play
  if is_on_proper_side(mill, target, axis) { (0, short) } else { (play - short, 0) }
}

// The dials are within 3 mm of a hole that's still to do, and neither has to go past its number.
pub spec fn comes_up_to(mill: Mill, target: Int) -> Bool {
  (x, y) = (short_by(mill, target, :x), short_by(mill, target, :y))
  not mill.has_drilled(target)
    and is_on_proper_side(mill, target, :x)
    and is_on_proper_side(mill, target, :y)
    and x * x + y * y <= 3000 * 3000
}

// A wheel can go straight on to a hole's number, and will have taken up its play by then.
spec fn is_on_proper_side(mill: Mill, target: Int, axis: Axis) -> Bool {
  slide = mill.slide(axis)
  slack = slide.wheel - slide.table
  play_left = if ends_upward(mill, axis) { slide.play - slack } else { slack }
  short_by(mill, target, axis) >= 50 * play_left
}

// How far a dial is short of a hole's number, going the way that a move has to end.
spec fn short_by(mill: Mill, target: Int, axis: Axis) -> Int {
  dial = mill.zero(axis)
  shown = dial.reading + 50 * mill.slide(axis).wheel - dial.pose.wheels.along(axis)
  number = (mill.job.targets[target].along(axis) + 25).floor_div(50) * 50
  if ends_upward(mill, axis) { number - shown } else { shown - number }
}

spec fn ends_upward(mill: Mill, axis: Axis) -> Bool {
  pose = mill.zero(axis).pose
  2 * (pose.wheels.along(axis) - pose.spindle.along(axis)) >= 50 * mill.slide(axis).play
}

// The rest of this file is steps of the two proofs at its top.
spec fn is_cranked(before: Mill, after: Mill, axis: Axis, turn: Int) -> Bool {
  (after.job, after.holes, after.skew, after.tool)
      == (before.job, before.holes, before.skew, before.tool)
    and every either: Axis {
      (from, to) = (before.slide(either), after.slide(either))
      after.zero(either) == before.zero(either)
        and follows_its_wheel(from, to)
        and to.wheel == from.wheel + if either == axis { turn } else { 0 }
    }
}

spec fn works_toward(mill: Mill, target: Int, axis: Axis, turn: Int) -> Bool {
  forward = if ends_upward(mill, axis) { 50 * turn } else { -50 * turn }
  if is_on_proper_side(mill, target, axis) {
    0 < forward <= short_by(mill, target, axis)
  } else {
    forward < 0
  }
}

proof fn advice_is_for_the_chosen_hole(mill: Mill, axis: Axis, turn: Int) {
  claim if obeys(mill, next_step(mill), axis, turn) {
    next_hole(mill) is some(target) and works_toward(mill, target, axis, turn)
  }
}

proof fn work_gets_less(before: Mill, after: Mill, target: Int, axis: Axis, turn: Int) {
  require is_cranked(before, after, axis, turn)
  require 0 <= target < before.job.targets.size and works_toward(before, target, axis, turn)
  claim work_left(after, target) < work_left(before, target)
  claim if comes_up_to(before, target) { comes_up_to(after, target) }

  if comes_up_to(before, target) {
    square_shrinks(short_by(before, target, :x), short_by(after, target, :x))
    square_shrinks(short_by(before, target, :y), short_by(after, target, :y))
  }
}

proof fn square_shrinks(from: Int, to: Int) {
  require 0 <= to <= from
  claim to * to <= from * from
}

proof fn only_one_hole_is_near(mill: Mill, earlier: Int, later: Int) {
  require 0 <= earlier < later < mill.job.targets.size
  claim not (comes_up_to(mill, earlier) and comes_up_to(mill, later))

  if comes_up_to(mill, earlier) and comes_up_to(mill, later) {
    spec (one, other) = (mill.job.targets[earlier], mill.job.targets[later])
    prove every axis: Axis {
      0 <= short_by(mill, earlier, axis) <= 3000 and 0 <= short_by(mill, later, axis) <= 3000
    }

    prove (one.x - other.x).abs() <= 3050 and (one.y - other.y).abs() <= 3050
    prove (one.x - other.x) * (one.x - other.x) <= 3050 * 3050
    prove (one.y - other.y) * (one.y - other.y) <= 3050 * 3050
  }
}
