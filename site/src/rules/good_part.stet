// What makes a part good, going only by where its holes are, and the proof that the mill gives each
// of those holes the right letter.
import ./job { Job, are_crowded }
import ./mill { Hole, Mill }
import ./units { Point, squared_distance }

spec fn is_in_tolerance(job: Job, place: Point, target: Int) -> Bool {
  squared_distance(job.targets[target], place) <= job.tolerance * job.tolerance
}

pub spec fn hits(job: Job, hole: Hole, target: Int) -> Bool {
  is_in_tolerance(job, hole.pose.on_block(job), target)
}

// There's a hole within tolerance of every place on the drawing.
pub spec fn is_good_part(mill: Mill) -> Bool {
  every target in 0..mill.job.targets.size {
    any hole in mill.holes { hits(mill.job, hole, target) }
  }
}

pub proof fn good_part_has_right_letters(mill: Mill) {
  require is_good_part(mill)
  claim every hole in mill.holes { hits(mill.job, hole, hole.target) }
  claim mill.holes.size == mill.job.targets.size

  spec places = mill.job.targets.size
  later_letters_are_right(mill, 0)
  pigeonhole_in_range(mill.holes, hole => hole.target, 0, places)
  prove every target in 0..places {
    any hole in mill.holes { hole.target == target }
  } by {
    no_hole_hits_two(mill, target)
  }

  pigeonhole(range_list(0, places), target => target, mill.holes.map(hole => hole.target))
}

pub proof fn right_letters_make_a_good_part(mill: Mill) {
  require every hole in mill.holes { hits(mill.job, hole, hole.target) }
  require mill.holes.size == mill.job.targets.size
  claim is_good_part(mill)

  pigeonhole_in_range(mill.holes, hole => hole.target, 0, mill.job.targets.size)
}

// This works back from the last hole, since one that took a later hole's letter would leave that
// one with a wrong letter too.
proof fn later_letters_are_right(mill: Mill, from: Int) {
  require is_good_part(mill), 0 <= from <= mill.holes.size
  claim every at in from..mill.holes.size { hits(mill.job, mill.holes[at], mill.holes[at].target) }

  if from < mill.holes.size {
    later_letters_are_right(mill, from + 1)
    spec target = mill.holes[from].target
    no_hole_hits_two(mill, target)
    prove every at in 0..from { not hits(mill.job, mill.holes[at], target) }
  }
}

proof fn no_hole_hits_two(mill: Mill, target: Int) {
  require 0 <= target < mill.job.targets.size
  claim every hole in mill.holes {
    if hits(mill.job, hole, target) and hits(mill.job, hole, hole.target) { hole.target == target }
  } by {
    places_are_far_apart(mill.job, hole.pose.on_block(mill.job), target, hole.target)
  }
}

proof fn places_are_far_apart(job: Job, place: Point, one: Int, other: Int) {
  require 0 <= one < job.targets.size, 0 <= other < job.targets.size
  claim if is_in_tolerance(job, place, one) and is_in_tolerance(job, place, other) { one == other }

  if is_in_tolerance(job, place, one) and is_in_tolerance(job, place, other) {
    spec (a, b) = (job.targets[one], job.targets[other])
    prove job.tolerance * job.tolerance <= 1000 * 1000
    prove (place.x - a.x).abs() <= 1000 and (place.y - a.y).abs() <= 1000
    prove (place.x - b.x).abs() <= 1000 and (place.y - b.y).abs() <= 1000
    prove are_crowded(a, b) and are_crowded(b, a)
  }
}
