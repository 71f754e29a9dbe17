// The instructor's method: given a mill in any state, what to do next.
import ./headway { comes_up_to, is_next_in_order }
import ./job { Job, squared_gap }
import ./mill { Mill, Refusal }
import ./sweep
import ./tool { Tool, gauge_travel, probe_give, sweep_reach }
import ./units { Axis, Point, division, mm }
import ./vise { Tap }
import ./zero { Pose, Preset, true_place }

// A `spot` is a point of the table, and a `way` is 1 or -1.
pub type Step =
  | reach_jaw(spot: Point)
  | sweep(spot: Point)
  | return_right(spot: Point)
  | tap(Tap)
  | squared
  | needs_squaring
  | raise
  | lower
  | reach_edge(axis: Axis, spot: Point)
  | creep(axis: Axis, way: Int)
  | back_off(axis: Axis, way: Int)
  | set_dial(axis: Axis, preset: Preset)
  | zeroed
  | needs_edges
  | shifted_zero(Axis)
  | approach(axis: Axis, reading: Int, way: Int)
  | overshoot(axis: Axis, reading: Int, way: Int)
  | drill
  | cannot_drill(Refusal)
  | finished

pub fn Step.spot(self) -> Point? {
  match self {
    :reach_jaw(spot) | :sweep(spot) | :return_right(spot) | :reach_edge(_, spot) => spot
    else => none
  }
}

// The most that a vise can be out and still pass a sweep, which is 0.035 mm in 100.
const square_enough = 350

// The spindle is between the two ends of an axis's datum edge.
spec fn is_abreast(job: Job, pose: Pose, axis: Axis) -> Bool {
  (other, side) = if axis == :x { (Axis.y, job.depth) } else { (Axis.x, job.width) }
  0 <= true_place(job, pose, other) * job.datum.inward.along(other) <= side
}

// At `pose` the probe has just lit on the side of a datum edge, with the play taken up toward it,
// and `reading` allows for its radius.
pub spec fn is_clean_touch(mill: Mill, axis: Axis, pose: Pose, reading: Int) -> Bool {
  job = mill.job
  inward = job.datum.inward.along(axis)
  slack = pose.wheels.along(axis) - pose.spindle.along(axis)
  reading == -inward * job.probe_radius
    and 0 <= (true_place(job, pose, axis) - reading) * inward < 50
    and is_abreast(job, pose, axis)
    and slack == if inward > 0 { 50 * mill.slide(axis).play } else { 0 }
}

// A dial that was set since the last tap is within half a division of a hole's figure, and the play
// is taken up the way that the dial counts from.
pub spec fn is_on_number(mill: Mill, target: Int, axis: Axis) -> Bool {
  (dial, slide) = (mill.zero(axis), mill.slide(axis))
  shown = dial.reading + 50 * slide.wheel - dial.pose.wheels.along(axis)
  slack = dial.pose.wheels.along(axis) - dial.pose.spindle.along(axis)
  0 <= target < mill.job.targets.size
    and dial.pose.skew == mill.skew
    and (shown - mill.job.targets[target].along(axis)).abs() <= 25
    and slide.wheel - slide.table == if 2 * slack >= 50 * slide.play { slide.play } else { 0 }
}

pub fn next_step(mill: Mill) -> Step {
  spec has_hole_left = any target in 0..mill.job.targets.size { not mill.has_drilled(target) }
  claim (result == :needs_squaring)
    == (mill.tool is :probe | :drill and has_hole_left and mill.skew.abs() > 350)

  // No hole is drilled on the instructor's word in a crooked vise, and no dial is set for one.
  claim if result == :drill or (result is :set_dial(_, _) and has_hole_left) {
    mill.skew.abs() <= 350
  }

  // They have a dial set only at a clean touch.
  claim if result is :set_dial(axis, preset) {
    is_clean_touch(mill, axis, mill.pose(), preset.radii * mill.job.probe_radius)
  }

  // They have a hole drilled only on its numbers.
  claim if result == :drill {
    next_hole(mill) is some(target) and every axis: Axis { is_on_number(mill, target, axis) }
  }

  // They never call for a hole that the mill would refuse, however the dials were set.
  claim if result == :drill {
    every reason: Refusal { not mill.has_grounds(:drill, reason) }
  }

  // They say that a hole can't be drilled only on its numbers, and for a true reason.
  claim if result is :cannot_drill(reason) {
    mill.has_grounds(:drill, reason)
      and next_hole(mill) is some(target)
      and every axis: Axis { is_on_number(mill, target, axis) }
  }

  // A vise that the instructor calls square is never one that they'd send back.
  claim if result == :squared { mill.skew.abs() <= 350 }

  if mill.tool != :gauge and mill.aim() is not none and mill.skew.abs() > square_enough {
    return :needs_squaring
  }

  step_with_fitted_tool(mill)
}

// With the probe or the drill fitted, this takes the vise on trust.
pub fn step_with_fitted_tool(mill: Mill) -> Step {
  match mill.tool {
    :gauge => if mill.gauge_reading() is some(reading) {
      squaring(mill, reading)
    } else {
      mounting(mill)
    }
    :probe => if axis_to_zero(mill) is some(axis) { touching(mill, axis) } else { :zeroed }
    :drill => drilling(mill)
  }
}

// Past this, the gauge counts as being at the right end of the jaw.
const right_end = 45 * mm

fn mounting(mill: Mill) -> Step {
  spindle = mill.pose().spindle
  is_over_jaw =
    spindle.x.abs() <= sweep_reach and 0 <= tool.gauge_press(spindle, mill.skew) <= gauge_travel
  if is_over_jaw { :lower } else { :reach_jaw(tool.gauge_home(mill.skew)) }
}

fn squaring(mill: Mill, reading: Int) -> Step {
  claim if result == :squared { mill.skew.abs() <= 350 }
  claim result is not :needs_squaring | :drill | :cannot_drill(_) | :set_dial(_, _)

  here = mill.pose().spindle
  (left, right) = (Point { x: -sweep_reach, y: here.y }, Point { x: sweep_reach, y: here.y })
  if not [left, right].all(end => 0 <= tool.gauge_press(end, mill.skew) <= gauge_travel) {
    return :reach_jaw(Point { x: here.x, y: here.y + reading })
  }

  far_end = if here.x >= right_end { left } else { right }
  swept = mill.sweep else return :sweep(far_end)
  if swept.is_current(mill.pose()) {
    proof sweep.crooked_vise_is_never_called_square(swept, mill.pose())
    if swept.shows_square() { return :squared }
    if not swept.is_complete() {
      unswept_end = if swept.right.pose.spindle.x >= right_end { left } else { right }

      // The gauge may be there already, if it came while it was off the jaw.
      return :sweep(if unswept_end == here { far_end } else { unswept_end })
    }

    if here.x < right_end { return :return_right(right) }
  }

  has_marker = swept.is_complete() and swept.left.pose.spindle.y == here.y
  gap = reading - swept.left.reading
  if has_marker and here.x >= right_end and gap.abs() > 15 {
    :tap(tap_for(gap))
  } else {
    :sweep(far_end)
  }
}

// `gap` is how far the needle is past the marker.
fn tap_for(gap: Int) -> Tap {
  if gap > 110 { return :firm_forward }
  if gap < -110 { return :firm_back }
  if gap > 0 { :light_forward } else { :light_back }
}

fn axis_to_zero(mill: Mill) -> Axis? {
  Axis.all.first_where(axis => needs_touch(mill, axis) or is_shifted(mill, axis))
}

// A tap moves the block, so it spoils any zero that was set before it.
fn needs_touch(mill: Mill, axis: Axis) -> Bool {
  dial = mill.zero(axis)
  dial.basis != :edge or dial.pose.skew != mill.skew
}

// The instructor works in the drawing's numbers, and so speaks up if a dial's 0 is far from its
// edge. A forgotten radius is left for the inspector to find.
fn is_shifted(mill: Mill, axis: Axis) -> Bool {
  (mill.zero(axis).reading - mill.job.touch_position(axis)).abs() > mill.job.probe_radius
}

fn touching(mill: Mill, axis: Axis) -> Step {
  claim result is not :needs_squaring | :squared | :drill | :cannot_drill(_)
  claim if result is :set_dial(named, preset) {
    named == axis and is_clean_touch(mill, axis, mill.pose(), preset.radii * mill.job.probe_radius)
  }

  if not faces_edge(mill, axis) {
    return if mill.is_down { :raise } else { :reach_edge(axis, beside_edge(mill, axis)) }
  }

  if not mill.is_down { return :lower }
  inward = mill.job.datum.inward.along(axis)
  press = mill.probe_press() else return :creep(axis, inward)
  if press >= division or mill.slide(axis).play_toward(inward) > 0 {
    return :back_off(axis, -inward)
  }

  spec (job, pose) = (mill.job, mill.pose())
  spec gap = -true_place(job, pose, axis) * inward
  prove squared_gap(job, true_place(job, pose, :x), true_place(job, pose, :y)) == gap * gap by {
    cases job.datum
  }

  proof root_of_square(job.probe_radius - press, gap)
  :set_dial(axis, if inward > 0 { :minus_radius } else { :plus_radius })
}

proof fn root_of_square(root: Int, side: Int) {
  require side > 0, root >= 0, side * side <= root * root
  require root == 0 or (root - 1) * (root - 1) < side * side
  claim root == side
}

// Whether cranking just this axis would bring the probe squarely against its datum edge.
fn faces_edge(mill: Mill, axis: Axis) -> Bool {
  claim if result {
    is_abreast(mill.job, mill.pose(), axis)
      and true_place(mill.job, mill.pose(), axis) * mill.job.datum.inward.along(axis) < 0
  }

  job = mill.job
  place = mill.pose().on_block(job)
  nearest = if axis == :x { Point { x: 0, y: place.y } } else { Point { x: place.x, y: 0 } }
  press = (place.along(axis) - job.touch_position(axis)) * job.datum.inward.along(axis)
  job.distance_to(nearest) == 0 and press <= probe_give
}

// A little way off the middle of a datum edge.
fn beside_edge(mill: Mill, axis: Axis) -> Point {
  job = mill.job
  clear = job.touch_position(axis) - 1500 * job.datum.inward.along(axis)
  middle = job.center()
  vise.datum(job)
    .plus(if axis == :x { Point { ..middle, x: clear } } else { Point { ..middle, y: clear } })
}

// The instructor goes in the drawing's order, unless the student is coming up to another hole.
// Their advice for that hole only brings the dials nearer to it, so they never turn back from it.
pub fn next_hole(mill: Mill) -> Int? {
  claim match result {
    some(target) => 0 <= target < mill.job.targets.size and not mill.has_drilled(target)
    none => every target in 0..mill.job.targets.size { mill.has_drilled(target) }
  }

  claim if result is some(chosen) and not comes_up_to(mill, chosen) {
    is_next_in_order(mill, chosen)
      and every target in 0..mill.job.targets.size { not comes_up_to(mill, target) }
  }

  undrilled = mill.undrilled()
  undrilled.first_where(target => is_coming_up_to(mill, target)) else undrilled.first()
}

fn is_coming_up_to(mill: Mill, target: Int) -> Bool {
  claim if not mill.has_drilled(target) { result == comes_up_to(mill, target) }

  mill.job.numbers(target).minus(mill.readings()).is_within(3 * mm)
    and Axis.all.all(axis => crank_for(mill, target, axis) is not some(:overshoot(_, _, _)))
}

// This is none once a dial is on a hole's number, with the play taken up.
fn crank_for(mill: Mill, target: Int, axis: Axis) -> Step? {
  reading = mill.job.numbers(target).along(axis)
  way = mill.zero(axis).way(axis, mill.slide(axis).play)
  to_go = (reading - mill.readings().along(axis)) * way
  if to_go < mill.slide(axis).play_toward(way) * division { return :overshoot(axis, reading, way) }
  if to_go > 0 { :approach(axis, reading, way) } else { none }
}

fn drilling(mill: Mill) -> Step {
  claim result is not :needs_squaring | :squared | :set_dial(_, _)
  claim if result is :drill | :cannot_drill(_) {
    next_hole(mill) is some(target) and every axis: Axis { is_on_number(mill, target, axis) }
  }

  index = next_hole(mill) else return :finished
  if Axis.all.any(axis => needs_touch(mill, axis)) { return :needs_edges }
  if axis_to_zero(mill) is some(shifted) { return :shifted_zero(shifted) }
  crank_for(mill, index, :x) else crank_for(mill, index, :y) else try_drilling(mill)
}

// This drills a copy, so the mill's own rules decide.
fn try_drilling(take trial: Mill) -> Step {
  trial.apply(:drill) catch reason { return :cannot_drill(reason) }
  :drill
}
