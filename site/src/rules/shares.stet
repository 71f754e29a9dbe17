// What the report has to list under each cause, on each axis. This file is only for proofs, and
// uses none of the code that works the shares out.
import ./inspection { Cause, Finding }
import ./job { Job }
import ./mill { Hole, Mill }
import ./slide { Slide, follows_its_wheel }
import ./units { Axis }
import ./vise
import ./zero { Pose, Zero, true_place }

// The figure that a reader finds by a cause's label and an axis.
spec fn listed(finding: Finding, cause: Cause, axis: Axis) -> Int {
  finding.shares.sum(share => if share.cause == cause { share.amount.along(axis) } else { 0 })
}

spec fn dial_of(hole: Hole, axis: Axis) -> Zero {
  if axis == :x { hole.x_zero } else { hole.y_zero }
}

// How far the wheel turned, between the moment that its dial counts from and the drilling.
spec fn wheel_travel(hole: Hole, axis: Axis) -> Int {
  hole.pose.wheels.along(axis) - dial_of(hole, axis).pose.wheels.along(axis)
}

// The number to dial is whichever of the divisions on each side of the drawing's figure is nearer.
pub spec fn number_to_dial(job: Job, hole: Hole, axis: Axis) -> Int {
  opaque
  figure = job.targets[hole.target].along(axis)
  below = figure - figure.floor_mod(50)
  if figure - below < below + 50 - figure { below } else { below + 50 }
}

// How far the dial was past the number to dial when the drill went in.
spec fn past_number(job: Job, hole: Hole, axis: Axis) -> Int {
  dial_of(hole, axis).reading + wheel_travel(hole, axis) - number_to_dial(job, hole, axis)
}

// At a touch, the spindle is one radius outside the block.
spec fn proper_setting(job: Job, axis: Axis) -> Int {
  if job.datum.inward.along(axis) > 0 { -job.probe_radius } else { job.probe_radius }
}

pub spec fn due_share(job: Job, hole: Hole, cause: Cause, axis: Axis) -> Int {
  dial = dial_of(hole, axis)
  set_at = true_place(job, dial.pose, axis)
  block_travel = true_place(job, hole.pose, axis) - set_at
  table_travel = hole.pose.spindle.along(axis) - dial.pose.spindle.along(axis)

  proper = proper_setting(job, axis)
  setting_error = proper - dial.reading
  past_first = past_number(job, hole, axis)
  past_second = past_first + setting_error
  is_allowed_for = dial.basis == :edge and past_second.abs() < past_first.abs()
  is_radius_slip = dial.basis == :edge
    and (dial.reading == 0 or dial.reading == -proper or dial.reading == 2 * proper)

  match cause {
    :vise => block_travel - table_travel
    :radius => if is_radius_slip and not is_allowed_for { setting_error } else { 0 }
    :backlash => table_travel - wheel_travel(hole, axis)
    :edge => set_at - if is_radius_slip or is_allowed_for { proper } else { dial.reading }
    :dialing => if is_allowed_for { past_second } else { past_first }
    :between => number_to_dial(job, hole, axis) - job.targets[hole.target].along(axis)
  }
}

// `measure` claims this of every finding, so the lemmas that require it are about the report.
pub spec fn has_due_shares(job: Job, hole: Hole, found: Finding) -> Bool {
  opaque
  0 <= hole.target < job.targets.size and every cause: Cause {
    every axis: Axis {
      listed(found, cause, axis) == due_share(job, hole, cause, axis)
    }
  }
}

// Nobody is blamed for a mistake that they didn't make.
pub proof fn only_real_mistakes_have_a_share(job: Job, hole: Hole, found: Finding, axis: Axis) {
  require has_due_shares(job, hole, found)

  spec dial = dial_of(hole, axis)
  claim if dial.pose.skew == 0 and hole.pose.skew == 0 { listed(found, :vise, axis) == 0 }
  claim if dial.reading == proper_setting(job, axis) { listed(found, :radius, axis) == 0 }
  claim if dial.pose.slack(axis) == hole.pose.slack(axis) { listed(found, :backlash, axis) == 0 }
  claim if past_number(job, hole, axis) == 0 { listed(found, :dialing, axis) == 0 }

  // At an exact touch, the spindle is one radius from the edge, to the micron.
  spec is_exact_touch =
    dial.basis == :edge and true_place(job, dial.pose, axis) == proper_setting(job, axis)
  spec (radius, edge) = (listed(found, :radius, axis), listed(found, :edge, axis))

  // After one, a dial's setting and its number are never listed as mistakes that cancel.
  claim if is_exact_touch and radius + edge + listed(found, :dialing, axis) == 0 {
    radius == 0 and edge == 0
  }

  // Nor is an exact touch called off the edge, whichever of its three numbers the dial was set to.
  claim if is_exact_touch and (dial.reading == 0 or dial.reading.abs() == job.probe_radius) {
    edge == 0
  }
}

// Nobody is blamed for the probe's radius at an edge that they never took the probe to.
pub proof fn unused_probe_has_no_share(mill: Mill, hole: Hole, found: Finding, axis: Axis) {
  require mill.holes.has(hole), has_due_shares(mill.job, hole, found)
  claim if not mill.has_probed(axis) { listed(found, :radius, axis) == 0 }
}

// A setting that was allowed for has no share, and only then does the right number change.
pub proof fn allowed_setting_has_no_share(job: Job, hole: Hole, found: Finding, axis: Axis) {
  require has_due_shares(job, hole, found)

  spec dial = dial_of(hole, axis)
  spec touch_error = true_place(job, dial.pose, axis) - proper_setting(job, axis)
  spec wanted = number_to_dial(job, hole, axis)
  spec shown = dial.reading + wheel_travel(hole, axis)
  spec second_number = wanted + dial.reading - proper_setting(job, axis)
  claim if dial.basis == :edge and (shown - second_number).abs() < (shown - wanted).abs() {
    listed(found, :radius, axis) == 0
      and listed(found, :edge, axis) == touch_error
      and listed(found, :dialing, axis) == shown - second_number
  } else {
    listed(found, :dialing, axis) == shown - wanted
  }
}

// A crooked vise costs its skew times how far the table has gone along the other axis since the
// touch. The 13 microns are for the cosine, at the bolts' limit and over the table's whole travel.
pub proof fn crooked_vise_costs_skew_times_distance(
  job: Job,
  hole: Hole,
  found: Finding,
  axis: Axis,
) {
  require has_due_shares(job, hole, found)
  require dial_of(hole, axis).pose.skew == hole.pose.skew, hole.pose.skew.abs() <= 12_000
  require (hole.pose.spindle.along(axis) - dial_of(hole, axis).pose.spindle.along(axis)).abs()
    <= 160_000

  spec (from, to) = (dial_of(hole, axis).pose.spindle, hole.pose.spindle)
  spec lever = if axis == :x { to.y - from.y } else { from.x - to.x }
  claim (listed(found, :vise, axis) * 1_000_000 - lever * hole.pose.skew).abs() <= 13 * 1_000_000

  prove listed(found, :vise, axis) == due_share(job, hole, :vise, axis)
  vise.skew_shifts_sideways(from, to, hole.pose.skew, axis)
}

// At the number to dial, a forgotten radius leaves a hole one radius too near its datum edge,
// and a reversed one leaves it two.
pub proof fn forgotten_radius_costs_one_radius(job: Job, hole: Hole, found: Finding, axis: Axis) {
  require has_due_shares(job, hole, found)
  require dial_of(hole, axis).basis == :edge, past_number(job, hole, axis) == 0

  spec setting = dial_of(hole, axis).reading
  spec radius_inward = job.datum.inward.along(axis) * job.probe_radius
  claim if setting == 0 { listed(found, :radius, axis) == -radius_inward }
  claim if setting == radius_inward { listed(found, :radius, axis) == -2 * radius_inward }
}

// A slide before and after a crank.
pub spec data Travel { from: Slide, to: Slide }

spec fn Travel.is_forward(self) -> Bool { @to.table > @from.table }

spec fn Travel.ends_at(self, pose: Pose, axis: Axis, play: Int) -> Bool {
  follows_its_wheel(@from, @to)
    and @to.table != @from.table
    and @to.play == play
    and pose.spindle.along(axis) == @to.table * 50
    and pose.wheels.along(axis) == @to.wheel * 50
}

// A hole that's reached the other way from the touch falls short by the screw's whole play, and one
// that's reached the same way loses nothing, whatever was done in between.
pub proof fn reversal_costs_the_play(
  job: Job,
  hole: Hole,
  found: Finding,
  axis: Axis,
  play: Int,
  to_touch: Travel,
  to_hole: Travel,
) {
  require has_due_shares(job, hole, found)
  require to_touch.ends_at(dial_of(hole, axis).pose, axis, play),
    to_hole.ends_at(hole.pose, axis, play)
  claim listed(found, :backlash, axis) == match (to_touch.is_forward(), to_hole.is_forward()) {
    (true, false) => play * 50
    (false, true) => -play * 50
    else => 0
  }
}
