// What a dial has been set to. A dial turns with its handwheel, and knows nothing of the table.
import ./job { Job, squared_gap }
import ./units { Axis, Point, division, mm }
import ./vise

// The machine at one moment. `spindle` is the point of the table that's under the spindle, and
// `wheels` is where that would be if the screws had no play.
pub data Pose { spindle: Point, wheels: Point, skew: Int }

pub fn Pose.on_block(self, job: Job) -> Point { vise.on_block(job, @spindle, @skew) }

// How far the spindle really is from a datum edge.
pub spec fn true_place(job: Job, pose: Pose, axis: Axis) -> Int {
  vise.along_block(job, pose.spindle.x, pose.spindle.y, pose.skew, axis)
}

// How far a handwheel is ahead of its table.
pub fn Pose.slack(self, axis: Axis) -> Int { @wheels.along(axis) - @spindle.along(axis) }

// The three numbers that a dial can be set to, counted in probe radii.
pub table Preset | radii: Int {
  minus_radius   | -1
  zero           | 0
  plus_radius    | 1
}

pub type Basis = unset | by_eye | edge

// The dial read `reading` at `pose`. Inspection traces every later error from that moment.
pub data Zero { basis: Basis, pose: Pose, reading: Int }

// A dial that's set this close to where the probe touches was meant to be set on the edge.
const edge_reach = 1 * mm

fn Pose.lines_up_with_touch(self, job: Job, axis: Axis) -> Bool {
  (@on_block(job).along(axis) - job.touch_position(axis)).abs() <= edge_reach
}

spec fn is_in_line(job: Job, pose: Pose, axis: Axis) -> Bool {
  (true_place(job, pose, axis) + job.datum.inward.along(axis) * job.probe_radius).abs() <= 1000
}

// A probe here would be within reach of lighting on a datum edge, and not just in line with it.
pub fn Pose.is_beside_edge(self, job: Job, axis: Axis) -> Bool {
  claim result == is_near_touch(job, self, axis)

  job.distance_to(@on_block(job)) <= job.probe_radius + edge_reach
    and @lines_up_with_touch(job, axis)
}

pub spec fn is_near_touch(job: Job, pose: Pose, axis: Axis) -> Bool {
  opaque
  gap = squared_gap(job, true_place(job, pose, :x), true_place(job, pose, :y))
  reach = job.probe_radius + 1000
  gap <= reach * reach and is_in_line(job, pose, axis)
}

pub fn Zero.reading_at(self, pose: Pose, axis: Axis) -> Int {
  @reading + pose.wheels.along(axis) - @pose.wheels.along(axis)
}

// The way that a move has to end, which is 1 or -1: the side of the nut that the screw was nearer
// to, at the moment that the dial counts from.
pub fn Zero.way(self, axis: Axis, play: Int) -> Int {
  if 2 * @pose.slack(axis) >= play * division { 1 } else { -1 }
}

// A dial that's been set reads what it was set to. It counts from there, unless it had a touch and
// has been set again more than 1 mm from the edge's touch.
pub spec fn was_set(
  before: Zero,
  after: Zero,
  job: Job,
  axis: Axis,
  pose: Pose,
  reading: Int,
  has_probed: Bool,
) -> Bool {
  is_at_edge = has_probed and is_in_line(job, pose, axis)
  keeps_touch = before.basis == :edge and not is_at_edge
  after.reading + pose.wheels.along(axis) - after.pose.wheels.along(axis) == reading
    and after.basis == (if is_at_edge or keeps_touch { Basis.edge } else { Basis.by_eye })
    and after.pose == if keeps_touch { before.pose } else { pose }
}

// The probe has to have been to the edge, but may have been raised or put away since.
pub fn Zero.set(edit self, job: Job, axis: Axis, pose: Pose, reading: Int, has_probed: Bool) {
  claim @reading_at(pose, axis) == reading
  claim was_set(old self, self, job, axis, pose, reading, has_probed)

  if has_probed and pose.lines_up_with_touch(job, axis) {
    self = Zero { basis: :edge, pose, reading }
  } else if @basis == :edge {
    // Many machinists zero at the touch, move over by one radius and zero again. That zero still
    // comes from the touch, so only the numbers shift.
    @reading += reading - @reading_at(pose, axis)
  } else {
    self = Zero { basis: :by_eye, pose, reading }
  }
}
