// What's in the spindle, what it feels, and what stops it.
import ./job { Job, squared_gap }
import ./units { Point, mm }
import ./vise

pub type Tool = gauge | probe | drill

// The gauge reads 0 at the middle of its plunger's travel.
pub const gauge_travel = 5 * mm

// A sweep runs this far to each side of the jaw's middle.
pub const sweep_reach = 50 * mm

// The probe's ball is on a spring, which gives this much.
pub const probe_give = 1 * mm

pub type Obstacle = end_of_travel | end_of_jaw | gauge_bottomed | probe_jammed

// Where the gauge reads 0 on the left end of the jaw.
pub fn gauge_home(skew: Int) -> Point {
  square = Point { x: -sweep_reach, y: vise.jaw_back - gauge_travel / 2 }
  Point { ..square, y: square.y - vise.twist(square, skew).y }
}

// How far the jaw pushes the plunger in. A negative answer is a gap.
pub fn gauge_press(spindle: Point, skew: Int) -> Int {
  vise.jaw_back - vise.on_vise(spindle, skew).y
}

pub spec fn true_reading(x: Int, y: Int, skew: Int) -> Int {
  vise.jaw_back - 2500 - vise.along_vise(x, y, skew, :y)
}

// How far the block pushes the ball aside. A negative answer is a gap. The block stands proud of
// the jaws, so the probe passes over those.
pub fn probe_press(job: Job, spindle: Point, skew: Int) -> Int {
  spec gap = squared_gap(
    job,
    vise.along_block(job, spindle.x, spindle.y, skew, :x),
    vise.along_block(job, spindle.x, spindle.y, skew, :y),
  )
  claim (result > 1000) == (gap <= (job.probe_radius - 1001) * (job.probe_radius - 1001))

  job.probe_radius - job.distance_to(vise.on_block(job, spindle, skew))
}

// The limits that README.md gives, in microns.
pub spec fn in_the_way(job: Job, lowered: Tool?, x: Int, y: Int, skew: Int) -> Obstacle? {
  opaque
  gap = squared_gap(
    job,
    vise.along_block(job, x, y, skew, :x),
    vise.along_block(job, x, y, skew, :y),
  )
  too_near = job.probe_radius - 1001
  if not (-80_000 <= x <= 80_000 and -75_000 <= y <= 30_000) { return :end_of_travel }
  if lowered == :gauge and not (-50_000 <= x <= 50_000) { return :end_of_jaw }
  if lowered == :gauge and vise.along_vise(x, y, skew, :y) < vise.jaw_back - 5000 {
    return :gauge_bottomed
  }

  if lowered == :probe and gap <= too_near * too_near { :probe_jammed } else { none }
}

// Why the spindle can't be at a point, given the tool that's lowered, if any is.
pub fn obstacle(job: Job, lowered: Tool?, spindle: Point, skew: Int) -> Obstacle? {
  claim result == in_the_way(job, lowered, spindle.x, spindle.y, skew)

  if spindle.x.abs() > 80 * mm or not (-75 * mm <= spindle.y <= 30 * mm) { return :end_of_travel }
  match lowered {
    some(:gauge) if spindle.x.abs() > sweep_reach => :end_of_jaw
    some(:gauge) if gauge_press(spindle, skew) > gauge_travel => :gauge_bottomed
    some(:probe) if probe_press(job, spindle, skew) > probe_give => :probe_jammed
    else => none
  }
}
