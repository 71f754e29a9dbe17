// Where the vise and its block really are. Points on the table are measured from where the middle
// of the fixed jaw's gripping face would be if the vise were square. A skew is an angle in
// millionths of a radian, and is positive when the vise's right end is too far back.
import ./job { Job }
import ./units { Axis, Point, mm }

pub const jaw_half_width = 55 * mm

// The gauge rides on the ground back face of the fixed jaw, so the block can stay clamped.
pub const jaw_back = 14 * mm

// The left bolt is snug, so a tap swings the vise around it.
pub const pivot = Point { x: -72 * mm, y: -25 * mm }

const million = 1_000_000

// A tap on the right end of the vise. A firm one moves that end of the jaw by about 0.13 mm.
pub table Tap   | label: Str      | swing: Int {
  firm_forward  | "Knock forward" | -1000
  light_forward | "Tap forward"   | -200
  light_back    | "Tap back"      | 200
  firm_back     | "Knock back"    | 1000
}

fn millionths(amount: Int) -> Int { (amount + million / 2).floor_div(million) }

// What a skew adds to a point on the table, when that's measured along the vise's own edges. This
// is a true rotation to the nearest micron, for the small angles that the bolts allow.
pub fn twist(point: Point, skew: Int) -> Point {
  arm = point.minus(pivot)
  one_less_cosine = millionths(skew * skew / 2)
  Point {
    x: millionths(arm.y * skew - arm.x * one_less_cosine),
    y: millionths(-arm.x * skew - arm.y * one_less_cosine),
  }
}

pub fn on_vise(point: Point, skew: Int) -> Point {
  claim result.x == along_vise(point.x, point.y, skew, :x)
  claim result.y == along_vise(point.x, point.y, skew, :y)

  point.plus(twist(point, skew))
}

// Where the datum is in the vise. The block is centered, with its back against the fixed jaw.
pub fn datum(job: Job) -> Point { Point { x: 0, y: -job.depth / 2 }.minus(job.center()) }

// A point on the table, measured from the block's true datum edges.
pub fn on_block(job: Job, point: Point, skew: Int) -> Point {
  claim result.x == along_block(job, point.x, point.y, skew, :x)
  claim result.y == along_block(job, point.x, point.y, skew, :y)

  on_vise(point, skew).minus(datum(job))
}

// The rest of this file says the same for proofs, in numbers that can't overflow.
spec fn rounded(in_millionths: Int) -> Int { (in_millionths + 500_000).floor_div(million) }

pub spec fn along_vise(x: Int, y: Int, skew: Int, axis: Axis) -> Int {
  opaque

  claim if skew == 0 {
    result == if axis == :x { x } else { y }
  }

  (across, back) = (x - pivot.x, y - pivot.y)
  cosine = million - rounded(skew * skew / 2)
  match axis {
    :x => pivot.x + rounded(across * cosine + back * skew)
    :y => pivot.y + rounded(back * cosine - across * skew)
  }
}

// A job is measured from the two edges that meet at its drawing's corner.
pub spec fn along_block(job: Job, x: Int, y: Int, skew: Int, axis: Axis) -> Int {
  edge = match axis {
    :x => if job.datum is :front_right | :back_right { job.width / 2 } else { -job.width / 2 }
    :y => if job.datum is :front_left | :front_right { -job.depth } else { 0 }
  }

  along_vise(x, y, skew, axis) - edge
}

// A move along one axis of the table also goes a little way along the other axis of the vise.
pub proof fn skew_shifts_sideways(from: Point, to: Point, skew: Int, axis: Axis) {
  require skew.abs() <= 12_000, (to.along(axis) - from.along(axis)).abs() <= 160 * mm

  spec on_table = to.along(axis) - from.along(axis)
  spec shift =
    along_vise(to.x, to.y, skew, axis) - along_vise(from.x, from.y, skew, axis) - on_table
  spec lever = if axis == :x { to.y - from.y } else { from.x - to.x }
  claim (shift * million - lever * skew).abs() <= 13 * million

  spec droop = rounded(skew * skew / 2)
  prove 0 <= droop <= 72
  prove (on_table * droop).abs() <= 72 * 160 * mm
}
