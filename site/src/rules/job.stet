// The parts that the class makes. A job's points are measured from its datum, which is the corner
// of the block that the drawing calls zero.
import ./units { Axis, Point, mm }

// `inward` is the way from the corner into the block, on each axis.
pub table Corner | x_edge: Str | y_edge: Str | inward: Point {
  front_left     | "left"      | "front"     | Point { x: 1, y: 1 }
  back_left      | "left"      | "back"      | Point { x: 1, y: -1 }
  back_right     | "right"     | "back"      | Point { x: -1, y: -1 }
}

pub fn Corner.edge_name(self, axis: Axis) -> Str {
  if axis == :x { @x_edge } else { @y_edge }
}

pub table Job | title: Str | width: Int | depth: Int | datum: Corner | probe_radius: Int
    | tolerance: Int {
  plate  | "Practice plate" | 80 * mm | 50 * mm | :front_left | 3 * mm | 150
  cover  | "Gearbox cover"  | 90 * mm | 50 * mm | :back_left  | 5 * mm | 120
  flange | "Bolt circle"    | 70 * mm | 56 * mm | :back_right | 2 * mm | 100
}

pub table lesson(job: Job) -> Str {
  :plate  => "Three holes on round numbers. Sooner or later, you'll have to reverse."
  :cover  => "Measured from the back edge, so Y runs negative. The probe is fatter."
  :flange => "Six holes, both wheels reverse, and there's little room for error."
}

pub const drill_radius = 3 * mm

pub fn Job.targets(self) -> List<Point> {
  match self {
    :plate => [at(15_000, 12_000), at(65_000, 12_000), at(40_000, 38_000)]
    :cover => [at(10_500, -9_500), at(79_500, -9_500), at(79_500, -40_500), at(10_500, -40_500)]
    :flange => [
      at(-15_000, -28_000), at(-25_000, -10_700), at(-45_000, -10_700),
      at(-55_000, -28_000), at(-45_000, -45_300), at(-25_000, -45_300),
    ]
  }
}

fn at(x: Int, y: Int) -> Point { Point { x, y } }

pub fn hole_name(index: Int) -> Text { "{Char(u8(65 + index))}" }

// The middle of the block.
pub fn Job.center(self) -> Point {
  Point { x: @datum.inward.x * @width / 2, y: @datum.inward.y * @depth / 2 }
}

pub spec fn squared_gap(job: Job, x: Int, y: Int) -> Int {
  (across, deep) = (x * job.datum.inward.x, y * job.datum.inward.y)
  x_gap = across - across.clamp(0, job.width)
  y_gap = deep - deep.clamp(0, job.depth)
  x_gap * x_gap + y_gap * y_gap
}

// How far a point is outside the block, which is 0 for any point on it.
pub fn Job.distance_to(self, point: Point) -> Int {
  claim result >= 0 and squared_gap(self, point.x, point.y) <= result * result
  claim result == 0 or (result - 1) * (result - 1) < squared_gap(self, point.x, point.y)

  offset = point.minus(@center())
  Point { x: max(0, offset.x.abs() - @width / 2), y: max(0, offset.y.abs() - @depth / 2) }.length()
}

// Where the spindle is when the probe just touches a datum edge: one radius outside the block.
pub fn Job.touch_position(self, axis: Axis) -> Int { -@datum.inward.along(axis) * @probe_radius }
