// The parts that the class makes. A job's points are measured from its datum, which is the corner
// of the block that the drawing calls zero.
import json { Json }
import unicode
import ./units { Axis, Point, division, hundredth, mm }

// `inward` is the way from the corner into the block, on each axis.
pub table Corner | x_edge: Str | y_edge: Str | inward: Point {
  front_left     | "left"      | "front"     | Point { x: 1, y: 1 }
  front_right    | "right"     | "front"     | Point { x: -1, y: 1 }
  back_left      | "left"      | "back"      | Point { x: 1, y: -1 }
  back_right     | "right"     | "back"      | Point { x: -1, y: -1 }
}

pub fn Corner.edge_name(self, axis: Axis) -> Str {
  if axis == :x { @x_edge } else { @y_edge }
}

pub const drill_radius = 3 * mm

// How near a hole's center may be to an edge, and to another hole's.
pub const edge_margin = 4 * mm
pub const hole_spacing = 7 * mm
pub const most_holes = 12

pub const least_drawing_tolerance = 150

pub const probe_radii = [2000, 2500, 3000, 5000]

pub type Width = Int where 20 * mm <= it <= 100 * mm and it % mm == 0
pub type Depth = Int where 20 * mm <= it <= 60 * mm and it % mm == 0
pub type ProbeRadius = Int where probe_radii.has(it)
pub type Tolerance = Int where 100 <= it <= 1 * mm and it % hundredth == 0

pub data Job {
  title: Text,
  width: Width,
  depth: Depth,
  datum: Corner,
  probe_radius: ProbeRadius,
  tolerance: Tolerance,
  targets: List<Point>,
  // Which of the page's own three this is, if it's one of them.
  standard: Standard? = none,
}
  where 1 <= targets.size <= most_holes,
    targets.all(target => is_well_inside(target, width, depth, datum)),
    targets.all(target => target.x % hundredth == 0 and target.y % hundredth == 0),
    are_well_spaced(targets)

pub Job is Json

// A job that a class has entered. A hole can be between divisions, so it needs more tolerance than
// the finest of the page's own.
pub type Drawing = Job
  where it.standard is none and is_title(it.title) and it.tolerance >= least_drawing_tolerance

pub fn is_title(text: Str) -> Bool { text.char_count() <= 40 and unicode.trim(text) != "" }

// The least and the most that a hole's figure can be, along a side of the block.
pub fn figure_limits(side: Int, inward: Int) -> (Int, Int) {
  if inward > 0 { (edge_margin, side - edge_margin) } else { (edge_margin - side, -edge_margin) }
}

pub fn is_well_inside(target: Point, width: Int, depth: Int, datum: Corner) -> Bool {
  (left, right) = figure_limits(width, datum.inward.x)
  (front, back) = figure_limits(depth, datum.inward.y)
  left <= target.x <= right and front <= target.y <= back
}

pub fn are_crowded(one: Point, other: Point) -> Bool {
  one.minus(other).length_squared() < hole_spacing * hole_spacing
}

fn are_well_spaced(targets: [Point]) -> Bool {
  claim result == every later in 0..targets.size {
    every earlier in 0..later { not are_crowded(targets[earlier], targets[later]) }
  }

  for index, target in targets {
    if targets[..index].any(earlier => are_crowded(earlier, target)) { return false }
  }

  true
}

pub table Standard | title: Str | width: Int | depth: Int | datum: Corner | probe_radius: Int
    | tolerance: Int {
  plate  | "Practice plate" | 80 * mm | 50 * mm | :front_left | 3 * mm | 150
  cover  | "Gearbox cover"  | 90 * mm | 50 * mm | :back_left  | 5 * mm | 120
  flange | "Bolt circle"    | 70 * mm | 56 * mm | :back_right | 2 * mm | 100
}

pub table description(standard: Standard) -> Str {
  :plate  => "Three holes on round numbers. Sooner or later, you'll have to reverse."
  :cover  => "Measured from the back edge, so Y runs negative. The probe is fatter."
  :flange => "Six holes, both wheels reverse, and there's little room for error."
}

fn Standard.targets(self) -> List<Point> {
  match self {
    :plate => [at(15_000, 12_000), at(65_000, 12_000), at(40_000, 38_000)]
    :cover => [at(10_500, -9_500), at(79_500, -9_500), at(79_500, -40_500), at(10_500, -40_500)]
    :flange => [
      at(-15_000, -28_000), at(-25_000, -10_700), at(-45_000, -10_700),
      at(-55_000, -28_000), at(-45_000, -45_300), at(-25_000, -45_300),
    ]
  }
}

fn at(x: Int, y: Int) -> Point { Point { x, y } }

pub fn Standard.job(self) -> Job {
  Job {
    title: @title,
    width: @width,
    depth: @depth,
    datum: @datum,
    probe_radius: @probe_radius,
    tolerance: @tolerance,
    targets: @targets(),
    standard: self,
  }
}

pub fn hole_name(index: Int) -> Text { "{Char(u8(65 + index))}" }

// The numbers to dial for a hole, which are the divisions nearest to its figures.
pub fn Job.numbers(self, target: Int) -> Point {
  Point { x: nearest_division(@targets[target].x), y: nearest_division(@targets[target].y) }
}

fn nearest_division(figure: Int) -> Int { (figure + division / 2).floor_div(division) * division }

pub fn Job.has_figure_between_divisions(self) -> Bool {
  @targets.any(target => target.x % division != 0 or target.y % division != 0)
}

// The middle of the block.
pub fn Job.center(self) -> Point {
  Point { x: @datum.inward.x * @width / 2, y: @datum.inward.y * @depth / 2 }
}

pub spec fn squared_gap(job: Job, x: Int, y: Int) -> Int {
  (across, deep) = (x * job.datum.inward.x, y * job.datum.inward.y)
  x_gap = across - across.clamp(0, job.width)
  y_gap = deep - deep.clamp(0, job.depth)
  x_gap * x_gap + y_gap * y_gap
}

// How far a point is outside the block, which is 0 for any point on it.
pub fn Job.distance_to(self, point: Point) -> Int {
  claim result >= 0 and squared_gap(self, point.x, point.y) <= result * result
  claim result == 0 or (result - 1) * (result - 1) < squared_gap(self, point.x, point.y)

  offset = point.minus(@center())
  gap = Point { x: max(0, offset.x.abs() - @width / 2), y: max(0, offset.y.abs() - @depth / 2) }
  spec (across, deep) = (point.x * @datum.inward.x, point.y * @datum.inward.y)
  prove gap.x == (across - across.clamp(0, @width)).abs()
  prove gap.y == (deep - deep.clamp(0, @depth)).abs()
  prove gap.x * gap.x + gap.y * gap.y == squared_gap(self, point.x, point.y)
  gap.length()
}

// Where the spindle is when the probe just touches a datum edge: one radius outside the block.
pub fn Job.touch_position(self, axis: Axis) -> Int { -@datum.inward.along(axis) * @probe_radius }
