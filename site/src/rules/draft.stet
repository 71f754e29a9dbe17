// A drawing as it's typed, and what's wrong with it.
import unicode
import ./job {
  Corner, Depth, Drawing, Job, ProbeRadius, Tolerance, Width, are_crowded, is_title, is_well_inside,
  least_drawing_tolerance, most_holes,
}
import ./units { Point, hundredth, mm, mm_text }

pub data Draft {
  title: Text = "",
  width: Text = "80",
  depth: Text = "50",
  datum: Corner = :front_left,
  probe_radius: ProbeRadius = 3 * mm,
  tolerance: Text = "0.15",
  holes: Text = "",
}

// A `hole` is its place in the list, which gives its letter.
pub type Problem =
  | title
  | width
  | depth
  | tolerance
  | hole_count
  | unreadable(hole: Int)
  | near_edge(hole: Int)
  | crowded(hole: Int, later_hole: Int)

pub fn draft_of(drawing: Drawing) -> Draft {
  Draft {
    title: drawing.title,
    width: mm_text(drawing.width, places: 0),
    depth: mm_text(drawing.depth, places: 0),
    datum: drawing.datum,
    probe_radius: drawing.probe_radius,
    tolerance: mm_text(drawing.tolerance),
    holes: drawing.targets.map(target => "{mm_text(target.x)}, {mm_text(target.y)}").join("\n"),
  }
}

type Figure = Decimal(2)

// Millimeters to two decimals at most, in microns. Nothing is rounded.
fn read_figure(typed: Str) -> Int? {
  text = unicode.trim(typed).replace("−", "-")
  decimals = text.cut('.').1 else ""
  has_exponent = text.has('e') or text.has('E')
  if decimals.size > 2 or has_exponent { return none }
  (try Figure.read(text)).units.checked_mul(hundredth)
}

fn read_place(line: Str) -> Point? {
  (x, y) = line.cut(',')
  Point { x: try read_figure(x), y: try read_figure(try y) }
}

pub fn Draft.block(self) -> (Width, Depth)? { (try @read_width(), try @read_depth()) }

fn Draft.read_width(self) -> Width? { Width.of(try read_figure(@width)) }

fn Draft.read_depth(self) -> Depth? { Depth.of(try read_figure(@depth)) }

fn Draft.read_tolerance(self) -> Tolerance? {
  tolerance = try read_figure(@tolerance)
  if tolerance >= least_drawing_tolerance { Tolerance.of(tolerance) } else { none }
}

// One for each line that isn't blank. A line that can't be read still takes a letter.
pub fn Draft.places(self) -> List<Point?> {
  @holes.lines().filter(line => unicode.trim(line) != "").map(read_place)
}

pub fn Draft.problems(self) -> List<Problem> {
  var found = List<Problem>()
  if not is_title(@title) { found.push(:title) }
  if @read_width() is none { found.push(:width) }
  if @read_depth() is none { found.push(:depth) }
  if @read_tolerance() is none { found.push(:tolerance) }
  found + @hole_problems()
}

fn Draft.hole_problems(self) -> List<Problem> {
  places = @places()
  if not (1 <= places.size <= most_holes) { return [:hole_count] }

  var found = List<Problem>(), inside = List<(Int, Point)>()
  for hole, typed in places {
    place = typed else {
      found.push(:unreadable(hole))
      continue
    }

    // Until the block has a size, it has no edges to measure from.
    (width, depth) = @block() else continue
    if not is_well_inside(place, width, depth, @datum) {
      found.push(:near_edge(hole))
      continue
    }

    for (earlier, other) in inside {
      if are_crowded(other, place) { found.push(:crowded(earlier, hole)) }
    }

    inside.push((hole, place))
  }

  found
}

pub fn Draft.drawing(self) -> Drawing? {
  // A draft is refused just when the form has something to say about it.
  claim (result is none) == not @problems().is_empty()

  if not @problems().is_empty() { return none }
  Job {
    title: @title,
    width: try @read_width(),
    depth: try @read_depth(),
    datum: @datum,
    probe_radius: @probe_radius,
    tolerance: try @read_tolerance(),
    targets: @places().filter_map(place => place),
  }
}
