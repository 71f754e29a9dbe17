// The whole machine, and everything that a student can do to it.
import random
import ./job { Job, drill_radius, squared_gap }
import ./slide { Slide, follows_its_wheel }
import ./sweep { Sample, Sweep, extended }
import ./tool { Obstacle, Tool }
import ./units { Axis, Point, division, squared_distance }
import ./vise { Tap }
import ./zero { Pose, Preset, Zero, is_near_touch, true_place, was_set }

const max_skew = 12_000

pub type Skew = Int where -max_skew <= it <= max_skew

// What the last class left behind: the vise's skew, and each screw's play in divisions.
pub data Faults { skew: Skew, x_play: Size, y_play: Size }

// Each numbered mill has its own faults, any one of which is enough to spoil a part.
pub fn faults_of(mill_number: Int) -> Faults {
  claim 6000 <= result.skew.abs() <= 8000
  claim 250 <= result.x_play * 50 <= 450 and 250 <= result.y_play * 50 <= 450

  var rng = random.new(mill_number)
  way = if rng.chance(0.5) { 1 } else { -1 }
  Faults {
    skew: way * (6000 + 50 * rng.below(41)),
    x_play: 5 + rng.below(5),
    y_play: 5 + rng.below(5),
  }
}

// `target` is the hole's place in the job's list.
pub data Hole { target: Int, pose: Pose, x_zero: Zero, y_zero: Zero }

pub fn Hole.zero(self, axis: Axis) -> Zero {
  if axis == :x { @x_zero } else { @y_zero }
}

pub type Move =
  | crank(axis: Axis, divisions: Int)
  | tap(Tap)
  | fit(Tool)
  | lower
  | raise
  | set_dial(axis: Axis, preset: Preset)
  | drill

pub type Refusal =
  | blocked(Obstacle)
  | no_room(Obstacle)
  | wrong_tool
  | bolt_limit
  | dials_unset
  | off_block
  | hole_in_the_way
  | all_drilled

pub type Mill {
  pub readonly job: Job,
  pub readonly x: Slide,
  pub readonly y: Slide,
  pub readonly skew: Int,
  pub readonly tool: Tool = :gauge,
  pub readonly is_down: Bool = true,
  pub readonly holes: List<Hole> = [],
  pub readonly sweep: Sweep? = none,
  x_zero: Zero,
  y_zero: Zero,
  has_probed_x: Bool = false,
  has_probed_y: Bool = false,
}
  // A dial counts from a touch only if the probe has been to that edge.
  claim every axis: Axis {
    if @zero(axis).basis == :edge { @has_probed(axis) }
  }
  claim every hole in @holes {
    (if hole.x_zero.basis == :edge { @has_probed_x })
      and (if hole.y_zero.basis == :edge { @has_probed_y })
  }
  // Each hole counts as a different one of the drawing's, by where it really is.
  claim @holes.all_distinct(hole => hole.target)
  claim every at, hole in @holes {
    hole.pose.on_block(@job) returns _
      and is_nearest_undrilled(@job, @holes[..at], hole.pose.on_block(@job), hole.target)
  }
  // The vise is within its bolts, the table is within its travel, and no tool is crushed.
  claim @skew.abs() <= 12_000
  claim tool.in_the_way(
    @job,
    if @is_down { some(@tool) } else { none },
    @x.table * 50,
    @y.table * 50,
    @skew,
  ) is none
  // A sweep holds only what the gauge really showed.
  claim if @sweep is some(swept) { swept.is_true() }
  // Every hole is centered on the block, and none cuts into another.
  claim every at, hole in @holes {
    (x, y) = (true_place(@job, hole.pose, :x), true_place(@job, hole.pose, :y))
    squared_gap(@job, x, y) == 0
      and every earlier in @holes[..at] { not overlaps(@job, earlier, x, y) }
  }

// A tie goes to the earlier letter.
spec fn is_nearest_undrilled(job: Job, drilled: [Hole], place: Point, target: Int) -> Bool {
  targets = job.targets
  0 <= target < targets.size
    and (every hole in drilled { hole.target != target })
    and every other in 0..targets.size {
      (any hole in drilled { hole.target == other })
        or (squared_distance(targets[target], place), target)
          <= (squared_distance(targets[other], place), other)
    }
}

// The gauge starts on the left end of the jaw, within a division of reading 0.
pub fn Mill.new(job: Job, faults: Faults) -> Mill {
  claim result.job == job and result.holes.is_empty()
  claim (result.skew, result.x.play, result.y.play) == (faults.skew, faults.x_play, faults.y_play)
  claim result.x_zero.basis == :unset and result.y_zero.basis == :unset
  claim not result.has_probed_x and not result.has_probed_y

  start = tool.gauge_home(faults.skew)
  x = Slide(start.x / division, faults.x_play)
  y = Slide(start.y / division, faults.y_play)
  unset = Zero { basis: :unset, pose: pose_of(x, y, faults.skew), reading: 0 }
  Mill { job, x, y, skew: faults.skew, x_zero: unset, y_zero: unset }
}

fn pose_of(x: Slide, y: Slide, skew: Int) -> Pose {
  Pose {
    spindle: Point { x: x.table * division, y: y.table * division },
    wheels: Point { x: x.wheel * division, y: y.wheel * division },
    skew,
  }
}

pub fn Mill.pose(self) -> Pose {
  // The table is always on a whole division of 0.05 mm.
  claim result.spindle.x == @x.table * 50 and result.spindle.y == @y.table * 50
  claim result.wheels.x == @x.wheel * 50 and result.wheels.y == @y.wheel * 50
  claim result.skew == @skew

  pose_of(@x, @y, @skew)
}

pub fn Mill.slide(self, axis: Axis) -> Slide {
  if axis == :x { @x } else { @y }
}

pub fn Mill.zero(self, axis: Axis) -> Zero {
  if axis == :x { @x_zero } else { @y_zero }
}

// Whether the lowered probe has ever stood at an axis's datum edge.
pub fn Mill.has_probed(self, axis: Axis) -> Bool {
  if axis == :x { @has_probed_x } else { @has_probed_y }
}

// Where the dials say the spindle is.
pub fn Mill.readings(self) -> Point {
  // A dial follows its own handwheel, and knows nothing of the table.
  claim result.x == @x_zero.reading + @x.wheel * 50 - @x_zero.pose.wheels.x
  claim result.y == @y_zero.reading + @y.wheel * 50 - @y_zero.pose.wheels.y

  Point { x: @x_zero.reading_at(@pose(), :x), y: @y_zero.reading_at(@pose(), :y) }
}

// How many divisions each wheel has to turn, to bring a point of the table under the spindle.
pub fn Mill.turns_to(self, spot: Point) -> Point {
  Point { x: @x.turn_needed(spot.x / division), y: @y.turn_needed(spot.y / division) }
}

pub fn Mill.lowered(self) -> Tool? {
  if @is_down { @tool } else { none }
}

// None unless the plunger is on the jaw.
pub fn Mill.gauge_reading(self) -> Int? {
  spec needle = tool.true_reading(@x.table * 50, @y.table * 50, @skew)
  claim (result is not none) == (@tool == :gauge and @is_down and needle >= -2500)
  claim if result is some(reading) { reading == needle }

  press = tool.gauge_press(@pose().spindle, @skew)
  if @lowered() == :gauge and press >= 0 { press - tool.gauge_travel / 2 } else { none }
}

fn Mill.gauge_sample(self) -> Sample? { Sample { pose: @pose(), reading: try @gauge_reading() } }

// None unless the probe is touching the block, which is when its lamp is lit.
pub fn Mill.probe_press(self) -> Int? {
  spec gap = squared_gap(@job, true_place(@job, @pose(), :x), true_place(@job, @pose(), :y))
  claim (result is not none)
    == (@tool == :probe and @is_down and gap <= @job.probe_radius * @job.probe_radius)

  // It's pressed in by its radius, less its distance from the block, rounded up to a micron.
  claim if result is some(depth) {
    distance = @job.probe_radius - depth
    distance >= 0
      and gap <= distance * distance
      and (distance == 0 or (distance - 1) * (distance - 1) < gap)
  }

  press = tool.probe_press(@job, @pose().spindle, @skew)
  if @lowered() == :probe and press >= 0 { press } else { none }
}

pub fn Mill.has_drilled(self, target: Int) -> Bool { @holes.any(hole => hole.target == target) }

pub fn Mill.undrilled(self) -> List<Int> {
  List.filled_by(@job.targets.size, index => index).filter(index => not @has_drilled(index))
}

// The hole that the drill would count as: of those still to do, the nearest to where it really is.
pub fn Mill.aim(self) -> Int? {
  claim match result {
    some(target) => is_nearest_undrilled(@job, @holes, @pose().on_block(@job), target)
    none => every target in 0..@job.targets.size { @has_drilled(target) }
  }

  targets = @job.targets
  place = @pose().on_block(@job)
  @undrilled().min_by(index => place.minus(targets[index]).length_squared())
}

// What the spindle would meet, after a turn of one wheel.
spec fn Mill.obstacle_after(self, axis: Axis, turn: Int) -> Obstacle? {
  x = @x.table_after(if axis == :x { turn } else { 0 })
  y = @y.table_after(if axis == :y { turn } else { 0 })
  tool.in_the_way(@job, if @is_down { some(@tool) } else { none }, x * 50, y * 50, @skew)
}

// Nothing is in the way at any division of a turn.
spec fn Mill.is_clear_for(self, axis: Axis, turn: Int) -> Bool {
  every part in min(0, turn)..=max(0, turn) { part == 0 or @obstacle_after(axis, part) is none }
}

// Whether a reason for refusing a move is true of the mill.
pub spec fn Mill.has_grounds(self, move: Move, reason: Refusal) -> Bool {
  (x, y) = (@x.table * 50, @y.table * 50)
  (across, deep) =
    (vise.along_block(@job, x, y, @skew, :x), vise.along_block(@job, x, y, @skew, :y))
  match (move, reason) {
    (:tap(_), :wrong_tool) => @tool != :gauge
    (:tap(tap), :bolt_limit) => (@skew + tap.swing).abs() > 12_000
    (:tap(tap), :blocked(found)) =>
      tool.in_the_way(@job, @lowered(), x, y, @skew + tap.swing) == found
    (:lower, :wrong_tool) => @tool == :drill
    (:lower, :no_room(found)) => tool.in_the_way(@job, @tool, x, y, @skew) == found
    (:drill, :wrong_tool) => @tool != :drill
    (:drill, :all_drilled) => every target in 0..@job.targets.size {
      any hole in @holes { hole.target == target }
    }
    (:drill, :dials_unset) => @x_zero.basis == :unset or @y_zero.basis == :unset
    (:drill, :off_block) => squared_gap(@job, across, deep) > 0
    (:drill, :hole_in_the_way) => any hole in @holes { overlaps(@job, hole, across, deep) }
    else => false
  }
}

// Holes are 6 mm wide, and a length is rounded up to a whole micron.
spec fn overlaps(job: Job, hole: Hole, x: Int, y: Int) -> Bool {
  (across, deep) = (x - true_place(job, hole.pose, :x), y - true_place(job, hole.pose, :y))
  across * across + deep * deep <= 5999 * 5999
}

// A crank that's refused has still gone as far as it could. Any other refusal changes nothing.
pub fn Mill.apply(edit self, move: Move) {
  // Whatever the move, each slide has done just what its handwheel made it do.
  claim follows_its_wheel(old @x, @x) and follows_its_wheel(old @y, @y)
  claim if move is :crank(axis, divisions) and succeeds {
    @slide(axis).wheel == (old self).slide(axis).wheel + divisions
  }

  // A crank is refused just when something is in its way, and it stops one division short of that.
  claim if move is :crank(axis, divisions) {
    turned = @slide(axis).wheel - (old self).slide(axis).wheel
    succeeds == (old self).is_clear_for(axis, divisions)
      and min(0, divisions) <= turned <= max(0, divisions)
      and (old self).is_clear_for(axis, turned)
  }

  claim if move is :crank(axis, divisions) and fails {
    fails Refusal.blocked(found)
      and @obstacle_after(axis, if divisions < 0 { -1 } else { 1 }) == found
  }

  // Any other move is refused just when there are grounds, and the reason that's given is true.
  claim if move is not :crank(_, _) and fails Refusal(reason) {
    (old self).has_grounds(move, reason)
  }

  claim if succeeds {
    every reason: Refusal { not (old self).has_grounds(move, reason) }
  }

  claim if move is not :crank(:x, _) { @x == old @x }
  claim if move is not :crank(:y, _) { @y == old @y }
  claim if fails and move is not :crank(_, _) { identical(self, old self) }

  // Only a tap moves the vise.
  claim @skew == old @skew + if move is :tap(tap) and succeeds { tap.swing } else { 0 }

  // Only setting a dial changes its zero.
  claim if move is not :set_dial(:x, _) { @x_zero == old @x_zero }
  claim if move is not :set_dial(:y, _) { @y_zero == old @y_zero }
  claim if move is :set_dial(axis, preset) {
    was_set(
      (old self).zero(axis),
      @zero(axis),
      @job,
      axis,
      old @pose(),
      preset.radii * @job.probe_radius,
      @has_probed(axis),
    )
  }

  // An edge is probed by cranking or lowering the probe to it, and in no other way.
  claim every axis: Axis {
    has_arrived = move is :crank(_, _) or (move == :lower and succeeds)
    is_probing = @tool == :probe and @is_down and is_near_touch(@job, @pose(), axis)
    @has_probed(axis) == ((old self).has_probed(axis) or (has_arrived and is_probing))
  }

  // A tool that's newly fitted starts raised, and stays as the student leaves it.
  claim @tool == if move is :fit(fitted) { fitted } else { old @tool }
  claim @is_down == match move {
    :fit(fitted) => old @is_down and fitted == old @tool
    :lower => old @is_down or succeeds
    :raise => false
    else => old @is_down
  }

  // A hole goes where the spindle really is, and nothing moves it afterward.
  claim @job == old @job
  claim if move == :drill and succeeds {
    @holes.size == old @holes.size + 1
      and @holes[..old @holes.size] == old @holes
      and @holes[old @holes.size].pose == old @pose()
      and @holes[old @holes.size].x_zero == @x_zero
      and @holes[old @holes.size].y_zero == @y_zero
  } else {
    @holes == old @holes
  }

  match move {
    :crank(axis, divisions) => @crank(axis, divisions)
    :tap(tap) => @tap(tap)
    :fit(fitted) => if fitted != @tool { (@tool, @is_down) = (fitted, false) }
    :lower => @lower()
    :raise => @is_down = false
    :set_dial(axis, preset) => @set_dial(axis, preset)
    :drill => @drill()
  }
}

fn Mill.crank(edit self, axis: Axis, divisions: Int) {
  (clear, obstacle) = @clear_run(axis, divisions)
  before = @gauge_sample()
  if axis == :x { @x.turn(clear) } else { @y.turn(clear) }
  if (before, @gauge_sample()) is (some(from), some(to))
      and from.pose.spindle.x != to.pose.spindle.x {
    @sweep = extended(extended(@sweep, from), to)
  }

  @note_probed_edges()
  if obstacle is some(found) { fail Refusal.blocked(found) }
}

fn Mill.note_probed_edges(edit self) {
  if @lowered() != :probe { return }
  if @pose().is_beside_edge(@job, :x) { @has_probed_x = true }
  if @pose().is_beside_edge(@job, :y) { @has_probed_y = true }
}

// How much of a turn can be made, and what stops the rest. This tries every division on the way,
// so that a long turn can't carry the probe through the block.
fn Mill.clear_run(self, axis: Axis, divisions: Int) -> (Int, Obstacle?) {
  claim @is_clear_for(axis, result.0) and min(0, divisions) <= result.0 <= max(0, divisions)
  claim (result.1 is none) == (result.0 == divisions)
  claim if result.1 is some(found) {
    @obstacle_after(axis, result.0 + if divisions < 0 { -1 } else { 1 }) == found
  }

  way = if divisions < 0 { -1 } else { 1 }
  for done in 0..divisions.abs() {
    // Every division so far has been tried, and was clear.
    invariant @is_clear_for(axis, way * done)

    next = @slide(axis).turned(way * (done + 1))
    pose = if axis == :x { pose_of(next, @y, @skew) } else { pose_of(@x, next, @skew) }
    if tool.obstacle(@job, @lowered(), pose.spindle, @skew) is some(found) {
      return (way * done, found)
    }
  }

  (divisions, none)
}

fn Mill.tap(edit self, tap: Tap) {
  if @tool != :gauge { fail Refusal.wrong_tool }
  skew = @skew + tap.swing
  if skew.abs() > max_skew { fail Refusal.bolt_limit }
  if tool.obstacle(@job, @lowered(), @pose().spindle, skew) is some(found) {
    fail Refusal.blocked(found)
  }

  @skew = skew
}

fn Mill.lower(edit self) {
  if @tool == :drill { fail Refusal.wrong_tool }
  if tool.obstacle(@job, @tool, @pose().spindle, @skew) is some(found) {
    fail Refusal.no_room(found)
  }

  @is_down = true
  @note_probed_edges()
}

fn Mill.set_dial(edit self, axis: Axis, preset: Preset) {
  (pose, has_probed) = (@pose(), @has_probed(axis))
  edit dial = if axis == :x { @x_zero } else { @y_zero }
  dial.set(@job, axis, pose, preset.radii * @job.probe_radius, has_probed)
}

fn Mill.drill(edit self) {
  if @tool != :drill { fail Refusal.wrong_tool }
  target = @aim() else fail Refusal.all_drilled
  if @x_zero.basis == :unset or @y_zero.basis == :unset { fail Refusal.dials_unset }
  place = @pose().on_block(@job)
  if @job.distance_to(place) > 0 { fail Refusal.off_block }
  if @holes.any(hole => hole.pose.on_block(@job).minus(place).length() < 2 * drill_radius) {
    fail Refusal.hole_in_the_way
  }

  @holes.push(Hole { target, pose: @pose(), x_zero: @x_zero, y_zero: @y_zero })
}
