// The mill that the student is working at.
import ./address
import ./demo
import ./logbook
import ./rules/inspection
import ./rules/job { Job, Standard }
import ./rules/method { Step }
import ./rules/mill { Mill, Move, Refusal, faults_of }
import ./rules/student { Student }
import ./rules/tool { Tool }
import ./rules/units { Axis, Point }
import ./sound

// The divisions that the power feed turns at a time. A round number would make the dials strobe.
const feed_rate = 23

pub table Stage | title: Str        | tool: Tool? {
  square        | "Square the vise" | :gauge
  edges         | "Find the edges"  | :probe
  drill         | "Drill"           | :drill
  inspect       | "Inspect"         | none
}

pub var mill_number = assign_mill()
pub var machine = Mill(address.drawing() else Standard.plate.job(), faults_of(@mill_number))

// How often `machine` has been swapped for another, by a new job or a demonstration.
pub var handovers = 0

// Why the latest move was refused, if it was.
pub var refusal: Refusal? = none

// The latest move, if it wasn't refused.
pub var last_move: Move? = none

var is_inspecting = false

pub live stage: Stage = match @machine.tool {
  _ if @is_inspecting => :inspect
  :gauge => :square
  :probe => :edges
  :drill => :drill
}

// A demonstration shows its own student's step, and the real student is told the careful one's.
pub live step: Step? = if logbook.has_instructor {
  (demo.student else Student.careful).step(@machine)
} else {
  none
}

fn assign_mill() -> Int { address.mill_number() else (1 + Random.below(9999)) }

pub fn start(job: Job) {
  address.dismiss_warning()
  @mill_number = assign_mill()
  take_over(Mill(job, faults_of(@mill_number)))
}

pub fn take_over(take mill: Mill) {
  feed.stop()
  @machine = mill
  @handovers += 1
  @refusal = none
  @last_move = none
  @is_inspecting = false
}

pub fn show_report() { @is_inspecting = true }

pub fn close_report() { @is_inspecting = false }

// Only a part that the student takes to inspection counts toward their record.
pub fn go_to(next: Stage) {
  feed.stop()
  @is_inspecting = next == :inspect
  if next.tool is some(fitted) {
    apply(:fit(fitted))
  } else {
    logbook.record(inspection.inspect(@machine))
  }
}

// A move of the student's own, which takes over from the power feed.
pub fn perform(move: Move) {
  feed.stop()
  apply(move)
}

fn apply(move: Move) {
  before = copy @machine
  @refusal = none
  @machine.apply(move) catch reason { @refusal = reason }
  @last_move = if @refusal is none { move } else { none }
  if logbook.has_sound { sound.play(move, before, @machine) }
}

// The power feed turns both handwheels by some divisions, so it has their backlash too.
pub action feed(turns: Point) {
  restart if running

  await spin_wheels(turns)
}

pub fn feed_to(spot: Point) { feed(@machine.turns_to(spot)) }

pub fn spin_wheels(turns: Point) {
  var left = turns
  while left != Point {} {
    stride = Point {
      x: left.x.clamp(-feed_rate, feed_rate),
      y: left.y.clamp(-feed_rate, feed_rate),
    }

    for axis in Axis.all {
      apply(:crank(axis, stride.along(axis)))
      if @refusal is not none { return }
    }

    left = left.minus(stride)
    await sleep(20ms)
  }
}

pub fn raise_or_lower() {
  perform(if @machine.is_down { :raise } else { :lower })
}
