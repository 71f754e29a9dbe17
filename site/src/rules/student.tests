import ./draft { Draft }
import ./inspection { Cause, inspect }
import ./job { Standard }
import ./mill { Faults, faults_of }
import ./samples { Seed, close_pair, drawn }
import ./tool { Tool }
import ./units { Point }
import ./vise { Tap }

test "doing as the instructor says makes a good part, on any mill" (
  standard: Standard,
  number: u16,
) {
  var mill = Mill(standard.job(), faults_of(number))
  Student.careful.finish(edit mill)
  expect inspect(mill).verdict() == :accepted
}

type Fumble = crank(axis: Axis, divisions: i8, is_wild: Bool) | tap(Tap) | fit(Tool) | raise | lower

fn fumble_with(edit mill: Mill, fumbles: [Fumble]) {
  for fumble in fumbles {
    move: Move = match fumble {
      :crank(axis, divisions, is_wild) =>
        :crank(axis, Int(divisions) * if is_wild { 20 } else { 1 })
      :tap(tap) => :tap(tap)
      :fit(fitted) => :fit(fitted)
      :raise => :raise
      :lower => :lower
    }

    // Running into something is part of fumbling.
    mill.apply(move) catch _ { continue }
  }
}

test "the instructor can rescue a student who has fumbled first" (
  standard: Standard,
  number: u16,
  fumbles: List<Fumble>,
) {
  var mill = Mill(standard.job(), faults_of(number))
  fumble_with(edit mill, fumbles)
  Student.careful.finish(edit mill)
  expect inspect(mill).verdict() == :accepted
}

// Every skew that taps can leave is a multiple of 0.005 mm in 100.
type NearlySquare = Int where -20 <= it <= 20

test "a student who starts at any step makes a good part, however nearly square the vise is" (
  standard: Standard,
  number: u16,
  skew: NearlySquare?,
  first_tool: Tool,
  fumbles: List<Fumble>,
) {
  faults = faults_of(number)
  var mill =
    Mill(standard.job(), Faults { ..faults, skew: skew.map(steps => 50 * steps) else faults.skew })
  mill.apply(:fit(first_tool))
  fumble_with(edit mill, fumbles)
  Student.careful.finish(edit mill)
  expect inspect(mill).verdict() == :accepted
}

test "the instructor can rescue a student who fumbles partway through" (
  standard: Standard,
  number: u16,
  spells: List<(u8, List<Fumble>)>,
) {
  var mill = Mill(standard.job(), faults_of(number))
  for (obeyed, fumbles) in spells {
    for _ in 0..Int(obeyed) {
      for move in obey(mill, next_step(mill)) { mill.apply(move) }
    }

    fumble_with(edit mill, fumbles)
  }

  Student.careful.finish(edit mill)
  expect inspect(mill).verdict() == :accepted
}

test "a gauge that reached an end without touching the jaw is sent to the other end" {
  var mill = Mill(Standard.cover.job(), faults_of(0))
  moves: List<Move> = if each(true, false) {
    [:crank(:x, 220), :tap(:light_back), :crank(:x, 1680), :crank(:y, 37)]
  } else {
    [:crank(:x, 100), :raise, :crank(:x, 1900), :lower]
  }

  for move in moves { mill.apply(move) }
  Student.careful.finish(edit mill)
  expect inspect(mill).verdict() == :accepted
}

test "a hasty student's part shows all three classic mistakes" (standard: Standard, number: u16) {
  var mill = Mill(standard.job(), faults_of(number))
  Student.hasty.finish(edit mill)
  report = inspect(mill)
  expect report.verdict() == :scrap
  for cause in [Cause.vise, Cause.radius, Cause.backlash] {
    expect report.findings.any(
      finding => finding.shares[Int(cause)].amount.length() > standard.tolerance
    )
  }
}

// The instructor says to go past a number by 0.5 or more. These are divisions.
type Overshoot = Int where 10 <= it <= 200

// Goes past each number by the next of `overshoots`. A watchful student reads the advice again at
// every division on the way to a number.
fn follow_instructor(edit mill: Mill, overshoots: [Overshoot], is_watchful: Bool) {
  var turn = 0
  for _ in 0..100_000 {
    match next_step(mill) {
      :finished => return
      :overshoot(axis, reading, way) => {
        mill.apply(dial_to(mill, axis, reading - way * division * overshoots[turn]))
        turn = (turn + 1) % overshoots.size
      }
      :approach(axis, _, way) if is_watchful => mill.apply(:crank(axis, way))
      step => for move in obey(mill, step) { mill.apply(move) }
    }
  }

  panic("the instructor is going round in circles")
}

test "a hole that lies beside the way to another doesn't lead the instructor in circles" {
  job = drawn(close_pair)
  var mill = Mill(job, faults_of(97))
  follow_instructor(edit mill, [each(10, 20, 100)], each(false, true))
  expect inspect(mill).verdict() == :accepted
}

test "following the instructor makes any drawing, however far one goes past a number" (
  seed: Seed,
  number: u16,
  overshoots: (Overshoot, Overshoot, Overshoot),
  is_watchful: Bool,
  fumbles: List<Fumble>,
) {
  var mill = Mill(seed.drawing(), faults_of(number))
  fumble_with(edit mill, fumbles)
  follow_instructor(edit mill, [overshoots.0, overshoots.1, overshoots.2], is_watchful)
  expect inspect(mill).verdict() == :accepted
}

// What each of a wheel's buttons turns it by, in divisions.
table Button | divisions: Int {
  large      | 100
  medium     | 10
  small      | 1
}

// Reads the advice after each press, until there's no more cranking to do. Each press is of the
// next of `habit`, or of the largest button that doesn't pass a number to stop at.
fn press_to_a_hole(edit mill: Mill, habit: [Button]) {
  for turn in 0..10_000 {
    wanted = habit[turn % habit.size].divisions
    match next_step(mill) {
      :overshoot(axis, _, way) => mill.apply(:crank(axis, -way * wanted))
      :approach(axis, reading, way) => {
        room = min(wanted, (reading - mill.readings().along(axis)).abs() / division)
        button = Button.all.first_where(fitting => fitting.divisions <= room)
          else panic("the dial is on that number already")
        mill.apply(:crank(axis, way * button.divisions))
      }
      else => return
    }
  }

  panic("the instructor is going round in circles")
}

// A place up to 6.4 mm each way from one of the drawing's holes, drilled or not.
data Detour { hole: u8, x: i8, y: i8 }

fn take_detour(edit mill: Mill, detour: Detour) {
  numbers = mill.job.numbers(Int(detour.hole) % mill.job.targets.size)
  mill.apply(dial_to(mill, :x, numbers.x + Int(detour.x) * division))
  mill.apply(dial_to(mill, :y, numbers.y + Int(detour.y) * division))
}

fn obey_until_drill_is_fitted(edit mill: Mill, student: Student) {
  var attempt = Attempt(student)
  while mill.tool != :drill {
    for move in attempt.next_moves(mill) { mill.apply(move) }
  }
}

test "any buttons make any drawing, from anywhere, with the advice read after each press" (
  seed: Seed,
  number: u16,
  habit: (Button, Button, Button),
  detours: List<Detour?>,
) {
  var mill = Mill(seed.drawing(), faults_of(number))
  obey_until_drill_is_fitted(edit mill, :careful)
  for drilled in 0..mill.job.targets.size {
    if detours.get(drilled) is some(some(detour)) { take_detour(edit mill, detour) }
    press_to_a_hole(edit mill, [habit.0, habit.1, habit.2])
    expect next_step(mill) == :drill
    mill.apply(:drill)
  }

  expect inspect(mill).verdict() == :accepted
}

test "the careful student makes any drawing, however nearly square the vise is" (
  seed: Seed,
  number: u16,
  skew: NearlySquare?,
) {
  faults = faults_of(number)
  var mill =
    Mill(seed.drawing(), Faults { ..faults, skew: skew.map(steps => 50 * steps) else faults.skew })
  Student.careful.finish(edit mill)
  expect inspect(mill).verdict() == :accepted
}

fn hasty_part(draft: Draft) -> Mill {
  var mill = Mill(drawn(draft), faults_of(97))
  Student.hasty.finish(edit mill)
  mill
}

test "a hasty student skips the holes that would be off the block, even if that's all of them" {
  small = Draft { title: "Small", width: "40", depth: "30", probe_radius: 5000 }
  some_off = hasty_part(Draft { ..small, holes: "4, 4\n20, 15\n35, 4\n27, 15" })
  expect some_off.holes.map(hole => hole.target) == [1, 3]
  expect hasty_part(Draft { ..small, holes: "4, 4" }).holes == []
}

test "a hasty student tries each hole of any drawing once, in order" (seed: Seed, number: u16) {
  job = seed.drawing()
  var mill = Mill(job, faults_of(number)), attempt = Attempt(:hasty)
  var tried = List<Point>()
  loop {
    moves = attempt.next_moves(mill)
    if moves.is_empty() { break }
    for move in moves {
      if move == :drill { tried.push(mill.readings()) }
      mill.apply(move) catch reason { expect move == :drill and reason == :off_block }
    }
  }

  expect tried.size == job.targets.size
  for target, dials in tried {
    off = dials.minus(job.targets[target])
    expect off.x.abs() <= 20 and off.y.abs() <= 20
  }

  var skipped_ahead = Mill(job, faults_of(number))
  Student.hasty.finish(edit skipped_ahead)
  expect skipped_ahead == mill
}

// The report takes this for granted when they get no hole drilled.
test "a hasty student who remembered the radius would never miss the block" (
  seed: Seed,
  number: u16,
) {
  var mill = Mill(seed.drawing(), faults_of(number)), attempt = Attempt(:hasty)
  loop {
    moves = attempt.next_moves(mill)
    if moves.is_empty() { break }
    for move in moves {
      mill.apply(
        if move is :set_dial(_, _) { obey(mill, Student.hasty.step(mill))[0] } else { move }
      )
    }
  }

  expect mill.holes.size == mill.job.targets.size
}
