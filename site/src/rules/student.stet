// Imaginary students, who work a mill from start to finish.
import ./method { Step, next_step, step_with_fitted_tool }
import ./mill { Mill, Move }
import ./units { Axis, division, mm }

// A careful student does just what the instructor says. For a hasty one, see `hasty_moves`.
pub type Student = careful | hasty

// Where a student is in the method.
pub fn Student.step(self, mill: Mill) -> Step {
  match self {
    :careful => next_step(mill)
    :hasty => step_with_fitted_tool(mill)
  }
}

// A student's go at one part. A mill doesn't remember what it refused, so this counts the holes
// that a hasty student has tried.
pub type Attempt { student: Student, holes_tried: Int = 0 }

pub fn Attempt.new(student: Student) -> Attempt { Attempt { student } }

// This is empty once the student has done with the part.
pub fn Attempt.next_moves(edit self, mill: Mill) -> List<Move> {
  match @student {
    :careful => obey(mill, next_step(mill))
    :hasty => @hasty_moves(mill)
  }
}

// The three classic mistakes. In all else, a hasty student does as the instructor says.
fn Attempt.hasty_moves(edit self, mill: Mill) -> List<Move> {
  if mill.tool != :drill {
    return match step_with_fitted_tool(mill) {
      // One: they trust the vise. They skip the taps, and these steps never send them back.
      :tap(_) => [:fit(:probe)]
      // Two: they forget the probe's radius.
      :set_dial(axis, _) => [:set_dial(axis, :zero)]
      step => obey(mill, step)
    }
  }

  // Three: they crank straight to each number, whatever the play. They try each hole once, in
  // order, and go on to the next even if the mill refuses it.
  if @holes_tried == mill.job.targets.size { return [] }
  numbers = mill.job.numbers(@holes_tried)
  if Axis.all.first_where(axis => mill.readings().along(axis) != numbers.along(axis)) is some(off) {
    return [dial_to(mill, off, numbers.along(off))]
  }

  @holes_tried += 1
  [:drill]
}

pub fn Student.finish(self, edit mill: Mill) {
  var attempt = Attempt(self)
  for _ in 0..3000 {
    moves = attempt.next_moves(mill)
    if moves.is_empty() { return }
    for move in moves {
      // A hole that's refused is skipped. `next_step` claims that it never calls for such a hole.
      mill.apply(move) catch reason {
        if move != :drill { fail reason }
      }
    }
  }

  panic("the instructor is going round in circles")
}

fn obey(mill: Mill, step: Step) -> List<Move> {
  match step {
    :reach_jaw(spot) | :sweep(spot) | :return_right(spot) | :reach_edge(_, spot) => {
      turns = mill.turns_to(spot)
      [:crank(:x, turns.x), :crank(:y, turns.y)]
    }
    :tap(tap) => [:tap(tap)]
    :needs_squaring => [:fit(:gauge)]
    :squared | :needs_edges | :shifted_zero(_) => [:fit(:probe)]
    :raise => [:raise]
    :lower => [:lower]
    :creep(axis, way) | :back_off(axis, way) => [:crank(axis, way)]
    :set_dial(axis, preset) => [:set_dial(axis, preset)]
    :zeroed => [:fit(:drill)]
    :approach(axis, reading, _) => [dial_to(mill, axis, reading)]
    :overshoot(axis, reading, way) => [dial_to(mill, axis, reading - way * mm)]
    :drill => [:drill]
    :cannot_drill(_) | :finished => []
  }
}

fn dial_to(mill: Mill, axis: Axis, reading: Int) -> Move {
  :crank(axis, (reading - mill.readings().along(axis)) / division)
}
