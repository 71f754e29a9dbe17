// Imaginary students, who work a mill from start to finish.
import ./method { Step, next_step, step_with_fitted_tool }
import ./mill { Mill, Move }
import ./units { Axis, division, mm }

// A careful student does just what the instructor says. A hasty one makes the three classic
// mistakes: trusting the vise, forgetting the radius, and cranking straight to each number.
pub type Student = careful | hasty

// Where a student is in the method. A hasty one never goes back to the vise.
pub fn Student.step(self, mill: Mill) -> Step {
  if self == :hasty { step_with_fitted_tool(mill) } else { next_step(mill) }
}

// A student's go at one part. A mill doesn't remember what it refused, so this counts the holes
// that a hasty student has tried.
pub type Attempt { student: Student, holes_tried: Int = 0 }

pub fn Attempt.new(student: Student) -> Attempt { Attempt { student } }

// This is empty once the student has done with the part.
pub fn Attempt.next_moves(edit self, mill: Mill) -> List<Move> {
  if @student == :hasty and mill.tool == :drill { return @rush_to_next_hole(mill) }
  step = @student.step(mill)
  if @student == :hasty and shortcut(step) is some(move) { [move] } else { obey(mill, step) }
}

fn Attempt.rush_to_next_hole(edit self, mill: Mill) -> List<Move> {
  if @holes_tried == mill.job.targets.size { return [] }
  numbers = mill.job.numbers(@holes_tried)
  if Axis.all.first_where(axis => mill.readings().along(axis) != numbers.along(axis)) is some(off) {
    return [dial_to(mill, off, numbers.along(off))]
  }

  @holes_tried += 1
  [:drill]
}

pub fn Student.finish(self, edit mill: Mill) {
  var attempt = Attempt(self)
  for _ in 0..3000 {
    moves = attempt.next_moves(mill)
    if moves.is_empty() { return }
    for move in moves {
      mill.apply(move) catch reason {
        is_skipped_hole = self == :hasty and move == :drill
        if not is_skipped_hole { fail reason }
      }
    }
  }

  panic("the instructor is going round in circles")
}

fn obey(mill: Mill, step: Step) -> List<Move> {
  match step {
    :reach_jaw(spot) | :sweep(spot) | :return_right(spot) | :reach_edge(_, spot) => {
      turns = mill.turns_to(spot)
      [:crank(:x, turns.x), :crank(:y, turns.y)]
    }
    :tap(tap) => [:tap(tap)]
    :needs_squaring => [:fit(:gauge)]
    :squared | :needs_edges | :shifted_zero(_) => [:fit(:probe)]
    :raise => [:raise]
    :lower => [:lower]
    :creep(axis, way) | :back_off(axis, way) => [:crank(axis, way)]
    :set_dial(axis, preset) => [:set_dial(axis, preset)]
    :zeroed => [:fit(:drill)]
    :approach(axis, reading, _) => [dial_to(mill, axis, reading)]
    :overshoot(axis, reading, way) => [dial_to(mill, axis, reading - way * mm)]
    :drill => [:drill]
    :cannot_drill(_) | :finished => []
  }
}

fn shortcut(step: Step) -> Move? {
  match step {
    :tap(_) => :fit(:probe)
    :set_dial(axis, _) => :set_dial(axis, :zero)
    else => none
  }
}

fn dial_to(mill: Mill, axis: Axis, reading: Int) -> Move {
  :crank(axis, (reading - mill.readings().along(axis)) / division)
}
