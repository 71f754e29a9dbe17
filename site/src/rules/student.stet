// Imaginary students, who work a mill from start to finish.
import ./method { Step, next_hole, next_step, step_with_fitted_tool }
import ./mill { Mill, Move }
import ./units { Axis, division, mm }

// A careful student does just what the instructor says. A hasty one makes the three classic
// mistakes: trusting the vise, forgetting the radius, and cranking straight to each number.
pub type Student = careful | hasty

// Where a student is in the method. A hasty one never goes back to the vise.
pub fn Student.step(self, mill: Mill) -> Step {
  if self == :hasty { step_with_fitted_tool(mill) } else { next_step(mill) }
}

// This is empty once the part is drilled.
pub fn Student.next_moves(self, mill: Mill) -> List<Move> {
  step = @step(mill)
  if self == :hasty and shortcut(mill, step) is some(move) { [move] } else { obey(mill, step) }
}

pub fn Student.finish(self, edit mill: Mill) {
  for _ in 0..3000 {
    moves = @next_moves(mill)
    if moves.is_empty() { return }
    for move in moves { mill.apply(move) }
  }

  panic("the instructor is going round in circles")
}

fn obey(mill: Mill, step: Step) -> List<Move> {
  match step {
    :reach_jaw(spot) | :sweep(spot) | :return_right(spot) | :reach_edge(_, spot) => {
      turns = mill.turns_to(spot)
      [:crank(:x, turns.x), :crank(:y, turns.y)]
    }
    :tap(tap) => [:tap(tap)]
    :needs_squaring => [:fit(:gauge)]
    :squared | :needs_edges | :shifted_zero(_) => [:fit(:probe)]
    :raise => [:raise]
    :lower => [:lower]
    :creep(axis, way) | :back_off(axis, way) => [:crank(axis, way)]
    :set_dial(axis, preset) => [:set_dial(axis, preset)]
    :zeroed => [:fit(:drill)]
    :approach(axis, reading, _) => [dial_to(mill, axis, reading)]
    :overshoot(axis, reading, way) => [dial_to(mill, axis, reading - way * mm)]
    :drill => [:drill]
    :finished => []
  }
}

fn shortcut(mill: Mill, step: Step) -> Move? {
  if step is :tap(_) { return :fit(:probe) }
  if step is :set_dial(axis, _) { return :set_dial(axis, :zero) }
  if mill.tool != :drill { return none }
  target = mill.job.numbers(try next_hole(mill))
  off = Axis.all.first_where(axis => mill.readings().along(axis) != target.along(axis))
    else return :drill
  dial_to(mill, off, target.along(off))
}

fn dial_to(mill: Mill, axis: Axis, reading: Int) -> Move {
  :crank(axis, (reading - mill.readings().along(axis)) / division)
}
