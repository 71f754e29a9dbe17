// What the instructor says at each step of the method.
import ../rules/job { hole_name }
import ../rules/method { Step, next_hole }
import ../rules/mill { Mill }
import ../rules/student { Student }
import ../rules/tool { Tool }
import ../rules/units { mm_text, setting_text }
import ./notice { refusal_text }
import ./wording { direction, touch_settings }

pub data Advice { order: Text, reason: Text }

fn say(order: Str, reason: Str) -> Advice { Advice { order, reason } }

pub fn advice(mill: Mill, step: Step) -> Advice {
  datum = mill.job.datum
  hole = next_hole(mill).map(hole_name) else ""
  match step {
    :reach_jaw(_) =>
      say("Bring the gauge to the ring.", "Its plunger has to rest on the back of the fixed jaw.")
    :sweep(_) if mill.sweep is none => say(
      "This vise only looks straight. Sweep the gauge along its jaw.",
      "Spin the X handwheel, or click the ring, and watch the needle.",
    )
    :sweep(_) => say(
      "Sweep to the ring, and watch the needle.",
      "On a square vise, it stands still from end to end.",
    )
    :return_right(_) => say(
      "It's out of square. Go back to the right end.",
      "The vise pivots on its left bolt, so taps show best on the right.",
    )
    :tap(tap) => say(
      "{tap.label}, until the needle meets the green marker.",
      "The marker is what the left end read. A knock is worth five taps.",
    )
    :squared => say(
      "That's square.",
      "Leave the mallet alone now. Another tap would move the block away from any zero you set.",
    )
    :needs_squaring => say(
      "Square the vise first.",
      "It's crooked, so it would turn your pattern of holes, however well the dials are set.",
    )
    :raise =>
      say("Raise the probe.", "Then it can pass over the block on its way to the next datum edge.")
    :lower => say("Lower the {mill.tool.name}.", "It can't feel anything from up there.")
    :reach_edge(axis, _) => say(
      "Bring the probe beside the block's {datum.edge_name(axis)} edge.",
      "The drawing measures every {axis.label} from that edge.",
    )
    :creep(axis, way) => say(
      "Creep {axis.label} {direction(way)} until the probe lights.",
      "Take the last bit 0.05 at a time, and stop at the first glow.",
    )
    :back_off(axis, way) => say(
      "Too far. Back {axis.label} {direction(way)} until the light goes out.",
      "The table won't budge until the play is taken up. Then creep in again.",
    )
    :set_dial(axis, preset) => say(
      "That's the touch. Set the {axis.label} dial to {setting_text(preset.radii * mill.job.probe_radius)}.",
      "Not to 0: the probe's side is on the edge, so its center is one radius short.",
    )
    :zeroed => say(
      "Both dials are set.",
      "Remember which way you were turning. Every move to a hole has to end that way.",
    )
    :needs_edges => say(
      "Find the edges first.",
      "A dial hasn't been set at its edge, or the vise has moved since.",
    )
    :shifted_zero(axis) => say(
      "The {axis.label} dial's 0 isn't on the block's {datum.edge_name(axis)} edge.",
      "If you meant that, allow for it at every hole. If not, touch that edge again.",
    )
    :approach(axis, reading, way) => say(
      "Hole {hole}: crank {axis.label} {direction(way)} to {mm_text(reading)}.",
      "That's the way you were turning when you found the edge, so the play can't cheat you.",
    )
    :overshoot(axis, reading, way) => say(
      "Hole {hole}: crank {axis.label} {direction(-way)} past {mm_text(reading)}, by 0.5 or more.",
      "Then come back to it. Arriving from this side would leave you out by the play.",
    )
    :drill if mill.job.has_figure_between_divisions() => say(
      "Drill hole {hole}.",
      "Both dials are on the divisions nearest to the drawing, and the play is taken up.",
    )
    :drill => say("Drill hole {hole}.", "Both dials match the drawing, and the play is taken up.")
    :cannot_drill(refusal) => {
      (x, y) = touch_settings(mill.job)
      say(
        "Hole {hole} can't be drilled here.",
        "{refusal_text(refusal)} X should read {x} and Y {y} at the touch.",
      )
    }
    :finished => say("That's the last hole.", "Now see where they really landed.")
  }
}

pub fn narration(student: Student, tool: Tool) -> Advice {
  match (student, tool) {
    (:hasty, :gauge) => say(
      "A hasty student sees the needle move, and shrugs.",
      "Mistake one: the vise stays crooked.",
    )
    (:hasty, :probe) => say(
      "They touch each edge, and set the dial to 0.",
      "Mistake two: the spindle is still one probe radius outside the block.",
    )
    (:hasty, :drill) => say(
      "They crank straight to each number. The dials look perfect.",
      "Mistake three: after a reversal, the table lags by the play.",
    )
    (:careful, :gauge) => say(
      "A careful student sweeps, taps, and sweeps again.",
      "They stop only when the needle stands still from end to end.",
    )
    (:careful, :probe) => say(
      "They creep up on each edge until the probe lights.",
      "Then they set the dial one radius short of 0.",
    )
    (:careful, :drill) => say(
      "They reach every hole from the same side.",
      "Where that means reversing, they go past the number and come back.",
    )
  }
}
