import ../classroom { in_hundredths }
import ../rules/bench { dial_to, move_table, touch, worn_mill }
import ../rules/inspection { measure }
import ../rules/units { mm }
import ../rules/zero { Preset }

type Millimeters = Int where -20 <= it <= 20

// How a student works one axis. They may find the edge by backing off it, and set the dial again
// elsewhere. Then they drill near the middle of the plate.
data Habit {
  backs_off: Bool,
  at_touch: Preset,
  reset: (Millimeters, Preset)?,
  drills_at: Millimeters,
  arrives_backward: Bool,
}

const plate_middle = Point { x: 0, y: -25_000 }

fn ready_to_drill(x: Habit, y: Habit) -> Mill {
  var mill = worn_mill(0)
  habits = [(Axis.x, x), (Axis.y, y)]
  for (axis, habit) in habits {
    touch(edit mill, axis)
    while habit.backs_off and mill.probe_press() is not none { mill.apply(:crank(axis, -1)) }
    mill.apply(:set_dial(axis, habit.at_touch))
  }

  mill.apply(:fit(:drill))
  for (axis, habit) in habits {
    if habit.reset is some((place, preset)) {
      move_table(edit mill, axis, plate_middle.along(axis) + place * mm)
      mill.apply(:set_dial(axis, preset))
    }

    spot = plate_middle.along(axis) + habit.drills_at * mm
    move_table(edit mill, axis, spot + if habit.arrives_backward { mm } else { -mm })
    move_table(edit mill, axis, spot)
  }

  mill
}

fn drilled(take mill: Mill) -> Mill {
  mill.apply(:drill)
  mill
}

test "doing as a lesson says clears its cause, however the dials were set" (x: Habit, y: Habit) {
  var retry = ready_to_drill(x, y)
  first = drilled(retry)
  hole = first.holes[0]
  finding = measure(first.job, hole)
  (on_play, on_numbers) = (lesson(:backlash, first, finding), lesson(:dialing, first, finding))
  for axis in Axis.all {
    way = if on_play.contains("{axis.label} up (+)") { 1 } else { -1 }
    var number = retry.readings().along(axis)
    if on_numbers.cut_text("{axis.label} dial showed {mm_text(number)} in place of ").1
        is some(rest) {
      number = 10 * in_hundredths(rest.cut(' ').0)
    }

    dial_to(edit retry, axis, number - way * mm)
    dial_to(edit retry, axis, number)
  }

  again = measure(retry.job, Hole { ..hole, pose: retry.pose() })
  for cause in [Cause.backlash, Cause.dialing] {
    expect again.shares[Int(cause)].amount == Point {}
  }
}
