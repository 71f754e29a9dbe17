// Helpers that work a mill in tests of the rules.
import ./job { Job, Standard }
import ./mill { Faults, Mill }
import ./units { Axis, division }
import ./zero { Preset }

// The X screw has 0.30 mm of play, and the Y screw has 0.40.
pub fn worn_mill(skew: Int, job: Job = Standard.plate.job()) -> Mill {
  Mill(job, Faults { skew, x_play: 6, y_play: 8 })
}

// Puts a point of the table under the spindle, whatever the dials say.
pub fn move_table(edit mill: Mill, axis: Axis, to: Int) {
  while mill.pose().spindle.along(axis) != to {
    mill.apply(:crank(axis, if mill.pose().spindle.along(axis) < to { 1 } else { -1 }))
  }
}

pub fn dial_to(edit mill: Mill, axis: Axis, reading: Int) {
  mill.apply(:crank(axis, (reading - mill.readings().along(axis)) / division))
}

// Creeps up on the middle of the practice plate's left or front edge, until the lamp lights.
pub fn touch(edit mill: Mill, axis: Axis) {
  mill.apply(:fit(:probe))
  mill.apply(:raise)
  move_table(edit mill, :x, if axis == :x { -46_000 } else { 0 })
  move_table(edit mill, :y, if axis == :x { -25_000 } else { -56_000 })
  mill.apply(:lower)
  while mill.probe_press() is none { mill.apply(:crank(axis, 1)) }
}

// The job has to have the practice plate's block and datum.
pub fn zeroed_mill(skew: Int, preset: Preset, job: Job = Standard.plate.job()) -> Mill {
  var mill = worn_mill(skew, job: job)
  for axis in Axis.all {
    touch(edit mill, axis)
    mill.apply(:set_dial(axis, preset))
  }

  mill
}

// Goes to a pair of readings from below, so that the play is taken up as it was at the touch.
pub fn drill_from_below(edit mill: Mill, x: Int, y: Int) {
  mill.apply(:fit(:drill))
  for (axis, reading) in [(Axis.x, x), (Axis.y, y)] {
    dial_to(edit mill, axis, reading - 1000)
    dial_to(edit mill, axis, reading)
  }

  mill.apply(:drill)
}
