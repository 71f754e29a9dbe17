// What can be relied on in any drawing that the page accepts. This file is only for proofs.
import ./job { Drawing, Job }
import ./method { is_clean_touch, is_on_number, next_hole, next_step }
import ./mill { Mill }
import ./units { Axis, Point, squared_distance }
import ./vise
import ./zero { Pose, true_place }

// The limits that README.md gives, in microns. The form, a link and saved text all give a Drawing.
pub proof fn every_drawing_keeps_the_limits(drawing: Drawing) {
  claim drawing.standard is none and 1 <= drawing.title.char_count() <= 40
  claim 20_000 <= drawing.width <= 100_000 and drawing.width % 1000 == 0
  claim 20_000 <= drawing.depth <= 60_000 and drawing.depth % 1000 == 0
  claim drawing.probe_radius is 2000 | 2500 | 3000 | 5000
  claim 150 <= drawing.tolerance <= 1000 and drawing.tolerance % 10 == 0
  claim 1 <= drawing.targets.size <= 12
  claim every target in drawing.targets {
    across = if drawing.datum is :front_left | :back_left { target.x } else { -target.x }
    deep = if drawing.datum is :front_left | :front_right { target.y } else { -target.y }
    4000 <= across <= drawing.width - 4000
      and 4000 <= deep <= drawing.depth - 4000
      and target.x % 10 == 0
      and target.y % 10 == 0
  }

  claim every later in 0..drawing.targets.size {
    every earlier in 0..later {
      squared_distance(drawing.targets[earlier], drawing.targets[later]) >= 7000 * 7000
    }
  }
}

// With both dials set as the instructor said, a hole that's drilled on their word is within 0.15 mm
// of its figures, which is the finest tolerance that a drawing may have.
pub proof fn advised_hole_is_in_tolerance(mill: Mill) {
  require every axis: Axis {
    is_clean_touch(mill, axis, mill.zero(axis).pose, mill.zero(axis).reading)
  }

  claim if next_step(mill) == :drill {
    next_hole(mill) is some(target)
      and squared_distance(mill.job.targets[target], mill.pose().on_block(mill.job)) <= 150 * 150
  }

  if next_step(mill) == :drill and next_hole(mill) is some(target) {
    numbers_lead_to_figures(mill, target)
  }
}

proof fn numbers_lead_to_figures(mill: Mill, target: Int) {
  require mill.skew.abs() <= 350
  require every axis: Axis {
    is_clean_touch(mill, axis, mill.zero(axis).pose, mill.zero(axis).reading)
      and is_on_number(mill, target, axis)
  }

  spec (job, pose, wanted) = (mill.job, mill.pose(), mill.job.targets[target])
  spec (x, y) = (true_place(job, pose, :x) - wanted.x, true_place(job, pose, :y) - wanted.y)
  claim x * x + y * y <= 150 * 150

  spec (x_touch, y_touch) = (mill.zero(:x).pose, mill.zero(:y).pose)
  prove (pose.spindle.x - x_touch.spindle.x + mill.zero(:x).reading - wanted.x).abs() <= 25
  prove (pose.spindle.y - y_touch.spindle.y + mill.zero(:y).reading - wanted.y).abs() <= 25
  prove (true_place(job, x_touch, :x) - mill.zero(:x).reading).abs() < 50
  prove (true_place(job, y_touch, :y) - mill.zero(:y).reading).abs() < 50
  prove (wanted.y - true_place(job, x_touch, :y)).abs() <= 56_000
  prove (wanted.x - true_place(job, y_touch, :x)).abs() <= 96_000
  prove (wanted.x - mill.zero(:x).reading).abs() <= 101_000
  prove (wanted.y - mill.zero(:y).reading).abs() <= 61_000
  drift_is_slight(job, x_touch, pose)
  drift_is_slight(job, y_touch, pose)

  // The touch, the division and the vise each add a little.
  prove x.abs() <= 96 and y.abs() <= 110
}

// In a vise that passes for square, a move strays by 0.035 mm in 100, and a micron for rounding.
proof fn drift_is_slight(job: Job, from: Pose, to: Pose) {
  require from.skew == to.skew, to.skew.abs() <= 350

  spec (across, back) = (to.spindle.x - from.spindle.x, to.spindle.y - from.spindle.y)
  spec x_drift = true_place(job, to, :x) - true_place(job, from, :x) - across
  spec y_drift = true_place(job, to, :y) - true_place(job, from, :y) - back
  claim 1_000_000 * x_drift.abs() <= 350 * back.abs() + 1_000_000
  claim 1_000_000 * y_drift.abs() <= 350 * across.abs() + 1_000_000

  nearly_square(from.spindle, to.skew)
  nearly_square(to.spindle, to.skew)
  prove (back * to.skew).abs() <= 350 * back.abs()
  prove (across * to.skew).abs() <= 350 * across.abs()
}

// A vise that passes for square is too little turned for the cosine to show.
proof fn nearly_square(point: Point, skew: Int) {
  require skew.abs() <= 350
  claim vise.along_vise(point.x, point.y, skew, :x)
    == point.x + ((point.y + 25_000) * skew + 500_000).floor_div(1_000_000)
  claim vise.along_vise(point.x, point.y, skew, :y)
    == point.y + (500_000 - (point.x + 72_000) * skew).floor_div(1_000_000)

  prove 0 <= skew * skew <= 350 * 350
}
