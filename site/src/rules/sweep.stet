// What the gauge has shown along the jaw. The jaw is straight, so its two ends say everything.
import ./units { mm }
import ./zero { Pose }

pub data Sample { pose: Pose, reading: Int }

pub data Sweep { left: Sample, right: Sample }

// Readings can be compared only while the vise and the Y slide stay put.
pub fn Sweep.is_current(self, pose: Pose) -> Bool {
  pose.skew == @left.pose.skew and pose.spindle.y == @left.pose.spindle.y
}

pub fn extended(sweep: Sweep?, sample: Sample) -> Sweep {
  if sweep is some(known) and known.is_current(sample.pose) {
    x = sample.pose.spindle.x
    return Sweep {
      left: if x < known.left.pose.spindle.x { sample } else { known.left },
      right: if x > known.right.pose.spindle.x { sample } else { known.right },
    }
  }

  Sweep { left: sample, right: sample }
}

pub fn Sweep.span(self) -> Int { @right.pose.spindle.x - @left.pose.spindle.x }

// This is positive when the right end of the jaw is too far back.
pub fn Sweep.rise(self) -> Int { @right.reading - @left.reading }

pub fn Sweep.is_complete(self) -> Bool { @span() >= 90 * mm }

pub fn Sweep.shows_square(self) -> Bool { @is_complete() and @rise().abs() <= 30 }
