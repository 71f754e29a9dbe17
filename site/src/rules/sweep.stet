// What the gauge has shown along the jaw. The jaw is straight, so its two ends say everything.
import ./tool { true_reading }
import ./units { mm }
import ./zero { Pose }

pub data Sample { pose: Pose, reading: Int }

pub data Sweep { left: Sample, right: Sample }

// Readings can be compared only while the vise and the Y slide stay put.
pub fn Sweep.is_current(self, pose: Pose) -> Bool {
  pose.skew == @left.pose.skew and pose.spindle.y == @left.pose.spindle.y
}

pub fn extended(sweep: Sweep?, sample: Sample) -> Sweep {
  if sweep is some(known) and known.is_current(sample.pose) {
    x = sample.pose.spindle.x
    return Sweep {
      left: if x < known.left.pose.spindle.x { sample } else { known.left },
      right: if x > known.right.pose.spindle.x { sample } else { known.right },
    }
  }

  Sweep { left: sample, right: sample }
}

pub fn Sweep.span(self) -> Int { @right.pose.spindle.x - @left.pose.spindle.x }

// This is positive when the right end of the jaw is too far back.
pub fn Sweep.rise(self) -> Int { @right.reading - @left.reading }

pub fn Sweep.is_complete(self) -> Bool { @span() >= 90 * mm }

pub fn Sweep.shows_square(self) -> Bool { @is_complete() and @rise().abs() <= 30 }

// Both ends are true readings, along one line and with no tap between them.
pub spec fn Sweep.is_true(self) -> Bool {
  (y, skew) = (@left.pose.spindle.y, @left.pose.skew)
  @left.reading == true_reading(@left.pose.spindle.x, y, skew)
    and @right.reading == true_reading(@right.pose.spindle.x, y, skew)
}

// A vise that a sweep calls square is out by no more than 0.035 mm in 100.
pub proof fn crooked_vise_is_never_called_square(sweep: Sweep, pose: Pose) {
  require sweep.is_true()
  claim if sweep.is_current(pose) and sweep.shows_square() { pose.skew.abs() <= 350 }
}
