// Rounds the report's lengths to tenths, which is what machinists call ten-thousandths of an inch.
// Each is rounded up or down so that the printed figures say what the exact ones do.
import ./inspection { Finding, Share }
import ./units { Point }

const microns_per_inch = 25_400
const tenths_per_inch = 10_000

// A finding's lengths, in tenths. `distance` is the length of the miss.
pub data InchFigures {
  wanted: Point,
  landed: Point,
  miss: Point,
  distance: Int,
  tolerance: Int,
  shares: List<Share>,
}

// A tenth is 2.54 microns.
spec fn is_near(tenths: Int, microns: Int) -> Bool { (254 * tenths - 100 * microns).abs() < 254 }

spec fn is_nearest(tenths: Int, microns: Int) -> Bool { (254 * tenths - 100 * microns).abs() < 127 }

// The same as `is_near` for a miss's true length, which is a square root.
spec fn is_near_length(tenths: Int, miss: Point) -> Bool {
  (below, above) = (254 * (tenths - 1), 254 * (tenths + 1))
  squared = 100 * 100 * (miss.x * miss.x + miss.y * miss.y)
  tenths >= 0 and (tenths == 0 or below * below < squared) and squared < above * above
}

pub fn in_inches(finding: Finding) -> InchFigures {
  // No figure is as much as a tenth from the length that it stands for.
  claim is_nearest(result.wanted.x, finding.wanted.x)
    and is_nearest(result.wanted.y, finding.wanted.y)
  claim is_nearest(result.landed.x, finding.landed.x)
    and is_nearest(result.landed.y, finding.landed.y)
  claim is_near(result.miss.x, finding.miss.x) and is_near(result.miss.y, finding.miss.y)
  claim is_near_length(result.distance, finding.miss)
  claim is_near(result.tolerance, finding.tolerance)
  claim result.shares.size == finding.shares.size and every at, share in finding.shares {
    result.shares[at].cause == share.cause
      and is_near(result.shares[at].amount.x, share.amount.x)
      and is_near(result.shares[at].amount.y, share.amount.y)
  }

  // The listed causes still add up to the measured miss.
  claim result.shares.sum(share => share.amount.x) == result.miss.x
  claim result.shares.sum(share => share.amount.y) == result.miss.y

  // Nobody sees a good hole miss by more than is allowed, or a bad one miss by no more.
  claim (result.distance <= result.tolerance) == finding.is_good
  claim result.miss.x.abs() <= result.distance and result.miss.y.abs() <= result.distance

  tolerance = finding.tolerance
  miss = Point {
    x: round_miss(finding.miss.x, tolerance),
    y: round_miss(finding.miss.y, tolerance),
  }

  x = round_to_total(finding.shares.map(share => share.amount.x), miss.x)
  y = round_to_total(finding.shares.map(share => share.amount.y), miss.y)
  InchFigures {
    wanted: round_place(finding.wanted),
    landed: round_place(finding.landed),
    miss,
    distance: round_miss(finding.miss.length(), tolerance),
    tolerance: round_down(tolerance),
    shares: List.filled_by(finding.shares.size, at => Share {
      cause: finding.shares[at].cause,
      amount: Point { x: x[at], y: y[at] },
    }),
  }
}

fn round_down(microns: Int) -> Int { (microns * tenths_per_inch).floor_div(microns_per_inch) }

// No whole number of microns is halfway between two tenths.
fn round_nearest(microns: Int) -> Int {
  (microns * tenths_per_inch + microns_per_inch / 2).floor_div(microns_per_inch)
}

fn round_place(place: Point) -> Point {
  Point { x: round_nearest(place.x), y: round_nearest(place.y) }
}

// A miss stays on its own side of the tolerance. That's rounded down, since the least miss that's
// over it could otherwise be more than a tenth from the next figure up.
fn round_miss(microns: Int, tolerance: Int) -> Int {
  (nearest, limit) = (round_nearest(microns.abs()), round_down(tolerance))
  size = if microns.abs() <= tolerance { min(nearest, limit) } else { max(nearest, limit + 1) }
  if microns < 0 { -size } else { size }
}

// How far a figure is below its length, in ten-thousandths of a micron.
fn shortfall(tenths: Int, microns: Int) -> Int {
  microns * tenths_per_inch - tenths * microns_per_inch
}

// `total` is the sum of the lengths, rounded up or down. Until their figures add up to it, the one
// that was rounded furthest the wrong way is rounded the other way. A tie goes to the first.
fn round_to_total(lengths: [Int], total: Int) -> List<Int> {
  proved require is_near(total, lengths.sum())
  claim result.size == lengths.size and result.sum() == total
  claim every at, length in lengths { is_near(result[at], length) }
  claim terminates

  var figures = lengths.map(round_nearest)
  while figures.sum() != total {
    decreases (figures.sum() - total).abs()
    invariant figures.size == lengths.size
    invariant every at, length in lengths { is_near(figures[at], length) }

    step = if figures.sum() < total { 1 } else { -1 }
    var furthest = 0
    for at in 0..figures.size {
      invariant 0 <= furthest < figures.size
      invariant every other in 0..at {
        step * (100 * lengths[other] - 254 * figures[other])
          <= step * (100 * lengths[furthest] - 254 * figures[furthest])
      }

      gain = shortfall(figures[at], lengths[at]) - shortfall(figures[furthest], lengths[furthest])
      if gain * step > 0 { furthest = at }
    }

    proof some_figure_lags(figures, lengths, step)
    figures[furthest] += step
  }

  figures
}

// If the figures together were rounded one way, so was one of them.
proof fn some_figure_lags(figures: [Int], lengths: [Int], step: Int) {
  require figures.size == lengths.size, step == 1 or step == -1
  claim if step * (100 * lengths.sum() - 254 * figures.sum()) > 0 {
    any at in 0..figures.size { step * (100 * lengths[at] - 254 * figures[at]) > 0 }
  }

  last = figures.size - 1
  if last >= 0 { some_figure_lags(figures[..last], lengths[..last], step) }
}

// Signs are written as they are for millimeters.
pub fn inch_text(tenths: Int) -> Text {
  (whole, fraction) = (tenths.abs() / tenths_per_inch, tenths.abs() % tenths_per_inch)
  "{if tenths < 0 { "−" } else { "" }}{whole}.{fraction.zero_pad(4)}"
}

pub fn signed_inch_text(tenths: Int) -> Text {
  "{if tenths > 0 { "+" } else { "" }}{inch_text(tenths)}"
}
