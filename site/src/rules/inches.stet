// Rounds the report's lengths to tenths, which is what machinists call ten-thousandths of an inch.
// Each is rounded up or down so that the printed figures say what the exact ones do.
import ./inspection { Finding, Share }
import ./units { Point }

const microns_per_inch = 25_400
const tenths_per_inch = 10_000

// A finding's lengths, in tenths. `distance` is the length of the miss.
pub data InchFigures {
  wanted: Point,
  landed: Point,
  miss: Point,
  distance: Int,
  tolerance: Int,
  shares: List<Share>,
}

pub fn in_inches(finding: Finding) -> InchFigures {
  tolerance = finding.tolerance
  miss = Point {
    x: round_miss(finding.miss.x, tolerance),
    y: round_miss(finding.miss.y, tolerance),
  }

  x = round_to_total(finding.shares.map(share => share.amount.x), miss.x)
  y = round_to_total(finding.shares.map(share => share.amount.y), miss.y)
  InchFigures {
    wanted: round_place(finding.wanted),
    landed: round_place(finding.landed),
    miss,
    distance: round_miss(finding.miss.length(), tolerance),
    tolerance: round_down(tolerance),
    shares: List.filled_by(finding.shares.size, at => Share {
      cause: finding.shares[at].cause,
      amount: Point { x: x[at], y: y[at] },
    }),
  }
}

fn round_down(microns: Int) -> Int { (microns * tenths_per_inch).floor_div(microns_per_inch) }

// No whole number of microns is halfway between two tenths.
fn round_nearest(microns: Int) -> Int {
  (microns * tenths_per_inch + microns_per_inch / 2).floor_div(microns_per_inch)
}

fn round_place(place: Point) -> Point {
  Point { x: round_nearest(place.x), y: round_nearest(place.y) }
}

// A miss stays on its own side of the tolerance. That's rounded down, since the least miss that's
// over it could otherwise be more than a tenth from the next figure up.
fn round_miss(microns: Int, tolerance: Int) -> Int {
  (nearest, limit) = (round_nearest(microns.abs()), round_down(tolerance))
  size = if microns.abs() <= tolerance { min(nearest, limit) } else { max(nearest, limit + 1) }
  if microns < 0 { -size } else { size }
}

// How far a figure is below its length, in ten-thousandths of a micron.
fn shortfall(tenths: Int, microns: Int) -> Int {
  microns * tenths_per_inch - tenths * microns_per_inch
}

// `total` is the sum of the lengths, rounded up or down. Until their figures add up to it, the one
// that was rounded furthest the wrong way is rounded the other way. A tie goes to the first.
fn round_to_total(lengths: [Int], total: Int) -> List<Int> {
  var figures = lengths.map(round_nearest)
  while figures.sum() != total {
    step = if figures.sum() < total { 1 } else { -1 }
    var furthest = 0
    for at in 1..figures.size {
      gain = shortfall(figures[at], lengths[at]) - shortfall(figures[furthest], lengths[furthest])
      if gain * step > 0 { furthest = at }
    }

    figures[furthest] += step
  }

  figures
}

// Signs are written as they are for millimeters.
pub fn inch_text(tenths: Int) -> Text {
  (whole, fraction) = (tenths.abs() / tenths_per_inch, tenths.abs() % tenths_per_inch)
  "{if tenths < 0 { "−" } else { "" }}{whole}.{fraction.zero_pad(4)}"
}

pub fn signed_inch_text(tenths: Int) -> Text {
  "{if tenths > 0 { "+" } else { "" }}{inch_text(tenths)}"
}
