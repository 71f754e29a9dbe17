// A hole's lengths as the report prints them. The choice between inches and millimeters is made
// here alone, so a view that prints a measurement should take it from `printed_lengths`.
import ../logbook
import ../rules/inches { in_inches, inch_text, signed_inch_text }
import ../rules/inspection { Cause, Finding }
import ../rules/units { Point, mm_text, signed_mm_text }

pub data PrintedPoint { x: Text, y: Text }

// `distance` is the length of the miss. Only `tolerance` names its unit.
pub data PrintedLengths {
  wanted: PrintedPoint,
  landed: PrintedPoint,
  miss: PrintedPoint,
  distance: Text,
  tolerance: Text,
  shares: List<(Cause, PrintedPoint)>,
}

pub fn printed_lengths(finding: Finding) -> PrintedLengths {
  if logbook.shows_inches { print_inches(finding) } else { print_millimeters(finding) }
}

// What was measured is given to the micron, so that the shares add up as they're shown.
fn print_millimeters(finding: Finding) -> PrintedLengths {
  PrintedLengths {
    wanted: print_point(finding.wanted, length => mm_text(length)),
    landed: print_point(finding.landed, micron_text),
    miss: print_point(finding.miss, signed_micron_text),
    distance: micron_text(finding.miss.length()),
    tolerance: "{mm_text(finding.tolerance)} mm",
    shares: finding.shares.map(
      share => (share.cause, print_point(share.amount, signed_micron_text))
    ),
  }
}

// `in_inches` rounds the shares so that they add up too.
fn print_inches(finding: Finding) -> PrintedLengths {
  figures = in_inches(finding)
  PrintedLengths {
    wanted: print_point(figures.wanted, inch_text),
    landed: print_point(figures.landed, inch_text),
    miss: print_point(figures.miss, signed_inch_text),
    distance: inch_text(figures.distance),
    tolerance: "{inch_text(figures.tolerance)} in",
    shares: figures.shares.map(share => (share.cause, print_point(share.amount, signed_inch_text))),
  }
}

fn print_point(point: Point, text: fn(Int) -> Text) -> PrintedPoint {
  PrintedPoint { x: text(point.x), y: text(point.y) }
}

fn micron_text(microns: Int) -> Text { mm_text(microns, places: 3) }

fn signed_micron_text(microns: Int) -> Text { signed_mm_text(microns, places: 3) }
