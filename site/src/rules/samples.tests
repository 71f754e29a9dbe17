// Drawings for tests.
import ./draft { Draft }
import ./job { Corner, Drawing, Job }
import ./units { Point }

pub const bracket = Draft {
  title: "Bracket",
  width: "60",
  depth: "40",
  datum: :front_right,
  probe_radius: 2500,
  tolerance: "0.15",
  holes: "-12.32, 10\n−47.68, 10.00\n-30, 27.53",
}

// The way to hole B runs past hole C.
pub const close_pair = Draft { title: "Close pair", holes: "15, 30\n60, 45\n59.95, 32.90" }

pub fn drawn(draft: Draft) -> Drawing { draft.drawing() else panic("that drawing is refused") }

// Any numbers make a drawing. A hole that's `beside` an earlier one is 3 mm from it at most on one
// axis, which is where the way to one hole runs past another.
pub data Seed { width: u8, depth: u8, datum: Corner, probe: u8, holes: List<HoleSeed> }
pub data HoleSeed { x: u16, y: u16, beside: (u8, Bool)? }

// The tolerance is the finest that a drawing may have.
pub fn Seed.drawing(self) -> Drawing {
  (width, depth) = (20 + Int(@width) % 81, 20 + Int(@depth) % 41)

  // These are hundredths from the corner of the part of the block that may be drilled.
  (across, deep) = (100 * (width - 8), 100 * (depth - 8))
  var places = List<Point>()
  for hole in @holes {
    var place = Point { x: Int(hole.x) * 37 % (across + 1), y: Int(hole.y) * 37 % (deep + 1) }
    if hole.beside is some((which, is_in_x)) and not places.is_empty() {
      other = places[Int(which) % places.size]
      if is_in_x {
        place.x = (other.x + Int(hole.x) % 601 - 300).clamp(0, across)
      } else {
        place.y = (other.y + Int(hole.y) % 601 - 300).clamp(0, deep)
      }
    }

    has_room = places.all(other => other.minus(place).length_squared() >= 700 * 700)
    if has_room and places.size < 12 { places.push(place) }
  }

  if places.is_empty() { places.push(Point { x: across, y: deep }) }
  inward = @datum.inward
  Job {
    title: "Sample",
    width: 1000 * width,
    depth: 1000 * depth,
    datum: @datum,
    probe_radius: [2000, 2500, 3000, 5000][Int(@probe) % 4],
    tolerance: 150,
    targets: places.map(place => Point {
      x: inward.x * (4000 + 10 * place.x),
      y: inward.y * (4000 + 10 * place.y),
    }),
  }
}
