import ./samples { Seed, bracket, drawn }

test read_figure {
  "12"                     => 12_000
  " -12.32 "               => -12_320
  "−0.5"                   => -500
  "+.15"                   => 150
  "\u{a0}4\t"              => 4000
  "12.325"                 => none
  "12.320"                 => none
  "1e1"                    => none
  "--4"                    => none
  "- 4"                    => none
  "4 mm"                   => none
  "."                      => none
  ""                       => none
  "92233720368547758"      => none
  "9999999999999999999999" => none
}

test "a draft gives a drawing of just what was typed" {
  expect bracket.drawing() == Job {
    title: "Bracket",
    width: 60_000,
    depth: 40_000,
    datum: :front_right,
    probe_radius: 2500,
    tolerance: 150,
    targets: [
      Point { x: -12_320, y: 10_000 },
      Point { x: -47_680, y: 10_000 },
      Point { x: -30_000, y: 27_530 },
    ],
  }
}

// The problems, once it's been seen that a draft gives a drawing just when it has none.
fn problems_of(draft: Draft) -> List<Problem> {
  expect (draft.drawing() is not none) == draft.problems().is_empty()
  draft.problems()
}

test "a title has 1 to 40 characters that aren't all spaces, and is kept as it's typed" {
  for title in ["", "   ", "\u{a0}\u{3000}", "x".repeat(41)] {
    expect problems_of(Draft { ..bracket, title }) == [:title]
  }

  for title in ["x", " two  words ", "½".repeat(40), "🔩".repeat(40)] {
    expect drawn(Draft { ..bracket, title }).title == title
  }
}

test "the block's sides are whole, and they and the tolerance have limits" {
  small = Draft { ..bracket, holes: "-4, 4" }
  for width in ["19", "101", "60.5", "-60", ""] {
    expect problems_of(Draft { ..small, width }) == [:width]
  }

  for depth in ["19", "61", "40.01"] { expect problems_of(Draft { ..small, depth }) == [:depth] }
  for tolerance in ["0.14", "0.155", "1.01", "0,15"] {
    expect problems_of(Draft { ..small, tolerance }) == [:tolerance]
  }

  expect problems_of(Draft { ..small, width: "20", depth: "20" }) == []
  expect problems_of(Draft { ..small, width: "100", depth: "60.0", tolerance: "1" }) == []
}

fn in_a_row(count: Int) -> Text {
  List.filled_by(count, hole => "-{4 + 7 * hole}, 4").join("\n")
}

test "there are one to twelve holes" {
  (count, is_allowed) = each((0, false), (1, true), (12, true), (13, false), (5000, false))
  expect problems_of(Draft { ..bracket, width: "100", holes: in_a_row(count) })
    == if is_allowed { [] } else { [Problem.hole_count] }
}

fn with_hole_a(line: Str) -> List<Problem> {
  problems_of(Draft { ..bracket, holes: bracket.holes.replace("-12.32, 10", line) })
}

test with_hole_a {
  "12.32, 10"             => [:near_edge(0)]
  "-3.99, 10"             => [:near_edge(0)]
  "-56.01, 10"            => [:near_edge(0)]
  "-12.32, 36.01"         => [:near_edge(0)]
  "-12.32, 3.99"          => [:near_edge(0)]
  "-9000000000000000, 10" => [:near_edge(0)]
  "-12.325, 10"           => [:unreadable(0)]
  "-12.32"                => [:unreadable(0)]
  "-12.32, 10, 5"         => [:unreadable(0)]
  "-40.69, 10"            => [:crowded(0, 1)]
  "-34.95, 22.59"         => [:crowded(0, 2)]
  "-34.95, 22.58"         => []
  "-4, 4"                 => []
  "-56, 36"               => []
  "-40.68, 10"            => []
}

test "blank lines take no letter, and every problem is listed" {
  draft = Draft { ..bracket, title: "", holes: "\r\n-10,10\r\n \r\nten\r\n\n-10, 12\n10, 10\n" }
  expect problems_of(draft) == [:title, :unreadable(1), :crowded(0, 2), :near_edge(3)]
}

test "a drawing that's opened for editing reads back the same" (seed: Seed) {
  expect draft_of(seed.drawing()).drawing() == seed.drawing()
}

type Hundredths = Int where -2500 <= it <= 2500

test "holes are taken just when they keep the limits" (
  datum: Corner,
  holes: List<(Hundredths, Hundredths)>,
) {
  lines = holes.map(((x, y)) => "{Figure.units(x)}, {Figure.units(y)}")
  draft = Draft { ..bracket, width: "25", depth: "20", datum, holes: lines.join("\n") }
  var is_allowed = 1 <= holes.size <= 12
  for index, (x, y) in holes {
    across = if datum.x_edge == "left" { x } else { -x }
    deep = if datum.y_edge == "front" { y } else { -y }
    if not (400 <= across <= 2100 and 400 <= deep <= 1600) { is_allowed = false }
    for (other_x, other_y) in holes[..index] {
      if F64(x - other_x).hypot(F64(y - other_y)) < 700.0 { is_allowed = false }
    }
  }

  expect problems_of(draft).is_empty() == is_allowed
}
