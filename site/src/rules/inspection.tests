import ./bench { dial_to, drill_from_below, move_table, touch, worn_mill, zeroed_mill }
import ./draft { Draft }
import ./samples { drawn }
import ./zero { Preset }

// The causes of the newest hole's miss, leaving out those that are nothing.
fn causes(mill: Mill) -> List<(Cause, Int, Int)> {
  measure(mill.job, mill.holes[mill.holes.size - 1]).shares
    .filter(share => share.amount != Point {})
    .map(share => (share.cause, share.amount.x, share.amount.y))
}

test "careful work has no miss, and is accepted once it's finished" {
  var mill = zeroed_mill(0, :minus_radius)
  for target in copy mill.job.targets {
    expect inspect(mill).verdict() == :unfinished
    drill_from_below(edit mill, target.x, target.y)
    expect causes(mill) == []
  }

  expect inspect(mill).verdict() == :accepted
}

test "a radius that's forgotten costs one radius, and one that's reversed costs two" {
  (preset, miss) = each((Preset.zero, -3000), (Preset.plus_radius, -6000))
  var mill = zeroed_mill(0, preset)
  drill_from_below(edit mill, 15_000, 12_000)
  expect causes(mill) == [(:radius, miss, miss)]
  expect inspect(mill).verdict() == :scrap
}

test "a radius that's added to every number isn't a mistake" {
  var mill = zeroed_mill(0, :zero)
  drill_from_below(edit mill, 18_000, 15_000)
  expect causes(mill) == []
}

test "zeroing again after moving over by the radius isn't a mistake" {
  var mill = zeroed_mill(0, :zero)
  mill.apply(:raise)
  for axis in Axis.all {
    dial_to(edit mill, axis, 3000)
    mill.apply(:set_dial(axis, :zero))
  }

  drill_from_below(edit mill, 15_000, 12_000)
  expect causes(mill) == []
}

type Millimeters = Int where 0 <= it <= 50
type Resets = List<(Axis, Millimeters, Preset)> where it.size <= 4

// The student keeps count of every setting, and so takes the table to the right place but for a
// slip. If that goes halfway to the drawing's own number, it no longer looks like an allowance.
test "however the dials are set and set again, allowing for it leaves only the slip" (
  at_touch: Preset,
  resets: Resets,
  slip: (i8, i8),
) {
  var mill = zeroed_mill(0, at_touch)
  mill.apply(:fit(:drill))
  datum = vise.datum(mill.job)
  for (axis, from_edge, preset) in resets {
    move_table(edit mill, axis, datum.along(axis) + 1000 * from_edge)
    mill.apply(:set_dial(axis, preset))
  }

  miss = Point { x: 50 * slip.0, y: 50 * slip.1 }
  wanted = mill.job.targets[2]
  spot = datum.plus(wanted).plus(miss)
  for axis in Axis.all {
    move_table(edit mill, axis, spot.along(axis) - 1000)
    move_table(edit mill, axis, spot.along(axis))
  }

  mill.apply(:drill)
  for axis in Axis.all {
    amounts = inspect(mill).findings[0].shares.map(share => share.amount.along(axis))
    past_drawing = mill.readings().minus(wanted).along(axis)
    if miss.along(axis).abs() < past_drawing.abs() {
      expect amounts == [0, 0, 0, 0, miss.along(axis)]
    } else {
      expect amounts[Int(Cause.dialing)] == past_drawing
      expect amounts[Int(Cause.vise)] == 0 and amounts[Int(Cause.backlash)] == 0
    }
  }
}

test "a dial that's set again after a reversal counts from its touch, by the wheel" {
  var mill = zeroed_mill(0, :plus_radius)
  mill.apply(:raise)

  // The spindle is 4.00 from the edge and the wheel 3.70, so the dial now reads 0.70 low.
  move_table(edit mill, :x, -36_000)
  mill.apply(:set_dial(:x, :plus_radius))
  drill_from_below(edit mill, 14_600, 18_000)
  expect causes(mill) == [(:dialing, 300, 0)]
  drill_from_below(edit mill, 39_650, 44_000)
  expect causes(mill) == [(:edge, 700, 0), (:dialing, -350, 0)]
}

test "a late touch is still off the edge when its setting is allowed for" {
  var mill = zeroed_mill(0, :zero)
  mill.apply(:crank(:y, 4))
  mill.apply(:set_dial(:y, :zero))
  drill_from_below(edit mill, 18_000, 15_000)
  expect causes(mill) == [(:edge, 0, 200)]
}

test "a second zero that isn't allowed for is off the edge" {
  var mill = zeroed_mill(0, :minus_radius)
  mill.apply(:raise)
  dial_to(edit mill, :y, 5000)
  mill.apply(:set_dial(:y, :zero))
  drill_from_below(edit mill, 15_000, 12_000)
  expect causes(mill) == [(:edge, 0, 5000)]
}

test "arriving backward leaves a hole short by the play" {
  var mill = zeroed_mill(0, :minus_radius)
  drill_from_below(edit mill, 40_000, 38_000)
  dial_to(edit mill, :x, 15_000)
  dial_to(edit mill, :y, 12_000)
  mill.apply(:drill)
  expect causes(mill) == [(:backlash, 300, 400)]
  expect inspect(mill).spoiled_by(:backlash) == [0] and inspect(mill).spoiled_by(:vise) == []
}

test "finding an edge by backing off until the lamp goes out is blamed on the play" {
  var mill = zeroed_mill(0, :minus_radius)
  mill.apply(:crank(:y, -9))
  mill.apply(:set_dial(:y, :minus_radius))
  drill_from_below(edit mill, 15_000, 12_000)
  expect causes(mill) == [(:backlash, 0, -400), (:edge, 0, -50)]
}

test "a crooked vise costs its skew times the distance from each touch" {
  var mill = zeroed_mill(5000, :minus_radius)
  drill_from_below(edit mill, 70_000, 45_000)

  // The skew put the front edge 0.4 mm further back, so this hole is 20.4 mm behind the X touch
  // and 30 mm right of the Y touch. The cosine takes a micron off X.
  expect causes(mill)[0] == (:vise, 101, -150)
}

test "squaring the vise after the dials are set swings the block away from them" {
  var mill = zeroed_mill(5000, :minus_radius)
  mill.apply(:fit(:gauge))
  for _ in 0..5 { mill.apply(:tap(:firm_forward)) }
  drill_from_below(edit mill, 15_000, 12_000)

  // The Y touch was 72 mm from the pivot.
  expect causes(mill)[0] == (:vise, 0, 360)
}

test "a hole stays where it is on the block when the vise or a dial is changed later" {
  var mill = zeroed_mill(5000, :zero)
  drill_from_below(edit mill, 15_000, 12_000)
  before = inspect(mill)
  mill.apply(:fit(:gauge))
  mill.apply(:tap(:firm_back))
  mill.apply(:set_dial(:x, :plus_radius))
  expect inspect(mill) == before
}

test "a zero that's set by eye isn't blamed on the radius" {
  var mill = worn_mill(0)
  mill.apply(:fit(:drill))
  move_table(edit mill, :x, -39_500)
  mill.apply(:set_dial(:x, :zero))
  touch(edit mill, :y)
  mill.apply(:set_dial(:y, :minus_radius))
  drill_from_below(edit mill, 15_000, 12_000)
  expect causes(mill) == [(:edge, 500, 0)]

  // Nor does it have a second number, since there was no touch to count from.
  drill_from_below(edit mill, 68_000, 12_000)
  expect causes(mill) == [(:edge, 500, 0), (:dialing, 3000, 0)]
}

test "a hole on the limit is good, and one a division further isn't" {
  (over, is_good) = each((150, true), (200, false))
  var mill = zeroed_mill(0, :minus_radius)
  drill_from_below(edit mill, 15_000 + over, 12_000)
  expect causes(mill) == [(:dialing, over, 0)]
  expect inspect(mill).findings[0].is_good == is_good
}

test "one bad hole scraps a finished part, whichever it is, and the report goes by letter" {
  bad = each(0..3)
  var mill = zeroed_mill(0, :minus_radius)
  for target in [2, 0, 1] {
    wanted = mill.job.targets[target]

    // Neither axis is over the limit by itself.
    drill_from_below(edit mill, wanted.x + 150, wanted.y + if target == bad { 50 } else { 0 })
  }

  report = inspect(mill)
  expect report.verdict() == :scrap
  expect report.findings.map(found => (found.target, found.is_good))
    == [(0, bad != 0), (1, bad != 1), (2, bad != 2)]
}

test "a cause that didn't lead gets a lesson only if it's over the limit by itself" {
  (slip, lesson_holes) = each((150, 0), (200, 1))
  var mill = zeroed_mill(0, :zero)
  drill_from_below(edit mill, 15_000 + slip, 12_000)
  expect inspect(mill).spoiled_by(:radius) == [0]
  expect inspect(mill).spoiled_by(:dialing).size == lesson_holes
}

test "a hole that two causes spoil only together gets a lesson for the one that led" {
  var mill = zeroed_mill(0, :minus_radius)
  mill.apply(:crank(:y, 2))
  mill.apply(:set_dial(:y, :minus_radius))
  drill_from_below(edit mill, 15_000, 12_150)
  expect causes(mill) == [(:edge, 0, 100), (:dialing, 0, 150)]
  expect inspect(mill).spoiled_by(:dialing) == [0] and inspect(mill).spoiled_by(:edge) == []
}

// The main cause of a hole with these shares, in the order that they're listed, and 0.15 allowed.
fn main_cause_of(amounts: List<(Int, Int)>) -> Cause? {
  shares = Cause.all[..amounts.size].map(cause => {
    (x, y) = amounts[Int(cause)]
    Share { cause, amount: Point { x, y } }
  })

  miss = Point { x: amounts.sum(amount => amount.0), y: amounts.sum(amount => amount.1) }
  is_good = miss.is_within(150)
  Finding {
    target: 0,
    wanted: Point {},
    landed: miss,
    miss,
    shares,
    is_good,
    tolerance: 150,
  }.main_cause()
}

test main_cause_of {
  // A good hole has none.
  [(0, 0), (0, 0), (300, 0), (0, 0), (-150, 0)]       => none
  // The best cure beats a harder push, even if it only just saves the hole.
  [(0, 0), (0, 0), (400, 0), (50, 0), (-250, 0)]      => :edge
  [(0, 0), (0, 0), (400, 0), (49, 0), (-249, 0)]      => :backlash
  // A push counts along the miss, so large shares across it or against it don't lead.
  [(0, 0), (-3000, 0), (0, 300), (0, 400), (3000, 0)] => :edge
  [(500, 0), (0, 0), (300, 400), (0, 500), (0, 0)]    => :backlash
  [(700, 0), (0, 0), (450, 0), (0, 0), (-900, 0)]     => :vise
  // A tie goes to the first listed, between cures and between pushes.
  [(0, 0), (0, 0), (150, 0), (250, 0), (-200, 0)]     => :backlash
  [(0, 0), (0, 0), (0, 300), (0, 0), (300, 0)]        => :backlash
  // A small share's cure doesn't count. Exactly 0.050 isn't small, either way on either axis.
  [(49, 0), (0, 0), (400, 0), (0, 0), (-250, 0)]      => :backlash
  [(-50, 0), (0, 0), (-400, 0), (0, 0), (250, 0)]     => :vise
  [(0, -49), (0, 0), (0, -400), (0, 0), (0, 250)]     => :backlash
  [(0, 50), (0, 0), (0, 400), (0, 0), (0, -250)]      => :vise
  // A share is small by each axis, and not by its length. Nor does its push count.
  [(49, 49), (0, 0), (50, 0), (49, 49), (0, 0)]       => :backlash
  [(49, 49), (49, 49), (50, 0), (49, 49), (0, 60)]    => :dialing
  // Small shares lead if the rest only pushed the hole back, or across its miss.
  [(40, 40), (45, 45), (-50, 0), (49, 49), (40, 40)]  => :edge
  [(45, -20), (40, -20), (0, 60), (49, -20), (40, 0)] => :edge
}

test "Between divisions never leads, though its cure is the best or its push the hardest" {
  expect main_cause_of([(0, 0), (0, 0), (0, 0), (0, 0), (150, 0), (20, 0)]) == :dialing
  expect main_cause_of([(19, 19), (19, 19), (19, 19), (19, 19), (19, 19), (20, 20)]) == :vise
}

// The practice plate's block, with other holes.
fn plate_with(holes: Str) -> Job { drawn(Draft { title: "Plate", holes }) }

test "a hole is judged against its figures, and its numbers are the nearest divisions" {
  var mill = zeroed_mill(0, :minus_radius, job: plate_with("15.02, 12.03\n40, 38"))
  drill_from_below(edit mill, 15_000, 12_050)
  expect causes(mill) == [(:between, -20, 20)]

  // Every hole of such a drawing lists the cause, even one that's on its marks.
  drill_from_below(edit mill, 40_000, 38_000)
  expect causes(mill) == []
  expect inspect(mill).findings[1].shares.map(share => share.cause) == Cause.all
}

test "a drawing whose figures are all on divisions lists five causes" {
  var mill = zeroed_mill(0, :minus_radius, job: plate_with("15.05, 12"))
  drill_from_below(edit mill, 15_050, 12_000)
  expect inspect(mill).findings[0].shares.size == 5
}

test "the guess at an allowance counts from the number to dial" {
  // 16.50 is halfway between the numbers 15 and 18, but past halfway from the figure 14.98.
  var mill = zeroed_mill(0, :zero, job: plate_with("14.98, 12"))
  drill_from_below(edit mill, 16_500, 15_000)
  expect causes(mill) == [(:radius, -3000, 0), (:dialing, 1500, 0), (:between, 20, 0)]
  expect inspect(mill).spoiled_by(:between) == []
}
