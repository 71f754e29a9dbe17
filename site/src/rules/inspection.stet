// Measures each hole from the block's true edges, and traces its miss to its causes. Each cause
// is worked out from what happened at the machine. None of them is a remainder.
import ./blame { is_small, leads, may_lead, push, spoils_alone }
import ./good_part {
  good_part_has_right_letters, hits, is_good_part, right_letters_make_a_good_part,
}
import ./job { Job }
import ./mill { Hole, Mill }
import ./shares { due_share, has_due_shares, number_to_dial }
import ./units { Axis, Point, division, squared_distance }
import ./vise
import ./zero { Pose, Zero, true_place }

pub table Cause | label: Str {
  vise          | "Crooked vise"
  radius        | "Probe radius"
  backlash      | "Backlash"
  edge          | "Zero off the edge"
  dialing       | "Wrong number"
  between       | "Between divisions"
}

// No dial can show a figure that's between divisions, so that's nobody's mistake.
pub const mistakes: List<Cause> = [:vise, :radius, :backlash, :edge, :dialing]

pub data Share { key cause: Cause, amount: Point }

pub type Finding {
  pub readonly target: Int,
  pub readonly wanted: Point,
  pub readonly landed: Point,
  pub readonly miss: Point,
  pub readonly shares: List<Share>,
  pub readonly is_good: Bool,
  pub readonly tolerance: Int,
}
  claim @miss.x == @landed.x - @wanted.x and @miss.y == @landed.y - @wanted.y
  claim @is_good == (@miss.x * @miss.x + @miss.y * @miss.y <= @tolerance * @tolerance)
  claim @shares.map(share => share.cause) == mistakes
    or @shares.map(share => share.cause) == Cause.all
  // Being between divisions is never enough to spoil a hole.
  claim @tolerance >= 100 and every share in @shares {
    if share.cause == :between { share.amount.x.abs() <= 25 and share.amount.y.abs() <= 25 }
  }
  // The listed causes add up to the measured miss.
  claim @shares.sum(share => share.amount.x) == @miss.x
  claim @shares.sum(share => share.amount.y) == @miss.y

// A hole's miss along one axis, by cause.
data Trace { vise: Int, radius: Int, backlash: Int, edge: Int, dialing: Int }

fn twist(pose: Pose, axis: Axis) -> Int { vise.twist(pose.spindle, pose.skew).along(axis) }

// The error of a dial that was set at an edge with the radius left out, reversed or doubled.
fn radius_error(job: Job, dial: Zero, axis: Axis) -> Int {
  proper = job.touch_position(axis)
  is_radius_slip = dial.reading == 0 or dial.reading == -proper or dial.reading == 2 * proper
  if dial.basis == :edge and is_radius_slip { proper - dial.reading } else { 0 }
}

// What the student added to the number to dial to allow for how the dial was set, if anything.
// This is a guess at what they meant, from which of the two numbers the dial was nearer to.
fn allowance(job: Job, dial: Zero, axis: Axis, past_number: Int) -> Int {
  shift = dial.reading - job.touch_position(axis)
  if dial.basis == :edge and (past_number - shift).abs() < past_number.abs() { shift } else { 0 }
}

fn trace_axis(job: Job, hole: Hole, axis: Axis) -> Trace {
  claim result.vise == due_share(job, hole, :vise, axis)
    and result.radius == due_share(job, hole, :radius, axis)
    and result.backlash == due_share(job, hole, :backlash, axis)
    and result.edge == due_share(job, hole, :edge, axis)
    and result.dialing == due_share(job, hole, :dialing, axis)

  (dial, drilled) = (hole.zero(axis), hole.pose)
  number = job.numbers(hole.target).along(axis)
  prove number == number_to_dial(job, hole, axis)
  past_number = dial.reading_at(drilled, axis) - number
  allowed = allowance(job, dial, axis, past_number)
  radius = if allowed == 0 { radius_error(job, dial, axis) } else { 0 }
  Trace {
    vise: twist(drilled, axis) - twist(dial.pose, axis),
    radius,
    backlash: dial.pose.slack(axis) - drilled.slack(axis),
    edge: dial.pose.on_block(job).along(axis) - (dial.reading + radius - allowed),
    dialing: past_number - allowed,
  }
}

pub fn measure(job: Job, hole: Hole) -> Finding {
  // A hole is judged by where it is on the block. The dials have no say in that.
  claim result.landed == vise.on_block(job, hole.pose.spindle, hole.pose.skew)
  claim result.target == hole.target and result.wanted == job.targets[hole.target]
  claim result.is_good
    == (result.miss.x * result.miss.x + result.miss.y * result.miss.y
      <= job.tolerance * job.tolerance)

  // Each share has the right size, and is under the right label and axis.
  claim has_due_shares(job, hole, result)

  // The sixth cause is listed just for a drawing that has such a figure.
  spec is_listed = any target in job.targets { target.x % 50 != 0 or target.y % 50 != 0 }
  claim result.shares.size == if is_listed { 6 } else { 5 }

  wanted = job.targets[hole.target]
  numbers = job.numbers(hole.target)
  landed = hole.pose.on_block(job)
  miss = landed.minus(wanted)
  x = trace_axis(job, hole, :x)
  y = trace_axis(job, hole, :y)
  var shares: List<Share> = [
    Share { cause: :vise, amount: Point { x: x.vise, y: y.vise } },
    Share { cause: :radius, amount: Point { x: x.radius, y: y.radius } },
    Share { cause: :backlash, amount: Point { x: x.backlash, y: y.backlash } },
    Share { cause: :edge, amount: Point { x: x.edge, y: y.edge } },
    Share { cause: :dialing, amount: Point { x: x.dialing, y: y.dialing } },
  ]
  if job.has_figure_between_divisions() {
    shares.push(Share { cause: :between, amount: numbers.minus(wanted) })
  }

  prove shares.size == 6 or numbers == wanted
  prove numbers.x == number_to_dial(job, hole, :x) and numbers.y == number_to_dial(job, hole, :y)
  is_good = miss.is_within(job.tolerance)
  Finding { target: hole.target, wanted, landed, miss, shares, is_good, tolerance: job.tolerance }
}

spec fn is_measurement(job: Job, hole: Hole, found: Finding) -> Bool {
  has_due_shares(job, hole, found)
    and found.target == hole.target
    and job.targets.get(hole.target) == found.wanted
    and found.landed.x == true_place(job, hole.pose, :x)
    and found.landed.y == true_place(job, hole.pose, :y)
    and found.tolerance == job.tolerance
}

// Between divisions isn't listed for a drawing that has no such figure, and then has no share.
pub fn Finding.share_of(self, cause: Cause) -> Point {
  claim every share in @shares {
    if share.cause == cause { result == share.amount }
  }

  @shares.first_where(share => share.cause == cause)?.amount else Point {}
}

spec fn has_share(finding: Finding, cause: Cause) -> Bool {
  any share in finding.shares { share.cause == cause and share.amount != Point {} }
}

// Nobody can crank finer than one division, so a share that's less than that on both axes is passed
// over, unless the rest didn't push the hole along its miss.
fn Finding.suspects(self) -> List<Share> {
  claim result == @shares.filter(share => may_lead(share, @shares, @miss))

  sizable = @shares.filter(share => max(share.amount.x.abs(), share.amount.y.abs()) >= division)

  if sizable.any(share => share.amount.dot(@miss) > 0) {
    prove every share in @shares { may_lead(share, @shares, @miss) == not is_small(share) }
    return sizable
  }

  @shares.filter(share => share.cause != :between)
}

// If curing one suspect would save the hole, this is the one whose cure brings it nearest. If not,
// it's the one that pushes it furthest along its miss. A tie goes to the first listed.
pub fn Finding.main_cause(self) -> Cause? {
  claim (result is none) == @is_good
  claim if result is some(cause) { leads(@shares, @miss, @tolerance, cause) }

  // Nobody is blamed for a figure that no dial can show.
  claim result != :between

  // A cause that has no share in a miss is never blamed for it.
  claim if result is some(cause) { has_share(self, cause) }

  // Nor does one lead that only pushed the hole across its miss, or back toward its place.
  claim every share in @shares {
    if result == share.cause { push(share, @miss) > 0 }
  }

  // A small share leads only if every share that pushed the hole along its miss is small too.
  claim every share in @shares {
    if result == share.cause and is_small(share) {
      every other in @shares { is_small(other) or push(other, @miss) <= 0 }
    }
  }

  if @is_good { return none }
  suspects = @suspects()
  best_cure = try suspects.min_by(share => @miss.minus(share.amount).length_squared())
  if @miss.minus(best_cure.amount).is_within(@tolerance) { return best_cure.cause }
  proof some_mistake_pushes(self)
  prove any share in suspects { push(share, @miss) > 0 }
  suspects.max_by(share => share.amount.dot(@miss))?.cause
}

// Between divisions is too short to make up a misplaced hole's miss.
proof fn some_mistake_pushes(finding: Finding) {
  require not finding.is_good
  claim any share in finding.shares { share.cause != :between and push(share, finding.miss) > 0 }

  spec (shares, miss) = (finding.shares, finding.miss)

  // The first five shares are the mistakes, and `rest` is Between divisions.
  spec rest = if shares.size == 6 { shares[5].amount } else { Point {} }
  prove 2 * miss.x * rest.x <= miss.x * miss.x + 625
  prove 2 * miss.y * rest.y <= miss.y * miss.y + 625
  some_share_pushes(shares[..5], miss)
}

// If the shares together push some way, so does one of them.
proof fn some_share_pushes(shares: [Share], way: Point) {
  spec (x, y) = (shares.sum(share => share.amount.x), shares.sum(share => share.amount.y))
  claim if x * way.x + y * way.y > 0 {
    any share in shares { share.amount.x * way.x + share.amount.y * way.y > 0 }
  }
}

pub data Report { job: Job, findings: List<Finding> }

pub type Verdict = accepted | unfinished | scrap

pub fn inspect(mill: Mill) -> Report {
  // No hole escapes the inspector.
  claim result.job == mill.job
  claim is_permutation(
    result.findings.map(found => found.target),
    mill.holes.map(hole => hole.target),
  )

  // Each finding is the measurement of its own hole, and they're listed by letter.
  claim every found in result.findings {
    any hole in mill.holes { is_measurement(mill.job, hole, found) }
  }

  claim every at in 1..result.findings.size {
    result.findings[at - 1].target < result.findings[at].target
  }

  // A good part is accepted, whatever the dials read and in whatever order it was drilled.
  claim if is_good_part(mill) { result.verdict() == :accepted } by {
    good_part_has_right_letters(mill)
  }

  // No other part is accepted, and a part is scrap just when one of its holes is out of place.
  claim if result.verdict() == :accepted { is_good_part(mill) } by {
    right_letters_make_a_good_part(mill)
  }

  claim (result.verdict() == :scrap)
    == (any hole in mill.holes { not hits(mill.job, hole, hole.target) })

  var findings = List<Finding>()
  for done, hole in mill.holes {
    invariant findings.size == done
    invariant every at in 0..done { is_measurement(mill.job, mill.holes[at], findings[at]) }

    findings.push(measure(mill.job, hole))
  }

  spec measured = findings
  prove every at, hole in mill.holes {
    measured[at].target == hole.target and measured[at].is_good == hits(mill.job, hole, hole.target)
  }

  prove measured.all_distinct(finding => finding.target)
  findings.sort_by(finding => finding.target)
  prove findings.all_distinct(finding => finding.target)
  prove (any found in findings { not found.is_good })
    == (any found in measured { not found.is_good })
  prove (any found in measured { not found.is_good })
    == (any hole in mill.holes { not hits(mill.job, hole, hole.target) })
  Report { job: mill.job, findings }
}

pub fn Report.verdict(self) -> Verdict {
  claim (result == :scrap) == (any finding in @findings { not finding.is_good })
  claim if result != :scrap {
    (result == :accepted) == (@findings.size == @job.targets.size)
  }

  if @findings.any(finding => not finding.is_good) { return :scrap }
  if @findings.size == @job.targets.size { :accepted } else { :unfinished }
}

// None if that hole hasn't been drilled.
pub fn Report.finding(self, target: Int) -> Finding? {
  @findings.first_where(found => found.target == target)
}

pub fn Report.worst(self) -> Finding? {
  claim (result is none) == @findings.is_empty()
  claim if result is some(worst) {
    @findings.has(worst) and every other in @findings {
      squared_distance(Point {}, other.miss) <= squared_distance(Point {}, worst.miss)
    }
  }

  @findings.max_by(finding => finding.miss.length_squared())
}

spec fn earns_lesson(finding: Finding, cause: Cause) -> Bool {
  not finding.is_good
    and (leads(finding.shares, finding.miss, finding.tolerance, cause)
      or spoils_alone(finding.shares, finding.tolerance, cause))
}

proof fn between_earns_no_lesson(finding: Finding) { claim not earns_lesson(finding, :between) }

// The misplaced holes that a cause led, or would have spoiled by itself.
pub fn Report.spoiled_by(self, cause: Cause) -> List<Int> {
  // A lesson names only misplaced holes in which its cause has a share.
  claim every target in result {
    any finding in @findings {
      finding.target == target and not finding.is_good and has_share(finding, cause)
    }
  }

  claim if cause == :between { result.is_empty() }

  // It names all the holes that it should, in the report's order.
  claim result
    == @findings.filter(finding => earns_lesson(finding, cause)).map(finding => finding.target)

  prove every finding in @findings { not earns_lesson(finding, :between) } by {
    between_earns_no_lesson(finding)
  }

  @findings
    .filter(finding => not finding.is_good and finding.blames(cause))
    .map(finding => finding.target)
}

fn Finding.blames(self, cause: Cause) -> Bool {
  claim if not @is_good { result == earns_lesson(self, cause) }

  @main_cause() == cause
    or @shares.any(share => share.cause == cause and not share.amount.is_within(@tolerance))
}
