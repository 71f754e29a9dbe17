import ./inspection { Cause, inspect }
import ./job { Job }
import ./mill { faults_of }
import ./vise { Tap }

test "doing as the instructor says makes a good part, on any mill" (job: Job, number: u16) {
  var mill = Mill(job, faults_of(number))
  Student.careful.finish(edit mill)
  expect inspect(mill).verdict() == :accepted
}

type Fumble = crank(axis: Axis, divisions: i8, is_wild: Bool) | tap(Tap) | raise | lower

test "the instructor can rescue a student who has fumbled first" (
  job: Job,
  number: u16,
  fumbles: List<Fumble>,
) {
  var mill = Mill(job, faults_of(number))
  for fumble in fumbles {
    move: Move = match fumble {
      :crank(axis, divisions, is_wild) =>
        :crank(axis, Int(divisions) * if is_wild { 20 } else { 1 })
      :tap(tap) => :tap(tap)
      :raise => :raise
      :lower => :lower
    }

    // Running into something is part of fumbling.
    mill.apply(move) catch _ { continue }
  }

  Student.careful.finish(edit mill)
  expect inspect(mill).verdict() == :accepted
}

test "a hasty student's part shows all three classic mistakes" (job: Job, number: u16) {
  var mill = Mill(job, faults_of(number))
  Student.hasty.finish(edit mill)
  report = inspect(mill)
  expect report.verdict() == :scrap
  for cause in [Cause.vise, Cause.radius, Cause.backlash] {
    expect report.findings.any(
      finding => finding.shares[Int(cause)].amount.length() > job.tolerance
    )
  }
}
