// The report's lessons: what to do next time about each cause that spoiled a hole.
import ../rules/inspection { Cause, Finding, Report }
import ../rules/job { hole_name }
import ../rules/mill { Hole, Mill }
import ../rules/units { Axis, Point, division, mm_text }
import ../shop
import ./report_tables { CauseName }
import ./wording { direction, touch_settings }

pub view Lessons(report: Report) {
  <ul class="lessons">
    for cause in Cause.all {
      spoiled = report.spoiled_by(cause)
      first = spoiled.first() else continue
      finding = report.finding(first) else panic("a lesson names only measured holes")
      <li>
        <h3><CauseName cause={cause}/>": {spoiled.map(hole_name).join(", ")}"</h3>
        <p>{lesson(cause, shop.machine, finding)}</p>
      </li>
    }
  </ul>
}

// A lesson takes its numbers and directions from one hole, as its dials were when it was drilled.
fn lesson(cause: Cause, mill: Mill, finding: Finding) -> Text {
  hole = mill.holes.first_where(drilled => drilled.target == finding.target)
    else panic("a lesson names only drilled holes")
  match cause {
    :vise => "The block wasn't square to the table when you zeroed or drilled. Tap the vise straight first, and find the edges afterward."
    :radius => {
      (x, y) = touch_settings(mill.job)
      "At a touch, the spindle is still one radius outside the block. Set X to {x} there, and Y to {y}."
    }
    :backlash => lesson_on_play(mill, hole)
    :edge => "A dial wasn't set from a clean touch on a datum edge. Creep up until the lamp first lights, and set it there."
    :dialing => lesson_on_numbers(hole, finding.share_of(:dialing))
    :between => panic("that's nobody's mistake, and has no lesson")
  }
}

fn lesson_on_play(mill: Mill, hole: Hole) -> Text {
  (x, y) = (mm_text(mill.x.play * division), mm_text(mill.y.play * division))
  x_way = direction(hole.x_zero.way(:x, mill.x.play))
  y_way = direction(hole.y_zero.way(:y, mill.y.play))
  var text = "This mill has {x} of play in X and {y} in Y."
  text += " Come to every hole or new zero the way you found the edges: X {x_way} and Y {y_way}."
  for axis in Axis.all {
    if 0 < hole.zero(axis).pose.slack(axis) < mill.slide(axis).play * division {
      text += " Don't ease the {axis.label} wheel back before you set its dial."
    }
  }

  text
}

// `slip` is how far each dial was past the number that it should have shown.
fn lesson_on_numbers(hole: Hole, slip: Point) -> Text {
  var wrong_dials = List<Text>()
  for axis in Axis.all {
    if slip.along(axis) == 0 { continue }
    shown = hole.zero(axis).reading_at(hole.pose, axis)
    due = shown - slip.along(axis)
    wrong_dials.push("the {axis.label} dial showed {mm_text(shown)} in place of {mm_text(due)}")
  }

  "When the drill went in for hole {hole_name(hole.target)}, {wrong_dials.join(", and ")}."
}
