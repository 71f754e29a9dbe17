// The inspection report.
import ../demo
import ../logbook
import ../rules/inspection { Cause, Finding, Report, inspect, measure }
import ../rules/job { Job, hole_name }
import ../rules/mill { Hole, Mill }
import ../rules/units { Axis, division, mm, mm_text, setting_text }
import ../shop
import ./advice { direction }
import ./plots { MissPlot, PartPlot }
import ./printed_lengths { printed_lengths }
import ./report_tables { CauseName, FindingsTable, SharesTable }

// `children` are the buttons for what to do next.
pub view Inspection(children: view()) {
  live report = inspect(shop.machine)
  live verdict = @report.verdict()
  live has_missed_block = demo.student == :hasty and @report.findings.is_empty()

  <main class="report light">
    <header>
      <div>
        <p class="eyebrow">"Inspection report · {@report.job.title} · Mill {shop.mill_number}"</p>
        <h2>
          if @has_missed_block {
            "The hasty student missed the block."
          } else {
            "{summary(@report)}"
          }
        </h2>
      </div>
      <p class="stamp stamp-{@verdict.name}">{@verdict.name}</p>
      <label class="units">
        <input
          type="checkbox"
          role="switch"
          checked={logbook.shows_inches}
          on.change={logbook.set_inches(checked)}
        />
        "Inches"
      </label>
      <div class="row next">children()</div>
    </header>
    if logbook.shows_inches {
      <p class="units-note">
        "Measurements are in inches. Lessons are in millimeters, like the dials."
      </p>
    }
    if @report.worst() is some(worst) {
      <Lessons report={@report}/>
      <Measurements report={@report} worst={worst}/>
    } else if @has_missed_block {
      <p class="muted">
        "They forgot the probe's radius when they set the dials, so the drill was off the block at every hole."
      </p>
    } else {
      <p class="muted">
        "Drill at least one hole, and the inspector will measure it from the block's true edges."
      </p>
    }
  </main>
}

fn summary(report: Report) -> Text {
  (drilled, total) = (report.findings.size, report.job.targets.size)
  misplaced = report.findings.count(finding => not finding.is_good)
  match report.verdict() {
    :accepted if total == 1 => "The hole is where the drawing wants it."
    :accepted => "All {total} holes are where the drawing wants them."
    :scrap => "{misplaced.with_noun("hole is", "holes are")} out of place, of {drilled} drilled."
    :unfinished if drilled == 0 => "There's nothing to measure yet."
    :unfinished => "Good so far, with {total - drilled} still to drill."
  }
}

view Measurements(report: Report, worst: Finding) {
  var chosen = worst.target

  // A miss that spoils a part is often too small to see, so it starts out about 5 mm long.
  var times = if worst.is_good { 1 } else { (5 * mm / worst.miss.length()).clamp(1, 20) }
  live finding = report.findings.first_where(found => found.target == @chosen) else worst
  live lengths = printed_lengths(@finding)

  <div class="measurements">
    <section>
      <h3>"Where the holes landed"</h3>
      <PartPlot report={report} times={@times} chosen={@chosen} on.choose={@chosen = value}/>
      <label>
        <span>
          if @times == 1 { "Misses at true size" } else { "Misses exaggerated ×{@times}" }
        </span>
        <input
          type="range"
          aria-label="Exaggerate the misses"
          min="1"
          max="20"
          value={edit @times}
        />
      </label>
      <FindingsTable report={report} chosen={@chosen} on.choose={@chosen = value}/>
    </section>
    <section class="traced">
      <h3>
        "Hole {hole_name(@finding.target)}, wanted at X {@lengths.wanted.x}, Y {@lengths.wanted.y}"
      </h3>
      <MissPlot finding={@finding} allowed={@lengths.tolerance}/>
      <SharesTable lengths={@lengths}/>
    </section>
  </div>
}

view Lessons(report: Report) {
  <ul class="lessons">
    for cause in Cause.all {
      spoiled = report.spoiled_by(cause)
      first = spoiled.first() else continue
      <li>
        <h3><CauseName cause={cause}/>": {spoiled.map(hole_name).join(", ")}"</h3>
        <p>{cure(cause, shop.machine, first)}</p>
      </li>
    }
  </ul>
}

// A lesson takes its numbers and directions from one hole, as its dials were when it was drilled.
fn cure(cause: Cause, mill: Mill, target: Int) -> Text {
  hole = mill.holes.first_where(drilled => drilled.target == target)
    else panic("a lesson names only drilled holes")
  match cause {
    :vise => "The block wasn't square to the table when you zeroed or drilled. Tap the vise straight first, and find the edges afterward."
    :radius => {
      x = setting_text(mill.job.touch_position(:x))
      y = setting_text(mill.job.touch_position(:y))
      "At a touch, the spindle is still one radius outside the block. Set X to {x} there, and Y to {y}."
    }
    :backlash => cure_for_play(mill, hole)
    :edge => "A dial wasn't set from a clean touch on a datum edge. Creep up until the lamp first lights, and set it there."
    :dialing => {
      slips = Axis.all.filter_map(axis => wrong_number(mill.job, hole, axis))
      "When the drill went in for hole {hole_name(target)}, {slips.join(", and ")}."
    }
    :between => panic("that's nobody's mistake, and has no lesson")
  }
}

fn cure_for_play(mill: Mill, hole: Hole) -> Text {
  (x, y) = (mm_text(mill.x.play * division), mm_text(mill.y.play * division))
  x_way = direction(hole.x_zero.way(:x, mill.x.play))
  y_way = direction(hole.y_zero.way(:y, mill.y.play))
  var text = "This mill has {x} of play in X and {y} in Y."
  text += " Come to every hole or new zero the way you found the edges: X {x_way} and Y {y_way}."
  for axis in Axis.all {
    if 0 < hole.zero(axis).pose.slack(axis) < mill.slide(axis).play * division {
      text += " Don't ease the {axis.label} wheel back before you set its dial."
    }
  }

  text
}

fn wrong_number(job: Job, hole: Hole, axis: Axis) -> Text? {
  slip = measure(job, hole).shares[Int(Cause.dialing)].amount.along(axis)
  if slip == 0 { return none }
  shown = hole.zero(axis).reading_at(hole.pose, axis)
  "the {axis.label} dial showed {mm_text(shown)} in place of {mm_text(shown - slip)}"
}
