// The inspection report.
import ../rules/inspection { Cause, Finding, Report, inspect }
import ../rules/job { hole_name }
import ../rules/mill { Mill }
import ../rules/units { division, mm, mm_text, signed_mm_text }
import ../shop
import ./plots { MissPlot, PartPlot }
import ./report_tables { CauseName, FindingsTable, SharesTable }

// `children` are the buttons for what to do next.
pub view Inspection(children: view()) {
  live report = inspect(shop.machine)
  live verdict = @report.verdict()

  <main class="report light">
    <header>
      <div>
        <p class="eyebrow">"Inspection report · {@report.job.title} · Mill {shop.mill_number}"</p>
        <h2>{summary(@report)}</h2>
      </div>
      <p class="stamp stamp-{@verdict.name}">{@verdict.name}</p>
      <div class="row next">children()</div>
    </header>
    if @report.worst() is some(worst) {
      <Lessons report={@report}/>
      <Measurements report={@report} worst={worst}/>
    } else {
      <p class="muted">
        "Drill at least one hole, and the inspector will measure it from the block's true edges."
      </p>
    }
  </main>
}

fn summary(report: Report) -> Text {
  (drilled, total) = (report.findings.size, report.job.targets().size)
  misplaced = report.findings.count(finding => not finding.is_good)
  match report.verdict() {
    :accepted => "All {total} holes are where the drawing wants them."
    :scrap => "{misplaced.with_noun("hole is", "holes are")} out of place, of {drilled} drilled."
    :unfinished if drilled == 0 => "There's nothing to measure yet."
    :unfinished => "Good so far, with {total - drilled} still to drill."
  }
}

view Measurements(report: Report, worst: Finding) {
  var chosen = worst.target

  // A miss that spoils a part is often too small to see, so it starts out about 5 mm long.
  var times = if worst.is_good { 1 } else { (5 * mm / worst.miss.length()).clamp(1, 20) }
  live finding = report.findings.first_where(found => found.target == @chosen) else worst

  <div class="measurements">
    <section>
      <h3>"Where the holes landed"</h3>
      <PartPlot report={report} times={@times} chosen={@chosen} on.choose={@chosen = value}/>
      <label>
        <span>
          if @times == 1 { "Misses at true size" } else { "Misses exaggerated ×{@times}" }
        </span>
        <input
          type="range"
          aria-label="Exaggerate the misses"
          min="1"
          max="20"
          value={edit @times}
        />
      </label>
      <FindingsTable report={report} chosen={@chosen} on.choose={@chosen = value}/>
    </section>
    <section class="traced">
      <h3>
        "Hole {hole_name(@finding.target)}, wanted at X {mm_text(@finding.wanted.x)}, Y {mm_text(@finding.wanted.y)}"
      </h3>
      <MissPlot finding={@finding} tolerance={report.job.tolerance}/>
      <SharesTable finding={@finding}/>
    </section>
  </div>
}

view Lessons(report: Report) {
  <ul class="lessons">
    for cause in Cause.all {
      spoiled = report.spoiled_by(cause)
      if spoiled.is_empty() { continue }
      <li>
        <h3><CauseName cause={cause}/>": {spoiled.map(hole_name).join(", ")}"</h3>
        <p>{cure(cause, shop.machine)}</p>
      </li>
    }
  </ul>
}

fn cure(cause: Cause, mill: Mill) -> Text {
  match cause {
    :vise => "The block wasn't square to the table when you zeroed or drilled. Tap the vise straight first, and find the edges afterward."
    :radius => {
      x = signed_mm_text(mill.job.touch_position(:x), places: 0)
      y = signed_mm_text(mill.job.touch_position(:y), places: 0)
      "At a touch, the spindle is still one radius outside the block. Set X to {x} there, and Y to {y}."
    }
    :backlash => {
      (x, y) = (mm_text(mill.x.play * division), mm_text(mill.y.play * division))
      "This mill has {x} of play in X and {y} in Y. End every move turning the way you did when you set the dial."
    }
    :edge => "A dial wasn't set from a clean touch on a datum edge. Creep up until the lamp first lights, and set it there."
    :dialing => "The dials didn't show the drawing's numbers when the drill went in."
  }
}
