// The inspection report.
import ../demo
import ../logbook
import ../rules/inspection { Finding, Report, inspect }
import ../rules/job { hole_name }
import ../rules/student { Student }
import ../rules/units { mm }
import ../shop
import ./lessons { Lessons }
import ./plots { MissPlot, PartPlot }
import ./printed_lengths { printed_lengths }
import ./report_tables { FindingsTable, SharesTable }

// `children` are the buttons for what to do next.
pub view Inspection(children: view()) {
  live report = inspect(shop.machine)
  live verdict = @report.verdict()
  live summary = summarize(@report, demo.student)

  <main class="report light">
    <header>
      <div>
        <p class="eyebrow">"Inspection report · {@report.job.title} · Mill {shop.mill_number}"</p>
        <h2>{@summary.heading}</h2>
      </div>
      <p class="stamp stamp-{@verdict.name}">{@verdict.name}</p>
      <label class="units">
        <input
          type="checkbox"
          role="switch"
          checked={logbook.shows_inches}
          on.change={logbook.set_inches(checked)}
        />
        "Inches"
      </label>
      <div class="row next">children()</div>
    </header>
    if logbook.shows_inches {
      <p class="units-note">
        "Measurements are in inches. Lessons are in millimeters, like the dials."
      </p>
    }
    if @report.worst() is some(worst) {
      <Lessons report={@report}/>
      <Measurements report={@report} worst={worst}/>
    }
    if @summary.note is some(note) { <p class="muted">{note}</p> }
  </main>
}

// A report that has no hole to show says why, in its `note`.
data Summary { heading: Text, note: Text? = none }

// `student` is the imaginary one who made the part, if this is a demonstration.
fn summarize(report: Report, student: Student?) -> Summary {
  (drilled, total) = (report.findings.size, report.job.targets.size)
  misplaced = report.findings.count(finding => not finding.is_good)
  match report.verdict() {
    :accepted if total == 1 => Summary { heading: "The hole is where the drawing wants it." }
    :accepted => Summary { heading: "All {total} holes are where the drawing wants them." }
    :scrap => Summary {
      heading: "{misplaced.with_noun("hole is", "holes are")} out of place, of {drilled} drilled.",
    }
    :unfinished if drilled > 0 => Summary {
      heading: "Good so far, with {total - drilled} still to drill.",
    }
    :unfinished if student == :hasty => Summary {
      heading: "The hasty student missed the block.",
      note: "They forgot the probe's radius when they set the dials, so the drill was off the block at every hole.",
    }
    :unfinished => Summary {
      heading: "There's nothing to measure yet.",
      note: "Drill at least one hole, and the inspector will measure it from the block's true edges.",
    }
  }
}

view Measurements(report: Report, worst: Finding) {
  var chosen = worst.target

  // A miss that spoils a part is often too small to see, so it starts out about 5 mm long.
  var times = if worst.is_good { 1 } else { (5 * mm / worst.miss.length()).clamp(1, 20) }
  live finding = report.finding(@chosen) else worst
  live lengths = printed_lengths(@finding)

  <div class="measurements">
    <section>
      <h3>"Where the holes landed"</h3>
      <PartPlot report={report} times={@times} chosen={@chosen} on.choose={@chosen = value}/>
      <label>
        <span>
          if @times == 1 { "Misses at true size" } else { "Misses exaggerated ×{@times}" }
        </span>
        <input
          type="range"
          aria-label="Exaggerate the misses"
          min="1"
          max="20"
          value={edit @times}
        />
      </label>
      <FindingsTable report={report} chosen={@chosen} on.choose={@chosen = value}/>
    </section>
    <section class="traced">
      <h3>
        "Hole {hole_name(@finding.target)}, wanted at X {@lengths.wanted.x}, Y {@lengths.wanted.y}"
      </h3>
      <MissPlot finding={@finding} allowed={@lengths.tolerance}/>
      <SharesTable lengths={@lengths}/>
    </section>
  </div>
}
