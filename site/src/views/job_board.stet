// The dialog in which a job is chosen.
import widgets/dialog
import ../logbook
import ../rules/job { Job, Standard, lesson }
import ../rules/units { mm_text }
import ../shop
import ./drawing { Blueprint }

pub view JobBoard(on.close) {
  <dialog.Dialog class="job-board" aria-label="Choose a job" on.close={on.close()}>
    // The focus would otherwise start on a button that throws the part away.
    <h2 tabindex="-1" autofocus>"Choose a job"</h2>
    <p class="muted">
      "Each starts with a fresh block and a crooked vise. The part you're working on is thrown away."
    </p>
    <div class="jobs">
      for standard in Standard.all {
        job = standard.job()
        <article>
          <div class="print"><Blueprint job={job}/></div>
          <h3>{job.title}</h3>
          <p>{lesson(standard)}</p>
          <p class="record" class.success={logbook.best_miss(job) is not none}>{record(job)}</p>
          <button
            aria-label="Start the {job.title}"
            on.click={
              shop.start(job)
              on.close()
            }
          >
            "Start"
          </button>
        </article>
      }
    </div>
    <footer><button on.click={on.close()}>"Keep working"</button></footer>
  </dialog.Dialog>
}

fn record(job: Job) -> Text {
  best = logbook.best_miss(job) else return "To pass: within {mm_text(job.tolerance)} mm"
  "Passed: within {mm_text(best, places: 3)} mm"
}
