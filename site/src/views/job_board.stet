// The dialog in which a job is chosen.
import icons { Icon }
import widgets/dialog
import ../logbook
import ../rules/draft { Draft, draft_of }
import ../rules/job { Drawing, Job, Standard, description }
import ../rules/units { mm_text, short_mm_text }
import ../shop
import ./drawing { Blueprint }
import ./drawing_form { DrawingForm }
import ./sharing { ShareDialog }

pub view JobBoard(on.close) {
  var is_entering = false
  var editing: Drawing? = none
  var sharing: Drawing? = none

  <dialog.Dialog class="job-board" aria-label="Choose a job" on.close={on.close()}>
    <header class="row">
      // The focus would otherwise start on a button that throws the part away.
      <h2 tabindex="-1" autofocus>"Choose a job"</h2>
      <button class="end" on.click={@is_entering = true}>
        <Icon name={icons.plus}/>"New drawing"
      </button>
    </header>
    <p class="muted">
      "Each starts with a fresh block and a crooked vise. The part you're working on is thrown away."
    </p>
    <div class="jobs" tabindex="-1">
      for standard in Standard.all {
        <Card job={standard.job()} about={description(standard)} on.start={on.close()}/>
      }
      for entry in logbook.shelf.entries key entry.drawing {
        drawing = entry.drawing
        <Card job={drawing} about={outline(drawing)} on.start={on.close()}>
          <div class="upkeep">
            <Upkeep verb="Edit" job={drawing} on.click={@editing = drawing}/>
            <Upkeep verb="Share" job={drawing} on.click={@sharing = drawing}/>
            <Upkeep verb="Delete" job={drawing} on.click={await ask_to_delete(drawing)}/>
          </div>
        </Card>
      }
    </div>
    <footer><button on.click={on.close()}>"Keep working"</button></footer>
  </dialog.Dialog>
  if @is_entering {
    <DrawingForm
      heading="New drawing"
      start={Draft {}}
      on.save={
        logbook.add_drawing(value)
        @is_entering = false
      }
      on.close={@is_entering = false}
    />
  }
  if @editing is some(before) {
    <DrawingForm
      heading="Edit drawing"
      start={draft_of(before)}
      on.save={
        logbook.edit_drawing(before, value)
        @editing = none
      }
      on.close={@editing = none}
    />
  }
  if @sharing is some(drawing) {
    <ShareDialog drawing={drawing} on.close={@sharing = none}/>
  }
  <dialog.ConfirmDialog/>
}

fn ask_to_delete(take drawing: Drawing) {
  is_sure = await dialog.confirm(
    "Delete “{drawing.title}”?",
    detail: "Its best result goes with it.",
    accept: "Delete",
    is_destructive: true,
  )
  if is_sure { logbook.delete_drawing(drawing) }
}

// `children` are any buttons besides Start.
view Card(job: Job, about: Str, on.start, children: view()) {
  <article>
    <div class="print"><Blueprint job={job}/></div>
    <h3>{job.title}</h3>
    <p>{about}</p>
    <p class="record" class.success={logbook.best_miss(job) is not none}>{result_text(job)}</p>
    <button
      aria-label="Start the {job.title}"
      on.click={
        shop.start(job)
        on.start()
      }
    >
      "Start"
    </button>
    children()
  </article>
}

view Upkeep(verb: Str, job: Job, ...button) {
  <button ... class="ghost" aria-label="{verb} the {job.title}">{verb}</button>
}

fn outline(job: Job) -> Text {
  holes = job.targets.size.with_noun("hole", "holes")
  corner = "{job.datum.y_edge} {job.datum.x_edge}"
  "{holes}, measured from the {corner}. The probe's radius is {short_mm_text(job.probe_radius)}."
}

fn result_text(job: Job) -> Text {
  best = logbook.best_miss(job) else return "To pass: within {mm_text(job.tolerance)} mm"
  "Passed: within {mm_text(best, places: 3)} mm"
}
