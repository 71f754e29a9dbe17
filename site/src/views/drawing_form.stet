// The dialog in which a drawing is entered or edited.
import router
import widgets/dialog
import ../rules/draft { Draft, Problem }
import ../rules/job { Corner, Drawing, figure_limits, hole_name, probe_radii }
import ../rules/units { mm_text, short_mm_text }
import ./drawing { Sketch }

const question = "Throw away what you typed?"

pub view DrawingForm(heading: Str, start: Draft, on.save: Drawing, on.close) {
  var draft = start
  var is_asking = false
  live is_changed = @draft != start

  // Nobody is told off for a field that they haven't got to yet.
  var is_refused = false
  live problems: List<Problem> = if @is_refused { @draft.problems() } else { [] }

  fn save() {
    if @draft.drawing() is some(drawing) { return on.save(drawing) }
    @is_refused = true
    Window.scroll_into_view("problems")
  }

  fn back_out() {
    if @is_changed { @is_asking = not @is_asking } else { on.close() }
  }

  // If Escape is left to the browser, a few presses in a row close every dialog without asking.
  fn take_escape(event: KeyEvent) {
    if event.key != "Escape" { return }
    event.prevent_default()
    if not event.repeat { back_out() }
  }

  task guard_draft {
    run while @is_changed

    await router.ask_before_leaving(question)
  }

  <dialog.AlertDialog
    class="drawing-form"
    aria-label={heading}
    on.close={back_out()}
    on.keydown={take_escape(event)}
  >
    <h2>{heading}</h2>
    <form on.submit={save()}>
      <div class="fields">
        <label class="whole-row">
          "Title" <input aria-invalid={@problems.has(:title)} value={edit @draft.title}/>
        </label>
        <Figure label="Width" is_wrong={@problems.has(:width)} typed={edit @draft.width}/>
        <Figure label="Depth" is_wrong={@problems.has(:depth)} typed={edit @draft.depth}/>
        <Figure
          label="Tolerance"
          is_wrong={@problems.has(:tolerance)}
          typed={edit @draft.tolerance}
        />
        <label class="datum-field">
          "Datum"
          <select value={edit @draft.datum}>
            for corner in Corner.all {
              <option value={corner.name}>{corner_name(corner)}</option>
            }
          </select>
        </label>
        <label>
          "Probe radius"
          <select value={edit @draft.probe_radius}>
            for radius in probe_radii { <option value="{radius}">{short_mm_text(radius)}</option> }
          </select>
        </label>
        <label class="whole-row">
          "Holes"
          <textarea
            aria-describedby="holes-hint"
            aria-invalid={@problems.any(is_about_holes)}
            spellcheck="false"
            value={edit @draft.holes}
          ></textarea>
        </label>
        <small id="holes-hint" class="whole-row muted">
          "One to a line, as X, Y. All figures are millimeters. {hole_limits(@draft)}"
        </small>
      </div>
      <div class="preview">
        if @draft.block() is some((width, depth)) {
          <Sketch
            label="The drawing so far"
            width={width}
            depth={depth}
            datum={@draft.datum}
            places={@draft.places()}
            letters_inside={true}
          />
        } else {
          <p>"The picture needs a width of 20 to 100, and a depth of 20 to 60."</p>
        }
      </div>
      <div id="problems" class="problems" role="alert">
        for index, problem in @problems key index { <p>{problem_text(problem, @draft)}</p> }
      </div>
      <footer>
        <button type="button" on.click={on.close()}>"Cancel"</button>
        <button class="primary">"Save"</button>
      </footer>
    </form>
  </dialog.AlertDialog>
  if @is_asking {
    <dialog.AlertDialog
      aria-label={question}
      on.close={@is_asking = false}
      on.keydown={take_escape(event)}
    >
      <h2>{question}</h2>
      <footer>
        <button autofocus on.click={@is_asking = false}>"Keep editing"</button>
        <button class="danger" on.click={on.close()}>"Throw away"</button>
      </footer>
    </dialog.AlertDialog>
  }
}

view Figure(label: Str, is_wrong: Bool, edit typed: Text) {
  <label>{label}<input aria-invalid={is_wrong} value={edit @typed}/></label>
}

table corner_name(corner: Corner) -> Str {
  :front_left  => "Front left"
  :front_right => "Front right"
  :back_left   => "Back left"
  :back_right  => "Back right"
}

fn is_about_holes(problem: Problem) -> Bool { problem is not :title | :width | :depth | :tolerance }

fn hole_limits(draft: Draft) -> Text {
  (width, depth) = draft.block() else return ""
  (left, right) = figure_limits(width, draft.datum.inward.x)
  (front, back) = figure_limits(depth, draft.datum.inward.y)
  across = "{short_mm_text(left)} to {short_mm_text(right)}"
  "From this datum, X can be {across}, and Y {short_mm_text(front)} to {short_mm_text(back)}."
}

fn problem_text(problem: Problem, draft: Draft) -> Text {
  match problem {
    :title => "Title: give 1 to 40 characters, not all spaces."
    :width => "Width: give a whole number from 20 to 100."
    :depth => "Depth: give a whole number from 20 to 60."
    :tolerance => "Tolerance: give 0.15 to 1, with two decimals at most."
    :hole_count => "Holes: give one to twelve, one to a line."
    :unreadable(hole) =>
      "Hole {hole_name(hole)}: give two figures as X, Y, with two decimals at most."
    :near_edge(hole) =>
      "Hole {hole_name(hole)}: keep its center at least 4 inside every edge. {hole_limits(draft)}"
    :crowded(hole, later_hole) =>
      "Holes {hole_name(hole)} and {hole_name(later_hole)}: keep their centers at least 7 apart."
  }
}
