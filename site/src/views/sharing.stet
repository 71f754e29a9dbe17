// Sending a drawing in a link, and what's said when one doesn't arrive whole.
import browser
import widgets/dialog
import ../address
import ../rules/job { Drawing }

pub view ShareDialog(drawing: Drawing, on.close) {
  var link = address.link_to(drawing)

  <dialog.Dialog class="share" aria-label="Share a drawing" on.close={on.close()}>
    <h2>"Share “{drawing.title}”"</h2>
    <p class="muted">
      "Copy this link, and send it to the class. It holds the whole drawing, and opens in any browser."
    </p>
    <textarea
      aria-label="Link"
      readonly
      autofocus
      value={@link}
      on.focus={select_all(browser.event_of(event.handle)?.target)}
    ></textarea>
    <footer><button on.click={on.close()}>"Close"</button></footer>
  </dialog.Dialog>
}

fn select_all(target: EventTarget?) {
  if target?.as<HTMLTextAreaElement>() is some(field) { field.select() }
}

pub view BadLinkWarning() {
  if address.has_bad_drawing {
    <div class="alert warning bad-link" role="alert">
      <span>"That link's drawing can't be used."</span>
      <button class="small" on.click={address.dismiss_warning()}>"Dismiss"</button>
    </div>
  }
}
