import widgets/dialog
import widgets/shortcuts
import ../keys

pub view Help(on.close) {
  <dialog.Dialog class="help" aria-label="How the mill works" on.close={on.close()}>
    // The focus would otherwise start on Close, and scroll a phone to the end.
    <h2 tabindex="-1" autofocus>"Most ruined parts are lost before cutting starts"</h2>
    <div class="columns">
      <div class="stack wide">
        <p>
          "You're looking down on a mill. The spindle stays put, and two handwheels slide the table under it: 5 mm for a turn, and 0.05 for each mark. Drag a wheel round, or hold its buttons."
        </p>
        <p>
          <b>"A crooked vise "</b>
          "turns your whole pattern. Sweep the gauge along the jaw, and tap until the needle stands still."
        </p>
        <p>
          <b>"The probe is round. "</b>
          "When its side touches an edge, the spindle is still one radius away. Set the dial to say so."
        </p>
        <p>
          <b>"Backlash "</b>
          "is free play in a screw. Reverse a wheel, and its dial counts on while the table stands still. So end every move turning the same way."
        </p>
      </div>
      <shortcuts.Sheet commands={keys.commands}/>
    </div>
    <footer><button on.click={on.close()}>"Close"</button></footer>
  </dialog.Dialog>
}
