// The strip of advice above the mill.
import icons { Icon }
import ../demo
import ../rules/method { Step }
import ../rules/student { Student }
import ../shop
import ./advice { Advice, advice, narration }

pub view Instructor(step: Step) {
  <Strip said={advice(shop.machine, step)}><Shortcut step={step}/></Strip>
}

pub view Commentary(student: Student) {
  <Strip said={narration(student, shop.machine.tool)}>
    <button autofocus on.click={demo.skip_to_report()}>"Skip ahead"</button>
    <button on.click={demo.leave()}>"Stop"</button>
  </Strip>
}

view Strip(said: Advice, children: view()) {
  <section class="panel instructor" aria-label="Advice" tabindex="-1">
    <Icon name={icons.hard_hat} class="badge-icon wide-only"/>
    <p role="status"><strong>{said.order}</strong><span>{said.reason}</span></p>
    <div class="buttons">children()</div>
  </section>
}

view Shortcut(step: Step) {
  if step.spot() is some(spot) {
    <button class="primary" on.click={shop.feed_to(spot)}>
      if step is :sweep(_) { "Sweep" } else { "Feed there" }
    </button>
  }
  match step {
    :needs_squaring => <button class="primary" on.click={shop.go_to(:square)}>
      "Fit the gauge"
    </button>
    :squared | :needs_edges | :shifted_zero(_) => {
      <button class="primary" on.click={shop.go_to(:edges)}>"Fit the probe"</button>
    }
    :zeroed => <button class="primary" on.click={shop.go_to(:drill)}>"Fit the drill"</button>
    :finished => <button class="primary" on.click={shop.go_to(:inspect)}>"Inspect the part"</button>
    else => {}
  }
}
