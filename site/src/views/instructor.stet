// The strip of advice above the mill.
import icons { Icon }
import ../rules/method { Step }
import ../shop
import ./advice { advice }

pub view Instructor(step: Step) {
  live said = advice(shop.machine, step)

  <section class="panel instructor" aria-label="Advice" tabindex="-1">
    <Icon name={icons.hard_hat} class="badge-icon wide-only"/>
    <p role="status"><strong>{@said.order}</strong><span>{@said.reason}</span></p>
    <Shortcut step={step}/>
  </section>
}

view Shortcut(step: Step) {
  if step.spot() is some(spot) {
    <button class="primary" on.click={shop.feed_to(spot)}>
      if step is :sweep(_) { "Sweep" } else { "Feed there" }
    </button>
  }
  match step {
    :squared | :needs_edges => <button class="primary" on.click={shop.go_to(:edges)}>
      "Fit the probe"
    </button>
    :zeroed => <button class="primary" on.click={shop.go_to(:drill)}>"Fit the drill"</button>
    :finished => <button class="primary" on.click={shop.go_to(:inspect)}>"Inspect the part"</button>
    else => {}
  }
}
