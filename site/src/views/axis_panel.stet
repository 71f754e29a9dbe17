// Everything for one axis: its handwheel, its readout, and a look inside its nut.
import ../rules/slide { Slide }
import ../rules/units { Axis, division, mm_text, setting_text, signed_mm_text }
import ../rules/zero { Preset }
import ../shop
import ./handwheel { Handwheel }

pub view AxisPanel(axis: Axis) {
  live is_set = shop.machine.zero(axis).basis != :unset

  <section class="panel axis axis-{axis.name}" aria-label="{axis.label} axis">
    <div class="wheel"><Handwheel axis={axis}/></div>
    <p class="readout" class.unset={not @is_set}>
      <span class="eyebrow">
        "{axis.label} dial" if not @is_set { <small>"not set"</small> }
      </span>
      <span class="reading">{mm_text(shop.machine.readings().along(axis))}</span>
    </p>
    <div class="steps">
      for divisions in [-100, -10, -1, 1, 10, 100] {
        <CrankButton axis={axis} divisions={divisions}/>
      }
    </div>
    <div class="presets">
      <span class="eyebrow">"Set dial to"</span>
      for preset in Preset.all {
        reading = setting_text(preset.radii * shop.machine.job.probe_radius)
        <button
          aria-label="Set the {axis.label} dial to {reading}"
          on.click={shop.perform(:set_dial(axis, preset))}
        >
          {reading}
        </button>
      }
    </div>
    if shop.step is not none { <Cutaway slide={shop.machine.slide(axis)}/> }
  </section>
}

// A click cranks once, and holding the button down goes on cranking.
view CrankButton(axis: Axis, divisions: Int) {
  var is_held = false
  var has_repeated = false
  live places = if divisions % 100 == 0 { 0 } else if divisions % 10 == 0 { 1 } else { 2 }
  live amount = signed_mm_text(divisions * division, places: @places)

  task repeat {
    run while @is_held

    await sleep(350ms)
    @has_repeated = true
    loop {
      shop.perform(:crank(axis, divisions))
      await sleep(100ms)
    }
  }

  // A button that's let go while another window has the focus is never reported.
  task let_go {
    run while @is_held

    await Window.wait_for(["blur"])
    @is_held = false
  }

  <button
    aria-label="Crank {axis.label} {@amount}"
    on.pointerdown={(@is_held, @has_repeated) = (event.button == 0, false)}
    on.pointerup={@is_held = false}
    on.pointerleave={@is_held = false}
    on.pointercancel={@is_held = false}
    on.click={
      if event.click_count == 0 or not @has_repeated { shop.perform(:crank(axis, divisions)) }
    }
  >
    {@amount}
  </button>
}

// The screw's thread inside the nut, with the gap drawn far larger than life.
view Cutaway(slide: Slide) {
  live gap = 2 * slide.play
  live is_floating = slide.play_ahead() > 0 and slide.play_behind() > 0

  <figure class="cutaway" class.adrift={@is_floating}>
    <svg viewBox="0 0 240 30" aria-hidden="true">
      <rect class="nut" width="240" height="20"/>
      for tooth in 0..5 {
        <rect class="gap" x={8 + 48 * tooth} y="7" width={16 + @gap} height="14"/>
      }
      <g class="thread" transform="translate({2 * slide.play_behind()} 0)">
        <rect x="-30" y="21" width="270" height="9"/>
        for tooth in 0..5 { <rect x={8 + 48 * tooth} y="8" width="16" height="14"/> }
      </g>
    </svg>
    <figcaption>
      <span class="play">"← {mm_text(slide.play_behind() * division)}"</span>
      <span>
        if @is_floating { "table stands still" } else { "play in the nut" }
      </span>
      <span class="play">"{mm_text(slide.play_ahead() * division)} →"</span>
    </figcaption>
  </figure>
}
