// Magnified pictures of what's too small to see in the scene.
import ../rules/sweep { Sweep }
import ../rules/units { Point, division, in_mm, mm_text, short_mm_text, signed_mm_text }
import ../rules/vise
import ../shop
import ./ironwork { Block }
import ./tooling { Drill }

pub view JawTrace() {
  live reading = shop.machine.gauge_reading().map(microns => signed_mm_text(microns))

  <figure>
    <svg viewBox="-60 -25 120 50" role="img" aria-label="The gauge's readings along the jaw">
      <path class="grid" d="M-50 -21V19 M-25 -21V19 M0 -21V19 M25 -21V19 M50 -21V19"/>
      <path class="level" d="M-56 0H56"/>
      <text x="-50" y="23.4">"left"</text>
      <text x="50" y="23.4">"right"</text>
      if shop.machine.sweep is some(swept) { <Swept sweep={swept}/> }
    </svg>
    <figcaption>
      <span class="sweep-result">{sweep_result()}</span>
      <b class="gauge-reading">{@reading else "off the jaw"}</b>
    </figcaption>
  </figure>
}

// The trace is 18 times as tall as life.
fn trace_y(rise: Int) -> F64 { in_mm(-18 * rise) }

view Swept(sweep: Sweep) {
  live (from, to) = (in_mm(sweep.left.pose.spindle.x), in_mm(sweep.right.pose.spindle.x))

  <path
    class="trace"
    class.square={sweep.shows_square()}
    class.stale={not sweep.is_current(shop.machine.pose())}
    d="M{@from} 0L{@to} {trace_y(sweep.rise())}V0z"
  />
  if shop.machine.gauge_reading() is some(now) {
    <circle
      class="tip"
      cx={in_mm(shop.machine.pose().spindle.x)}
      cy={trace_y(now - sweep.left.reading)}
      r="1.8"
    />
  }
}

fn sweep_result() -> Text {
  swept = shop.machine.sweep else return "Not swept yet"
  if swept.left.pose.skew != shop.machine.skew { return "Tapped since this sweep" }
  "{mm_text(swept.rise().abs())} out in {mm_text(swept.span(), places: 0)} mm"
}

pub view ProbeCloseUp() {
  live radius = shop.machine.job.probe_radius

  <figure>
    <Loupe reach={in_mm(@radius) * 1.5}>
      <g transform="scale({in_mm(@radius) / 20.0})">
        <circle class="ball" class.lit={shop.machine.probe_press() is not none} r="20"/>
        <path class="dimension" d="M-3 0H20 M0 -3V3"/>
        <text class="radius" y="-6">"radius {short_mm_text(@radius)}"</text>
      </g>
    </Loupe>
    <figcaption>
      "Close-up" <b class="contact">{contact(shop.machine.is_down, shop.machine.probe_press())}</b>
    </figcaption>
  </figure>
}

fn contact(is_down: Bool, press: Int?) -> Str {
  if not is_down { return "Raised" }
  depth = press else return "Not touching"
  if depth < division { "Just touching" } else { "Pressed in" }
}

pub view DrillCloseUp() {
  <figure>
    <Loupe reach={8.0}><Drill/></Loupe>
    <figcaption>
      "Close-up"
      <b>"{shop.machine.holes.size} of {shop.machine.job.targets.size} drilled"</b>
    </figcaption>
  </figure>
}

// The block around the spindle, out to `reach` millimeters above and below it.
view Loupe(reach: F64, children: view()) {
  live place = vise.on_vise(shop.machine.pose().spindle, shop.machine.skew)

  <svg viewBox="-60 -25 120 50" role="img" aria-label="A close-up of the spindle and the block">
    <g transform="scale({25.0 / reach})">
      <g class="under-loupe" transform="translate({in_mm(-@place.x)} {in_mm(@place.y)})">
        <Block job={shop.machine.job} holes={shop.machine.holes}/>
      </g>
      children()
    </g>
  </svg>
}
