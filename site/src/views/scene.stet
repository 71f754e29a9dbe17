// The mill from above, drawn to scale in millimeters. The spindle stays at the origin while the
// table slides under it. SVG's Y runs down the screen, so every Y from the rules is negated.
import ../demo
import ../rules/units { Point, division, in_mm, mm }
import ../rules/vise
import ../shop
import ./effects { Chips, Mallet }
import ./ironwork { Block, Metals, Table, Vise }
import ./tooling { Spindle }

// The picture is far wider than its frame, which crops it, so its height alone sets the scale.
const view_top = -62.0
const view_height = 152.0

// A click feeds by whole millimeters, which leaves the fine work to the handwheels.
fn feed_to_click(event: PointerEvent) {
  // The browser rounds a click down to a whole pixel, which on a phone is most of a millimeter.
  (x, y) = (event.x + 0.5, event.y + 0.5)
  scale = view_height / event.height
  shop.feed(Point {
    x: whole_mm_turn((x - event.width / 2.0) * scale),
    y: whole_mm_turn(-view_top - y * scale),
  })
}

fn whole_mm_turn(distance: F64) -> Int {
  distance.round().to_int_clamped(-400, 400) * mm / division
}

// Clicks here are only a shortcut. The keyboard has the arrows, and the instructor's buttons.
pub view Scene() {
  <div class="frame" role="presentation" on.click={feed_to_click(event)}>
    <Picture/>
    if not demo.is_on { <p class="hint">"Click anywhere to power-feed there"</p> }
  </div>
}

view Picture() {
  live spindle = shop.machine.pose().spindle
  live degrees = (F64(shop.machine.skew) / 1e6).to_degrees()

  <svg
    class="scene"
    viewBox="-400 {view_top} 800 {view_height}"
    preserveAspectRatio="xMidYMid slice"
    role="img"
    aria-label="The mill's table, from above"
  >
    <Metals/>
    <g class="table" transform="translate({in_mm(-@spindle.x)} {in_mm(@spindle.y)})">
      <Table/>
      <g
        class="vise"
        transform="rotate({(-@degrees).to_fixed(4)} {in_mm(vise.pivot.x)} {in_mm(-vise.pivot.y)})"
      >
        <Vise opening={in_mm(shop.machine.job.depth)}/>
        <Block job={shop.machine.job} holes={shop.machine.holes}/>
      </g>
      if shop.last_move is some(:tap(tap)) { <Mallet key={shop.machine.skew} tap={tap}/> }
      if shop.step?.spot() is some(spot) { <Ring spot={spot}/> }
    </g>
    <Spindle/>
    if shop.last_move == :drill { <Chips/> }
  </svg>
}

// Where the instructor wants the spindle next.
view Ring(spot: Point) {
  <circle
    class="ring"
    role="presentation"
    cx={in_mm(spot.x)}
    cy={in_mm(-spot.y)}
    r="6"
    on.click={
      event.stop_propagation()
      shop.feed_to(spot)
    }
  />
}
