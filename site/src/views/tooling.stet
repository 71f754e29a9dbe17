// Whatever is in the spindle, in the scene's millimeters.
import ../rules/job { drill_radius }
import ../rules/tool
import ../rules/units { hundredth, in_mm, mm, mm_text }
import ../shop

pub view Spindle() {
  <path class="centerline" d="M-400 0H400 M0 -100V100"/>
  <g class="tool" class.raised={not shop.machine.is_down and shop.machine.tool != :drill}>
    match shop.machine.tool {
      :gauge => <Gauge reading={shop.machine.gauge_reading()}/>
      :probe => <Probe
        radius={in_mm(shop.machine.job.probe_radius)}
        is_lit={shop.machine.probe_press() is not none}
      />
      :drill => <Drill/>
    }
  </g>
}

// What one turn of the needle is worth, and one mark on its face.
const needle_turn = 2 * mm
const gauge_mark = hundredth

fn needle_degrees(reading: Int) -> F64 { F64(reading * 360) / F64(needle_turn) }

// The bezel's marker keeps the reading from the sweep's left end, until Y is moved.
fn marker() -> Int? {
  left = (try shop.machine.sweep).left
  if left.pose.spindle.y == shop.machine.pose().spindle.y { left.reading } else { none }
}

view Gauge(reading: Int?) {
  live shown = reading else (-tool.gauge_travel / 2)
  live press = in_mm(@shown + tool.gauge_travel / 2)

  <circle class="tool-shadow" cx="2.5" cy="-33" r="23"/>
  <path class="plunger" d="M0 -16V{-@press - 1.0}"/>
  <circle class="ruby" cy={-@press - 1.3} r="1.3"/>
  <rect x="-2.2" y="-16" width="4.4" height="7" rx="0.6" fill="url(#steel)"/>
  <g transform="translate(0 -36.5)">
    <circle r="23" fill="url(#steel)"/>
    <circle class="knurl" r="22.4"/>
    <circle class="face" r="20.5"/>
    for mark in 0..needle_turn / gauge_mark {
      <path
        class="mark"
        d="M0 -20v{if mark % 10 == 0 { 3.0 } else if mark % 5 == 0 { 2.3 } else { 1.6 }}"
        transform="rotate({needle_degrees(mark * gauge_mark)})"
      />
    }
    for step in -4..=5 {
      angle = needle_degrees(step * 200).to_radians()
      <text class="numeral" x={13.8 * angle.sin()} y={1.2 - 13.8 * angle.cos()}>
        "{(step * 20).abs()}"
      </text>
    }
    <text class="numeral" x="-5" y="-4">"−"</text>
    <text class="numeral" x="5" y="-4">"+"</text>
    <text class="numeral unit" y="7.5">"{mm_text(gauge_mark)} mm"</text>
    if marker() is some(marked) {
      <path class="marker" d="M0 -16.5l-2.4 -7h4.8z" transform="rotate({needle_degrees(marked)})"/>
    }
    <path class="needle" d="M-.8 4.5L0 -19.5L.8 4.5z" transform="rotate({needle_degrees(@shown)})"/>
    <circle class="hub" r="1.4"/>
  </g>
}

view Probe(radius: F64, is_lit: Bool) {
  <circle class="lamp" class.lit={is_lit} r={radius + 3.5}/>
  <circle class="cutter" r={radius} fill="url(#steel)"/>
  <circle class="hub" r="0.5"/>
}

pub view Drill() {
  live radius = in_mm(drill_radius)

  <circle class="lamp" r={@radius + 3.5}/>
  <circle class="cutter" r={@radius} fill="url(#steel)"/>
  <path
    class="hub"
    d="M0 0Q.8 .1 .8 -.6Q.3 -1.1 -.2 -.95z M0 0Q-.8 -.1 -.8 .6Q-.3 1.1 .2 .95z"
    transform="scale({@radius})"
  />
}
