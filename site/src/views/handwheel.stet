// A handwheel to drag round, with its graduated collar.
import math { tau }
import ../rules/units { Axis, division, divisions_per_turn }
import ../shop

// `angle` is where the hand was when the wheel last moved, in divisions clockwise.
data Grip { pointer: Int, angle: F64? }

const full_turn = F64(divisions_per_turn)

// None near the hub, where a tiny slip of the hand would count as half a turn.
fn hand_angle(event: PointerEvent) -> F64? {
  (x, y) = (event.x - event.width / 2.0, event.y - event.height / 2.0)
  if x.hypot(y) < event.width * 0.08 { none } else { y.atan2(x) / tau * full_turn }
}

fn degrees(divisions: Int) -> F64 { F64(divisions * 360) / full_turn }

pub view Handwheel(axis: Axis) {
  var grip: Grip? = none

  fn follow(event: PointerEvent) {
    held = @grip else return
    if held.pointer != event.id { return }
    (some(from), some(to)) = (held.angle, hand_angle(event)) else {
      @grip = Grip { pointer: event.id, angle: hand_angle(event) }
      return
    }

    // Any part of a division is kept for the next move, so slow drags aren't lost.
    whole = ((to - from + full_turn / 2.0).floor_mod(full_turn) - full_turn / 2.0).round()
    @grip = Grip { pointer: event.id, angle: from + whole }
    if whole != 0.0 { shop.perform(:crank(axis, whole.to_int_clamped())) }
  }

  fn release(event: PointerEvent) {
    if @grip?.pointer == event.id { @grip = none }
  }

  <svg
    class="handwheel"
    class.held={@grip is not none}
    viewBox="-100 -100 200 200"
    role="img"
    aria-label="{axis.label} handwheel"
    on.pointerdown={
      if event.button == 0 { @grip = Grip { pointer: event.id, angle: hand_angle(event) } }
    }
    on.pointermove={follow(event)}
    on.pointerup={release(event)}
    on.pointercancel={release(event)}
  >
    <circle class="housing" r="99"/>
    <circle r="91" fill="url(#steel)"/>
    <g class="collar" transform="rotate({degrees(shop.machine.readings().along(axis) / division)})">
      <Graduations/>
    </g>
    <path class="index" d="M0 -87l-6 -12h12z"/>
    <circle class="housing" r="63"/>
    <g class="spokes" transform="rotate({degrees(shop.machine.slide(axis).wheel)})">
      <path class="spoke" d="M0 0V-52 M0 0L45 26 M0 0L-45 26"/>
      <circle class="rim" r="53" stroke="url(#steel)"/>
      <circle class="handle" cy="-49" r="13"/>
      <circle cy="-49" r="4" fill="url(#steel)"/>
    </g>
    <circle r="15" fill="url(#steel)"/>
    <text class="hub-letter" y="5.5">{axis.label}</text>
  </svg>
}

view Graduations() {
  for mark in 0..divisions_per_turn {
    <g transform="rotate({degrees(-mark)})">
      <path class="mark" d="M0 -91v{if mark % 5 == 0 { 11 } else { 7 }}"/>
      if mark % 10 == 0 {
        <text class="numeral" y="-68">{units.mm_text(mark * division, places: 1)}</text>
      }
    </g>
  }
}
