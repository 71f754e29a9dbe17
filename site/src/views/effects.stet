// The mallet and the chips, which show for a moment in the scene. CSS animates both.
import ../rules/vise { Tap }

pub view Mallet(tap: Tap) {
  // It strikes the vise's right ear, from behind to drive it forward.
  <g transform="translate(74 25) scale(1 {if tap.swing < 0 { 1 } else { -1 }})">
    <g class="swing">
      <rect class="haft" x="5" y="-29.5" width="58" height="5" rx="2"/>
      <rect class="hide" x="-7" y="-39" width="14" height="24" rx="2.5"/>
    </g>
  </g>
}

pub view Chips() {
  for chip in 0..14 {
    <g transform="rotate({chip * 137}) scale({0.7 + F64(chip % 4) * 0.2})">
      <path class="swarf" d="M3 0q1 -2 2 0t2 0"/>
    </g>
  }
}
