// The table, the vise and the block, in the scene's millimeters.
import ../rules/job { Job, drill_radius, hole_name }
import ../rules/mill { Hole }
import ../rules/units { in_mm }
import ../rules/vise

const jaw_half = in_mm(vise.jaw_half_width)
const jaw_back = in_mm(vise.jaw_back)

pub view Metals() {
  <defs>
    <linearGradient id="bed" x2="1" y2="0.35">
      <stop offset="0" stop-color="#283134"/>
      <stop offset="0.5" stop-color="#4d595d"/>
      <stop offset="1" stop-color="#283134"/>
    </linearGradient>
    <linearGradient id="steel" x2="1" y2="0.4">
      <stop offset="0" stop-color="#8f9ca3"/>
      <stop offset="0.4" stop-color="#dbe3e7"/>
      <stop offset="1" stop-color="#87949b"/>
    </linearGradient>
    <linearGradient id="brass" x2="1" y2="1">
      <stop offset="0" stop-color="#c39b48"/>
      <stop offset="0.45" stop-color="#f0d58d"/>
      <stop offset="1" stop-color="#b98f3e"/>
    </linearGradient>
    <pattern id="grinding" width="90" height="5" patternUnits="userSpaceOnUse">
      <path class="grain" d="M0 .6h62 M25 2.1h65 M0 3.7h31 M44 3.7h46"/>
    </pattern>
    <pattern id="cutter-marks" width="2.5" height="56" patternUnits="userSpaceOnUse">
      <path class="cutter-mark" d="M0 0q10 28 0 56 M-2.5 0q10 28 0 56 M-5 0q10 28 0 56"/>
    </pattern>
  </defs>
}

pub view Table() {
  <rect x="-330" y="-76" width="660" height="202" rx="5" fill="url(#bed)"/>
  <rect x="-330" y="-76" width="660" height="202" fill="url(#grinding)"/>
  for middle in [-38, 25, 88] {
    <rect class="slot" x="-320" y={middle - 6} width="640" height="12" rx="6"/>
  }
}

pub view Vise(opening: F64) {
  live casting = "M-50 -12h100v22h26a15 15 0 0 1 0 30h-26v92h-100v-92h-26a15 15 0 0 1 0 -30h26z"

  <path class="shadow" d={@casting} transform="translate(2 3)"/>
  <path class="casting" d={@casting}/>
  <rect x="-44" y="0" width="88" height="126" fill="url(#steel)" opacity="0.55"/>
  <rect class="slot" x="-13" y="0" width="26" height="126"/>
  <path class="screw" d="M0 {opening}V150"/>
  <path class="thread" d="M0 {opening}V128"/>
  <Bolt x={in_mm(vise.pivot.x)} label="PIVOT"/>
  <Bolt x={in_mm(-vise.pivot.x)} label="TAP"/>
  <rect
    class="shadow"
    x={1.5 - jaw_half}
    y={opening + 2.5}
    width={2.0 * jaw_half}
    height="28"
    rx="4"
  />
  <rect class="casting" x={-jaw_half} y={opening + 2.0} width={2.0 * jaw_half} height="26" rx="4"/>
  <rect class="jaw" x={-jaw_half} y={opening} width={2.0 * jaw_half} height="8" fill="url(#steel)"/>
  <rect
    class="jaw"
    x={-jaw_half}
    y={-jaw_back}
    width={2.0 * jaw_half}
    height={jaw_back}
    fill="url(#steel)"
  />
  <text class="engraving" y="-5.6">"FIXED JAW"</text>
}

view Bolt(x: F64, label: Str) {
  <g transform="translate({x} {in_mm(-vise.pivot.y)})">
    <circle class="washer" r="7.5"/>
    <path class="jaw" d="M6 0L3 5.2H-3L-6 0L-3 -5.2H3z" fill="url(#steel)"/>
    <circle class="washer" r="2.6"/>
    <text class="engraving painted" y="12.2">{label}</text>
  </g>
}

// A class's holes may have no room beside them for their letters.
pub fn has_letters_inside(job: Job) -> Bool { job.standard is none }

pub view Block(job: Job, holes: [Hole]) {
  live datum = vise.datum(job)
  live outline =
    "M{in_mm(-job.width / 2)} 0h{in_mm(job.width)}v{in_mm(job.depth)}h{in_mm(-job.width)}z"

  <path class="shadow" d={@outline} transform="translate(1.5 2)"/>
  <path d={@outline} fill="url(#brass)"/>
  <path d={@outline} fill="url(#cutter-marks)"/>
  <g transform="translate({in_mm(@datum.x)} {in_mm(-@datum.y)})">
    <DatumMark/>
    for hole in holes key hole.target {
      place = hole.pose.on_block(job)
      <g class="drilled" transform="translate({in_mm(place.x)} {in_mm(-place.y)})">
        <circle class="hole" r={in_mm(drill_radius)}/>
        if has_letters_inside(job) {
          <text class="engraving painted" y="1.1">{hole_name(hole.target)}</text>
        } else {
          <text class="engraving" x="6" y="-2.5">{hole_name(hole.target)}</text>
        }
      </g>
    }
  </g>
}

pub view DatumMark() {
  <circle class="datum" r="2.2"/>
  <path class="datum-quarters" d="M-2.2 0H2.2A2.2 2.2 0 0 0 0 -2.2V2.2A2.2 2.2 0 0 1 -2.2 0"/>
}
