// The inspection report's two pictures.
import ../rules/inspection { Finding, Report }
import ../rules/job { drill_radius, hole_name }
import ../rules/units { Axis, Point, in_mm }
import ./ironwork { DatumMark, Metals, has_letters_inside }

// The whole part, with each miss multiplied by `times`.
pub view PartPlot(report: Report, times: Int, chosen: Int, on.choose: Int) {
  live job = report.job
  live (width, depth) = (in_mm(@job.width), in_mm(@job.depth))

  // A class's block may be deeper, with a hole at its edge whose miss is exaggerated outward.
  live reach = if @job.standard is none { 35 } else { 32 }

  <svg
    viewBox="-60 {-@reach} 120 {2 * @reach}"
    role="img"
    aria-label="The part, with its holes and their proper places"
  >
    <Metals/>
    <g transform="translate({-@width / 2.0} {-@depth / 2.0})">
      <rect class="block" width={@width} height={@depth} fill="url(#brass)"/>
      <rect width={@width} height={@depth} fill="url(#cutter-marks)"/>
    </g>
    <g transform="translate({in_mm(-@job.center().x)} {in_mm(@job.center().y)})">
      <DatumMark/>
      for finding in report.findings key finding.target {
        <circle
          class="landed"
          class.good={finding.is_good}
          cx={in_mm(finding.wanted.x + times * finding.miss.x)}
          cy={in_mm(-finding.wanted.y - times * finding.miss.y)}
          r={in_mm(drill_radius)}
          on.pointerdown={on.choose(finding.target)}
        />
      }
      for index, target in @job.targets key index {
        <g
          class="place"
          class.chosen={index == chosen}
          transform="translate({in_mm(target.x)} {in_mm(-target.y)})"
        >
          <circle r={in_mm(drill_radius)}/>
          <path d="M-4.5 0H4.5 M0 -4.5V4.5"/>
          if has_letters_inside(@job) {
            <text y="1.3">{hole_name(index)}</text>
          } else {
            <text x="3.8" y="6">{hole_name(index)}</text>
          }
        </g>
      }
    </g>
  </svg>
}

// Fits microns from a hole's proper place into the picture.
data Frame { middle: Point, scale: F64 }

fn Frame.x(self, point: Point) -> F64 { (F64(point.x - @middle.x) * @scale).round_to(1) }

fn Frame.y(self, point: Point) -> F64 { (F64(@middle.y - point.y) * @scale).round_to(1) }

// The least and the most that the points and the tolerance circle reach.
fn extent(points: [Point], axis: Axis, tolerance: Int) -> (Int, Int) {
  values = points.map(point => point.along(axis))
  (min(-tolerance, values.min() else 0), max(tolerance, values.max() else 0))
}

fn frame_around(points: [Point], tolerance: Int) -> Frame {
  (left, right) = extent(points, :x, tolerance)
  (front, back) = extent(points, :y, tolerance)
  Frame {
    middle: Point { x: (left + right) / 2, y: (front + back) / 2 },
    scale: min(400.0 / F64(right - left), 200.0 / F64(back - front)),
  }
}

// Where each cause's arrow starts, and then where the last one ends.
fn running_totals(finding: Finding) -> List<Point> {
  var total = Point {}
  var totals: List<Point> = [total]
  for share in finding.shares {
    total = total.plus(share.amount)
    totals.push(total)
  }

  totals
}

// One hole's causes as arrows, laid tip to tail from its proper place to where it was measured.
// `allowed` is its tolerance, as that's printed.
pub view MissPlot(finding: Finding, allowed: Str) {
  live stops = running_totals(finding)
  live frame = frame_around(@stops, finding.tolerance)

  <svg
    class="miss-plot"
    viewBox="-240 -128 480 256"
    role="img"
    aria-label="The causes of the miss, as arrows"
  >
    <g transform="translate({@frame.x(Point {})} {@frame.y(Point {})})">
      <circle class="tolerance" r={F64(finding.tolerance) * @frame.scale}/>
      <path class="crosshair" d="M-500 0H500 M0 -300V300"/>
    </g>
    <circle class="measured" cx={@frame.x(finding.miss)} cy={@frame.y(finding.miss)} r="5"/>
    for index, share in finding.shares {
      if share.amount != Point {} {
        <g class="arrow cause-{share.cause.name}">
          <Arrow frame={@frame} from={@stops[index]} amount={share.amount}/>
        </g>
      }
    }
  </svg>
  <p>"The green circle is the {allowed} allowed. The dot is the hole's real center."</p>
}

view Arrow(frame: Frame, from: Point, amount: Point) {
  live length = (F64(amount.length()) * frame.scale).round_to(1)
  live head = min(12.0, @length * 0.7)
  live degrees = F64(-amount.y).atan2(F64(amount.x)).to_degrees().round_to(1)

  <g transform="translate({frame.x(from)} {frame.y(from)}) rotate({@degrees})">
    <path class="shaft" d="M0 0H{@length - @head}"/>
    <path class="head" d="M{@length} 0l{-@head} {-@head / 2.0}v{@head}z"/>
  </g>
}
