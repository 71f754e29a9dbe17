// The job's blueprint, and its table of holes.
import fields
import extra/data_table
import ../rules/job { Corner, Job, drill_radius, hole_name, most_holes }
import ../rules/units { Point, in_mm, mm_text }
import ../shop
import ./ironwork { DatumMark, has_letters_inside }

pub data HoleRow { name: Text, x: Text, y: Text, state: Text }
pub HoleRow is fields.Fields

fn hole_rows() -> List<HoleRow> {
  targets = shop.machine.job.targets
  List.filled_by(targets.size, index => HoleRow {
    name: hole_name(index),
    x: mm_text(targets[index].x),
    y: mm_text(targets[index].y),
    state: state_of(index),
  })
}

fn state_of(target: Int) -> Text {
  if shop.machine.has_drilled(target) { return "drilled" }
  if shop.machine.tool == :drill and shop.machine.aim() == target { "nearest" } else { "to do" }
}

pub view DrawingPanel() {
  live job = shop.machine.job
  live rows = hole_rows()
  live columns = [
    data_table.column("name", "Hole", sortable: false),
    data_table.column("x", "X", sortable: false, numeric: true),
    data_table.column("y", "Y", sortable: false, numeric: true),
    data_table.column("state", "State", sortable: false, width: 84, numeric: true),
  ]
  live holes = data_table.table(@rows, row => row.name, @columns)

  <section class="panel drawing" aria-label="Drawing">
    <h2 class="eyebrow">{@job.title}</h2>
    <Blueprint job={@job}/>
    <data_table.Table table={@holes} label="Holes to drill" cards={false} class="figures">
      view cell(row, field) {
        <span class.nearest={row.state == "nearest"} class.done={row.state == "drilled"}>
          {@holes.cell_text(row, field)}
        </span>
      }
    </data_table.Table>
    <p>
      "Millimeters from the marked corner. Each hole within {mm_text(@job.tolerance)} of its place."
    </p>
  </section>
}

pub view Blueprint(job: Job) {
  <Sketch
    label="Drawing of the {job.title}"
    width={job.width}
    depth={job.depth}
    datum={job.datum}
    places={job.targets.map(target => some(target))}
    letters_inside={has_letters_inside(job)}
  />
}

// A drawing that's still being typed may have holes with no place, and more than there are letters.
pub view Sketch(
  label: Str,
  width: Int,
  depth: Int,
  datum: Corner,
  places: [Point?],
  letters_inside: Bool,
) {
  live (across, deep) = (in_mm(width), in_mm(depth))
  live inward = datum.inward

  <svg class="blueprint" viewBox="-70 -38 140 76" role="img" aria-label={label}>
    <rect class="outline" x={-@across / 2.0} y={-@deep / 2.0} width={@across} height={@deep}/>
    <text class="size" y={1.8 - F64(@inward.y) * (@deep / 2.0 + 5.0)}>"{@across}"</text>
    <text class="size" x={F64(@inward.x) * (@across / 2.0 + 7.0)} y="1.8">"{@deep}"</text>
    <g transform="translate({F64(-@inward.x) * @across / 2.0} {F64(@inward.y) * @deep / 2.0})">
      <path class="datum-edges" d="M{F64(@inward.x) * @across} 0H0V{F64(-@inward.y) * @deep}"/>
      <DatumMark/>
      <text x={-9 * @inward.x} y={1.8 + F64(4 * @inward.y)}>"0, 0"</text>
      for index, place in places[..min(places.size, most_holes)] key index {
        target = place else continue
        <g class="wanted" transform="translate({in_mm(target.x)} {in_mm(-target.y)})">
          <circle class="outline" r={in_mm(drill_radius)}/>
          if letters_inside {
            <text y="1.8">{hole_name(index)}</text>
          } else {
            <path class="center-mark" d="M-5 0H5 M0 -5V5"/>
            <text x="5.5" y="-3.2">{hole_name(index)}</text>
          }
        </g>
      }
    </g>
  </svg>
}
