// The inspection report's two tables. In millimeters they print every micron, so that the columns
// add up as shown. Inches are rounded so that they do too.
import fields
import extra/data_table
import ../logbook
import ../rules/inches { in_inches, inch_text, signed_inch_text }
import ../rules/inspection { Cause, Finding, Report, Share }
import ../rules/job { hole_name }
import ../rules/units { Point, mm_text, signed_mm_text }

pub data FindingRow { target: Int, name: Text, x: Text, y: Text, miss: Text, blame: Cause? }
pub FindingRow is fields.Fields

fn finding_row(finding: Finding, shows_inches: Bool) -> FindingRow {
  texts = if shows_inches {
    figures = in_inches(finding)
    [figures.landed.x, figures.landed.y, figures.distance].map(inch_text)
  } else {
    [finding.landed.x, finding.landed.y, finding.miss.length()].map(
      length => mm_text(length, places: 3)
    )
  }

  FindingRow {
    target: finding.target,
    name: hole_name(finding.target),
    x: texts[0],
    y: texts[1],
    miss: texts[2],
    blame: finding.main_cause(),
  }
}

pub view FindingsTable(report: Report, chosen: Int, on.choose: Int) {
  live rows = report.findings.map(finding => finding_row(finding, logbook.shows_inches))
  live columns = [
    data_table.column("name", "Hole", sortable: false),
    data_table.column("x", "Real X", sortable: false, numeric: true),
    data_table.column("y", "Real Y", sortable: false, numeric: true),
    data_table.column("miss", "Miss", sortable: false, numeric: true),
    data_table.column("blame", "Main cause", sortable: false, cell_class: "wrap"),
  ]
  live findings = data_table.table(@rows, row => row.name, @columns)

  <data_table.Table table={@findings} label="Measured holes" cards={false} class="figures findings">
    view cell(row, field) {
      match field {
        "name" => <button
          class="small"
          aria-label="Trace hole {row.name}"
          aria-pressed={row.target == chosen}
          on.click={on.choose(row.target)}
        >
          {row.name}
        </button>
        "blame" => if row.blame is some(cause) {
          <CauseName cause={cause}/>
        } else {
          <span class="good">"In tolerance"</span>
        }
        else => "{@findings.cell_text(row, field)}"
      }
    }
  </data_table.Table>
}

// The row that has no cause is the measured miss.
pub data ShareRow { cause: Cause?, x: Text, y: Text }
pub ShareRow is fields.Fields

fn share_rows(shares: [Share], miss: Point, text: fn(Int) -> Text) -> List<ShareRow> {
  shares.map(share => ShareRow {
    cause: share.cause,
    x: text(share.amount.x),
    y: text(share.amount.y),
  }) + [ShareRow { cause: none, x: text(miss.x), y: text(miss.y) }]
}

pub view SharesTable(finding: Finding) {
  live rows = if logbook.shows_inches {
    figures = in_inches(finding)
    share_rows(figures.shares, figures.miss, signed_inch_text)
  } else {
    share_rows(finding.shares, finding.miss, amount => signed_mm_text(amount, places: 3))
  }

  live columns = [
    data_table.column("cause", "Cause", sortable: false),
    data_table.column("x", "In X", sortable: false, numeric: true),
    data_table.column("y", "In Y", sortable: false, numeric: true),
  ]
  live shares = data_table.table(@rows, row => "{row.cause?.name else "miss"}", @columns)

  <data_table.Table table={@shares} label="Causes of the miss" cards={false} class="figures shares">
    view cell(row, field) {
      match field {
        "cause" => if row.cause is some(cause) {
          <CauseName cause={cause}/>
        } else {
          <span class="total">"Measured miss"</span>
        }
        else => "{@shares.cell_text(row, field)}"
      }
    }
  </data_table.Table>
}

pub view CauseName(cause: Cause) {
  <span class="cause cause-{cause.name}">{cause.label}</span>
}
