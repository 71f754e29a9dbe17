// The inspection report's two tables.
import fields
import extra/data_table
import ../rules/inspection { Cause, Finding, Report }
import ../rules/job { hole_name }
import ./printed_lengths { PrintedLengths, printed_lengths }

pub data FindingRow { target: Int, name: Text, x: Text, y: Text, miss: Text, blame: Cause? }
pub FindingRow is fields.Fields

fn finding_row(finding: Finding) -> FindingRow {
  lengths = printed_lengths(finding)
  FindingRow {
    target: finding.target,
    name: hole_name(finding.target),
    x: lengths.landed.x,
    y: lengths.landed.y,
    miss: lengths.distance,
    blame: finding.main_cause(),
  }
}

pub view FindingsTable(report: Report, chosen: Int, on.choose: Int) {
  live rows = report.findings.map(finding_row)
  live columns = [
    data_table.column("name", "Hole", sortable: false),
    data_table.column("x", "Real X", sortable: false, numeric: true),
    data_table.column("y", "Real Y", sortable: false, numeric: true),
    data_table.column("miss", "Miss", sortable: false, numeric: true),
    data_table.column("blame", "Main cause", sortable: false, cell_class: "wrap"),
  ]
  live findings = data_table.table(@rows, row => row.name, @columns)

  <data_table.Table table={@findings} label="Measured holes" cards={false} class="figures findings">
    view cell(row, field) {
      match field {
        "name" => <button
          class="small"
          aria-label="Trace hole {row.name}"
          aria-pressed={row.target == chosen}
          on.click={on.choose(row.target)}
        >
          {row.name}
        </button>
        "blame" => if row.blame is some(cause) {
          <CauseName cause={cause}/>
        } else {
          <span class="good">"In tolerance"</span>
        }
        else => "{@findings.cell_text(row, field)}"
      }
    }
  </data_table.Table>
}

// The row that has no cause is the measured miss.
pub data ShareRow { cause: Cause?, x: Text, y: Text }
pub ShareRow is fields.Fields

fn share_rows(lengths: PrintedLengths) -> List<ShareRow> {
  lengths.shares.map(((cause, amount)) => ShareRow { cause, x: amount.x, y: amount.y })
    + [ShareRow { cause: none, x: lengths.miss.x, y: lengths.miss.y }]
}

pub view SharesTable(lengths: PrintedLengths) {
  live rows = share_rows(lengths)
  live columns = [
    data_table.column("cause", "Cause", sortable: false),
    data_table.column("x", "In X", sortable: false, numeric: true),
    data_table.column("y", "In Y", sortable: false, numeric: true),
  ]
  live shares = data_table.table(@rows, row => "{row.cause?.name else "miss"}", @columns)

  <data_table.Table table={@shares} label="Causes of the miss" cards={false} class="figures shares">
    view cell(row, field) {
      match field {
        "cause" => if row.cause is some(cause) {
          <CauseName cause={cause}/>
        } else {
          <span class="total">"Measured miss"</span>
        }
        else => "{@shares.cell_text(row, field)}"
      }
    }
  </data_table.Table>
}

pub view CauseName(cause: Cause) {
  <span class="cause cause-{cause.name}">{cause.label}</span>
}
