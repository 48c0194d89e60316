// The debrief's table, which has one row for each grain that was measured.
import browser
import fields
import icons { Icon }
import extra/data_table
import ../lab
import ../rules/marking { Mark, Verdict }
import ../rules/miss
import ../rules/slice { GrainNumber }
import ../screens
import ./clicks
import ./debrief_wording

data Row {
  grain: GrainNumber,
  width: F64,
  bearing: Int,
  lean: Int,
  true_bearing: Int,
  true_lean: Int,
  error: Int,
  verdict: Verdict,
  out_by: Text?,
  tries: Int,
}

Row is fields.Fields

fn row_of(mark: Mark) -> Row {
  Row {
    grain: mark.grain.number,
    width: mark.grain.width(),
    bearing: mark.reading.axis().bearing,
    lean: mark.reading.axis().lean,
    true_bearing: mark.grain.axis.bearing,
    true_lean: mark.grain.axis.lean,
    error: mark.error,
    verdict: mark.verdict,
    out_by: miss.of(mark).map(debrief_wording.out_by),
    tries: mark.tries,
  }
}

fn download(rows: [Row]) {
  var text = "grain,width_mm,bearing,lean,true_bearing,true_lean,error,verdict,tries\n"
  for row in rows {
    text += "{row.grain},{row.width.to_fixed(1)},{row.bearing},{row.lean},{row.true_bearing},"
    text += "{row.true_lean},{row.error},{row.verdict.name},{row.tries}\n"
  }

  Files.download(File([text], "ice-fabric.csv"))
}

// The slice or a slider may come up where the button was.
fn measure_again(grain: GrainNumber, click: PointerEvent) {
  clicks.shield_spot(click)
  lab.pick(grain)
  screens.open(:bench)
}

pub view GrainTable(marks: List<Mark>) {
  live rows = marks.map(row_of)
  live columns = [
    data_table.column("grain", "Grain", cell_class: "card-top"),
    data_table.column("verdict", "Verdict", width: 250, cell_class: "card-top"),
    data_table.column("width", "Width"),
    data_table.column("bearing", "Your bearing, lean"),
    data_table.column("true_bearing", "True bearing, lean"),
    data_table.column("error", "Error"),
    data_table.column("tries", "Readings"),
    data_table.actions_column("Actions", width: 130),
  ]
  live table =
    data_table.table(@rows, row => "{row.grain}", @columns, default_sort: "-error", is_paged: false)

  <section class="panel table-panel grains">
    <header>
      <h2>"Grain by grain"</h2>
      <button class="small" on.click={download(@rows)}>
        <Icon name={icons.download}/>"Download as CSV"
      </button>
    </header>
    <data_table.Table
      table={@table}
      label="Measured grains"
      class="in-pane"
      style.max-height="80vh"
    >
      view cell(row, field) { <Cell row={row} field={field}/> }
    </data_table.Table>
  </section>
}

view Cell(row: Row, field: Str) {
  match field {
    "grain" => "{row.grain}"
    "verdict" => {
      <span class="verdict {row.verdict.name}">{row.verdict.label}</span>
      if row.out_by is some(figures) { <div class="out-by">{figures}</div> }
    }
    "width" => "{row.width.to_fixed(1)} mm"
    "bearing" => "{row.bearing}°, {row.lean}°"
    "true_bearing" => "{row.true_bearing}°, {row.true_lean}°"
    "error" => "{row.error}°"
    "tries" => "{row.tries}"
    else => <button
      class="ghost small"
      aria-label="Measure again: grain {row.grain}"
      on.click={measure_again(row.grain, event)}
    >
      "Measure again"
    </button>
  }
}
