// The debrief's card that sets the student's fabric beside the true ones.
import fields
import extra/data_table
import ../archive
import ../rules/comparison { Comparison }
import ../rules/fabric { Fabric }
import ./fabric_wording
import ./weighting { WeightingSwitch }

data Row { source: Text, strengths: Text, pattern: Text, direction: Text }
Row is fields.Fields

fn row_of(source: Str, found: Fabric) -> Row {
  Row {
    source,
    strengths: fabric_wording.figures(found.strengths),
    pattern: fabric_wording.name(found.pattern),
    direction: fabric_wording.direction(found.pattern) else "None",
  }
}

pub view FabricTable() {
  live compared = comparison.compare(archive.slice, archive.readings, archive.weighting)

  <section class="panel table-panel fabric-table">
    <header>
      <h2>"Your fabric, and the true one"</h2>
      <WeightingSwitch/>
    </header>
    if @compared is some(compared) {
      <Rows compared={compared}/>
      if fabric_wording.by_chance(archive.core, compared.whole.pattern) is some(remark) {
        <p>{remark}</p>
      }
      <p class="movement">{fabric_wording.movement(compared)}</p>
    } else {
      <p>{fabric_wording.too_few}</p>
    }
  </section>
}

view Rows(compared: Comparison) {
  live rows = [
    row_of("Your readings", compared.recorded),
    row_of("Your grains' true axes", compared.chosen),
    row_of("The whole slice", compared.whole),
  ]
  live columns = [
    data_table.column("source", "Worked out from", sortable: false, cell_class: "card-top"),
    data_table.column("strengths", "Strengths", sortable: false),
    data_table.column("pattern", "Pattern", sortable: false),
    data_table.column("direction", "Direction", sortable: false),
  ]
  live table = data_table.table(@rows, row => row.source, @columns)

  <data_table.Table table={@table} label="Fabrics" class="in-pane"/>
}
