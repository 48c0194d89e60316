// What the browser keeps between visits: the slice on the stage, its notebook and the weighting.
// Everything is saved in :unsent, since a killed browser can lose a minute of any other area.
import storage
import ./earlier_version
import ./rules/core { Core }
import ./rules/fabric { Weighting }
import ./rules/notebook
import ./rules/reading { Reading }
import ./rules/shelf { Label }
import ./rules/slice { Slice, SliceNumber }

live saved_label = storage.slot("slice", earlier_version.label, area: :unsent)
pub live core = @saved_label.value.core
pub live number = @saved_label.value.number
pub live slice = Slice(@core, @number)

pub fn choose(core: Core, number: SliceNumber) { @saved_label.set(Label { core, number }) }

// This is the one slot that writes the notebooks. damage.stet reads the same key and area.
live saved_notebooks = storage.slot(
  "notebooks",
  earlier_version.notebooks,
  from_text: shelf.from_text,
  area: :unsent,
  // The usual notice of a failed save comes only once, so the page has its own warning.
  shows_notice: false,
)

pub live is_unsaved = @saved_notebooks.has_failed
pub live readings = @saved_notebooks.value.readings(@saved_label.value)
pub live entries = notebook.summarize(@readings)

pub fn record(reading: Reading) {
  chosen = @saved_label.value
  @saved_notebooks.change(it => it.record(chosen, reading))
}

pub fn undo() {
  chosen = @saved_label.value
  @saved_notebooks.change(it => it.undo(chosen))
}

pub fn erase() {
  chosen = @saved_label.value
  @saved_notebooks.change(it => it.erase(chosen))
}

live saved_weighting = storage.slot("weighting", Weighting.by_count, area: :unsent)
pub live weighting = @saved_weighting.value
pub live own_fabric = fabric.of_readings(@slice, @readings, @weighting)

pub fn weight(by: Weighting) { @saved_weighting.set(by) }
