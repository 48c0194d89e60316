// What the browser keeps between visits: the slice on the stage, its notebook and the weighting.
import storage
import ./rules/core { Core }
import ./rules/fabric { Weighting }
import ./rules/notebook
import ./rules/reading { Reading }
import ./rules/shelf { Label, Shelf }
import ./rules/slice { Slice, SliceNumber }

// Everything is saved in :unsent, since a killed browser can lose a minute of any other area.
// Earlier versions saved in :local. What they left there stands in until the first save, and is
// never written, so a crash during that save can't lose it.
live earlier_label = storage.slot("slice", Label {})
live earlier_shelf = storage.slot("notebooks", Shelf(), from_text: shelf.from_text)

live label = storage.slot("slice", @earlier_label.value, area: :unsent)
pub live core = @label.value.core
pub live number = @label.value.number
pub live slice = Slice(@core, @number)

// The usual notice of a failed save comes only once, so the page has its own warning.
live saved = storage.slot(
  "notebooks",
  @earlier_shelf.value,
  from_text: shelf.from_text,
  area: :unsent,
  shows_notice: false,
)

pub live is_unsaved = @saved.has_failed
pub live readings = @saved.value.readings(@label.value)
pub live entries = notebook.summarize(@readings)

live saved_weighting = storage.slot("weighting", Weighting.by_count, area: :unsent)
pub live weighting = @saved_weighting.value
pub live own_fabric = fabric.of_readings(@slice, @readings, @weighting)

// These two take the same texts whole or not at all, which shows whether `saved` left anything out.
live whole = storage.slot("notebooks", Shelf(), area: :unsent)
live earlier_whole = storage.slot("notebooks", Shelf())

pub live is_damaged =
  @whole.is_unreadable or (@whole.found is none and @earlier_whole.is_unreadable)

pub fn choose(core: Core, number: SliceNumber) { @label.set(Label { core, number }) }

pub fn weight(by: Weighting) { @saved_weighting.set(by) }

pub fn record(reading: Reading) {
  chosen = @label.value
  @saved.change(it => it.record(chosen, reading))
}

pub fn undo() {
  chosen = @label.value
  @saved.change(it => it.undo(chosen))
}

pub fn erase() {
  chosen = @label.value
  @saved.change(it => it.erase(chosen))
}
