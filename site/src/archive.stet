// The slice that's on the stage and its notebook, which the browser keeps between visits.
import storage
import ./rules/core { Core }
import ./rules/fabric
import ./rules/notebook
import ./rules/reading { Reading }
import ./rules/shelf { Label, Shelf }
import ./rules/slice { Slice, SliceNumber }

// Everything is saved in :unsent, since a killed browser can lose a minute of any other area.
// Earlier versions saved in :local. What they left there stands in until the first save, and is
// never written, so a crash during that save can't lose it.
live earlier_label = storage.slot("slice", Label {})
live earlier_shelf = storage.slot("notebooks", Shelf(), from_text: shelf.from_text)

live label = storage.slot("slice", @earlier_label.value, area: :unsent)
pub live core = @label.value.core
pub live number = @label.value.number
pub live slice = Slice(@core, @number)

live saved =
  storage.slot("notebooks", @earlier_shelf.value, from_text: shelf.from_text, area: :unsent)

pub live readings = @saved.value.readings(@label.value)
pub live entries = notebook.summarize(@readings)
pub live own_fabric = fabric.of_readings(@slice, @readings, :by_count)

// These two take the same texts whole or not at all, which shows whether `saved` left anything out.
live whole = storage.slot("notebooks", Shelf(), area: :unsent)
live earlier_whole = storage.slot("notebooks", Shelf())

pub live is_damaged =
  @whole.is_unreadable or (@whole.found is none and @earlier_whole.is_unreadable)

pub fn choose(core: Core, number: SliceNumber) { @label.set(Label { core, number }) }

pub fn record(reading: Reading) {
  chosen = @label.value
  @saved.change(it => it.record(chosen, reading))
}

pub fn undo() {
  chosen = @label.value
  @saved.change(it => it.undo(chosen))
}

pub fn erase() {
  chosen = @label.value
  @saved.change(it => it.erase(chosen))
}
