// The slice that's on the stage and its notebook, which the browser keeps between visits.
import json { Json }
import storage
import ./rules/core { Core }
import ./rules/notebook
import ./rules/reading { Reading }
import ./rules/slice { Slice, SliceNumber }

data Label { core: Core = :young, number: SliceNumber = 1 }
Label is Json

// Each slice has its own notebook, so a reading is never marked against another slice's grain.
data Shelf { notebooks: Map<Text, List<Reading>> = Map() }
Shelf is Json

live label = storage.slot("slice", Label {})
pub live core = @label.value.core
pub live number = @label.value.number
pub live slice = Slice(@core, @number)

live shelf = storage.slot("notebooks", Shelf {})
live title = "{@core.name}/{@number}"
pub live readings: List<Reading> = @shelf.value.notebooks.get(@title) else []
pub live entries = notebook.summarize(@readings)

pub fn choose(core: Core, number: SliceNumber) { @label.set(Label { core, number }) }

pub fn record(reading: Reading) {
  key = @title
  @shelf.change(it => it.notebooks.get_or_insert(key, []).push(reading))
}

pub fn undo() {
  key = @title
  @shelf.change(it => _ = it.notebooks.get_or_insert(key, []).pop())
}

pub fn erase() {
  key = @title
  @shelf.change(it => it.notebooks.retain((other, _) => other != key))
}
