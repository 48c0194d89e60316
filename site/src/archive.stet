// The slice that's on the stage and its notebook, which the browser keeps between visits.
import json { Json }
import storage
import ./rules/core { Core }
import ./rules/notebook
import ./rules/reading { Reading }
import ./rules/slice { Slice }

data Notebook { readings: List<Reading> = [] }
Notebook is Json

pub live core = Core.young
pub live slice = Slice(@core, 1)

live saved = storage.slot("notebook/young/1", Notebook {})

pub live readings = @saved.value.readings
pub live entries = notebook.summarize(@readings)

pub fn record(reading: Reading) { @saved.change(it => it.readings.push(reading)) }

pub fn undo() { @saved.change(it => _ = it.readings.pop()) }
