// The notebooks that the browser keeps. Each slice has its own, so a reading is never marked
// against another slice's grain.
import json { Json }
import ./core { Core }
import ./reading { Reading }
import ./slice { SliceNumber }

// Which slice a notebook is about.
pub data Label { core: Core = :young, number: SliceNumber = 1 }
pub Label is Json

fn Label.title(self) -> Text { "{@core.name}/{@number}" }

pub type Shelf { notebooks: Map<Text, List<Reading>> = Map() }
pub Shelf is Json

pub fn Shelf.new() -> Shelf { Shelf {} }

pub fn Shelf.readings(self, label: Label) -> List<Reading> { @notebooks.get(label.title()) else [] }

pub fn Shelf.record(edit self, label: Label, reading: Reading) {
  claim @readings(label) == old @readings(label) + [reading]
  claim keeps_others(old self, self, label)

  @notebooks.get_or_insert(label.title(), []).push(reading)
}

pub fn Shelf.undo(edit self, label: Label) {
  spec before = old @readings(label)
  claim @readings(label) == before[..max(before.size - 1, 0)]
  claim keeps_others(old self, self, label)

  _ = @notebooks.get_or_insert(label.title(), []).pop()
}

pub fn Shelf.erase(edit self, label: Label) {
  claim @readings(label).is_empty()
  claim keeps_others(old self, self, label)

  title = label.title()
  @notebooks.retain((other, _) => other != title)
}

spec fn keeps_others(before: Shelf, after: Shelf, label: Label) -> Bool {
  every other: Label {
    other == label or after.readings(other) == before.readings(other)
  }
}
