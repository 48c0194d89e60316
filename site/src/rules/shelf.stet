// The notebooks that the browser keeps. Each slice has its own, so a reading is never marked
// against another slice's grain.
import json { Json, RawJson }
import ./core { Core }
import ./reading { Reading }
import ./slice { SliceNumber }

// Which slice a notebook is about.
pub data Label { core: Core = :young, number: SliceNumber = 1 }
pub Label is Json

fn Label.title(self) -> Text { "{@core.name}/{@number}" }

pub type Shelf { notebooks: Map<Text, List<Reading>> = Map() }
pub Shelf is Json

pub fn Shelf.new() -> Shelf { Shelf {} }

// Reads a saved shelf, leaving out just the readings that make no sense. It's none if the text
// isn't a shelf at all.
pub fn from_text(text: Str) -> Shelf? {
  // A shelf that was saved, and hasn't been damaged, reads back as it was.
  claim every saved: Shelf {
    if json.spells(text, saved) { result == saved }
  }

  if json.try_decode<Shelf>(text) is some(whole) { return whole }
  damaged = try json.try_decode<UncheckedShelf>(text)
  var shelf = Shelf()
  for title, notebook in damaged.notebooks {
    entries = json.try_decode<List<RawJson>>(notebook.text()) else continue
    shelf.notebooks[title] = entries.filter_map(entry => json.try_decode<Reading>(entry.text()))
  }

  shelf
}

data UncheckedShelf { notebooks: Map<Text, RawJson> }
UncheckedShelf is Json

pub fn Shelf.readings(self, label: Label) -> List<Reading> { @notebooks.get(label.title()) else [] }

pub fn Shelf.record(edit self, label: Label, reading: Reading) {
  claim @readings(label) == old @readings(label) + [reading]
  claim keeps_others(old self, self, label)

  @notebooks.get_or_insert(label.title(), []).push(reading)
}

pub fn Shelf.undo(edit self, label: Label) {
  spec before = old @readings(label)
  claim @readings(label) == before[..max(before.size - 1, 0)]
  claim keeps_others(old self, self, label)

  _ = @notebooks.get_or_insert(label.title(), []).pop()
}

pub fn Shelf.erase(edit self, label: Label) {
  claim @readings(label).is_empty()
  claim keeps_others(old self, self, label)

  title = label.title()
  @notebooks.retain((other, _) => other != title)
}

spec fn keeps_others(before: Shelf, after: Shelf, label: Label) -> Bool {
  every other: Label {
    other == label or after.readings(other) == before.readings(other)
  }
}
