// What an earlier version of the page saved, in the :local area. It stands in until today's first
// save. It's never written, so a crash during that save can't lose it.
import storage
import ./rules/shelf { Label, Shelf }

live saved_label = storage.slot("slice", Label {})
live saved_notebooks = storage.slot("notebooks", Shelf(), from_text: shelf.from_text)

pub live label = @saved_label.value
pub live notebooks = @saved_notebooks.value
