// Whether any saved readings have been left out. Nothing here writes.
import storage
import ./rules/shelf { Shelf }

// archive.stet and earlier_version.stet read these same texts by shelf.from_text, which quietly
// leaves out what it can't read. Here each is taken whole or not at all, so it's unreadable just
// when something was left out there.
live today = storage.slot("notebooks", Shelf(), area: :unsent)
live earlier = storage.slot("notebooks", Shelf())

// Only the text that's in use counts, and that's the earlier version's until today's first save.
live has_saved = @today.found is not none or @today.is_unreadable

pub live has_left_out_readings = if @has_saved {
  @today.is_unreadable
} else {
  @earlier.is_unreadable
}
