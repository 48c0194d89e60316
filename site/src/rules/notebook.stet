// Every reading of a slice is kept, but each grain counts once, by its latest.
import ./reading { Reading }
import ./slice { GrainNumber, grain_count }

pub data Entry { reading: Reading, tries: Size }

// One entry for each grain that's been measured, in order of their numbers.
pub fn summarize(readings: [Reading]) -> List<Entry> {
  // No grain appears twice.
  claim every later in 0..result.size {
    every earlier in 0..later { result[earlier].reading.grain < result[later].reading.grain }
  }

  // No grain that was measured is left out.
  claim every taken in readings {
    any entry in result { entry.reading.grain == taken.grain }
  }

  // Each entry has its grain's latest reading, and counts them all.
  claim every entry in result {
    readings.last_where(taken => taken.grain == entry.reading.grain) == entry.reading
      and entry.tries == readings.count(taken => taken.grain == entry.reading.grain)
  }

  var entries = List<Entry>()
  for grain in 1..=grain_count {
    invariant every entry in entries { entry.reading.grain < grain }
    invariant every taken in readings {
      taken.grain >= grain or any entry in entries { entry.reading.grain == taken.grain }
    }

    reading = readings.last_where(taken => taken.grain == grain) else continue
    entries.push(Entry { reading, tries: readings.count(taken => taken.grain == grain) })
  }

  entries
}

spec fn is_in_order(entries: [Entry]) -> Bool {
  every later in 0..entries.size {
    every earlier in 0..later {
      entries[earlier].reading.grain < entries[later].reading.grain
    }
  }
}

spec fn covers(entries: [Entry], others: [Entry]) -> Bool {
  every other in others {
    any entry in entries { entry.reading.grain == other.reading.grain }
  }
}

// Two summaries of the same grains have each grain in the same place.
pub proof fn same_grains_line_up(entries: [Entry], others: [Entry]) {
  require is_in_order(entries),
    is_in_order(others),
    covers(entries, others),
    covers(others, entries)

  claim entries.size == others.size
  claim every i in 0..entries.size { entries[i].reading.grain == others[i].reading.grain }

  if entries.size > 0 and others.size > 0 {
    same_grains_line_up(entries[..entries.size - 1], others[..others.size - 1])
  }
}

// The grains that a fair pick chooses among.
pub fn unmeasured(readings: [Reading]) -> List<GrainNumber> {
  var grains = List<GrainNumber>()
  for grain in 1..=grain_count {
    if readings.all(taken => taken.grain != grain) { grains.push(grain) }
  }

  grains
}
