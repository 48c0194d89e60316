// Every reading of a slice is kept, but each grain counts once, by its latest.
import ./reading { Reading }
import ./slice { GrainNumber, grain_count }

pub data Entry { reading: Reading, tries: Size }

// One entry for each grain that's been measured, in order of their numbers.
pub fn summarize(readings: [Reading]) -> List<Entry> {
  // No grain appears twice.
  claim every later in 0..result.size {
    every earlier in 0..later { result[earlier].reading.grain < result[later].reading.grain }
  }

  // No grain that was measured is left out.
  claim every taken in readings {
    any entry in result { entry.reading.grain == taken.grain }
  }

  // Each entry has its grain's latest reading, and counts them all.
  claim every entry in result {
    readings.last_where(taken => taken.grain == entry.reading.grain) == entry.reading
      and entry.tries == readings.count(taken => taken.grain == entry.reading.grain)
  }

  var entries = List<Entry>()
  for grain in 1..=grain_count {
    invariant every entry in entries { entry.reading.grain < grain }
    invariant every taken in readings {
      taken.grain >= grain or any entry in entries { entry.reading.grain == taken.grain }
    }

    reading = readings.last_where(taken => taken.grain == grain) else continue
    entries.push(Entry { reading, tries: readings.count(taken => taken.grain == grain) })
  }

  entries
}

// The grains that a fair pick chooses among.
pub fn unmeasured(readings: [Reading]) -> List<GrainNumber> {
  var grains = List<GrainNumber>()
  for grain in 1..=grain_count {
    if readings.all(taken => taken.grain != grain) { grains.push(grain) }
  }

  grains
}
