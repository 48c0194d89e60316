fn read_at(grain: GrainNumber, turn: Int) -> Reading {
  Reading { grain, turn, tilt: 0, stance: :flat }
}

expect summarize([]).is_empty()

test "a grain that's measured three times appears once, with its last reading" {
  readings = [read_at(90, 10), read_at(1, 20), read_at(90, 30), read_at(90, 40)]
  expect summarize(readings)
    == [Entry { reading: read_at(1, 20), tries: 1 }, Entry { reading: read_at(90, 40), tries: 3 }]
}

test "each grain is either in the summary or still to be measured" (readings: List<Reading>) {
  grains = summarize(readings).map(entry => entry.reading.grain) + unmeasured(readings)
  expect grains.sorted().map(grain => Int(grain)) == List.filled_by(90, i => Int(i) + 1)
}
