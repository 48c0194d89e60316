import ./axis { Axis }

test "a measurement keeps the turn, the last tilt and the furthest tilt of the test" {
  var bench = Bench()
  bench.tilt_to(20)
  bench.pick(7)
  expect bench.pose() == Pose {}
  bench.turn_to(-60)
  bench.confirm_dark()
  for degrees in [-35, 10] { bench.tilt_to(degrees) }
  bench.answer_test(true)
  expect bench.pose() == Pose { turn: 30.0, nod: 30.0 }
  bench.tilt_to(80)
  bench.confirm_dark()
  expect bench.pose() == Pose { turn: 30.0, tilt: 45.0, swing: 45.0 }

  taken = bench.finish(:flat) else panic("nothing was recorded")
  expect taken == Reading { grain: 7, turn: 30, tilt: 45, stance: :flat, test_tilt: 35 }
  expect taken.axis() == Axis(60, 45)
  expect bench.finish(:flat) is none
}

test "going back retraces the steps, and a new dark position needs a new test" {
  var bench = Bench()
  bench.pick(7)
  bench.confirm_dark()
  bench.tilt_to(30)
  bench.answer_test(false)
  bench.confirm_dark()
  for step in [Step.sloping, Step.testing, Step.darkening] {
    bench.go_back()
    expect bench.step == step and bench.grain == 7
  }

  bench.confirm_dark()
  expect bench.test_tilt == 0
}

test "help with one grain isn't held against the next" {
  var bench = Bench()
  bench.pick(7)
  bench.note_help()
  bench.pick(8)
  expect not bench.was_helped
}
