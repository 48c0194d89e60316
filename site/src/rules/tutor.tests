import ./core { flattest_lean }
import ./marking
import ./reading { Reading }

fn bench_at(turn: Int) -> Bench {
  var bench = Bench()
  bench.pick(1)
  bench.turn_to(turn)
  bench
}

// Moves the dial as the tutor says, and returns the answer that it recommends.
fn follow(edit bench: Bench, axis: Axis) -> Answer {
  :move_and_answer(setting, answer, _) = advise(bench, axis) else panic("the tutor says to go back")
  if bench.main_dial() == :turn { bench.turn_to(setting) } else { bench.tilt_to(setting) }
  answer
}

fn finish(edit bench: Bench, axis: Axis) -> Reading {
  _ = follow(edit bench, axis)
  _ = bench.give(:dark)
  last_answer = follow(edit bench, axis)
  bench.give(last_answer) else panic("nothing was recorded")
}

test "the four steps find an axis of any lean from its light alone" {
  for lean in 0..=flattest_lean {
    // These bearings and turns reach each of the four dark positions.
    for (bearing, turn) in [(7, 0), (100, 0), (199, 10), (300, 350)] {
      truth = Axis(bearing, lean)
      var bench = bench_at(turn)
      _ = follow(edit bench, truth)
      _ = bench.give(:dark)
      direction = follow(edit bench, truth)
      _ = bench.give(direction)
      expect finish(edit bench, truth).axis().angle_to(truth) <= if lean <= 1 { 1 } else { 0 }
    }
  }
}

test "in the tilt test, the meter says Dark throughout only for the right direction" {
  for lean in 2..=flattest_lean {
    expect brightest_tilt(Axis(90, lean), 0.0).0 == 0
    expect brightest_tilt(Axis(0, lean), 0.0).0 > optics.dark_level
  }
}

test "careful work after a wrong answer to the tilt test is marked as a quarter turn out" {
  for lean in 5..=flattest_lean {
    truth = Axis(40, lean)
    var bench = bench_at(320)
    _ = bench.give(:dark)
    _ = bench.give(:stayed_dark)
    expect advise(bench, truth) == :wrong_direction
    bench.tilt_to(darkest(bench, truth))
    _ = bench.give(:dark)
    taken = bench.give(:flat) else panic("nothing was recorded")
    expect marking.judge(taken, truth) == :quarter_turn
  }
}

test "the tutor sends a student back to a step that they left too soon" {
  var bench = bench_at(20)
  _ = bench.give(:dark)
  expect advise(bench, Axis(90, 60)) == :not_dark_when_level

  bench = bench_at(0)
  _ = bench.give(:dark)
  _ = bench.give(:stayed_dark)
  _ = bench.give(:dark)
  expect advise(bench, Axis(90, 60)) == :not_dark_when_nodded
}

// Only the turn's gap from the axis's bearing matters, and the light repeats every half turn.
test "from any turn that reads Dark, doing as the tutor says ends on target, with no going back" {
  set_time_limit(2m)
  for lean in 0..=flattest_lean {
    truth = Axis(0, lean)
    for turn in 0..180 {
      if not is_dark(truth, Pose { turn: F64(turn) }) { continue }
      var bench = bench_at(turn)
      _ = bench.give(:dark)
      direction = follow(edit bench, truth)
      _ = bench.give(direction)
      expect marking.judge(finish(edit bench, truth), truth) == :on_target
    }
  }
}
