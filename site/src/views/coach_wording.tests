import ../rules/bench { Bench }
import ../rules/optics { dark_level }
import ../rules/pose { Pose }
import ../rules/trace

// Whether the meter bears out what the tutor said, with the bench as the tutor left it.
fn is_borne_out(said: Str, bench: Bench, truth: Axis) -> Bool {
  meter = optics.level(truth, bench.pose())
  when_level = optics.level(truth, Pose { turn: F64(bench.turn) })
  match said.cut('.').0 {
    "This is as dark as it gets" => if bench.step == :darkening {
      meter == 0
    } else {
      trace.passed(:tilt, -45, 45)
        .all(tilt => optics.level(truth, trace.pose_at(bench, tilt)) >= meter)
    }
    "Tilting hardly lights it, so the axis is on the blue line" => meter <= dark_level
    "It glows only because step 1 was left above 0" => meter > dark_level and when_level > 0
    "This axis is so nearly upright that either line will do" =>
      meter > dark_level and when_level == 0 and truth.lean <= 4
    "Tilting lets light through, so the axis is on the amber line" => meter > dark_level
    "It's still black, so you're looking down its axis" => meter <= dark_level
    "It shines, so its axis lies across your view" => meter > dark_level
    "The grain isn't dark when the stage is level" => when_level > dark_level
    "The grain wasn't dark at this tilt" =>
      optics.level(truth, Pose { ..bench.pose(), nod: 30.0, swing: 0.0 }) > dark_level
    // This one says nothing of the light.
    "You're a quarter turn from the right direction" => true
    else => panic("no meter reading is given for this advice")
  }
}

// Presses Show me, checks what's said, and returns the bench as the tutor leaves it.
fn shown(before: Bench, truth: Axis) -> Bench {
  var bench = before
  given = tutor.advise(bench, truth)
  if given is :move_and_answer(setting, _, _) {
    if bench.main_dial() == :turn { bench.turn_to(setting) } else { bench.tilt_to(setting) }
  }

  said = advice(given)
  expect is_borne_out(said, bench, truth)
  bench
}

fn answered(before: Bench, answer: Answer) -> Bench {
  var bench = before
  _ = bench.give(answer)
  bench
}

// Only the turn's gap from the axis's bearing matters, and the light repeats every half turn.
test "what the tutor says of the light agrees with the meter, in each step, for every lean and turn" {
  set_time_limit(2m)
  for lean in 0..=90 {
    truth = Axis(0, lean)
    for turn in 0..180 {
      var bench = Bench()
      bench.pick(1)
      bench.turn_to(turn)
      _ = shown(bench, truth)
      testing = shown(answered(bench, :dark), truth)
      for direction in testing.step.answers() {
        sloping = answered(testing, direction)

        // Step 4 is reached both level and at the tutor's tilt.
        _ = shown(answered(sloping, :dark), truth)
        _ = shown(answered(shown(sloping, truth), :dark), truth)
      }
    }
  }
}
