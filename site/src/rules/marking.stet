// Compares a reading with the truth, and names the mistake if there was one.
import ./axis { Axis, Bearing, Lean }
import ./notebook
import ./reading { Reading, Stance }
import ./slice { Grain, Slice }

// A careful student on a real stage gets within about this many degrees.
pub const tolerance = 5

// A mistake is still recognized when the rest of the reading is this many degrees out.
const leeway = 15

// From this lean on, the tilt test tells the two dark directions apart.
pub const least_lean_with_direction = 5

pub table Verdict | label: Str {
  on_target       | "On target"
  quarter_turn    | "Quarter turn out"
  wrong_stance    | "Upright and flat swapped"
  off_target      | "Off target"
}

pub data Mark { grain: Grain, reading: Reading, tries: Size, error: Lean, verdict: Verdict }

// The angle between two lines on a compass, whichever way along them the bearings point.
fn gap_between(bearing: Bearing, other: Bearing) -> Lean {
  apart = (bearing - other).floor_mod(180)
  min(apart, 180 - apart)
}

pub fn judge(taken: Reading, truth: Axis) -> Verdict {
  // How far round from the left-to-right line the true axis was, with the stage at that turn.
  spec askew = (truth.bearing + taken.turn - 90).floor_mod(180)
  claim (result == :on_target) == (taken.axis().angle_to(truth) <= 5)

  // Following the wrong dark position is always exposed, unless the axis is too steep to matter.
  claim if 75 <= askew <= 105 and truth.lean >= 5 { result is :quarter_turn | :on_target }

  // Nobody who followed the right one is accused of it.
  claim if askew <= 45 or askew >= 135 { result != :quarter_turn }

  // Nor is anyone whose axis is too steep to have a direction.
  claim if truth.lean <= 4 { result != :quarter_turn }

  // Upright and flat are only said to be swapped if the other answer would have been close. Someone
  // who followed the right dark position, and missed by just that, is always told.
  spec other_stance = if taken.stance == :flat { Stance.upright } else { :flat }
  spec other_error = reading.axis_at(taken.turn, taken.tilt, other_stance).angle_to(truth)
  claim if result == :wrong_stance { other_error <= 15 }
  claim if other_error <= 15 and (askew <= 45 or askew >= 135) {
    result is :wrong_stance | :on_target
  }

  if taken.axis().angle_to(truth) <= tolerance { return :on_target }

  // An axis that's nearly upright has no bearing to get wrong.
  gap = gap_between(reading.bearing_across(taken.turn), truth.bearing)
  if truth.lean >= least_lean_with_direction and gap >= 90 - leeway { return :quarter_turn }

  swapped = Reading { ..taken, stance: if taken.stance == :flat { :upright } else { :flat } }
  if swapped.axis().angle_to(truth) <= leeway { :wrong_stance } else { :off_target }
}

// Half a turn later, with the tilt reversed, a student is following the axis's other end. This
// holds however the angle between two axes is worked out.
pub proof fn either_end_is_marked_alike(taken: Reading, truth: Axis) {
  spec other_end = Reading { ..taken, turn: (taken.turn + 180) % 360, tilt: -taken.tilt }
  claim judge(other_end, truth) == judge(taken, truth)
  claim other_end.axis().angle_to(truth) == taken.axis().angle_to(truth)

  // All that judge looks at is alike: the axis for each stance, and the gap from the true bearing.
  reading.either_end_gives_one_answer(taken.turn, taken.tilt, :upright)
  reading.either_end_gives_one_answer(taken.turn, taken.tilt, :flat)
  prove gap_between(reading.bearing_across(other_end.turn), truth.bearing)
    == gap_between(reading.bearing_across(taken.turn), truth.bearing)
}

// The final summary, which all of the debrief is drawn from.
pub fn mark_all(slice: Slice, readings: [Reading]) -> List<Mark> {
  claim every later in 0..result.size {
    every earlier in 0..later { result[earlier].grain.number != result[later].grain.number }
  }

  claim every taken in readings {
    any mark in result { mark.grain.number == taken.grain }
  }

  claim every mark in result {
    readings.last_where(taken => taken.grain == mark.grain.number) == mark.reading
  }

  // Each mark is of the slice's own grain, and judges that reading against that grain's true axis.
  claim every mark in result {
    truth = slice.grains[mark.reading.grain - 1]
    identical(mark.grain, truth)
      and mark.verdict == judge(mark.reading, truth.axis)
      and mark.error == mark.reading.axis().angle_to(truth.axis)
      and mark.tries == readings.count(taken => taken.grain == truth.number)
  }

  // No row shows a verdict and an error that contradict each other.
  claim every mark in result { (mark.verdict == :on_target) == (mark.error <= 5) }

  notebook.summarize(readings).map(entry => {
    grain = slice.grain(entry.reading.grain)
    Mark {
      grain,
      reading: entry.reading,
      tries: entry.tries,
      error: entry.reading.axis().angle_to(grain.axis),
      verdict: judge(entry.reading, grain.axis),
    }
  })
}
