import ./axis { Bearing, Lean }

type Slant = Int where -45 <= it <= 45

test "a level grain goes dark four times in a turn, where its axis lines up with a filter" {
  dark_turns =
    List.filled_by(360, i => i).filter(turn => level(Axis(20, 50), Pose { turn: F64(turn) }) == 0)
  expect dark_turns == [70, 160, 250, 340]
}

test "an upright grain is dark at every turn" (turn: Bearing) {
  expect level(Axis(0, 0), Pose { turn: F64(turn) }) == 0
}

test "tilting leaves an axis dark if it runs across the hinge, and lights one that runs along it" {
  for tilt in [-40.0, -20.0, 20.0, 40.0] {
    expect level(Axis(90, 50), Pose { tilt }) == 0
    expect level(Axis(0, 50), Pose { tilt }) > 20
  }
}

test "swinging the filters lights a flat axis, but not one that points at the viewer" {
  expect level(Axis(90, 60), Pose { tilt: 30.0, swing: 45.0 }) > 50
  expect level(Axis(90, 30), Pose { tilt: -30.0, swing: 45.0 }) == 0
}

// This model works from the other side. It brings the beam and the filters into the slice's frame,
// and follows the two waves' amplitudes from one filter to the next.
fn light_by_amplitudes(end: Vector, pose: Pose) -> Light {
  polarizer = into_slice(vector.toward(pose.swing, 90.0), pose)
  analyzer = into_slice(vector.toward(pose.swing + 90.0, 90.0), pose)
  beam = into_slice(Vector { z: 1.0 }, pose)
  sideways = end - beam * end.dot(beam)
  across = sideways.dot(sideways)
  if across < 1e-12 { return Light {} }
  amplitude = 2.0 * sideways.dot(polarizer) * sideways.dot(analyzer) / across
  spectrum.after_delay(980.0 * across / beam.z) * (amplitude * amplitude)
}

// Undoes the nod, the tilt and the turn, each about its own hinge, and without Pose.carry.
fn into_slice(seen: Vector, pose: Pose) -> Vector {
  unnodded = spin(seen, Vector { x: 1.0 }, pose.nod)
  untilted = spin(unnodded, Vector { y: 1.0 }, -pose.tilt)
  spin(untilted, Vector { z: 1.0 }, pose.turn)
}

// Rodrigues' formula, which spins counterclockwise when the hinge points at the viewer.
fn spin(point: Vector, hinge: Vector, degrees: F64) -> Vector {
  (sin, cos) = (degrees.to_radians().sin(), degrees.to_radians().cos())
  across = Vector {
    x: hinge.y * point.z - hinge.z * point.y,
    y: hinge.z * point.x - hinge.x * point.z,
    z: hinge.x * point.y - hinge.y * point.x,
  }

  point * cos + across * sin + hinge * (hinge.dot(point) * (1.0 - cos))
}

test "the light agrees with a model of the two waves, from either end of the axis" (
  bearing: Bearing,
  lean: Lean,
  turn: Bearing,
  tilt: Slant,
  nod: Slant,
  swing: Slant,
) {
  pose = Pose { turn: F64(turn), tilt: F64(tilt), nod: F64(nod), swing: F64(swing) }
  end = vector.toward(F64(bearing), F64(lean))
  for either in [end, end * -1.0] {
    gap = light(Axis(bearing, lean), pose) - light_by_amplitudes(either, pose)
    expect gap.red.abs() + gap.green.abs() + gap.blue.abs() < 1e-6
  }
}

// Turning the stage only adds to the axis's bearing, so one bearing for each lean meets every case.
test "from a meter at 0, the tilt test stays Dark just in the right direction, for leans of 5 to 88" {
  for lean in 5..=88 {
    truth = Axis(lean * 4, lean)
    var directions_tried = Set<Bool>()
    for turn in 0..360 {
      if level(truth, Pose { turn: F64(turn) }) > 0 { continue }

      // The right direction has the axis nearer to running left to right than up and down.
      is_right = 45 < (truth.bearing + turn) % 180 < 135
      levels = List.filled_by(91, i => level(truth, Pose { turn: F64(turn), tilt: F64(i - 45) }))
      if is_right {
        expect levels.all(seen => seen <= dark_level)
      } else {
        expect levels[0] > dark_level and levels[90] > dark_level
      }

      directions_tried.add(is_right)
    }

    expect directions_tried.size == 2
  }
}

test "on a level stage, the meter reads the same a quarter turn on, so it gives no direction away" {
  for lean in 0..=90 {
    levels = List.filled_by(360, turn => level(Axis(lean * 3, lean), Pose { turn: F64(turn) }))
    expect levels[..270] == levels[90..]
  }
}
