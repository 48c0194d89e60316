// A press on the stage, which may end as a tap on a grain or become a drag.
import ../rules/bench { Dial, Step }
import ../rules/slice { GrainNumber }
import ../rules/vector { Vector }

// A press that strays by fewer pixels than this is still a tap.
const slack = 8.0

// Dragging across the whole stage tilts it by this many degrees.
const tilt_per_width = 140.0

pub data Grip {
  pointer: Int,
  grain: GrainNumber?,
  step: Step,
  dial: Dial,
  // The dial's setting when the press began, and where that was, in pixels from the middle.
  setting: Int,
  start: Vector,
  is_dragging: Bool = false,
}

pub fn from_middle(event: PointerEvent) -> Vector {
  Vector { x: event.x - event.width / 2.0, y: event.height / 2.0 - event.y }
}

// The setting that the pointer now asks for, or none if this may still be a tap.
pub fn Grip.follow(edit self, event: PointerEvent) -> Int? {
  now = from_middle(event)
  if (now - @start).length() >= slack { @is_dragging = true }
  if not @is_dragging { return none }
  moved = match @dial {
    :turn => now.bearing() - @start.bearing()
    :tilt => (now.x - @start.x) / event.width * tilt_per_width
  }

  @setting + moved.round().to_int_clamped(-360, 360)
}
