// Where the focus goes after one of the bench's keys. A click leaves it on its control, and Enter,
// Space or an arrow would then go on to press that control again.

// views/stage.stet gives this id to the slice, where Enter and Space press nothing.
pub const slice_id = "slice"

// views/coach.stet gives this id to the panel that holds a measurement's controls.
pub const coach_id = "coach"

// Someone who has tabbed to one of the coach's own controls keeps it until they pick another grain.
pub fn after_key(has_picked_grain: Bool) {
  if has_picked_grain or is_on_button_outside_coach() { Window.focus(slice_id) }
}

fn is_on_button_outside_coach() -> Bool {
  not Window.find("button:focus:not(#{coach_id} *)", "").is_empty()
}
