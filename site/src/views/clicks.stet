// A double click or tap mustn't count twice. Its second half lands on whatever the first has left
// under the pointer, so ask two questions of a new button. It may need both guards, or neither.
//
// 1. Could a second half land on this button, and do harm? That's so if it stays in its place and
//    changes the notebook, as Undo does, or takes the place of one of the coach's answers.
//    Then act only if `is_first_click(event)`.
// 2. Could this button's click bring the slice or a slider under the pointer, by changing the
//    screen or the layout? They act on a press, which has no count of clicks, so they can't guard
//    themselves. Then call `shield_spot(event)`.
//
// Don't shield a spot where a student's next click is likely to come, as on the coach's answers.
// double_clicking.tests tries each of the bench's buttons for harm to the notebook, but a button
// that shields needs its own case there.

pub fn is_first_click(event: PointerEvent) -> Bool { event.click_count <= 1 }

var shielded: PointerEvent? = none

// Covers the spot that was clicked, for as long as a double click or tap can take.
pub action shield_spot(click: PointerEvent) {
  restart if running

  @shielded = click
  await sleep(500ms)
  @shielded = none
}

pub view Shield() {
  if @shielded is some(click) {
    <div class="shield" style.left="{click.client_x}px" style.top="{click.client_y}px"></div>
  }
}
