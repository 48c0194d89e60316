// A double click or tap mustn't count twice.

// Each step's buttons appear where the last one's were, so it would answer both, and on Undo it
// would take off two readings.
pub fn is_single(event: PointerEvent) -> Bool { event.click_count <= 1 }

// A click that has just brought a part of the bench under the pointer.
var shielded: PointerEvent? = none

// The slice and the sliders act on a press, which has no count of clicks. So the spot is covered
// for as long as a double click or tap can take.
pub action shield(click: PointerEvent) {
  restart if running

  @shielded = click
  await sleep(500ms)
  @shielded = none
}

pub view Shield() {
  if @shielded is some(click) {
    <div class="shield" style.left="{click.client_x}px" style.top="{click.client_y}px"></div>
  }
}
