// The bench's keyboard shortcuts.
import widgets/shortcuts { Command }
import ./archive
import ./focus
import ./lab
import ./rules/slice { grain_count }

pub type Action = nudge(Int) | answer(Size) | step_grain(Int) | random | show_me | back | cancel

pub const commands: List<Command<Action>> = [
  Command { id: :step_grain(1), label: "Pick the next grain", keys: "n" },
  Command { id: :step_grain(-1), label: "Pick the previous grain", keys: "p" },
  Command { id: :random, label: "Pick one at random", keys: "r" },
  Command { id: :nudge(-1), label: "Turn or tilt 1° less", keys: "left" },
  Command { id: :nudge(1), label: "Turn or tilt 1° more", keys: "right" },
  Command { id: :nudge(-10), label: "Turn or tilt 10° less", keys: "shift+left" },
  Command { id: :nudge(10), label: "Turn or tilt 10° more", keys: "shift+right" },
  Command { id: :answer(0), label: "Give the blue answer", keys: "a" },
  Command { id: :answer(1), label: "Give the amber answer", keys: "d" },
  Command { id: :show_me, label: "Show me", keys: "s" },
  Command { id: :back, label: "Go back a step", keys: "b" },
  Command { id: :cancel, label: "Cancel the measurement", keys: "escape" },
]

var listener = shortcuts.Listener()

pub fn press(event: KeyEvent) {
  chosen = @listener.press(event, commands) else return

  // A key that's held down keeps the stage moving, but mustn't race through the steps.
  if event.repeat and chosen is not :nudge(_) { return }
  carry_out(chosen)

  // A key picks no grain once step 1 has been answered.
  has_picked_grain = chosen is :step_grain(_) | :random and lab.bench.step == :darkening
  focus.after_key(has_picked_grain)
}

fn carry_out(chosen: Action) {
  match chosen {
    :nudge(degrees) => lab.nudge(lab.bench.main_dial(), degrees)
    :answer(index) => if lab.bench.step.answers().get(index) is some(answer) { lab.give(answer) }
    :step_grain(by) => step_grain(by)
    :random => if lab.bench.step is :exploring | :darkening { lab.pick_at_random() }
    :show_me => lab.show_me()
    :back => lab.go_back()
    :cancel => lab.cancel()
  }
}

fn step_grain(by: Int) {
  last_read: Int = archive.readings.last()?.grain else if by > 0 { grain_count } else { 1 }
  from: Int = lab.bench.grain else last_read
  lab.tap((from - 1 + by).floor_mod(grain_count) + 1)
}

// A slider or a row of tabs that has the focus uses the arrow keys itself.
pub fn keep_arrows(event: KeyEvent) {
  if event.key is "ArrowLeft" | "ArrowRight" and not event.shift { event.stop_propagation() }
}
