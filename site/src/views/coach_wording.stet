// What the coach says.
import ../rules/axis { Axis }
import ../rules/bench { Answer, Step }
import ../rules/optics { Level }
import ../rules/tutor { Advice, StrayGlow }

pub fn direction(axis: Axis) -> Text { "bearing {axis.bearing}°, lean {axis.lean}°" }

// These two are for the four steps. Until a grain is picked, coach.stet has words of its own.
pub table title(step: Step) -> Str {
  :exploring => panic("no grain is picked")
  :darkening => "Turn until it's dark"
  :testing   => "Which of two directions?"
  :sloping   => "Tilt until it's dark again"
  :deciding  => "Upright or flat?"
}

pub fn instruction(step: Step) -> Str {
  match step {
    :exploring => panic("no grain is picked")
    :darkening => "Drag the slice round until the outlined grain is as black as it gets, and the meter reads 0. If it reads 0 all the way round, any turn will do."
    :testing => "The axis runs along the blue line or the amber one. Tilt well over to each side. If the grain stays dark, it's blue. If it lights up, it's amber."
    :sloping => "The axis now runs left to right, but how steeply? The stage has nodded back to relight the grain. Tilt until it's as black as it gets."
    :deciding => "The filters have swung by 45°. If the grain is still black, its axis points straight at you. If it shines, the axis lies flat across your view."
  }
}

pub fn glow(left_at: Level) -> Text {
  if left_at == 0 {
    return "Any reading above “Dark”, even “Dim”, counts as lighting up."
  }

  "The meter read {left_at} in step 1, so a faint glow may mislead. Go back and turn until it reads 0."
}

pub table label(answer: Answer) -> Str {
  :dark        => "It's dark"
  :stayed_dark => "It stays dark"
  :lit_up      => "It lights up"
  :upright     => "It's black"
  :flat        => "It shines"
}

pub fn advice(given: Advice) -> Text {
  match given {
    :move_and_answer(_, answer, none) => "{observation(answer)} Press “{label(answer)}”."
    :move_and_answer(_, answer, some(cause)) => "{explanation(cause)} Press “{label(answer)}”."
    :not_dark_when_level => "The grain isn't dark when the stage is level. Go back to step 1."
    :wrong_direction => "You're a quarter turn from the right direction. Go back to step 2."
    :not_dark_when_nodded => "The grain wasn't dark at this tilt. Go back to step 3."
  }
}

table observation(answer: Answer) -> Str {
  :dark        => "This is as dark as it gets."
  :stayed_dark => "Tilting hardly lights it, so the axis is on the blue line."
  :lit_up      => "Tilting lets light through, so the axis is on the amber line."
  :upright     => "It's still black, so you're looking down its axis."
  :flat        => "It shines, so its axis lies across your view."
}

table explanation(cause: StrayGlow) -> Str {
  :left_above_zero => "It glows only because step 1 was left above 0."
  :nearly_upright  => "This axis is so nearly upright that either line will do."
}
