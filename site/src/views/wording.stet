// What the coach says.
import ../rules/axis { Axis }
import ../rules/bench { Answer, Step }

pub fn direction(axis: Axis) -> Text { "bearing {axis.bearing}°, lean {axis.lean}°" }

pub table title(step: Step) -> Str {
  :exploring => "Pick a grain"
  :darkening => "Turn until it's dark"
  :testing   => "Which of two directions?"
  :sloping   => "Tilt until it's dark again"
  :deciding  => "Upright or flat?"
}

pub fn instruction(step: Step) -> Str {
  match step {
    :exploring => "Click any grain to measure it."
    :darkening => "Drag the slice round until the outlined grain is as black as it gets. If it's dark all the way round, any turn will do."
    :testing => "The axis runs along the blue line or the amber one. Tilt well over to each side. If the grain stays dark, it's blue. If it lights up, it's amber."
    :sloping => "The axis now runs left to right, but how steeply? The stage has nodded back to relight the grain. Tilt until it's as black as it gets."
    :deciding => "The filters have swung by 45°. If the grain is still black, its axis points straight at you. If it shines, the axis lies flat across your view."
  }
}

pub table label(answer: Answer) -> Str {
  :dark        => "It's dark"
  :stayed_dark => "It stays dark"
  :lit_up      => "It lights up"
  :upright     => "It's black"
  :flat        => "It shines"
}
