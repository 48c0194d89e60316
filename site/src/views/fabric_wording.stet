// How a fabric is put into words, on the bench and in the debrief.
import ../rules/comparison { Comparison }
import ../rules/core { Core }
import ../rules/fabric { Pattern }
import ../rules/strengths { Strengths }
import ./coach_wording

pub const too_few: Text = "It takes {fabric.fewest_grains} grains to work out the fabric."
pub const why_unclear: Text = "The axes may point every way, or you may need more grains."

fn decimal(hundredths: Int) -> Text { "{hundredths / 100}.{(hundredths % 100).zero_pad(2)}" }

pub fn figures(shown: Strengths) -> Text {
  "{decimal(shown.first)}, {decimal(shown.second)}, {decimal(shown.third)}"
}

pub fn name(pattern: Pattern) -> Str {
  match pattern {
    :unclear => "No clear pattern"
    :cluster(_) => "Cluster"
    :girdle(_) => "Girdle"
  }
}

pub fn direction(pattern: Pattern) -> Text? {
  match pattern {
    :unclear => none
    :cluster(main_axis) => "Main axis: {coach_wording.direction(main_axis)}"
    :girdle(pole) => "Pole: {coach_wording.direction(pole)}"
  }
}

// Axes that point every way pass for a pattern about one time in ten.
pub fn by_chance(core: Core, whole: Pattern) -> Str? {
  if core != :young or whole == :unclear { return none }
  "Young ice has no real pattern, but by chance a few slices show a faint one."
}

pub fn movement(compared: Comparison) -> Text {
  (measuring, choice) = (decimal(compared.by_measuring), decimal(compared.by_choice))
  moved = "Your measuring moved the result by {measuring}, and your choice of grains by {choice}."
  match compared.remedy() {
    none => moved
    some(:more_care) => "{moved} Measuring more carefully would help most."
    some(:more_grains) => "{moved} More grains, picked at random, would help most."
  }
}
