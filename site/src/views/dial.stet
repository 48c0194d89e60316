import icons { Icon }
import ../lab
import ../rules/bench { Dial }

// A slider for one of the stage's rings, with buttons for the last degree or two.
pub view DialControl(dial: Dial) {
  live setting = lab.bench.setting(dial)

  <fieldset class="dial" disabled={not lab.bench.is_free(dial)}>
    <div class="readout">
      <span>{dial.label}</span>
      <Nudge dial={dial} degrees={-1}/>
      <output class="{dial.name}-angle">"{@setting}°"</output>
      <Nudge dial={dial} degrees={1}/>
    </div>
    <input
      type="range"
      aria-label={dial.label}
      min={dial.lowest}
      max={dial.highest}
      value={@setting}
      on.input={lab.set(dial, value)}
    />
  </fieldset>
}

view Nudge(dial: Dial, degrees: Int) {
  <button
    class="icon small"
    aria-label="{dial.label} 1° {if degrees < 0 { "less" } else { "more" }}"
    on.click={lab.nudge(dial, degrees)}
  >
    <Icon name={if degrees < 0 { icons.minus } else { icons.plus }}/>
  </button>
}
