import icons { Icon }
import ./trace_chart { TraceChart }
import ../keys
import ../lab
import ../rules/bench { Dial }

// A slider for one of the stage's rings, with buttons for the last degree or two.
pub view DialControl(dial: Dial) {
  live setting = lab.bench.setting(dial)

  <div class="dial">
    <div class="readout">
      <span>{dial.label}</span>
      <Nudge dial={dial} degrees={-1}/>
      <output class="{dial.name}-angle">"{@setting}°"</output>
      <Nudge dial={dial} degrees={1}/>
    </div>
    if lab.grain is some(grain) {
      <div class="chart">
        <TraceChart grain={grain} dial={dial}/>
        if lab.swept.size == 0 { <small>"Its light is traced here as you {dial.name}"</small> }
      </div>
    }
    <input
      type="range"
      aria-label={dial.label}
      min={dial.lowest}
      max={dial.highest}
      value={@setting}
      on.keydown={keys.keep_arrows(event)}
      on.input={lab.set(dial, value)}
    />
  </div>
}

view Nudge(dial: Dial, degrees: Int) {
  <button
    class="icon small"
    aria-label="{dial.label} 1° {if degrees < 0 { "less" } else { "more" }}"
    on.click={lab.nudge(dial, degrees)}
  >
    <Icon name={if degrees < 0 { icons.minus } else { icons.plus }}/>
  </button>
}
