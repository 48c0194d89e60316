import ../lab
import ../rules/optics
import ../rules/slice { Grain }

// Shows the picked grain's light, since a dim grain is hard to tell from a black one by eye.
pub view Meter(grain: Grain) {
  live level = optics.level(grain.axis, lab.pose)
  live is_dark = @level <= optics.dark_level
  live word = if @is_dark { "Dark" } else if @level < 15 { "Dim" } else { "Lit" }

  <div class="meter">
    <span
      class="swatch"
      style.background-color="{optics.light(grain.axis, lab.pose).color()}"
    ></span>
    <span class="name">"Light meter"</span>
    <span class="level" class.is-dark={@is_dark}>"{@word} · {@level}"</span>
    <span class="bar" role="meter" aria-label="Light meter" aria-valuenow={@level}>
      <span style.width="{@level}%"></span>
    </span>
  </div>
}
