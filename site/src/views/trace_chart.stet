import ../lab
import ../rules/bench { Dial }
import ../rules/optics
import ../rules/slice { Grain }
import ../rules/trace

// The meter's level at each setting that's been tried in this step, lined up with the slider.
pub view TraceChart(grain: Grain, dial: Dial) {
  <svg
    class="trace"
    viewBox="{dial.lowest} -104 {dial.highest - dial.lowest} 108"
    preserveAspectRatio="none"
    role="img"
    aria-label="The grain's light at each setting that you've tried"
  >
    for setting in lab.swept {
      pose = trace.pose_at(lab.bench, setting)
      <path
        data-setting={setting}
        d="M{setting} 4V{-Int(optics.level(grain.axis, pose))}"
        stroke="{optics.light(grain.axis, pose).color()}"
      />
    }
    <path class="cursor" d="M{lab.bench.setting(dial)} 4V-104"/>
  </svg>
}
