// The switch between counting every grain alike and weighting each by its area.
import ../archive
import ../rules/fabric { Weighting }

pub view WeightingSwitch() {
  <div class="segmented" role="group" aria-label="Weighting">
    for weighting in Weighting.all key weighting.name {
      <button
        class="small"
        aria-pressed={archive.weighting == weighting}
        on.click={archive.weight(weighting)}
      >
        {weighting.label}
      </button>
    }
  </div>
}
