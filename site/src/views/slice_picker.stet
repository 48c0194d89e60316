import ../archive
import ../rules/core { Core }

// Everyone who chooses the same core and number gets the same slice, so a class can share one.
pub view SlicePicker() {
  <div class="picker">
    <select
      aria-label="Core"
      value={archive.core}
      on.change={archive.choose(value, archive.number)}
    >
      for core in Core.all {
        <option value={core.name}>"{core.title}, {core.depth} down"</option>
      }
    </select>
    <label>
      "Slice"
      <input
        type="number"
        min="1"
        max="999"
        value={archive.number}
        on.change={archive.choose(archive.core, value)}
      />
    </label>
  </div>
}
