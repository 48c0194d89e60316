// The debrief's card about the sizes of the grains that the student chose.
import ../archive
import ../rules/marking { Mark, Verdict }
import ../rules/sampling { Sample }
import ../rules/slice { SizeClass }
import ./debrief_wording
import ./drawing
import ./plot { Notch }

pub view GrainSizes(marks: List<Mark>, sample: Sample) {
  <section class="panel grain-sizes">
    <h2>{debrief_wording.sizes_title(sample.preference)}</h2>
    <svg viewBox={plot.view_box} role="img" aria-label="The slice, with your grains filled in">
      <Notch/>
      for grain in archive.slice.grains {
        verdict = marks.first_where(mark => mark.grain.number == grain.number)?.verdict
        <path
          class="cell {verdict?.name else "skipped"}"
          data-cell={grain.number}
          d={drawing.outline(grain.cell.outline, plot.radius)}
        />
      }
    </svg>
    <ul class="legend" aria-label="Key to the map">
      for verdict in Verdict.all key verdict.name {
        if marks.any(mark => mark.verdict == verdict) {
          <li><span class="key {verdict.name}"></span>{verdict.label}</li>
        }
      }
      if marks.size < archive.slice.grains.size {
        <li><span class="key skipped"></span>"Not measured"</li>
      }
    </ul>
    <div class="thirds">
      for size in SizeClass.all key size.name {
        count = sample.counts[Int(size)]
        <span>"{size.label} third"</span>
        <span class="bar"><span style.width="{100 * count / marks.size}%"></span></span>
        <strong>"{count}"</strong>
      }
    </div>
    <p>{debrief_wording.sizes(sample)}</p>
  </section>
}
