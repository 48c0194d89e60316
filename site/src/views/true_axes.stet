// The debrief's card that shows every true axis in the slice.
import ../archive
import ../rules/marking { Mark }
import ../rules/sampling { Sample }
import ./debrief_wording
import ./plot { Plot }

pub view TrueAxes(marks: List<Mark>, sample: Sample) {
  <section class="panel true-axes">
    <h2>"What this ice is really like"</h2>
    <Plot label="The true axis of every grain">
      for grain in archive.slice.grains {
        <circle
          class.chosen={marks.any(mark => mark.grain.number == grain.number)}
          data-axis={grain.number}
          r={(grain.width() * 0.3).to_fixed(1)}
          transform={plot.placement(grain.axis)}
        />
      }
    </Plot>
    <ul class="legend">
      <li><span class="key chosen"></span>"Grains you chose"</li>
      <li><span class="key others"></span>"The rest, by size"</li>
    </ul>
    <p>{debrief_wording.story(archive.core)}</p>
    <p class="leans">{debrief_wording.leans(archive.core, sample)}</p>
  </section>
}
