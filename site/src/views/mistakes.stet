// The debrief's card that sets each reading beside the truth.
import ../rules/marking { Mark, Verdict }
import ../rules/net
import ./debrief_wording
import ./drawing
import ./numbering
import ./plot { Plot }

pub view Mistakes(marks: List<Mark>) {
  live numbered = numbering.numbered(marks)

  <section class="panel mistakes">
    <h2>{debrief_wording.mistakes_title(marks)}</h2>
    <Plot label="Your readings, each joined to its true axis">
      for mark in marks key mark.grain.number {
        <MarkedReading mark={mark} is_numbered={@numbered.has(mark.grain.number)}/>
      }
    </Plot>
    <ul class="legend">
      <li><span class="key"></span>"Your reading"</li>
      <li><span class="key hollow"></span>"True axis"</li>
    </ul>
    if marks.any(mark => net.route(mark.reading.axis(), mark.grain.axis).size > 1) {
      <small class="muted">
        "A line that reaches the rim goes on from the far side, as an axis's two ends are one answer."
      </small>
    }
    for verdict in Verdict.all key verdict.name {
      if debrief_wording.explanation(marks, verdict) is some(text) {
        <p class="finding {verdict.name}">{text}</p>
      }
    }
  </section>
}

// A reading's dot, joined to the ring of its true axis.
view MarkedReading(mark: Mark, is_numbered: Bool) {
  live route = net.route(mark.reading.axis(), mark.grain.axis)

  <g class="marked-reading {mark.verdict.name}" data-mark={mark.grain.number}>
    <path d={@route.map(piece => drawing.line_through(piece, plot.radius)).join("")}/>
    <circle class="truth" r="4.4" transform={plot.placement(mark.grain.axis)}/>
    <g class="answer" transform={plot.placement(mark.reading.axis())}>
      <circle r="2.6"/>
      if is_numbered {
        <text y="-6" font-size={numbering.font_size}>"{mark.grain.number}"</text>
      }
    </g>
  </g>
}
