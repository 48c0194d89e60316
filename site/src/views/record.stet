// The student's own plot, which also shows the candidates for the axis in a measurement.
import icons { Icon }
import widgets/dialog
import ../archive
import ../lab
import ../rules/bench { Answer }
import ../rules/reading { Stance }
import ../screens
import ./clicks
import ./fabric_marks { FabricMarks }
import ./fabric_summary { FabricSummary }
import ./plot { Plot }

// Enough grains for a pattern, or a preference, to begin to show.
const goal = 12

action start_over() {
  skip if running

  asked_about = (archive.core, archive.number)
  is_sure = await dialog.confirm(
    "Erase your readings of this slice?",
    accept: "Erase",
    decline: "Keep them",
    is_destructive: true,
  )

  // Another tab may have changed the slice while the question was open.
  if is_sure and asked_about == (archive.core, archive.number) { archive.erase() }
}

pub view Record() {
  live count = archive.entries.size

  <section class="panel record" aria-label="Your plot">
    <header>
      <h2>"Your plot"</h2>
      <span class="count muted">{@count.with_noun("grain", "grains")}</span>
    </header>
    <Plot label="Your plot of axes">
      for entry in archive.entries key entry.reading.grain {
        <circle
          class="recorded"
          class.latest={archive.readings.last() == entry.reading}
          r="3.2"
          transform={plot.placement(entry.reading.axis())}
        />
      }
      if archive.own_fabric is some(found) { <FabricMarks pattern={found.pattern}/> }
      <Candidates/>
    </Plot>
    <p class="muted">
      "Each dot is one axis, seen from above: upright in the middle, and lying flat at the rim."
    </p>
    <FabricSummary/>
    <label class="goal">
      <span>
        if @count < goal {
          "Aim for {goal} grains: {goal - @count} to go"
        } else {
          "That's enough for a debrief"
        }
      </span>
      <progress max={goal} value={min(@count, goal)}></progress>
    </label>
    <button
      class.primary={@count >= goal and lab.grain is none}
      disabled={@count == 0}
      on.click={screens.open(:debrief)}
    >
      "See the debrief"
    </button>
    <footer>
      // Undo stays in its place, so a double click would take off two readings.
      <button
        class="ghost small"
        disabled={@count == 0}
        on.click={if clicks.is_first_click(event) { archive.undo() }}
      >
        <Icon name={icons.undo_2}/>"Undo last reading"
      </button>
      <button class="ghost small" disabled={@count == 0} on.click={start_over()}>
        "Start over"
      </button>
    </footer>
  </section>
}

// The lines that the axis may lie along, and then the two places on one of them where it may be.
view Candidates() {
  live across = reading.bearing_across(lab.bench.turn)

  match lab.bench.step {
    :exploring | :darkening => {}
    :testing => {
      <path class="candidate-line across" d={plot.diameter(@across)}/>
      <path class="candidate-line along" d={plot.diameter(@across + 90)}/>
    }
    :sloping | :deciding => {
      <path class="candidate-line" d={plot.diameter(@across)}/>
      <Candidate stance={:upright} answer={:upright}/>
      <Candidate stance={:flat} answer={:flat}/>
    }
  }
}

// In the last step, a click on one of the two candidates records it, as the coach's buttons do.
view Candidate(stance: Stance, answer: Answer) {
  <circle
    class="candidate {stance.name}"
    class.open={lab.bench.step == :deciding}
    role="presentation"
    r="6"
    transform={plot.placement(reading.axis_at(lab.bench.turn, lab.bench.tilt, stance))}
    on.click={lab.give(answer)}
  />
}
