// The panel that leads a student through each measurement.
import icons { Icon }
import ../archive
import ../focus
import ../lab
import ../rules/bench { Step }
import ../rules/optics
import ../rules/pose { Pose }
import ../rules/slice { Grain }
import ./clicks
import ./coach_wording
import ./dial { DialControl }
import ./meter { Meter }

pub view Coach() {
  <section id={focus.coach_id} class="panel coach" aria-label="Measurement" tabindex="-1">
    if lab.grain is some(grain) { <Measuring grain={grain}/> } else { <Exploring/> }
  </section>
}

view Exploring() {
  if archive.readings.last() is some(reading) {
    <h2>"Pick your next grain"</h2>
    <p role="status">
      "Grain {reading.grain} is on the plot, at {coach_wording.direction(reading.axis())}."
    </p>
    <p>"Click any grain. If it has a dot, your new reading will replace the old one."</p>
  } else {
    <h2>"Which way do the crystals point?"</h2>
    <p>
      "Each patch is one grain of ice, seen between two crossed filters. "
      <strong>"Drag the slice round,"</strong>
      " and watch each grain go black as its hidden axis lines up with a filter."
    </p>
    <p>"Then " <strong>"click a grain"</strong> " to find that axis."</p>
  }
  <DialControl dial={:turn}/>
  <DialControl dial={:tilt}/>

  // This takes the place of step 4's answers, and its own place may go to the slice or the slider.
  <button
    disabled={lab.unmeasured.is_empty()}
    on.click={
      if clicks.is_first_click(event) {
        clicks.shield_spot(event)
        lab.pick_at_random()
      }
    }
  >
    <Icon name={icons.dices}/>"Pick one at random"
  </button>
}

view Measuring(grain: Grain) {
  live step = lab.bench.step

  <header>
    <strong class="grain-name">"Grain {grain.number}"</strong>
    <span class="muted">"Step {Int(@step)} of 4"</span>
    <button class="icon ghost small" aria-label="Cancel" on.click={lab.cancel()}>
      <Icon name={icons.x}/>
    </button>
  </header>
  <div class="progress" aria-hidden="true">
    for number in 1..=4 { <span class.reached={number <= Int(@step)}></span> }
  </div>
  <div class="instruction" aria-live="polite">
    <h2>{coach_wording.title(@step)}</h2>
    if lab.advice is some(advice) {
      <p class="advice">{coach_wording.advice(advice)}</p>
    } else {
      <p>{coach_wording.instruction(@step)}</p>
      if @step == :testing { <Glow grain={grain}/> }
    }
  </div>
  <Meter grain={grain}/>
  if @step != :deciding { <DialControl dial={lab.bench.main_dial()}/> }
  <Answers step={@step}/>
  <footer>
    <button class="ghost small" on.click={lab.go_back()}>
      <Icon name={icons.arrow_left}/>"Back"
    </button>
    <button class="ghost small" disabled={lab.show_me.running} on.click={lab.show_me()}>
      <Icon name={icons.lightbulb}/>"Show me"
    </button>
  </footer>
}

// How far a faint glow can be trusted in the tilt test.
view Glow(grain: Grain) {
  // Step 2 can't turn the stage, so this is the meter's level at the turn where step 1 was left.
  live left_at = optics.level(grain.axis, Pose { turn: F64(lab.bench.turn) })

  <p class="glow" class.doubtful={@left_at > 0}>{coach_wording.glow(@left_at)}</p>
}

// Each step's buttons appear where the last one's were, so a double click would answer both.
view Answers(step: Step) {
  <div class="answers">
    for answer in step.answers() key answer.name {
      <button
        class="primary"
        class.second={answer is :lit_up | :flat}
        on.click={if clicks.is_first_click(event) { lab.give(answer) }}
      >
        {coach_wording.label(answer)}
      </button>
    }
  </div>
}
