// The screen that reveals the truth, and what a student can learn from it.
import ../archive
import ../rules/marking { Mark }
import ../screens
import ../rules/sampling
import ./clicks
import ./debrief_wording
import ./fabric_table { FabricTable }
import ./grain_sizes { GrainSizes }
import ./grain_table { GrainTable }
import ./mistakes { Mistakes }
import ./true_axes { TrueAxes }

pub view Debrief() {
  live marks = marking.mark_all(archive.slice, archive.readings)

  <div class="debrief">
    if @marks.is_empty() {
      <div class="empty">
        <h2>"Nothing to mark yet"</h2>
        <p>"Measure some grains first. This is where you'll see their true axes."</p>
        // The slice may come up where this button was.
        <button
          class="primary"
          on.click={
            clicks.shield_spot(event)
            screens.open(:bench)
          }
        >
          "Go to the bench"
        </button>
      </div>
      <FabricTable/>
    } else {
      <Results marks={@marks}/>
    }
  </div>
}

view Results(marks: List<Mark>) {
  live sample = sampling.assess(archive.slice, marks.map(mark => mark.grain))

  <header>
    <h2>{debrief_wording.headline(marks)}</h2>
    <p class="basis">{debrief_wording.basis(marks)}</p>
  </header>
  <div class="cards">
    <Mistakes marks={marks}/>
    <GrainSizes marks={marks} sample={@sample}/>
    <TrueAxes marks={marks} sample={@sample}/>
  </div>
  <FabricTable/>
  <GrainTable marks={marks}/>
}
