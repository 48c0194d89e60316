// The part of How it works that explains the fabric.
import ../rules/axis { Axis, Bearing, Lean }
import ../rules/fabric
import ../rules/tensor { Weighted }
import ./fabric_marks { FabricMarks }
import ./fabric_wording
import ./plot { Plot }

// These are made up, so that the pictures give away no slice's true axes.
const bunched: List<(Bearing, Lean)> = [
  (5, 38), (20, 17), (25, 48), (45, 55), (60, 44), (75, 20), (80, 36), (130, 8), (340, 24),
  (38, 40),
]

const banded: List<(Bearing, Lean)> = [
  (42, 84), (52, 66), (54, 46), (78, 33), (104, 17), (160, 26), (190, 30), (196, 49), (214, 62),
  (215, 82),
]

const scattered: List<(Bearing, Lean)> = [
  (0, 18), (138, 32), (275, 41), (53, 49), (190, 57), (328, 63), (105, 70), (243, 76), (20, 81),
  (158, 87),
]

pub view FabricGuide() {
  <section class="fabric-guide">
    <h2>"From the plot to the fabric"</h2>
    <div class="panels">
      <section class="panel">
        <h3>"Three strengths"</h3>
        <p>
          "Find the line that your axes follow most, the line that they follow least, and a third at right angles to both. The strengths say how the axes are shared among those three lines, largest first, and always add up to 1.00."
        </p>
        <p>
          "Axes that all agree give 1.00, 0.00, 0.00. Axes that point every way give about a third each. A lab calls these numbers the eigenvalues of the orientation tensor."
        </p>
      </section>
      <section class="panel">
        <h3>"By count or by area"</h3>
        <p>
          "By count, every grain has one vote. By area, a grain that's twice as big has twice the say, so the result describes the bulk of the ice and not the typical grain."
        </p>
        <p>
          "The two differ when large grains point differently from small ones. A few large grains can outvote the rest, so by area it takes more grains to be sure of a pattern."
        </p>
      </section>
    </div>
    <div class="panels">
      <Example directions={bunched}>
        "The axes bunch round one line, so the first strength stands well above the other two. That line is the main axis, marked by a diamond."
      </Example>
      <Example directions={banded}>
        "The axes fan out like a wheel's spokes, so the third strength falls well below the other two. The arc follows the wheel. Its axle is the pole, marked by a cross."
      </Example>
      <Example directions={scattered}>
        "The strengths are no more uneven than luck could make them. The axes may point every way, or there may be too few grains to tell, so no direction is given."
      </Example>
    </div>
  </section>
}

view Example(directions: List<(Bearing, Lean)>, children: view()) {
  live axes = directions.map(((bearing, lean)) => Axis(bearing, lean))
  live found = fabric.of_axes(@axes.map(axis => Weighted { axis, weight: 1.0 }))
  live name = Text(fabric_wording.name(@found.pattern))

  <section class="panel example">
    <Plot label="An example plot: {@name}">
      for i, dot in @axes key i { <circle r="4" transform={plot.placement(dot)}/> }
      <FabricMarks pattern={@found.pattern}/>
    </Plot>
    <h3>{@name}</h3>
    <p>children()</p>
    <small class="muted">"Strengths here: {fabric_wording.figures(@found.strengths)}"</small>
  </section>
}
