// The screen that explains why the four steps work.
import widgets/shortcuts
import ../keys
import ../rules/axis { Axis }
import ../rules/core
import ../rules/pose { Pose }
import ./fabric_guide { FabricGuide }
import ./model { Model }

const example = Axis(0, 58)

pub view Guide() {
  <article class="guide">
    <header>
      <h2>"Every crystal of ice has a hidden axis"</h2>
      <p>
        "A crystal shears like a deck of cards, and its c-axis is the line that runs straight through the deck. So the pattern of axes in an ice sheet, its fabric, records how the ice has been squeezed and sets how fast it flows. The axes are invisible, but polarized light gives them away. Here is one grain, with its axis drawn in white."
      </p>
    </header>
    <ol>
      <Lesson title="Turn until it's dark" pose={Pose {}}>
        "Crossed filters block all light, unless ice between them twists it. Ice can't when its axis lines up with either filter. So darkness leaves two directions, a quarter turn apart."
      </Lesson>
      <Lesson title="Tilt to choose" pose={Pose { tilt: 35.0 }}>
        "An axis that runs left to right only rises or dips, and stays dark. This one runs along the hinge, so it swings out of line and lights up. If the glow is faint, check that the meter read 0 in step 1."
      </Lesson>
      <Lesson title="Tilt until it's dark again" pose={Pose { turn: 90.0, tilt: 32.0, nod: 30.0 }}>
        "Now the axis runs left to right, and the stage nods back. That pulls the axis out of line, unless your tilt has made it exactly upright or exactly flat."
      </Lesson>
      <Lesson title="Upright or flat?" pose={Pose { turn: 90.0, tilt: 32.0, swing: 45.0 }}>
        "Light that runs along the axis is never twisted, so an upright axis stays black when the filters swing. A flat one, like this, shines."
      </Lesson>
    </ol>
    <div class="notes"><Notes/></div>
    <FabricGuide/>
    <section class="panel keys">
      <h3>"Keys for the bench"</h3>
      <shortcuts.Sheet commands={keys.commands}/>
    </section>
  </article>
}

view Lesson(title: Str, pose: Pose, children: view()) {
  <li class="panel">
    <Model axis={example} pose={pose}/>
    <h3>{title}</h3>
    <p>children()</p>
  </li>
}

view Notes() {
  <section class="panel">
    <h3>"Reading the plot"</h3>
    <p>
      "Imagine a glass dome over the slice, seen from above. Each dot is where an axis comes through it. Its bearing is counted clockwise from the blue notch, and its lean runs from 0° in the middle to 90° at the rim."
    </p>
    <p>
      "An axis is a line and not an arrow, so its two ends are one answer. When one end dips below the rim, the other comes up on the far side."
    </p>
  </section>
  <section class="panel">
    <h3>"How a real stage differs"</h3>
    <p>
      "The steps follow the ones used on a Rigsby stage, and the colors are worked out for a slice 0.7 mm thick. But real ice bends the light as it's tilted, so real readings need correcting, and they're usually plotted on a bowl under the slice."
    </p>
    <p>
      "These slices are invented. None has an axis that leans by more than {core.flattest_lean}°, since the tilt test can hardly light one up."
    </p>
  </section>
}
