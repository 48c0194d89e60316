// A fabric's direction on the plot. Readings and candidates are round or dashed, so these aren't.
import ../rules/fabric { Pattern }
import ../rules/net
import ./drawing
import ./plot

pub view FabricMarks(pattern: Pattern) {
  <g class="fabric-marks">
    match pattern {
      :unclear => {}
      :cluster(main_axis) => <path
        class="main-axis"
        d="M0 -9L9 0L0 9L-9 0Z"
        transform={plot.placement(main_axis)}
      />
      :girdle(pole) => {
        <path class="arc" d={drawing.line_through(net.girdle(pole), plot.radius)}/>
        <path class="pole" d="M-6 -6L6 6M-6 6L6 -6" transform={plot.placement(pole)}/>
      }
    }
  </g>
}
