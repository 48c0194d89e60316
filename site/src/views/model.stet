// A see-through grain, drawn from the side, whose axis and light come from the bench's own rules.
import ../rules/axis { Axis }
import ../rules/optics
import ../rules/pose { Pose }
import ../rules/vector { Vector }
import ./drawing

// The camera looks down on the stage from the front, so the beam runs up the picture.
const camera = Pose { turn: 20.0, nod: 52.0 }
const scale = 56.0
const filter_height = 1.9

pub view Model(axis: Axis, pose: Pose) {
  live end = camera.carry(pose.carry(axis.upper_end()))
  live rim = circle_at(0.0).map(point => camera.carry(pose.carry(point)))
  live beam = camera.carry(Vector { z: filter_height })

  <svg viewBox="-90 -118 180 236" role="img" aria-label="A grain and its axis, between two filters">
    <Filter height={-filter_height} bearing={pose.swing}/>
    <path class="beam" d={drawing.line_through([-@beam, Vector {}], scale)}/>
    <path class="axis hidden" d={drawing.line_through([-@end, Vector {}], scale)}/>
    <path class="plate" d={drawing.outline(@rim, scale)} fill="{optics.light(axis, pose).color()}"/>
    <path class="beam" d={drawing.line_through([Vector {}, @beam], scale)}/>
    <path class="axis shadow" d={drawing.line_through([Vector {}, @end], 1.3 * scale)}/>
    <path class="axis" d={drawing.line_through([Vector {}, @end], 1.3 * scale)}/>
    <Filter height={filter_height} bearing={pose.swing + 90.0}/>
  </svg>
}

// The stripes show the one direction of light that a filter lets through.
view Filter(height: F64, bearing: F64) {
  live rim = circle_at(height).map(point => camera.carry(point))

  <g class="filter">
    <path d={drawing.outline(@rim, scale)}/>
    for offset in [-45, -22, 0, 22, 45] {
      ends = [bearing + F64(offset), bearing + 180.0 - F64(offset)]
      <path d={drawing.line_through(ends.map(end => camera.carry(on_circle(end, height))), scale)}/>
    }
  </g>
}

fn circle_at(height: F64) -> List<Vector> {
  List.filled_by(48, i => on_circle(7.5 * F64(i), height))
}

fn on_circle(bearing: F64, height: F64) -> Vector {
  Vector { ..vector.toward(bearing, 90.0) * 0.9, z: height }
}
