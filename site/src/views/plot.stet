// The circular plot's paper, and a way to put things on it.
import ../rules/axis { Axis }
import ../rules/net
import ../rules/vector
import ./drawing

pub const radius = 100.0

// This leaves room round the rim for the notch and the bearings.
pub const view_box: Str = "-118 -116 236 232"

pub fn placement(axis: Axis) -> Text {
  "translate({drawing.coordinates(net.point(axis) * radius)})"
}

pub fn diameter(bearing: Int) -> Text {
  end = vector.toward(F64(bearing), 90.0)
  drawing.line_through([end, -end], radius)
}

pub view Plot(label: Str, children: view()) {
  <svg class="plot" viewBox={view_box} role="img" aria-label={label}>
    <circle class="paper" r={radius}/>
    <g class="grid">
      for bearing in 0..180 by 30 { <path d={diameter(bearing)}/> }
      for lean in [30, 60] { <circle r={net.point(Axis(0, lean)).y * radius}/> }
    </g>
    <Notch/>
    <text x="110" y="3">"90"</text>
    <text y="112">"180"</text>
    <text x="-109" y="3">"270"</text>
    for lean in [30, 60] {
      <text class="lean" x="9" y={-3.0 - net.point(Axis(0, lean)).y * radius}>"{lean}°"</text>
    }
    children()
  </svg>
}

// Bearings are counted from here.
pub view Notch() {
  <path class="notch" d="M0 -101 l-4.5 -11 h9 z"/>
}
