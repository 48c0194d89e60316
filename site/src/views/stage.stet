// The slice on its stage, as it's seen through the filters.
import ../archive
import ../focus
import ../lab
import ../rules/optics
import ../rules/reading
import ../rules/slice { Grain, GrainNumber }
import ../rules/vector
import ./clicks
import ./drawing
import ./grip { Grip }

const slice_radius = 250.0
const ring_radius = 284.0
const ring_depths = [24.0, 20.0, 16.0, 12.0, 8.0, 4.0]

pub view Stage() {
  var held: Grip? = none

  // A grain hears a press before the stage does, and leaves its number here.
  var pressed: GrainNumber? = none

  fn take_hold(event: PointerEvent) {
    grain = @pressed.take()
    if event.button != 0 or @held is some(other) and other.pointer != event.id { return }
    dial = lab.bench.main_dial()
    setting = lab.bench.setting(dial)
    start = grip.from_middle(event)
    @held = Grip { pointer: event.id, grain, step: lab.bench.step, dial, setting, start }
  }

  fn follow(event: PointerEvent) {
    // A key may have moved on to another step, which this drag has no say in.
    if @held?.step != lab.bench.step { @held = none }
    if edit @held is some(hold) and hold.pointer == event.id {
      if hold.follow(event) is some(degrees) { lab.set(hold.dial, degrees) }
    }
  }

  fn let_go(event: PointerEvent) {
    hold = @held else return
    if hold.pointer != event.id { return }
    @held = none
    if not hold.is_dragging and hold.grain is some(grain) {
      // Picking a grain levels a tilted stage, which slides another under the pointer.
      if lab.bench.step == :exploring and lab.bench.tilt != 0 { clicks.shield_spot(event) }
      lab.tap(grain)
    }
  }

  <div class="stage {lab.bench.step.name}">
    <svg
      id={focus.slice_id}
      tabindex="-1"
      viewBox="-310 -310 620 620"
      role="img"
      aria-label="The slice of ice on its stage"
      on.pointerdown={take_hold(event)}
      on.pointermove={follow(event)}
      on.pointerup={let_go(event)}
      on.pointercancel={@held = none}
    >
      <Filters/>
      for i, depth in ring_depths key i {
        <circle
          class="ring-side"
          r={ring_radius}
          transform={drawing.placement(lab.pose, depth: depth)}
        />
      }
      <g class="slice" transform={drawing.placement(lab.pose)}>
        <Ring/>
        for grain in archive.slice.grains {
          <GrainShape grain={grain} on.press={@pressed = grain.number}/>
        }
        for entry in archive.entries key entry.reading.grain {
          <Dot grain={archive.slice.grain(entry.reading.grain)}/>
        }
        if lab.grain is some(grain) { <Highlight key={grain.number} grain={grain}/> }
      </g>
    </svg>
  </div>
}

view GrainShape(grain: Grain, on.press) {
  live shape = drawing.outline(grain.cell.outline, slice_radius)

  <path
    class="grain"
    data-grain={grain.number}
    d={@shape}
    fill="{optics.light(grain.axis, lab.pose).color()}"
    on.pointerdown={on.press()}
  />
}

view Dot(grain: Grain) {
  <circle class="measured" r="4" transform="translate({middle_of(grain)})"/>
}

view Highlight(grain: Grain) {
  live shape = drawing.outline(grain.cell.outline, slice_radius)
  live across = reading.bearing_across(lab.bench.turn)

  <g class="highlight">
    <path class="shadow" d={@shape}/>
    <path d={@shape}/>
    match lab.bench.step {
      :exploring | :darkening => <Locator grain={grain}/>
      :testing => {
        <Needle grain={grain} bearing={@across} class="across"/>
        <Needle grain={grain} bearing={@across + 90} class="along"/>
      }
      :sloping | :deciding => <Needle grain={grain} bearing={@across}/>
    }
  </g>
}

fn middle_of(grain: Grain) -> Text { drawing.coordinates(grain.cell.center * slice_radius) }

// The radius of a circle that just clears the grain.
fn clearance(grain: Grain) -> F64 {
  reach = grain.cell.outline.map(corner => (corner - grain.cell.center).length()).max() else 0.0
  reach * slice_radius + 4.0
}

// A ring that closes in on a grain, since a tiny one that was picked at random is hard to find.
view Locator(grain: Grain) {
  <g transform="translate({middle_of(grain)})">
    <circle class="locator shadow" r={clearance(grain) + 6.0}/>
    <circle class="locator" r={clearance(grain) + 6.0}/>
  </g>
}

// A line through a grain, with a gap in it so that the grain's own light isn't hidden.
view Needle(grain: Grain, bearing: Int, ...g) {
  live gap = clearance(grain)
  live shape = "M0 {@gap} v42 M0 {-@gap} v-42"

  <g transform="translate({middle_of(grain)}) rotate({bearing})" ...>
    <path class="needle shadow" d={@shape}/>
    <path class="needle" d={@shape}/>
  </g>
}

// The ring turns with the slice, so its numbers are the plot's bearings.
view Ring() {
  <circle class="ring" r={ring_radius}/>
  <circle r={slice_radius + 2.0}/>
  <path class="ticks" d={ticks()}/>
  <path class="notch" d="M0 -254 l-9 -22 h18 z"/>
  for bearing in 30..360 by 30 {
    <text y="-268" transform="rotate({bearing})">"{bearing}"</text>
  }
}

fn ticks() -> Text {
  List
    .filled_by(180, i => {
      outward = vector.toward(F64(2 * i), 90.0)
      length = if i % 5 == 0 { 9.0 } else { 4.0 }
      drawing.line_through([outward * 254.0, outward * (254.0 + length)], 1.0)
    })
    .join("")
}

// The four marks outside the ring show the two filters' directions.
view Filters() {
  <circle class="housing" r="298"/>
  <g class="filters" transform="rotate({lab.pose.swing.to_fixed(1)})">
    for bearing in 0..360 by 90 {
      <path d="M0 -289 l-7 -17 h14 z" transform="rotate({bearing})"/>
    }
  </g>
}
